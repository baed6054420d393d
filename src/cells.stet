// What a row can hold in one column, and how two such cells compare.

// The unknown letters are kept apart so that a redrawn file has the ones that were read.
pub table Cell | symbol: Char | is_unknown: Bool {
  a            | 'A'          | false
  c            | 'C'          | false
  g            | 'G'          | false
  t            | 'T'          | false
  gap          | '-'          | false
  n            | 'N'          | true
  x            | 'X'          | true
  query        | '?'          | true
  star         | '*'          | true
  r            | 'R'          | true
  y            | 'Y'          | true
  s            | 'S'          | true
  w            | 'W'          | true
  k            | 'K'          | true
  m            | 'M'          | true
  b            | 'B'          | true
  d            | 'D'          | true
  h            | 'H'          | true
  v            | 'V'          | true
}

// Accepts a letter in either case.
pub fn Cell.from_symbol(symbol: Char) -> Cell? {
  for cell in Cell.all {
    if cell.symbol.lower_ascii() == symbol.lower_ascii() { return cell }
  }

  none
}

pub fn Cell.is_letter(self) -> Bool {
  claim result == (self != :gap)

  self is not :gap
}

pub fn Cell.is_known_letter(self) -> Bool {
  claim result == (self is :a | :c | :g | :t)

  @is_letter() and not @is_unknown
}

pub fn is_match(one: Cell, other: Cell) -> Bool {
  // An unknown letter matches nothing, not even itself.
  claim result == (one == other and one is :a | :c | :g | :t)

  one == other and one.is_known_letter()
}

pub fn tells_apart(one: Cell, other: Cell) -> Bool {
  // An unknown letter differs from nothing, not even a gap.
  claim result
    == (one != other and one is :a | :c | :g | :t | :gap and other is :a | :c | :g | :t | :gap)

  one != other and not one.is_unknown and not other.is_unknown
}

// How many letters match at the start of two sequences.
pub fn matching_length(one: [Cell], other: [Cell]) -> Size {
  claim result <= min(one.size, other.size)
  claim every index in 0..result { is_match(one[index], other[index]) }
  claim if result < min(one.size, other.size) { not is_match(one[result], other[result]) }

  size = min(one.size, other.size)
  for index in 0..size {
    if not is_match(one[index], other[index]) { return index }
  }

  size
}

pub spec fn without_gaps(row: [Cell]) -> [Cell] { row.filter(cell => cell != :gap) }

// The sequence that these cells hold, without its gaps.
pub fn letters(cells: [Cell]) -> List<Cell> { cells.filter(cell => cell.is_letter()) }

pub fn letter_count(cells: [Cell]) -> Size { cells.count(cell => cell.is_letter()) }

pub spec fn is_fully_known(row: [Cell]) -> Bool {
  every cell in row { cell is :a | :c | :g | :t | :gap }
}

// Whether two rows are drawn differently, though their sequences match letter for letter.
pub spec fn differ_only_in_gaps(one: [Cell], other: [Cell]) -> Bool {
  one != other
    and without_gaps(one) == without_gaps(other)
    and is_fully_known(one)
    and is_fully_known(other)
}

// A row's sequence, or none if it has an unknown letter and so can't be said to equal another.
pub fn known_sequence(row: [Cell]) -> List<Cell>? {
  claim (result is not none) == is_fully_known(row)
  claim if result is some(sequence) { sequence == without_gaps(row) }

  if row.any(cell => cell.is_unknown) { none } else { letters(row) }
}

pub spec fn spelling(cells: [Cell]) -> [u8] { cells.map(cell => u8(Int(cell.symbol))) }

pub fn spell(cells: [Cell]) -> Text {
  claim result.bytes == spelling(cells)

  var text = ""
  for cell in cells { text.push_char(cell.symbol) }
  text
}

// Numbers a row's letters. As in gene nomenclature, there's no position 0: -1 comes just before 1.
import ./cells { Cell, without_gaps }

// The position of a row's first letter. The bound leaves room in an Int for any row's letters.
pub type Start = Int where it != 0 and -max_start <= it <= max_start

const max_start = 1_000_000_000_000_000_000

pub spec fn is_start(number: Int) -> Bool { number != 0 and number.abs() <= 10.power(18) }

spec fn next_position(position: Int) -> Int {
  if position == -1 { 1 } else { position + 1 }
}

// Counts letters off one at a time, as a reader would.
pub spec fn counted(start: Int, count: Int) -> Int {
  claim if start != 0 and count > 0 {
    result == if start < 0 < start + count { start + count } else { start + count - 1 }
  }

  if count > 0 { return next_position(counted(start, count - 1)) }
  if start == 1 { -1 } else { start - 1 }
}

// The true position of the last letter in `row`, or the one before `start` if it has no letter.
pub spec fn last_position(start: Int, row: [Cell]) -> Int { counted(start, without_gaps(row).size) }

// The true position of the letter that would come after `row`.
pub spec fn following_position(start: Int, row: [Cell]) -> Int {
  next_position(last_position(start, row))
}

// The position of a row's `count`th letter. A count of 0 gives the position before the first.
pub fn position(start: Start, count: Size) -> Int {
  claim result == counted(start, count)
  claim result != 0
  claim if count == 1 { result == start }

  plain = start + count - 1
  if start < 0 and plain >= 0 { return plain + 1 }
  if plain == 0 { -1 } else { plain }
}

pub proof fn letters_are_numbered_in_turn(start: Start, count: Size, following: Size) {
  require following == count + 1

  claim position(start, following) == next_position(position(start, count))
}

// No two of a row's letters share a position.
pub proof fn later_letters_have_higher_positions(start: Start, count: Size, later: Size) {
  require count < later

  claim position(start, count) < position(start, later)
}

// For each column, and then for the row's end, how many letters come before it.
pub fn letters_before(row: [Cell]) -> List<Size> {
  claim result.size == row.size + 1

  // Gaps never advance the count, and every letter does, known or not.
  claim every column in 0..result.size {
    result[column] == row[..column].count(cell => cell != :gap)
  }

  var counts: List<Size> = [0], count: Size = 0
  for cell in row {
    if cell.is_letter() { count += 1 }
    counts.push(count)
  }

  counts
}

// The position of the letter in each column, or none for a gap.
pub fn positions(start: Start, row: [Cell]) -> List<Int?> {
  claim result.size == row.size
  claim every column, cell in row {
    match result[column] {
      some(number) => cell != :gap and number == last_position(start, row[..column + 1])
      none => cell == :gap
    }
  }

  counts = letters_before(row)
  List.filled_by(row.size, column => {
    if row[column].is_letter() { some(position(start, counts[column + 1])) } else { none }
  })
}

spec fn trailing_gaps(row: [Cell]) -> Int {
  claim 0 <= result <= row.size

  if row.last() == :gap { trailing_gaps(row[..row.size - 1]) + 1 } else { 0 }
}

// The true name of the last column of `row`.
pub spec fn last_column_name(start: Int, row: [Cell]) -> [u8] {
  number = signed_decimal(last_position(start, row))
  if row.last() == :gap { number + "." + signed_decimal(trailing_gaps(row)) } else { number }
}

// Names every column. The gaps after position 12 are 12.1, 12.2 and so on.
pub fn column_names(start: Start, row: [Cell]) -> List<Text> {
  claim result.size == row.size
  claim every column, name in result { name.bytes == last_column_name(start, row[..column + 1]) }

  counts = letters_before(row)
  var names = List<Text>(), gaps = 0
  for column, cell in row {
    invariant names.size == column and gaps == trailing_gaps(row[..column])
    invariant every done, name in names { name.bytes == last_column_name(start, row[..done + 1]) }

    gaps = if cell.is_letter() { 0 } else { gaps + 1 }
    latest = position(start, counts[column + 1])
    names.push(if gaps == 0 { "{latest}" } else { "{latest}.{gaps}" })
  }

  names
}

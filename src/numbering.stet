// Numbers a row's letters. As in gene nomenclature, there's no position 0: -1 comes just before 1.
import ./cells { Cell }

// The position of a row's first letter. The bound leaves room in an Int for any row's letters.
pub type Start = Int where it != 0 and -max_start <= it <= max_start

const max_start = 1_000_000_000_000_000_000

spec fn next_position(position: Int) -> Int {
  if position == -1 { 1 } else { position + 1 }
}

// The position of a row's `count`th letter. A count of 0 gives the position before the first.
pub fn position(start: Start, count: Size) -> Int {
  claim result != 0
  claim if count == 1 { result == start }

  plain = start + count - 1
  if start < 0 and plain >= 0 { return plain + 1 }
  if plain == 0 { -1 } else { plain }
}

pub proof fn letters_are_numbered_in_turn(start: Start, count: Size, following: Size) {
  require following == count + 1

  claim position(start, following) == next_position(position(start, count))
}

// For each column, and then for the row's end, how many letters come before it.
pub fn letters_before(row: [Cell]) -> List<Size> {
  claim result.size == row.size + 1

  // Gaps never advance the count, and every letter does, known or not.
  claim every column in 0..result.size {
    result[column] == row[..column].count(cell => cell != :gap)
  }

  var counts: List<Size> = [0], count: Size = 0
  for cell in row {
    if cell.is_letter() { count += 1 }
    counts.push(count)
  }

  counts
}

// The position of the letter in each column, or none for a gap.
pub fn positions(start: Start, row: [Cell]) -> List<Int?> {
  counts = letters_before(row)
  List.filled_by(row.size, column => {
    if row[column].is_letter() { some(position(start, counts[column + 1])) } else { none }
  })
}

// Names every column. The gaps after position 12 are 12.1, 12.2 and so on.
pub fn column_names(start: Start, row: [Cell]) -> List<Text> {
  counts = letters_before(row)
  var names = List<Text>(), gaps = 0
  for column, cell in row {
    gaps = if cell.is_letter() { 0 } else { gaps + 1 }
    latest = position(start, counts[column + 1])
    names.push(if gaps == 0 { "{latest}" } else { "{latest}.{gaps}" })
  }

  names
}

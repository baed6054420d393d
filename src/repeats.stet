// Moves insertions and deletions to their last places in a repeat, where allele tables name them.
import ./cells { Cell, is_match, letters }
import ./differences { Change }

// How many letters match at the start of two sequences.
fn matching_length(one: [Cell], other: [Cell]) -> Size {
  size = min(one.size, other.size)
  for index in 0..size {
    if not is_match(one[index], other[index]) { return index }
  }

  size
}

// Moves a change to its last place, given two sequences that have no difference after it. It can
// move one letter whenever the two match at its place, which they never do for a substitution or an
// unknown letter. Its columns are left as they were.
fn last_place(change: Change, reference: [Cell], variant: [Cell]) -> Change {
  room = reference.size - change.before - change.removed.size
  first_added = variant.size - room - change.added.size
  steps = matching_length(reference[change.before..][..room], variant[first_added..])
  Change {
    ..change,
    before: change.before + steps,
    removed: reference[change.before + steps..][..change.removed.size],
    added: variant[first_added + steps..][..change.added.size],
  }
}

// The column of each of a row's letters.
fn letter_columns(row: [Cell]) -> List<Size> {
  var columns = List<Size>()
  for column, cell in row {
    if cell.is_letter() { columns.push(column) }
  }

  columns
}

// Gives a moved change the columns that decide its regions. A deletion has those of its letters,
// and an insertion, which may have no gap to stand in, has that of the letter before it.
fn with_columns(take change: Change, columns: [Size]) -> Change {
  first = if change.removed.is_empty() { change.before - 1 } else { change.before }
  last = change.before + change.removed.size - 1
  Change { ..change, first_column: columns[first], end_column: columns[last] + 1 }
}

// Takes the changes that were found between two rows, and returns each at its last place. None
// passes the next, since the changes would then no longer give the variant.
pub fn rightmost(changes: [Change], reference_row: [Cell], variant_row: [Cell]) -> List<Change> {
  (reference, variant) = (letters(reference_row), letters(variant_row))
  columns = letter_columns(reference_row)

  // Later changes go first, to make room. The two ends are where the next change now begins.
  var placed = copy changes, reference_end = reference.size, variant_end = variant.size
  for index, change in reverse changes {
    moved = last_place(change, reference[..reference_end], variant[..variant_end])
    variant_end -= reference_end - moved.before - moved.removed.size + moved.added.size
    reference_end = moved.before
    if moved.before != change.before { placed[index] = with_columns(moved, columns) }
  }

  placed
}

// Slides insertions and deletions along a repeat: to their last places, where allele tables name
// them, or either way, to find where else an assay might call them.
import ./cells { Cell, is_match, letters, without_gaps }
import ./differences { Change, find, patched }
import ./numbering { Start }

part proofs/repeats

// How many letters match at the start of two sequences.
fn matching_length(one: [Cell], other: [Cell]) -> Size {
  claim result <= min(one.size, other.size)
  claim every index in 0..result { is_match(one[index], other[index]) }
  claim if result < min(one.size, other.size) { not is_match(one[result], other[result]) }

  size = min(one.size, other.size)
  for index in 0..size {
    if not is_match(one[index], other[index]) { return index }
  }

  size
}

// Whether a change could be drawn one letter further right in this reference. Each row's first
// letter from the change on would then stand opposite the other's, so they have to match.
spec fn can_move(change: Change, reference: [Cell]) -> Bool {
  end = change.before + change.removed.size
  end < reference.size
    and is_match(
      change.removed.first() else reference[end],
      change.added.first() else reference[end],
    )
}

// Whether `placed` is as `change` was, or else is the same kind and size of change further right,
// and has passed only known letters.
spec fn is_moved_from(placed: Change, change: Change, reference: [Cell]) -> Bool {
  placed.kind == change.kind
    and placed.removed.size == change.removed.size
    and placed.added.size == change.added.size
    and change.before <= placed.before <= reference.size - placed.removed.size
    and (if placed.before == change.before { placed == change })
    and every index in change.before..placed.before {
      reference[index].is_known_letter()
        and reference[index + change.removed.size].is_known_letter()
    }
}

// Moves a change to its last place, given two sequences that have no difference after it. It can
// move one letter whenever the two match at its place, which they never do for a substitution or an
// unknown letter. Its columns are left as they were.
fn last_place(change: Change, reference: [Cell], variant: [Cell]) -> Change {
  proved require is_last_change(change, reference, variant)
  proved require change.removed.is_empty()
    or change.added.is_empty()
    or not can_move(change, reference)
  claim is_last_change(result, reference, variant) and is_moved_from(result, change, reference)
  claim not can_move(result, reference)
  claim if not can_move(change, reference) { result == change }
  claim passed_the_same(change, result, reference, variant)

  room = reference.size - change.before - change.removed.size
  first_added = variant.size - room - change.added.size
  steps = matching_length(reference[change.before..][..room], variant[first_added..])
  Change {
    ..change,
    before: change.before + steps,
    removed: reference[change.before + steps..][..change.removed.size],
    added: variant[first_added + steps..][..change.added.size],
  }
}

// The column of each of a row's letters.
fn letter_columns(row: [Cell]) -> List<Size> {
  var columns = List<Size>()
  for column, cell in row {
    if cell.is_letter() { columns.push(column) }
  }

  columns
}

// Gives a moved change the columns that decide its regions. A deletion has those of its letters,
// and an insertion, which may have no gap to stand in, has that of the letter before it.
fn with_columns(take change: Change, columns: [Size]) -> Change {
  first = if change.removed.is_empty() { change.before - 1 } else { change.before }
  last = change.before + change.removed.size - 1
  Change { ..change, first_column: columns[first], end_column: columns[last] + 1 }
}

// The reference up to where the change at this index begins, or all of it if there's none.
spec fn up_to(changes: [Change], index: Int, reference: [Cell]) -> [Cell] {
  reference[..min(changes.get(index)?.before else reference.size, reference.size)]
}

// Takes the changes that were found between two rows, and returns each at its last place. None
// passes the next, since the changes would then no longer give the variant.
pub fn rightmost(changes: [Change], reference_row: [Cell], variant_row: [Cell]) -> List<Change> {
  spec sequence = without_gaps(reference_row)
  proved require patched(sequence, changes) == without_gaps(variant_row)
  proved require every change in changes {
    differences.is_found_in(change, reference_row, variant_row)
  }

  claim patched(sequence, result) == without_gaps(variant_row)
  claim result.size == changes.size
  claim every index, change in changes { is_moved_from(result[index], change, sequence) }
  claim every index, placed in result { not can_move(placed, up_to(result, index + 1, sequence)) }
  claim every index, change in changes {
    if change.kind is :substitution | :unknown { result[index] == change }
  }

  (reference, variant) = (letters(reference_row), letters(variant_row))
  columns = letter_columns(reference_row)

  // Later changes go first, to make room. The two ends are where the next change now begins.
  var placed = copy changes, reference_end = reference.size, variant_end = variant.size
  for index, change in reverse changes {
    invariant placed.size == changes.size and placed[..index] == changes[..index]
    invariant reference_end
      == if index < placed.size { placed[index].before } else { reference.size }
    invariant patched(reference[..reference_end], changes[..index]) == variant[..variant_end]
    invariant patched(reference, placed) == variant
    invariant every done in index..changes.size {
      is_moved_from(placed[done], changes[done], reference)
        and not can_move(placed[done], up_to(placed, done + 1, reference))
        and if changes[done].kind is :substitution | :unknown { placed[done] == changes[done] }
    }

    spec earlier = placed
    proof only_gaps_move(change, reference_row, variant_row, reference[..reference_end])
    proof last_change_is_last(
      changes[..index + 1],
      reference[..reference_end],
      variant[..variant_end],
    )
    moved = last_place(change, reference[..reference_end], variant[..variant_end])
    if moved.before != change.before { placed[index] = with_columns(moved, columns) }
    proof last_change_may_move(
      changes[..index + 1],
      placed[index],
      reference[..reference_end],
      variant[..variant_end],
    )
    prove placed[..index + 1] == changes[..index] + [placed[index]]
    proof earlier_changes_may_differ(earlier, placed, index + 1, reference)
    variant_end -= reference_end - moved.before - moved.removed.size + moved.added.size
    reference_end = moved.before
  }

  placed
}

// Whether the only difference between two rows is one insertion or one deletion.
spec fn is_one_gap(changes: [Change]) -> Bool {
  changes.size == 1 and changes[0].kind is :insertion | :deletion
}

// An only difference gets the same name in any two drawings of the same two sequences. A drawing is
// the reference's row and the variant's.
pub proof fn drawing_is_ignored(
  start: Start,
  one: ([Cell], [Cell]),
  other: ([Cell], [Cell]),
  one_placed: [Change],
  other_placed: [Change],
) {
  require one.0.size == one.1.size and other.0.size == other.1.size
  require without_gaps(one.0) == without_gaps(other.0)
    and without_gaps(one.1) == without_gaps(other.1)
  require is_one_gap(find(one.0, one.1)) and is_one_gap(find(other.0, other.1))
  require one_placed == rightmost(find(one.0, one.1), one.0, one.1)
  require other_placed == rightmost(find(other.0, other.1), other.0, other.1)
  claim one_placed[0].name(start) == other_placed[0].name(start)

  only_change_ends_the_match(one_placed, one.0, one.1)
  only_change_ends_the_match(other_placed, other.0, other.1)
}

// How far a change could slide to the left and to the right, if only the letters `earlier` and
// `later` lie between it and its neighbors. At each step, the letter that it passes has to match
// the one that it leaves behind.
fn slack(change: Change, earlier: [Cell], later: [Cell]) -> (Size, Size) {
  claim result.0 <= earlier.size and result.1 <= later.size
  claim if change.kind is :insertion | :deletion {
    is_stuck(change, earlier, later, result.0, result.1)
  }

  if change.kind is :substitution | :unknown { return (0, 0) }
  own = change.removed + change.added
  left = matching_length((earlier + own).reversed(), earlier.reversed())
  (left, matching_length(own + later, later))
}

// Whether a column has one of a deletion's letters, or is one of the gaps at an insertion's place.
spec fn stands_at(change: Change, reference_row: [Cell], column: Int) -> Bool {
  if not (0 <= column < reference_row.size) { return false }
  before = without_gaps(reference_row[..column]).size
  if reference_row[column] == :gap { return change.removed.is_empty() and before == change.before }
  change.before <= before < change.before + change.removed.size
}

// Whether an assay could call `other` in place of `change`, since either alone gives this variant.
spec fn is_same_gap(change: Change, other: Change, reference: [Cell], variant: [Cell]) -> Bool {
  (other.removed.is_empty() or other.added.is_empty())
    and patched(reference, [change]) == variant
    and patched(reference, [other]) == variant
    and every at in min(change.before, other.before)
        ..max(change.before, other.before) + change.removed.size {
          reference.get(at) is some(:a | :c | :g | :t)
        }
}

// Whether one of a variant's changes could slide to each column, and isn't drawn there. A deletion
// reaches the letters that it could remove, and an insertion the gaps at its other places.
pub fn reached_columns(reference_row: [Cell], variant_row: [Cell]) -> List<Bool> {
  require reference_row.size == variant_row.size
  claim result.size == reference_row.size

  // An only difference is warned of wherever else it could be called.
  claim if find(reference_row, variant_row) returns found and is_one_gap(found) {
    every other: Change, column: Int {
      if is_same_gap(found[0], other, without_gaps(reference_row), without_gaps(variant_row))
          and stands_at(other, reference_row, column)
          and not stands_at(found[0], reference_row, column) {
        result[column]
      }
    }
  }

  changes = find(reference_row, variant_row)
  reference = letters(reference_row)

  // Both go by how many of the reference's letters come before.
  var at_letter = List.filled(reference.size, false)
  var at_gap = List.filled(reference.size + 1, false)
  var low: Size = 0
  for index, change in changes {
    invariant if index == 0 { low == 0 }
    invariant if index == 1 and is_one_gap(changes) {
      every other: Change {
        if is_same_gap(changes[0], other, reference, without_gaps(variant_row)) {
          is_marked(changes[0], other, at_letter, at_gap)
        }
      }
    }

    (first, end) = (change.before, change.before + change.removed.size)
    high = changes.get(index + 1)?.before else reference.size
    (left, right) = slack(change, reference[low..first], reference[end..high])
    prove every other: Change {
      if is_one_gap(changes) and is_same_gap(change, other, reference, without_gaps(variant_row)) {
        first - left <= other.before <= first + right and other.removed.size == change.removed.size
      }
    } by {
      same_gap_is_in_reach(change, other, reference, without_gaps(variant_row), left, right)
    }

    if change.kind is :insertion {
      at_gap[first - left..first].fill(true)
      at_gap[first + 1..first + 1 + right].fill(true)
    } else {
      at_letter[first - left..first].fill(true)
      at_letter[end..end + right].fill(true)
    }

    low = end
  }

  before = numbering.letters_before(reference_row)
  prove every column in 0..reference_row.size {
    before[column] == without_gaps(reference_row[..column]).size
  }

  List.filled_by(reference_row.size, column => {
    if reference_row[column].is_letter() {
      at_letter[before[column]]
    } else {
      at_gap[before[column]]
    }
  })
}

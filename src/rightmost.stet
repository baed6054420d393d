// Moves insertions and deletions to their last places in a repeat, where allele tables name them.
import ./cells { Cell, is_match, letters, matching_length, without_gaps }
import ./differences { Change, Columns, find, is_one_gap, patched }
import ./numbering { Start }

part proofs/rightmost

// Whether a change could be drawn one letter further right in this reference. Each row's first
// letter from the change on would then stand opposite the other's, so they have to match.
spec fn can_move(change: Change, reference: [Cell]) -> Bool {
  end = change.before + change.removed.size
  end < reference.size
    and is_match(
      change.removed.first() else reference[end],
      change.added.first() else reference[end],
    )
}

// Whether `placed` is as `change` was, or else is the same kind and size of change further right,
// and has passed only known letters.
spec fn is_moved_from(placed: Change, change: Change, reference: [Cell]) -> Bool {
  placed.kind == change.kind
    and placed.drawn == change.drawn
    and placed.removed.size == change.removed.size
    and placed.added.size == change.added.size
    and change.before <= placed.before <= reference.size - placed.removed.size
    and (if placed.before == change.before { placed == change })
    and every index in change.before..placed.before {
      reference[index].is_known_letter()
        and reference[index + change.removed.size].is_known_letter()
    }
}

// Moves a change to its last place, given two sequences that have no difference after it. It can
// move one letter whenever the two match at its place, which they never do for a substitution or an
// unknown letter.
fn last_place(change: Change, reference: [Cell], variant: [Cell]) -> Change {
  proved require is_last_change(change, reference, variant)
  proved require change.removed.is_empty()
    or change.added.is_empty()
    or not can_move(change, reference)
  claim is_last_change(result, reference, variant) and is_moved_from(result, change, reference)
  claim not can_move(result, reference)
  claim if not can_move(change, reference) { result == change }
  claim passed_the_same(change, result, reference, variant)

  room = reference.size - change.before - change.removed.size
  first_added = variant.size - room - change.added.size
  steps = matching_length(reference[change.before..][..room], variant[first_added..])
  Change {
    ..change,
    before: change.before + steps,
    removed: reference[change.before + steps..][..change.removed.size],
    added: variant[first_added + steps..][..change.added.size],
  }
}

// The reference up to where the change at this index begins, or all of it if there's none.
spec fn up_to(changes: [Change], index: Int, reference: [Cell]) -> [Cell] {
  reference[..min(changes.get(index)?.before else reference.size, reference.size)]
}

// Takes the changes that were found between two rows, and returns each at its last place. None
// passes the next, since the changes would then no longer give the variant.
pub fn last_places(changes: [Change], reference_row: [Cell], variant_row: [Cell]) -> List<Change> {
  spec sequence = without_gaps(reference_row)
  proved require patched(sequence, changes) == without_gaps(variant_row)
  proved require every change in changes {
    differences.is_found_in(change, reference_row, variant_row)
  }

  claim patched(sequence, result) == without_gaps(variant_row)
  claim result.size == changes.size
  claim every index, change in changes { is_moved_from(result[index], change, sequence) }
  claim every index, placed in result { not can_move(placed, up_to(result, index + 1, sequence)) }
  claim every index, change in changes {
    if change.kind is :substitution | :unknown { result[index] == change }
  }

  (reference, variant) = (letters(reference_row), letters(variant_row))

  // Later changes go first, to make room. The two ends are where the next change now begins.
  var placed = copy changes, reference_end = reference.size, variant_end = variant.size
  for index, change in reverse changes {
    invariant placed.size == changes.size and placed[..index] == changes[..index]
    invariant reference_end
      == if index < placed.size { placed[index].before } else { reference.size }
    invariant patched(reference[..reference_end], changes[..index]) == variant[..variant_end]
    invariant patched(reference, placed) == variant
    invariant every done in index..changes.size {
      is_moved_from(placed[done], changes[done], reference)
        and not can_move(placed[done], up_to(placed, done + 1, reference))
        and if changes[done].kind is :substitution | :unknown { placed[done] == changes[done] }
    }

    spec earlier = placed
    proof only_gaps_move(change, reference_row, variant_row, reference[..reference_end])
    proof last_change_is_last(
      changes[..index + 1],
      reference[..reference_end],
      variant[..variant_end],
    )
    moved = last_place(change, reference[..reference_end], variant[..variant_end])
    if moved.before != change.before { placed[index] = moved }
    proof last_change_may_move(
      changes[..index + 1],
      placed[index],
      reference[..reference_end],
      variant[..variant_end],
    )
    prove placed[..index + 1] == changes[..index] + [placed[index]]
    proof earlier_changes_may_differ(earlier, placed, index + 1, reference)
    variant_end -= reference_end - moved.before - moved.removed.size + moved.added.size
    reference_end = moved.before
  }

  placed
}

// An only difference gets the same name in any two drawings of the same two sequences. A drawing is
// the reference's row and the variant's.
pub proof fn drawing_is_ignored(
  start: Start,
  one: ([Cell], [Cell]),
  other: ([Cell], [Cell]),
  one_placed: [Change],
  other_placed: [Change],
) {
  require one.0.size == one.1.size and other.0.size == other.1.size
  require without_gaps(one.0) == without_gaps(other.0)
    and without_gaps(one.1) == without_gaps(other.1)
  require is_one_gap(find(one.0, one.1)) and is_one_gap(find(other.0, other.1))
  require one_placed == last_places(find(one.0, one.1), one.0, one.1)
  require other_placed == last_places(find(other.0, other.1), other.0, other.1)
  claim one_placed[0].name(start) == other_placed[0].name(start)

  only_change_ends_the_match(one_placed, one.0, one.1)
  only_change_ends_the_match(other_placed, other.0, other.1)
}

// The column of each of a row's letters.
pub fn letter_columns(row: [Cell]) -> List<Size> {
  var columns = List<Size>()
  for column, cell in row {
    if cell.is_letter() { columns.push(column) }
  }

  columns
}

// The columns that decide a moved change's regions, given the reference's `letter_columns`. A
// deletion has those of its letters, and an insertion, which may have no gap to stand in, has that
// of the letter before it.
pub fn region_columns(moved: Change, columns: [Size]) -> Columns {
  first = if moved.removed.is_empty() { moved.before - 1 } else { moved.before }
  Columns { first: columns[first], end: columns[moved.removed_end() - 1] + 1 }
}

// Slides insertions and deletions both ways along a repeat, to find where else an assay might call
// them. The warnings come from this.
import ./cells { Cell, is_match, letters, matching_length, without_gaps }
import ./differences { Change, find, is_one_gap, patched }
import ./numbering

part proofs/reach

// How far a change could slide to the left and to the right, if only the letters `earlier` and
// `later` lie between it and its neighbors. At each step, the letter that it passes has to match
// the one that it leaves behind.
fn slack(change: Change, earlier: [Cell], later: [Cell]) -> (Size, Size) {
  claim result.0 <= earlier.size and result.1 <= later.size
  claim if change.kind is :insertion | :deletion {
    is_stuck(change, earlier, later, result.0, result.1)
  }

  if change.kind is :substitution | :unknown { return (0, 0) }
  own = change.removed + change.added
  left = matching_length((earlier + own).reversed(), earlier.reversed())
  (left, matching_length(own + later, later))
}

// Whether a column has one of a deletion's letters, or is one of the gaps at an insertion's place.
spec fn stands_at(change: Change, reference_row: [Cell], column: Int) -> Bool {
  if not (0 <= column < reference_row.size) { return false }
  before = without_gaps(reference_row[..column]).size
  if reference_row[column] == :gap { return change.removed.is_empty() and before == change.before }
  change.before <= before < change.before + change.removed.size
}

// Whether an assay could call `other` in place of `change`, since either alone gives this variant.
spec fn is_same_gap(change: Change, other: Change, reference: [Cell], variant: [Cell]) -> Bool {
  (other.removed.is_empty() or other.added.is_empty())
    and patched(reference, [change]) == variant
    and patched(reference, [other]) == variant
    and every at in min(change.before, other.before)
        ..max(change.before, other.before) + change.removed.size {
          reference.get(at) is some(:a | :c | :g | :t)
        }
}

// Whether one of a variant's changes could slide to each column, and isn't drawn there. A deletion
// reaches the letters that it could remove, and an insertion the gaps at its other places.
pub fn reached_columns(reference_row: [Cell], variant_row: [Cell]) -> List<Bool> {
  require reference_row.size == variant_row.size
  claim result.size == reference_row.size

  // An only difference is warned of wherever else it could be called.
  claim if find(reference_row, variant_row) returns found and is_one_gap(found) {
    every other: Change, column: Int {
      if is_same_gap(found[0], other, without_gaps(reference_row), without_gaps(variant_row))
          and stands_at(other, reference_row, column)
          and not stands_at(found[0], reference_row, column) {
        result[column]
      }
    }
  }

  changes = find(reference_row, variant_row)
  reference = letters(reference_row)

  // Both go by how many of the reference's letters come before.
  var at_letter = List.filled(reference.size, false)
  var at_gap = List.filled(reference.size + 1, false)
  var low: Size = 0
  for index, change in changes {
    invariant if index == 0 { low == 0 }
    invariant if index == 1 and is_one_gap(changes) {
      every other: Change {
        if is_same_gap(changes[0], other, reference, without_gaps(variant_row)) {
          is_marked(changes[0], other, at_letter, at_gap)
        }
      }
    }

    (first, end) = (change.before, change.before + change.removed.size)
    high = changes.get(index + 1)?.before else reference.size
    (left, right) = slack(change, reference[low..first], reference[end..high])
    prove every other: Change {
      if is_one_gap(changes) and is_same_gap(change, other, reference, without_gaps(variant_row)) {
        first - left <= other.before <= first + right and other.removed.size == change.removed.size
      }
    } by {
      same_gap_is_in_reach(change, other, reference, without_gaps(variant_row), left, right)
    }

    if change.kind is :insertion {
      at_gap[first - left..first].fill(true)
      at_gap[first + 1..first + 1 + right].fill(true)
    } else {
      at_letter[first - left..first].fill(true)
      at_letter[end..end + right].fill(true)
    }

    low = end
  }

  before = numbering.letters_before(reference_row)
  prove every column in 0..reference_row.size {
    before[column] == without_gaps(reference_row[..column]).size
  }

  List.filled_by(reference_row.size, column => {
    if reference_row[column].is_letter() {
      at_letter[before[column]]
    } else {
      at_gap[before[column]]
    }
  })
}

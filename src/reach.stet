// Slides insertions and deletions both ways along a repeat, to find where else an assay might call
// them. The warnings come from this.
import ./cells { Cell, is_match, letters, matching_length, without_gaps }
import ./differences { Change, find, is_one_gap, patched }
import ./numbering

part proofs/reach

// Whether a column has one of a deletion's letters, or is one of the gaps at an insertion's place.
spec fn stands_at(change: Change, reference_row: [Cell], column: Int) -> Bool {
  if not (0 <= column < reference_row.size) { return false }
  before = without_gaps(reference_row[..column]).size
  if reference_row[column] == :gap { return change.removed.is_empty() and before == change.before }
  change.before <= before < change.before + change.removed.size
}

// Whether an assay could call `other` in place of `change`, since either alone gives this variant.
spec fn is_same_gap(change: Change, other: Change, reference: [Cell], variant: [Cell]) -> Bool {
  (other.removed.is_empty() or other.added.is_empty())
    and patched(reference, [change]) == variant
    and patched(reference, [other]) == variant
    and every at in min(change.before, other.before)
        ..max(change.before, other.before) + change.removed.size {
          reference.get(at) is some(:a | :c | :g | :t)
        }
}

// How many letters a change could slide each way.
type Slack { left: Size, right: Size }

// Only the letters `earlier` and `later` lie between the change and its neighbors. At each step,
// the letter that it passes has to match the one that it leaves behind.
fn slack_between(change: Change, earlier: [Cell], later: [Cell]) -> Slack {
  claim result.left <= earlier.size and result.right <= later.size
  claim if change.kind is :insertion | :deletion { is_stuck(change, earlier, later, result) }

  if change.kind is :substitution | :unknown { return Slack { left: 0, right: 0 } }
  own = change.removed + change.added
  Slack {
    left: matching_length((earlier + own).reversed(), earlier.reversed()),
    right: matching_length(own + later, later),
  }
}

// The slack of the change at this index, while the others stay where they're drawn.
fn slack_of(changes: [Change], index: Size, reference: [Cell]) -> Slack {
  require index < changes.size

  change = changes[index]
  low = if index == 0 { 0 } else { changes[index - 1].removed_end() }
  high = changes.get(index + 1)?.before else reference.size
  slack_between(change, reference[low..change.before], reference[change.removed_end()..high])
}

// The reference's letters that deletions reach, and the places between them that insertions reach.
// Both go by how many of its letters come before.
type Reached { at_letter: List<Bool>, at_gap: List<Bool> }

fn Reached.new(letter_count: Size) -> Reached {
  Reached {
    at_letter: List.filled(letter_count, false),
    at_gap: List.filled(letter_count + 1, false),
  }
}

// Marks what a change reaches on either side of where it's drawn.
fn Reached.mark(edit self, change: Change, slack: Slack) {
  claim covers(self, change, slack)

  (first, end) = (change.before, change.removed_end())
  if change.kind is :insertion {
    @at_gap[first - slack.left..first].fill(true)
    @at_gap[first + 1..first + 1 + slack.right].fill(true)
  } else {
    @at_letter[first - slack.left..first].fill(true)
    @at_letter[end..end + slack.right].fill(true)
  }
}

fn Reached.by_column(self, reference_row: [Cell]) -> List<Bool> {
  claim result.size == reference_row.size
  claim every column in 0..result.size { result[column] == has_column(self, reference_row, column) }

  before = numbering.letters_before(reference_row)
  List.filled_by(reference_row.size, column => {
    if reference_row[column].is_letter() {
      @at_letter[before[column]]
    } else {
      @at_gap[before[column]]
    }
  })
}

// Whether one of a variant's changes could slide to each column, and isn't drawn there. A deletion
// reaches the letters that it could remove, and an insertion the gaps at its other places.
pub fn reached_columns(reference_row: [Cell], variant_row: [Cell]) -> List<Bool> {
  require reference_row.size == variant_row.size
  claim result.size == reference_row.size

  // An only difference is warned of wherever else it could be called.
  claim if find(reference_row, variant_row) returns found and is_one_gap(found) {
    every other: Change, column: Int {
      if is_same_gap(found[0], other, without_gaps(reference_row), without_gaps(variant_row))
          and stands_at(other, reference_row, column)
          and not stands_at(found[0], reference_row, column) {
        result[column]
      }
    }
  }

  changes = find(reference_row, variant_row)
  reference = letters(reference_row)
  var reached = Reached(reference.size)
  for index, change in changes { reached.mark(change, slack_of(changes, index, reference)) }

  proof only_gap_is_reached(reached, changes, reference_row, variant_row)
  reached.by_column(reference_row)
}

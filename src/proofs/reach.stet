// Why sliding an only gap finds every other place where it would give the same sequence.
part of reach

// Whether a change could slide no further than its slack.
spec fn is_stuck(change: Change, earlier: [Cell], later: [Cell], slack: Slack) -> Bool {
  own = change.removed + change.added
  at = earlier.size - 1 - slack.left
  (if 0 <= at < earlier.size { not is_match((earlier + own)[at + own.size], earlier[at]) })
    and if slack.right < later.size { not is_match((own + later)[slack.right], later[slack.right]) }
}

// Whether all that's within a change's slack is marked, apart from where it's drawn.
spec fn covers(reached: Reached, change: Change, slack: Slack) -> Bool {
  if change.kind is :insertion {
    every at in change.before - slack.left..change.before + slack.right + 1 {
      at == change.before or reached.at_gap.get(at) == true
    }
  } else {
    every at in change.before - slack.left..change.removed_end() + slack.right {
      change.before <= at < change.removed_end() or reached.at_letter.get(at) == true
    }
  }
}

spec fn has_column(reached: Reached, reference_row: [Cell], column: Int) -> Bool {
  if not (0 <= column < reference_row.size) { return false }
  marks = if reference_row[column] == :gap { reached.at_gap } else { reached.at_letter }
  marks.get(without_gaps(reference_row[..column]).size) == true
}

proof fn same_gap_is_in_reach(
  change: Change,
  other: Change,
  reference: [Cell],
  variant: [Cell],
  slack: Slack,
) {
  require is_same_gap(change, other, reference, variant)
  require change.removed.is_empty() or change.added.is_empty()
  require change.removed_end() <= reference.size
  require is_stuck(change, reference[..change.before], reference[change.removed_end()..], slack)
  claim other.removed.size == change.removed.size
  claim change.before - slack.left <= other.before <= change.before + slack.right
}

proof fn only_gap_is_reached(
  reached: Reached,
  changes: [Change],
  reference_row: [Cell],
  variant_row: [Cell],
) {
  spec reference = without_gaps(reference_row)
  spec variant = without_gaps(variant_row)

  require every change in changes { differences.is_found_in(change, reference_row, variant_row) }
  require if is_one_gap(changes) { covers(reached, changes[0], slack_of(changes, 0, reference)) }

  claim every other: Change, column: Int {
    if is_one_gap(changes)
        and is_same_gap(changes[0], other, reference, variant)
        and stands_at(other, reference_row, column)
        and not stands_at(changes[0], reference_row, column) {
      has_column(reached, reference_row, column)
    }
  } by {
    if is_one_gap(changes) and is_same_gap(changes[0], other, reference, variant) {
      same_gap_is_in_reach(changes[0], other, reference, variant, slack_of(changes, 0, reference))
    }
  }
}

// Why sliding an only gap finds every other place where it would give the same sequence.
part of reach

// Whether a change could slide no further than `left` and `right` letters.
spec fn is_stuck(change: Change, earlier: [Cell], later: [Cell], left: Int, right: Int) -> Bool {
  own = change.removed + change.added
  at = earlier.size - 1 - left
  (if 0 <= at < earlier.size { not is_match((earlier + own)[at + own.size], earlier[at]) })
    and if 0 <= right < later.size { not is_match((own + later)[right], later[right]) }
}

// Whether all that `other` stands at is marked, apart from where `change` does.
spec fn is_marked(change: Change, other: Change, at_letter: [Bool], at_gap: [Bool]) -> Bool {
  other.removed.size == change.removed.size
    and (if other.removed.is_empty() and other.before != change.before {
      at_gap.get(other.before) == true
    })
    and every at in other.before..other.before + other.removed.size {
      change.before <= at < change.before + change.removed.size or at_letter.get(at) == true
    }
}

proof fn same_gap_is_in_reach(
  change: Change,
  other: Change,
  reference: [Cell],
  variant: [Cell],
  left: Size,
  right: Size,
) {
  require is_same_gap(change, other, reference, variant)
  require change.removed.is_empty() or change.added.is_empty()
  require change.before + change.removed.size <= reference.size
  require is_stuck(
    change,
    reference[..change.before],
    reference[change.before + change.removed.size..],
    left,
    right,
  )
  claim other.removed.size == change.removed.size
  claim change.before - left <= other.before <= change.before + right
}

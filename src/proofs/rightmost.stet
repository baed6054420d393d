// Why moved changes still give the variant, why only gaps move, and why an only gap ends up in one
// place however it was drawn.
part of rightmost

// How many of the variant's letters come before a change that's the last between the two.
spec fn variant_before(change: Change, reference: [Cell], variant: [Cell]) -> Int {
  variant.size - change.added.size - (reference.size - change.before - change.removed.size)
}

// Whether the two sequences end with the change's letters, and then with the same ones.
spec fn is_last_change(change: Change, reference: [Cell], variant: [Cell]) -> Bool {
  end = change.before + change.removed.size
  at = variant_before(change, reference, variant)
  end <= reference.size
    and at >= 0
    and reference[change.before..end] == change.removed
    and variant[at..at + change.added.size] == change.added
    and variant[at + change.added.size..] == reference[end..]
}

proof fn last_change_is_last(changes: [Change], reference: [Cell], variant: [Cell]) {
  require changes.size > 0 and patched(reference, changes) == variant

  spec last = changes[changes.size - 1]
  claim is_last_change(last, reference, variant)
  claim patched(reference[..last.before], changes[..changes.size - 1])
    == variant[..variant_before(last, reference, variant)]
}

// Whether the letters that a change has passed are the same in the two sequences.
spec fn passed_the_same(change: Change, moved: Change, reference: [Cell], variant: [Cell]) -> Bool {
  at = variant_before(change, reference, variant)
  end = variant_before(moved, reference, variant)
  change.before <= moved.before <= reference.size
    and 0 <= at <= end <= variant.size
    and reference[change.before..moved.before] == variant[at..end]
}

proof fn last_change_may_move(
  changes: [Change],
  moved: Change,
  reference: [Cell],
  variant: [Cell],
) {
  require changes.size > 0 and patched(reference, changes) == variant
  require is_last_change(moved, reference, variant)
  require passed_the_same(changes[changes.size - 1], moved, reference, variant)

  spec earlier = changes[..changes.size - 1]
  claim patched(reference[..moved.before], earlier)
    == variant[..variant_before(moved, reference, variant)]
  claim patched(reference, earlier + [moved]) == variant
}

proof fn changes_are_inside(changes: [Change], reference: [Cell]) {
  require patched(reference, changes) is not none
  claim every change in changes { change.before <= reference.size }

  if changes.last() is some(last) {
    changes_are_inside(changes[..changes.size - 1], reference[..last.before])
  }
}

// Later changes depend only on what the first `count` make of the letters before them.
proof fn earlier_changes_may_differ(one: [Change], other: [Change], count: Int, reference: [Cell]) {
  require 0 <= count <= one.size == other.size and one[count..] == other[count..]
  require patched(reference, one) is not none
  require patched(up_to(one, count, reference), one[..count])
    == patched(up_to(one, count, reference), other[..count])
  claim patched(reference, one) == patched(reference, other)
  decreases one.size

  if count < one.size {
    last = one.size - 1
    changes_are_inside(one[..last], reference[..one[last].before])
    earlier_changes_may_differ(one[..last], other[..last], count, reference[..one[last].before])
  }
}

proof fn only_gaps_move(
  change: Change,
  reference_row: [Cell],
  variant_row: [Cell],
  reference: [Cell],
) {
  require differences.is_found_in(change, reference_row, variant_row)
  claim change.removed.is_empty() or change.added.is_empty() or not can_move(change, reference)
  claim if change.kind is :substitution | :unknown { not can_move(change, reference) }

  (first, end) = (change.drawn.first, change.drawn.end)
  first_letter_stays_first(reference_row[first..end])
}

proof fn first_letter_stays_first(row: [Cell]) {
  require row.size > 0
  claim if row[0] != :gap { without_gaps(row).first() == row[0] }
}

// Whether a change is an insertion or a deletion that stands where the sequences stop matching.
spec fn ends_the_match(change: Change, reference: [Cell], variant: [Cell]) -> Bool {
  is_last_change(change, reference, variant)
    and variant_before(change, reference, variant) == change.before
    and (change.removed.is_empty() or change.added.is_empty())
    and (every index in 0..change.before { is_match(reference[index], variant[index]) })
    and if change.before < min(reference.size, variant.size) {
      not is_match(reference[change.before], variant[change.before])
    }
}

proof fn known_cells_give_known_letters(row: [Cell]) {
  require cells.is_fully_known(row)
  claim every cell in without_gaps(row) { cell.is_known_letter() }
}

proof fn only_change_ends_the_match(placed: [Change], reference_row: [Cell], variant_row: [Cell]) {
  require reference_row.size == variant_row.size and is_one_gap(find(reference_row, variant_row))
  require placed == last_places(find(reference_row, variant_row), reference_row, variant_row)
  claim ends_the_match(placed[0], without_gaps(reference_row), without_gaps(variant_row))

  changes = find(reference_row, variant_row)
  known_cells_give_known_letters(reference_row[..changes[0].drawn.first])
}

// Finds and names the differences between the reference and a variant.
import ./cells { Cell, is_match, letters, spelling, tells_apart, without_gaps }
import ./numbering { Start, position }

// What one column holds. An unreadable one has two letters, of which at least one is unknown.
type Pairing = matched | empty | substituted | inserted | deleted | unreadable

pub type Kind = substitution | insertion | deletion | unknown

// The alignment's columns `first..end`.
pub data Columns { first: Size, end: Size }

// Replaces the reference's letters `removed`, which follow its first `before` letters, by `added`.
// `drawn` is always where the file draws the change, even once it's been moved along a repeat.
pub data Change { drawn: Columns, before: Size, removed: List<Cell>, added: List<Cell>, kind: Kind }

// How many of the reference's letters come before the change's end.
pub fn Change.removed_end(self) -> Int { @before + @removed.size }

fn pairing(reference: Cell, variant: Cell) -> Pairing {
  match (reference, variant) {
    (:gap, :gap) => :empty
    (:gap, _) => :inserted
    (_, :gap) => :deleted
    _ if is_match(reference, variant) => :matched
    _ if tells_apart(reference, variant) => :substituted
    else => :unreadable
  }
}

// Whether the run goes on in the first column from `from` that isn't a gap in both rows.
spec fn carries_on(run: Pairing, reference: [Cell], variant: [Cell], from: Int) -> Bool {
  decreases reference.size - from

  if not (0 <= from < reference.size == variant.size) { return false }
  here = pairing(reference[from], variant[from])
  here == run or (here is :empty and carries_on(run, reference, variant, from + 1))
}

// Where the change that starts at `first` ends. Columns that only other rows use don't split it.
fn change_end(reference: [Cell], variant: [Cell], first: Size) -> Size {
  require first < reference.size == variant.size
  claim first < result <= reference.size
  claim if pairing(reference[first], variant[first]) is :substituted { result == first + 1 }
  claim every column in first..result {
    here = pairing(reference[column], variant[column])
    here is :empty or here == pairing(reference[first], variant[first])
  }

  claim pairing(reference[result - 1], variant[result - 1])
    == pairing(reference[first], variant[first])
  claim if pairing(reference[first], variant[first]) is not :substituted {
    not carries_on(pairing(reference[first], variant[first]), reference, variant, result)
  }

  run = pairing(reference[first], variant[first])
  var end = first + 1
  if run is :substituted { return end }
  for column in first + 1..reference.size {
    invariant carries_on(run, reference, variant, end)
      == carries_on(run, reference, variant, column)

    here = pairing(reference[column], variant[column])
    if here == run { end = column + 1 } else if here is not :empty { break }
  }

  end
}

fn kind_of(run: Pairing, removed: [Cell], added: [Cell]) -> Kind {
  match run {
    :substituted => :substitution
    :inserted if added.any(cell => cell.is_known_letter()) => :insertion
    :deleted if removed.any(cell => cell.is_known_letter()) => :deletion
    else => :unknown
  }
}

// Makes the changes to a sequence, going only by their positions and letters.
pub spec fn patched(sequence: [Cell], changes: [Change]) -> [Cell]? {
  last = changes.last() else return sequence
  end = last.before + last.removed.size
  if end > sequence.size or sequence[last.before..end] != last.removed { return none }
  head = try patched(sequence[..last.before], changes[..changes.size - 1])
  head + last.added + sequence[end..]
}

// Whether a change says what its own columns hold, and stands where they do in the reference.
spec fn describes(change: Change, reference: [Cell], variant: [Cell]) -> Bool {
  first = change.drawn.first
  end = change.drawn.end
  first < end <= reference.size == variant.size
    and change.before == without_gaps(reference[..first]).size
    and change.removed == without_gaps(reference[first..end])
    and change.added == without_gaps(variant[first..end])
    and (every column in first..end { not is_match(reference[column], variant[column]) })
    and (change.kind != :unknown)
      == any column in first..end { tells_apart(reference[column], variant[column]) }
}

spec fn fits_its_kind(change: Change) -> Bool {
  match change.kind {
    :substitution => change.removed.size == 1 and change.added.size == 1
    :insertion => change.removed.is_empty()
    :deletion => change.added.is_empty()
    :unknown => true
  }
}

// Whether a change begins and ends at a letter, and has letters of the same rows all the way along.
spec fn is_of_one_piece(change: Change, reference: [Cell], variant: [Cell]) -> Bool {
  first = change.drawn.first
  end = change.drawn.end
  first < end <= reference.size == variant.size
    and (reference[first] != :gap or variant[first] != :gap)
    and (reference[end - 1] != :gap or variant[end - 1] != :gap)
    and every column in first..end {
      (reference[column] == :gap and variant[column] == :gap)
        or ((reference[column] == :gap) == change.removed.is_empty()
          and (variant[column] == :gap) == change.added.is_empty())
    }
}

pub spec fn is_found_in(change: Change, reference: [Cell], variant: [Cell]) -> Bool {
  describes(change, reference, variant)
    and fits_its_kind(change)
    and is_of_one_piece(change, reference, variant)
}

// Whether two changes are really one insertion, one deletion or one stretch of unknown letters.
spec fn should_be_joined(change: Change, next: Change) -> Bool {
  next.before == change.before + change.removed.size
    and next.removed.is_empty() == change.removed.is_empty()
    and next.added.is_empty() == change.added.is_empty()
    and next.kind != :substitution
    and change.kind != :substitution
}

// Whether each of these columns is a match, is a gap in both rows, or is part of a change.
spec fn accounts_for(changes: [Change], reference: [Cell], variant: [Cell], end: Int) -> Bool {
  every column in 0..end {
    is_match(reference[column], variant[column])
      or (reference[column] == :gap and variant[column] == :gap)
      or any change in changes { change.drawn.first <= column < change.drawn.end }
  }
}

// What the columns of a change hold.
spec fn run_of(change: Change) -> Pairing {
  if change.removed.is_empty() { return :inserted }
  if change.added.is_empty() { return :deleted }
  if change.kind == :substitution { :substituted } else { :unreadable }
}

// The change that starts in the column `first`, after `before` of the reference's letters.
fn change_at(reference: [Cell], variant: [Cell], first: Size, before: Size) -> Change {
  require first < reference.size == variant.size
  proved require pairing(reference[first], variant[first]) is not :matched | :empty
  proved require before == without_gaps(reference[..first]).size
  claim result.drawn.first == first and is_found_in(result, reference, variant)
  claim run_of(result) == pairing(reference[first], variant[first])
  claim if result.kind != :substitution {
    not carries_on(run_of(result), reference, variant, result.drawn.end)
  }

  end = change_end(reference, variant, first)
  removed = letters(reference[first..end])
  added = letters(variant[first..end])
  kind = kind_of(pairing(reference[first], variant[first]), removed, added)
  Change { drawn: Columns { first, end }, before, removed, added, kind }
}

// Returns the changes from left to right.
pub fn find(reference: [Cell], variant: [Cell]) -> List<Change> {
  require reference.size == variant.size
  claim patched(without_gaps(reference), result) == without_gaps(variant)
  claim every change in result { is_found_in(change, reference, variant) }
  claim accounts_for(result, reference, variant, reference.size)
  claim every index in 1..result.size { not should_be_joined(result[index - 1], result[index]) }

  var changes = List<Change>(), column: Size = 0, before: Size = 0
  while column < reference.size {
    invariant column <= reference.size and before == without_gaps(reference[..column]).size
    invariant patched(without_gaps(reference[..column]), changes) == without_gaps(variant[..column])
    invariant every change in changes { is_found_in(change, reference, variant) }
    invariant accounts_for(changes, reference, variant, column)
    invariant every index in 1..changes.size {
      not should_be_joined(changes[index - 1], changes[index])
    }

    invariant if changes.last() is some(last) { last.before + last.removed.size <= before }
    invariant if changes.last() is some(last)
        and last.before + last.removed.size == before
        and last.kind != :substitution {
      not carries_on(run_of(last), reference, variant, column)
    }

    run = pairing(reference[column], variant[column])
    if run is :matched | :empty {
      if run is :matched { before += 1 }
      column += 1
    } else {
      change = change_at(reference, variant, column, before)
      before += change.removed.size
      column = change.drawn.end
      changes.push(change)
    }
  }

  changes
}

// Whether the only difference between two rows is one insertion or one deletion.
pub spec fn is_one_gap(changes: [Change]) -> Bool {
  changes.size == 1 and changes[0].kind is :insertion | :deletion
}

pub fn match_count(reference: [Cell], variant: [Cell]) -> Size {
  require reference.size == variant.size
  claim result == range_list(0, reference.size).count(column => {
    reference[column] == variant[column] and reference[column] is :a | :c | :g | :t
  })

  var count: Size = 0
  for column, cell in reference {
    if is_match(cell, variant[column]) { count += 1 }
  }

  count
}

// The name of the change in the columns `first..end`, going only by what the two rows hold.
pub spec fn true_name(
  start: Int,
  reference: [Cell],
  variant: [Cell],
  first: Int,
  end: Int,
) -> [u8] {
  if not (0 <= first < end <= reference.size == variant.size) { return [] }
  removed = without_gaps(reference[first..end])
  added = without_gaps(variant[first..end])
  from = signed_decimal(numbering.following_position(start, reference[..first]))
  to = signed_decimal(numbering.last_position(start, reference[..end]))

  // An insertion is named by the letters on either side of it.
  if removed.is_empty() { return to + "_" + from + "ins" + spelling(added) }
  place = if removed.size == 1 { from } else { from + "_" + to }
  if added.is_empty() { return place + "del" + spelling(removed) }
  if not tells_apart(reference[first], variant[first]) { return place + "?" }
  place + spelling(removed) + ">" + spelling(added)
}

// The name of an insertion or a deletion, going only by the letters before it and its own.
pub spec fn name_at(start: Int, change: Change) -> [u8] {
  from = signed_decimal(numbering.counted(start, change.before + 1))
  to = signed_decimal(numbering.counted(start, change.before + change.removed.size))
  if change.removed.is_empty() { return to + "_" + from + "ins" + spelling(change.added) }
  (if change.removed.size == 1 { from } else { from + "_" + to }) + "del" + spelling(change.removed)
}

// Names a change in the style of HGVS, in a reference whose first letter is at `start`.
pub fn Change.name(self, start: Start) -> Text {
  claim every reference: List<Cell>, variant: List<Cell> {
    if is_found_in(self, reference, variant) {
      result.bytes == true_name(start, reference, variant, @drawn.first, @drawn.end)
    }
  }

  claim if @removed.is_empty() or @added.is_empty() { result.bytes == name_at(start, self) }

  first = position(start, @before + 1)
  if @removed.is_empty() {
    return "{position(start, @before)}_{first}ins{cells.spell(@added)}"
  }

  last = position(start, @before + @removed.size)
  place = if first == last { "{first}" } else { "{first}_{last}" }
  if @added.is_empty() { return "{place}del{cells.spell(@removed)}" }
  if @kind is :unknown { return "{place}?" }
  "{place}{cells.spell(@removed)}>{cells.spell(@added)}"
}

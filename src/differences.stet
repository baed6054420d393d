// Finds and names the differences between the reference and a variant.
import ./cells { Cell, is_match, letters, tells_apart, without_gaps }
import ./numbering { Start, position }

// What one column holds. An unreadable one has two letters, of which at least one is unknown.
type Pairing = matched | empty | substituted | inserted | deleted | unreadable

pub type Kind = substitution | insertion | deletion | unknown

// Replaces the reference's letters `removed`, which follow its first `before` letters, by `added`.
pub data Change {
  first_column: Size,
  end_column: Size,
  before: Size,
  removed: List<Cell>,
  added: List<Cell>,
  kind: Kind,
}

fn pairing(reference: Cell, variant: Cell) -> Pairing {
  match (reference, variant) {
    (:gap, :gap) => :empty
    (:gap, _) => :inserted
    (_, :gap) => :deleted
    _ if is_match(reference, variant) => :matched
    _ if tells_apart(reference, variant) => :substituted
    else => :unreadable
  }
}

// Where the change that starts at `first` ends. Columns that only other rows use don't split it.
fn change_end(reference: [Cell], variant: [Cell], first: Size) -> Size {
  require first < reference.size == variant.size
  claim first < result <= reference.size
  claim if pairing(reference[first], variant[first]) is :substituted { result == first + 1 }
  claim every column in first..result {
    here = pairing(reference[column], variant[column])
    here is :empty or here == pairing(reference[first], variant[first])
  }

  run = pairing(reference[first], variant[first])
  var end = first + 1
  if run is :substituted { return end }
  for column in first + 1..reference.size {
    here = pairing(reference[column], variant[column])
    if here == run { end = column + 1 } else if here is not :empty { break }
  }

  end
}

fn kind_of(run: Pairing, removed: [Cell], added: [Cell]) -> Kind {
  match run {
    :substituted => :substitution
    :inserted if added.any(cell => cell.is_known_letter()) => :insertion
    :deleted if removed.any(cell => cell.is_known_letter()) => :deletion
    else => :unknown
  }
}

// Makes the changes to a sequence, going only by their positions and letters.
spec fn patched(sequence: [Cell], changes: [Change]) -> [Cell]? {
  last = changes.last() else return sequence
  end = last.before + last.removed.size
  if end > sequence.size or sequence[last.before..end] != last.removed { return none }
  head = try patched(sequence[..last.before], changes[..changes.size - 1])
  head + last.added + sequence[end..]
}

// Whether a change says what its own columns hold, and stands where they do in the reference.
spec fn describes(change: Change, reference: [Cell], variant: [Cell]) -> Bool {
  first = change.first_column
  end = change.end_column
  first < end <= reference.size == variant.size
    and change.before == without_gaps(reference[..first]).size
    and change.removed == without_gaps(reference[first..end])
    and change.added == without_gaps(variant[first..end])
    and (every column in first..end { not is_match(reference[column], variant[column]) })
    and (change.kind != :unknown)
      == any column in first..end { tells_apart(reference[column], variant[column]) }
}

spec fn fits_its_kind(change: Change) -> Bool {
  match change.kind {
    :substitution => change.removed.size == 1 and change.added.size == 1
    :insertion => change.removed.is_empty()
    :deletion => change.added.is_empty()
    :unknown => true
  }
}

// Whether each of these columns is a match, is a gap in both rows, or is part of a change.
spec fn accounts_for(changes: [Change], reference: [Cell], variant: [Cell], end: Int) -> Bool {
  every column in 0..end {
    is_match(reference[column], variant[column])
      or (reference[column] == :gap and variant[column] == :gap)
      or any change in changes { change.first_column <= column < change.end_column }
  }
}

// Returns the changes from left to right.
pub fn find(reference: [Cell], variant: [Cell]) -> List<Change> {
  require reference.size == variant.size
  claim patched(without_gaps(reference), result) == without_gaps(variant)
  claim every change in result {
    describes(change, reference, variant) and fits_its_kind(change)
  }

  claim accounts_for(result, reference, variant, reference.size)

  var changes = List<Change>(), column: Size = 0, before: Size = 0
  while column < reference.size {
    invariant column <= reference.size and before == without_gaps(reference[..column]).size
    invariant patched(without_gaps(reference[..column]), changes) == without_gaps(variant[..column])
    invariant every change in changes { describes(change, reference, variant) }
    invariant every change in changes { fits_its_kind(change) }
    invariant accounts_for(changes, reference, variant, column)

    run = pairing(reference[column], variant[column])
    if run is :matched | :empty {
      if run is :matched { before += 1 }
      column += 1
    } else {
      end = change_end(reference, variant, column)
      removed = letters(reference[column..end])
      added = letters(variant[column..end])
      kind = kind_of(run, removed, added)
      count = removed.size
      changes.push(Change { first_column: column, end_column: end, before, removed, added, kind })
      before += count
      column = end
    }
  }

  changes
}

pub fn match_count(reference: [Cell], variant: [Cell]) -> Size {
  require reference.size == variant.size
  claim result == range_list(0, reference.size).count(column => {
    reference[column] == variant[column] and reference[column] is :a | :c | :g | :t
  })

  var count: Size = 0
  for column, cell in reference {
    if is_match(cell, variant[column]) { count += 1 }
  }

  count
}

// Names a change in the style of HGVS, in a reference whose first letter is at `start`.
pub fn Change.name(self, start: Start) -> Text {
  first = position(start, @before + 1)
  if @removed.is_empty() {
    return "{position(start, @before)}_{first}ins{cells.spell(@added)}"
  }

  last = position(start, @before + @removed.size)
  place = if first == last { "{first}" } else { "{first}_{last}" }
  if @added.is_empty() { return "{place}del{cells.spell(@removed)}" }
  if @kind is :unknown { return "{place}?" }
  "{place}{cells.spell(@removed)}>{cells.spell(@added)}"
}

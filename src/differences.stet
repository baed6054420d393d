// Finds and names the differences between the reference and a variant.
import ./cells { Cell, is_match, letters, tells_apart }
import ./numbering { Start, position }

// What one column holds. An unreadable one has two letters, of which at least one is unknown.
type Pairing = matched | empty | substituted | inserted | deleted | unreadable

pub type Kind = substitution | insertion | deletion | unknown

// Replaces the reference's letters `removed`, which follow its first `before` letters, by `added`.
pub data Change {
  first_column: Size,
  end_column: Size,
  before: Size,
  removed: List<Cell>,
  added: List<Cell>,
  kind: Kind,
}

fn pairing(reference: Cell, variant: Cell) -> Pairing {
  match (reference, variant) {
    (:gap, :gap) => :empty
    (:gap, _) => :inserted
    (_, :gap) => :deleted
    _ if is_match(reference, variant) => :matched
    _ if tells_apart(reference, variant) => :substituted
    else => :unreadable
  }
}

// Where the change that starts at `first` ends. Columns that only other rows use don't split it.
fn change_end(reference: [Cell], variant: [Cell], first: Size) -> Size {
  run = pairing(reference[first], variant[first])
  var end = first + 1
  if run is :substituted { return end }
  for column in first + 1..reference.size {
    here = pairing(reference[column], variant[column])
    if here == run { end = column + 1 } else if here is not :empty { break }
  }

  end
}

fn kind_of(run: Pairing, removed: [Cell], added: [Cell]) -> Kind {
  match run {
    :substituted => :substitution
    :inserted if added.any(cell => cell.is_known_letter()) => :insertion
    :deleted if removed.any(cell => cell.is_known_letter()) => :deletion
    else => :unknown
  }
}

// Returns the changes from left to right.
pub fn find(reference: [Cell], variant: [Cell]) -> List<Change> {
  require reference.size == variant.size

  var changes = List<Change>(), column: Size = 0, before: Size = 0
  while column < reference.size {
    run = pairing(reference[column], variant[column])
    if run is :matched | :empty {
      if run is :matched { before += 1 }
      column += 1
    } else {
      end = change_end(reference, variant, column)
      removed = letters(reference[column..end])
      added = letters(variant[column..end])
      kind = kind_of(run, removed, added)
      count = removed.size
      changes.push(Change { first_column: column, end_column: end, before, removed, added, kind })
      before += count
      column = end
    }
  }

  changes
}

pub fn match_count(reference: [Cell], variant: [Cell]) -> Size {
  require reference.size == variant.size

  var count: Size = 0
  for column, cell in reference {
    if is_match(cell, variant[column]) { count += 1 }
  }

  count
}

// Names a change in the style of HGVS, in a reference whose first letter is at `start`.
pub fn Change.name(self, start: Start) -> Text {
  first = position(start, @before + 1)
  if @removed.is_empty() {
    return "{position(start, @before)}_{first}ins{cells.spell(@added)}"
  }

  last = position(start, @before + @removed.size)
  place = if first == last { "{first}" } else { "{first}_{last}" }
  if @added.is_empty() { return "{place}del{cells.spell(@removed)}" }
  if @kind is :unknown { return "{place}?" }
  "{place}{cells.spell(@removed)}>{cells.spell(@added)}"
}

// Chooses the column to assay next, when several pairs of rows fit a sample.
import bitset { BitSet }
import ./calls { tells_pairs_apart }
import ./cells { Cell }
import ./pair { Pair }

// The cells that are counted apart. Unknown letters all tell the same, so N stands for every one.
const counted_cells = [Cell.a, :c, :g, :t, :gap, :n]
const slot_count = counted_cells.size

// Where a cell is in `counted_cells`. The other unknown letters go with N, which is last.
fn slot_of(cell: Cell) -> Size { counted_cells.find(cell) else slot_count - 1 }

// The pairs that begin with `row`. There may be a pair for every two rows, so a set of bits lets
// a column count many of them at once. A row may be paired with itself more than once, since that's
// how it's judged beside a deleted gene.
type Partners { row: Size, others: BitSet = BitSet.new(), with_itself: Int = 0 }

fn gather_partners(row_count: Size, pairs: [Pair]) -> List<Partners> {
  var by_row = List.filled_by(row_count, row => Partners { row })
  for pair in pairs {
    edit partners = by_row[pair.one]
    if pair.one == pair.other { partners.with_itself += 1 } else { partners.others.add(pair.other) }
  }

  by_row.filter(partners => partners.with_itself > 0 or not partners.others.is_empty())
}

// How many of the pairs have these two cells in a column.
type Tally { cells: (Cell, Cell), count: Int }

fn tally_column(rows: [List<Cell>], column: Size, by_row: [Partners]) -> List<Tally> {
  var holders = List.filled(slot_count, BitSet.new())
  for index, row in rows { holders[slot_of(row[column])].add(index) }

  // By the slot of each pair's first row, and then of its second.
  var counts = [[0; slot_count]; slot_count]
  for partners in by_row {
    own = slot_of(rows[partners.row][column])
    counts[own][own] += partners.with_itself
    for slot, holding in holders { counts[own][slot] += partners.others.count_shared(holding) }
  }

  var tallies = List<Tally>()
  for one, line in counts {
    for other, count in line {
      if count > 0 {
        tallies.push(Tally { cells: (counted_cells[one], counted_cells[other]), count })
      }
    }
  }

  tallies
}

// How many of the pairs are told apart, counted two at a time.
fn score(tallies: [Tally]) -> Int {
  var total = 0
  for index, tally in tallies {
    for earlier in tallies[..index] {
      if tells_pairs_apart(tally.cells, earlier.cells) { total += tally.count * earlier.count }
    }
  }

  total
}

// The leftmost of the columns that tell the most pairs apart, or none if no column tells any. Two
// different rows may be among the pairs only once.
pub fn best_column(rows: [List<Cell>], pairs: [Pair]) -> Size? {
  by_row = gather_partners(rows.size, pairs)
  scores = List.filled_by(rows[0].size, column => score(tally_column(rows, column, by_row)))
  best = try scores.find_min_by(each => -each)
  if scores[best] > 0 { best } else { none }
}

// Chooses the column to assay next, when several pairs of rows fit a sample.
import bitset { BitSet }
import ./calls { tells_pairs_apart }
import ./cells { Cell }
import ./pair { Pair }

// All that matters of a cell here. N stands for every unknown letter.
const kinds = [Cell.a, :c, :g, :t, :gap, :n]

fn kind_of(cell: Cell) -> Size { kinds.find(cell) else kinds.size - 1 }

// The pairs that begin with `row`. There may be a pair for every two rows, so a set of bits lets
// a column count many of them at once. A row may be paired with itself more than once, since that's
// how it's judged beside a deleted gene.
type Partners { row: Size, others: BitSet = BitSet.new(), with_itself: Int = 0 }

fn gather_partners(row_count: Size, pairs: [Pair]) -> List<Partners> {
  var by_row = List.filled_by(row_count, row => Partners { row })
  for pair in pairs {
    edit partners = by_row[pair.one]
    if pair.one == pair.other { partners.with_itself += 1 } else { partners.others.add(pair.other) }
  }

  by_row.filter(partners => partners.with_itself > 0 or not partners.others.is_empty())
}

// How many of the pairs have these two cells in a column.
type Tally { cells: (Cell, Cell), count: Int }

fn tally_column(rows: [List<Cell>], column: Size, by_row: [Partners]) -> List<Tally> {
  var holders = List.filled(kinds.size, BitSet.new())
  for index, row in rows { holders[kind_of(row[column])].add(index) }

  var counts = [[0; 6]; 6]
  for partners in by_row {
    own = kind_of(rows[partners.row][column])
    counts[own][own] += partners.with_itself
    for kind, holding in holders { counts[own][kind] += partners.others.count_shared(holding) }
  }

  var tallies = List<Tally>()
  for one, line in counts {
    for other, count in line {
      if count > 0 {
        tallies.push(Tally { cells: (kinds[one], kinds[other]), count })
      }
    }
  }

  tallies
}

// How many of the pairs are told apart, counted two at a time.
fn score(tallies: [Tally]) -> Int {
  var total = 0
  for index, tally in tallies {
    for earlier in tallies[..index] {
      if tells_pairs_apart(tally.cells, earlier.cells) { total += tally.count * earlier.count }
    }
  }

  total
}

// The leftmost of the columns that tell the most pairs apart, or none if no column tells any. Two
// different rows may be among the pairs only once.
pub fn best_column(rows: [List<Cell>], pairs: [Pair]) -> Size? {
  by_row = gather_partners(rows.size, pairs)
  scores = List.filled_by(rows[0].size, column => score(tally_column(rows, column, by_row)))
  best = try scores.find_min_by(each => -each)
  if scores[best] > 0 { best } else { none }
}

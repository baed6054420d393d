// Finds the pairs of rows that fit a sample's calls, or else come nearest.
import ./calls { Call, could_be }
import ./cells { Cell }
import ./panel { Pair }
import ./sheet { Called }

// Rows that a sample's calls can't tell apart, by their indexes.
pub data Group { rows: List<Size>, is_deleted: Bool }

// Two groups, by their indexes. It stands for every pair with a row from each. `failed` and
// `unknown` are columns.
pub data Line { one: Size, other: Size, failed: List<Size>, unknown: List<Size> }

// These are in the order that lines are printed.
pub type Verdict = matching | possible | nearest

pub fn Line.verdict(self) -> Verdict {
  if not @failed.is_empty() { return :nearest }
  if @unknown.is_empty() { :matching } else { :possible }
}

// The lines are those that fail the fewest calls, so either all of them fit or none does.
pub data Typing { groups: List<Group>, lines: List<Line> }

fn is_deleted(row: [Cell]) -> Bool { row.all(cell => cell is :gap) }

// A row's cells at the called positions, with N for every unknown letter.
fn called_cells(row: [Cell], calls: [Called]) -> List<Cell> {
  calls.map(called => if row[called.column].is_unknown { Cell.n } else { row[called.column] })
}

fn group_rows(rows: [List<Cell>], calls: [Called]) -> List<Group> {
  var by_cells = Map<(Bool, List<Cell>), List<Size>>()
  for index, row in rows {
    by_cells.get_or_insert((is_deleted(row), called_cells(row, calls)), []).push(index)
  }

  by_cells.map((key, members) => Group { rows: members, is_deleted: key.0 })
}

// A deleted gene counts as a second copy of its partner. The pair is of these two groups, or of a
// row from each.
fn judged(pair: Pair, left: Group, right: Group) -> Pair {
  if left.is_deleted { return Pair { one: pair.other, other: pair.other } }
  if right.is_deleted { Pair { one: pair.one, other: pair.one } } else { pair }
}

// How a row stands to each call. Comparing every two groups takes most of the time, and bytes let
// it try many calls at once: two rows fit a call if one's `roles` and the other's `needs` overlap.
type Profile { roles: List<u8>, needs: List<u8>, unknown: List<Size> }

fn role(cell: Cell, first: calls.Value, second: calls.Value) -> u8 {
  (if could_be(cell, first) { 1 } else { 0 }) + (if could_be(cell, second) { 2 } else { 0 })
}

fn Profile.new(row: [Cell], calls: [Called]) -> Profile {
  Profile {
    roles: calls.map(called => role(row[called.column], called.call.one, called.call.other)),
    needs: calls.map(called => role(row[called.column], called.call.other, called.call.one)),
    unknown: calls.map(called => called.column).filter(column => row[column].is_unknown),
  }
}

simd fn failure_count(roles: [u8], needs: [u8]) -> Int {
  require roles.size == needs.size

  var count = 0
  for index, each in roles { count += Int((each & needs[index]) == 0) }
  count
}

pub fn type_sample(rows: [List<Cell>], calls: [Called]) -> Typing {
  groups = group_rows(rows, calls)
  profiles = groups.map(group => Profile(rows[group.rows[0]], calls))
  var nearest = List<(Size, Size)>(), fewest: Int = calls.size
  for one in 0..groups.size {
    for other in one..groups.size {
      Pair { one: first, other: second } = judged(Pair { one, other }, groups[one], groups[other])
      count = failure_count(profiles[first].roles, profiles[second].needs)
      if count < fewest {
        fewest = count
        nearest.clear()
      }

      if count == fewest { nearest.push((one, other)) }
    }
  }

  lines = nearest.map(((one, other)) => {
    Pair { one: first, other: second } = judged(Pair { one, other }, groups[one], groups[other])
    var failed = List<Size>()
    if fewest > 0 {
      for index, called in calls {
        if (profiles[first].roles[index] & profiles[second].needs[index]) == 0 {
          failed.push(called.column)
        }
      }
    }

    var unknown = (profiles[first].unknown + profiles[second].unknown).sorted()
    unknown.dedup()
    Line { one, other, failed, unknown }
  })

  Typing { groups, lines }
}

// How many pairs of rows a line stands for.
fn Typing.line_size(self, line: Line) -> Int {
  size = @groups[line.one].rows.size
  if line.one == line.other { size * (size + 1) / 2 } else { size * @groups[line.other].rows.size }
}

pub fn Typing.pair_count(self, verdict: Verdict) -> Int {
  @lines.sum(line => if line.verdict() == verdict { @line_size(line) } else { 0 })
}

// Every pair of rows that the lines stand for, as the two rows that it's judged as.
pub fn Typing.judged_pairs(self) -> List<Pair> {
  var pairs = List<Pair>()
  for line in @lines {
    (left, right) = (@groups[line.one], @groups[line.other])
    for index, one in left.rows {
      for other in right.rows[if line.one == line.other { index } else { 0 }..] {
        pairs.push(judged(Pair { one, other }, left, right))
      }
    }
  }

  pairs
}

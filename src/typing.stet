// Finds the pairs of rows that fit a sample's calls, or else come nearest.
import ./calls { Call, could_be, could_give, is_open }
import ./cells { Cell }
import ./pair { Pair }
import ./sheet { Called }

part proofs/typing

// Rows that a sample's calls can't tell apart, by their indexes. `cells` has one for each call.
pub data Group { rows: List<Size>, is_deleted: Bool, cells: List<Cell> }

// Two groups, by their indexes. It stands for every pair with a row from each. `failed` and
// `unknown` are columns.
pub data Line { one: Size, other: Size, failed: List<Size>, unknown: List<Size> }

// These are in the order that lines are printed.
pub type Verdict = matching | possible | nearest

pub fn Line.verdict(self) -> Verdict {
  if not @failed.is_empty() { return :nearest }
  if @unknown.is_empty() { :matching } else { :possible }
}

// The lines are those that fail the fewest calls, so either all of them fit or none does.
pub data Typing { groups: List<Group>, lines: List<Line> }

spec fn is_all_gaps(row: [Cell]) -> Bool {
  every cell in row { cell == :gap }
}

spec fn cell_at(row: [Cell], column: Int) -> Cell { row.get(column) else :gap }

// What a row gives in a column when it's paired with `partner`.
spec fn signal(row: [Cell], partner: [Cell], column: Int) -> Cell {
  if is_all_gaps(row) { cell_at(partner, column) } else { cell_at(row, column) }
}

spec fn pair_fits(one: [Cell], other: [Cell], calls: [Called]) -> Bool {
  every called in calls {
    could_give(signal(one, other, called.column), signal(other, one, called.column), called.call)
  }
}

spec fn has_unknown(row: [Cell], calls: [Called]) -> Bool {
  any called in calls { is_open(cell_at(row, called.column)) }
}

spec fn true_verdict(one: [Cell], other: [Cell], calls: [Called]) -> Verdict {
  if not pair_fits(one, other, calls) { return :nearest }
  if has_unknown(one, calls) or has_unknown(other, calls) { :possible } else { :matching }
}

fn is_deleted(row: [Cell]) -> Bool {
  claim result == is_all_gaps(row)

  row.all(cell => cell is :gap)
}

spec fn is_seen_as(row: [Cell], seen: [Cell], calls: [Called]) -> Bool {
  seen.size == calls.size and every index, called in calls {
    seen[index]
      == if is_open(cell_at(row, called.column)) { Cell.n } else { cell_at(row, called.column) }
  }
}

// A row's cells at the called positions, with N for every unknown letter.
fn called_cells(row: [Cell], calls: [Called]) -> List<Cell> {
  require every called in calls { called.column < row.size }
  claim is_seen_as(row, result, calls)

  calls.map(called => if row[called.column].is_unknown { Cell.n } else { row[called.column] })
}

spec fn is_member(row: [Cell], group: Group, calls: [Called]) -> Bool {
  group.is_deleted == is_all_gaps(row) and is_seen_as(row, group.cells, calls)
}

fn group_rows(rows: [List<Cell>], calls: [Called]) -> List<Group> {
  claim every group in result {
    every row in group.rows { row < rows.size and is_member(rows[row], group, calls) }
  }

  claim every row in 0..rows.size {
    any group in result { group.rows.has(row) }
  }

  var by_cells = Map<(Bool, List<Cell>), List<Size>>()
  for index, row in rows {
    invariant every key, members in by_cells {
      every member in members {
        member < index
          and key.0 == is_all_gaps(rows[member])
          and is_seen_as(rows[member], key.1, calls)
      }
    }

    invariant every done in 0..index {
      any _, members in by_cells { members.has(done) }
    }

    by_cells.get_or_insert((is_deleted(row), called_cells(row, calls)), []).push(index)
  }

  by_cells.map((key, members) => Group { rows: members, is_deleted: key.0, cells: key.1 })
}

// A deleted gene counts as a second copy of its partner. The pair is of these two groups, or of a
// row from each.
fn judged(pair: Pair, left: Group, right: Group) -> Pair {
  if left.is_deleted { return Pair { one: pair.other, other: pair.other } }
  if right.is_deleted { Pair { one: pair.one, other: pair.one } } else { pair }
}

// How a group stands to each call. Comparing every two groups takes most of the time, and bytes let
// it try many calls at once: two groups fit a call if what one offers overlaps what the other
// needs.
type Profile { offers: List<u8>, needs: List<u8>, unknown: List<Size> }

// A byte in a profile is a set of a call's two values, with a bit for each.
const first_value: u8 = 0b01
const second_value: u8 = 0b10

// The call's values that this cell could give.
fn offer(cell: Cell, call: Call) -> u8 {
  (if could_be(cell, call.one) { first_value } else { 0 })
    | (if could_be(cell, call.other) { second_value } else { 0 })
}

// The values that would complete the call. If this cell gives one, its partner has to give the
// other.
fn need(cell: Cell, call: Call) -> u8 {
  (if could_be(cell, call.one) { second_value } else { 0 })
    | (if could_be(cell, call.other) { first_value } else { 0 })
}

spec fn describes(profile: Profile, seen: [Cell], calls: [Called]) -> Bool {
  seen.size == calls.size
    and profile.offers.size == calls.size
    and profile.needs.size == calls.size
    and (every index, called in calls {
      profile.offers[index] == offer(seen[index], called.call)
        and profile.needs[index] == need(seen[index], called.call)
    })
    and profile.unknown.is_empty() == every cell in seen { not is_open(cell) }
}

fn Profile.new(seen: [Cell], calls: [Called]) -> Profile {
  require seen.size == calls.size
  claim describes(result, seen, calls)

  var profile = Profile { offers: [], needs: [], unknown: [] }
  for index, called in calls {
    profile.offers.push(offer(seen[index], called.call))
    profile.needs.push(need(seen[index], called.call))
    if seen[index].is_unknown { profile.unknown.push(called.column) }
  }

  profile
}

spec fn all_overlap(offers: [u8], needs: [u8]) -> Bool {
  offers.size == needs.size and every index, each in offers { (each & needs[index]) != 0 }
}

simd fn failure_count(offers: [u8], needs: [u8]) -> Int {
  require offers.size == needs.size
  claim result >= 0 and (result == 0) == all_overlap(offers, needs)

  var count = 0
  for index, each in offers { count += Int((each & needs[index]) == 0) }
  count
}

spec fn groups_fit(groups: [Group], profiles: [Profile], pair: Pair) -> Bool {
  if not (pair.one <= pair.other < groups.size) or profiles.size != groups.size { return false }
  copies = judged(pair, groups[pair.one], groups[pair.other])
  all_overlap(profiles[copies.one].offers, profiles[copies.other].needs)
}

// The pairs of groups that fail the fewest calls, and whether that's none.
fn nearest_pairs(groups: [Group], profiles: [Profile]) -> (List<Pair>, Bool) {
  require profiles.size == groups.size
  claim every pair in result.0 {
    pair.one <= pair.other < groups.size and groups_fit(groups, profiles, pair) == result.1
  }

  claim every pair: Pair {
    if groups_fit(groups, profiles, pair) { result.0.has(pair) }
  }

  var nearest = List<Pair>(), fewest = Int.max_value()
  for one in 0..groups.size {
    invariant fewest >= 0 and every pair in nearest {
      pair.one <= pair.other < groups.size and groups_fit(groups, profiles, pair) == (fewest == 0)
    }

    for other in one..groups.size {
      invariant every pair: Pair {
        if (pair.one < one or (pair.one == one and pair.other < other))
            and groups_fit(groups, profiles, pair) {
          nearest.has(pair)
        }
      }

      copies = judged(Pair { one, other }, groups[one], groups[other])
      count = failure_count(profiles[copies.one].offers, profiles[copies.other].needs)
      if count < fewest {
        fewest = count
        nearest.clear()
      }

      if count == fewest { nearest.push(Pair { one, other }) }
    }
  }

  (nearest, fewest == 0)
}

fn failed_columns(one: Profile, other: Profile, calls: [Called]) -> List<Size> {
  require one.offers.size == calls.size and other.needs.size == calls.size
  claim result.is_empty() == all_overlap(one.offers, other.needs)

  var columns = List<Size>()
  for index, called in calls {
    if (one.offers[index] & other.needs[index]) == 0 { columns.push(called.column) }
  }

  columns
}

fn unknown_columns(one: Profile, other: Profile) -> List<Size> {
  claim result.is_empty() == (one.unknown.is_empty() and other.unknown.is_empty())

  var columns = (one.unknown + other.unknown).sorted()
  columns.dedup()
  columns
}

spec fn group_verdict(groups: [Group], profiles: [Profile], pair: Pair) -> Verdict {
  if not groups_fit(groups, profiles, pair) { return :nearest }
  copies = judged(pair, groups[pair.one], groups[pair.other])
  is_known = profiles[copies.one].unknown.is_empty() and profiles[copies.other].unknown.is_empty()
  if is_known { :matching } else { :possible }
}

fn line_for(
  pair: Pair,
  does_fit: Bool,
  groups: [Group],
  profiles: [Profile],
  calls: [Called],
) -> Line {
  require pair.one <= pair.other < groups.size and profiles.size == groups.size
  claim result.one == pair.one and result.other == pair.other
  claim if does_fit == groups_fit(groups, profiles, pair) {
    result.verdict() == group_verdict(groups, profiles, pair)
  }

  copies = judged(pair, groups[pair.one], groups[pair.other])
  (one, other) = (profiles[copies.one], profiles[copies.other])
  Line {
    one: pair.one,
    other: pair.other,
    failed: if does_fit { [] } else { failed_columns(one, other, calls) },
    unknown: unknown_columns(one, other),
  }
}

spec fn stands_for(line: Line, groups: [Group], one: Int, other: Int) -> Bool {
  line.one < groups.size
    and line.other < groups.size
    and groups[line.one].rows.has(one)
    and groups[line.other].rows.has(other)
}

pub fn type_sample(rows: [List<Cell>], calls: [Called]) -> Typing {
  // Every pair that fits is listed.
  claim every one in 0..rows.size, other in 0..rows.size {
    if pair_fits(rows[one], rows[other], calls) {
      any line in result.lines {
        stands_for(line, result.groups, one, other) or stands_for(line, result.groups, other, one)
      }
    }
  }

  // No other is listed as fitting, and an unknown letter never makes a pair matching.
  claim every line in result.lines, one in 0..rows.size, other in 0..rows.size {
    if stands_for(line, result.groups, one, other) {
      line.verdict() == true_verdict(rows[one], rows[other], calls)
    }
  }

  groups = group_rows(rows, calls)
  profiles = groups.map(group => Profile(group.cells, calls))
  (nearest, do_fit) = nearest_pairs(groups, profiles)
  lines = nearest.map(pair => line_for(pair, do_fit, groups, profiles, calls))

  proof lines_are_true(rows, calls, groups, profiles, nearest, lines)
  proof lines_are_complete(rows, calls, groups, profiles, nearest, lines)
  Typing { groups, lines }
}

// How many pairs of rows a line stands for.
fn Typing.line_size(self, line: Line) -> Int {
  size = @groups[line.one].rows.size
  if line.one == line.other { size * (size + 1) / 2 } else { size * @groups[line.other].rows.size }
}

pub fn Typing.pair_count(self, verdict: Verdict) -> Int {
  @lines.sum(line => if line.verdict() == verdict { @line_size(line) } else { 0 })
}

// Every pair of rows that the lines stand for, as the two rows that it's judged as.
pub fn Typing.judged_pairs(self) -> List<Pair> {
  var pairs = List<Pair>()
  for line in @lines {
    (left, right) = (@groups[line.one], @groups[line.other])
    for index, one in left.rows {
      for other in right.rows[if line.one == line.other { index } else { 0 }..] {
        pairs.push(judged(Pair { one, other }, left, right))
      }
    }
  }

  pairs
}

// Picks a small set of columns that tells the rows apart.
import ./cells { Cell, tells_apart }
import ./pair { Pair }

// `alike` has the pairs of rows that no column at all tells apart.
pub data Panel { columns: List<Size>, alike: List<Pair> }

// Whether both rows have a known letter or a gap in this column, and not the same one.
spec fn differs_at(rows: [List<Cell>], column: Int, pair: Pair) -> Bool {
  if pair.one >= rows.size or pair.other >= rows.size { return false }
  one = rows[pair.one].get(column) else return false
  other = rows[pair.other].get(column) else return false
  one != other and one is :a | :c | :g | :t | :gap and other is :a | :c | :g | :t | :gap
}

fn separates(rows: [List<Cell>], column: Size, pair: Pair) -> Bool {
  claim result == differs_at(rows, column, pair)

  tells_apart(rows[pair.one][column], rows[pair.other][column])
}

spec fn any_separates(rows: [List<Cell>], columns: [Size], pair: Pair) -> Bool {
  any column in columns { differs_at(rows, column, pair) }
}

// Whether `column` separates the pair, and no other of `columns` does.
spec fn alone_separates(rows: [List<Cell>], column: Int, columns: [Size], pair: Pair) -> Bool {
  differs_at(rows, column, pair)
    and every other in columns { other == column or not differs_at(rows, other, pair) }
}

fn all_pairs(row_count: Size) -> List<Pair> {
  claim every pair in result { pair.one < pair.other < row_count }
  claim every pair: Pair {
    if pair.one < pair.other < row_count { result.has(pair) }
  }

  var pairs = List<Pair>()
  for one in 0..row_count {
    invariant every pair: Pair {
      if pair.one < one and pair.one < pair.other < row_count { pairs.has(pair) }
    }

    for other in one + 1..row_count { pairs.push(Pair { one, other }) }
  }

  pairs
}

fn differ_anywhere(one: [Cell], other: [Cell]) -> Bool {
  require one.size == other.size
  claim result == any column in 0..one.size { tells_apart(one[column], other[column]) }

  for column, cell in one {
    if tells_apart(cell, other[column]) { return true }
  }

  false
}

// How many of the pairs that are still together each column would separate. Most columns are the
// same in every row, so it keeps just those that vary.
type Scores { columns: List<Size>, codes: List<List<u8>>, counts: List<Int> }

// A cell as a byte, which is 0 if it's unknown. Scoring takes most of the time, and bytes let it
// compare many columns at once.
fn code(cell: Cell) -> u8 {
  if cell.is_unknown { 0 } else { u8(Int(cell) + 1) }
}

fn codes_differ(one: u8, other: u8) -> Bool { one != other and min(one, other) != 0 }

claim every one: Cell, other: Cell {
  codes_differ(code(one), code(other)) == tells_apart(one, other)
}

fn Scores.new(rows: [List<Cell>], width: Size) -> Scores {
  var columns = List<Size>(), counts = List<Int>()
  for column in 0..width {
    var seen = List.filled(Cell.all.size, 0), count = 0
    for row in rows {
      for cell in [Cell.a, :c, :g, :t, :gap] {
        if tells_apart(cell, row[column]) { count += seen[Int(cell)] }
      }

      seen[Int(row[column])] += 1
    }

    if count > 0 {
      columns.push(column)
      counts.push(count)
    }
  }

  Scores { codes: rows.map(row => columns.map(column => code(row[column]))), columns, counts }
}

// The leftmost of the columns that separate the most pairs.
fn Scores.best_column(self) -> Size {
  best = @counts.find_min_by(count => -count) else panic("a pair differs, so some column varies")
  @columns[best]
}

fn Scores.remove(edit self, pair: Pair) {
  one = @codes[pair.one][..@counts.size]
  other = @codes[pair.other][..@counts.size]
  for index, edit count in @counts {
    count -= if codes_differ(one[index], other[index]) { 1 } else { 0 }
  }
}

// Keeps taking the column that separates the most of the remaining pairs.
fn cover(rows: [List<Cell>], width: Size, pairs: [Pair]) -> List<Size> {
  claim every pair in pairs { any_separates(rows, result, pair) }

  var columns = List<Size>(), scores = Scores(rows, width), together = copy pairs
  while not together.is_empty() {
    invariant every pair in pairs { together.has(pair) or any_separates(rows, columns, pair) }

    column = scores.best_column()
    for pair in together {
      if separates(rows, column, pair) { scores.remove(pair) }
    }

    together.retain(pair => not separates(rows, column, pair))
    columns.push(column)
  }

  columns
}

fn is_needed(rows: [List<Cell>], column: Size, columns: [Size], pairs: [Pair]) -> Bool {
  claim result == any pair in pairs { alone_separates(rows, column, columns, pair) }

  pairs.any(pair => {
    separates(rows, column, pair)
      and not columns.any(other => other != column and separates(rows, other, pair))
  })
}

// Drops the columns that later choices made needless.
fn trim(rows: [List<Cell>], chosen: [Size], pairs: [Pair]) -> List<Size> {
  proved require every pair in pairs { any_separates(rows, chosen, pair) }
  claim every pair in pairs { any_separates(rows, result, pair) }
  claim every column in result {
    any pair in pairs { alone_separates(rows, column, result, pair) }
  }

  var columns = copy chosen
  for index, column in chosen {
    invariant every kept in columns {
      chosen[index..].has(kept) or any pair in pairs { alone_separates(rows, kept, columns, pair) }
    }

    if not is_needed(rows, column, columns, pairs) { columns.retain(other => other != column) }
  }

  columns
}

// The smallest set is too slow to find in general, so this one is greedy, with nothing to spare.
pub fn pick(rows: [List<Cell>], width: Size) -> Panel {
  require every row in rows { row.size == width }
  claim every pair: Pair {
    if pair.one < pair.other < rows.size {
      any_separates(rows, result.columns, pair) or result.alike.has(pair)
    }
  }

  claim every column in result.columns {
    any pair: Pair { alone_separates(rows, column, result.columns, pair) }
  }

  claim every pair in result.alike {
    every column in 0..width { not differs_at(rows, column, pair) }
  }

  var distinct = List<Pair>(), alike = List<Pair>()
  pairs = all_pairs(rows.size)
  for index, pair in pairs {
    invariant every done in pairs[..index] { distinct.has(done) or alike.has(done) }

    if differ_anywhere(rows[pair.one], rows[pair.other]) {
      distinct.push(pair)
    } else {
      alike.push(pair)
    }
  }

  Panel { columns: trim(rows, cover(rows, width, distinct), distinct).sorted(), alike }
}

spec fn is_misaligned(rows: [List<Cell>], pair: Pair) -> Bool {
  pair.one < pair.other < rows.size and cells.differ_only_in_gaps(rows[pair.one], rows[pair.other])
}

spec fn spells(row: [Cell], sequence: [Cell]) -> Bool {
  cells.is_fully_known(row) and cells.without_gaps(row) == sequence
}

// The pairs that columns tell apart, though they're known to spell the same sequence.
pub fn misaligned_pairs(rows: [List<Cell>]) -> List<Pair> {
  claim every pair: Pair { result.has(pair) == is_misaligned(rows, pair) }

  var by_sequence = Map<List<Cell>, List<Size>>(), pairs = List<Pair>()
  for other, row in rows {
    invariant every sequence, group in by_sequence {
      every one in group { one < other and spells(rows[one], sequence) }
    }

    invariant every one in 0..other {
      if cells.is_fully_known(rows[one]) {
        any sequence, group in by_sequence { spells(rows[one], sequence) and group.has(one) }
      }
    }

    invariant every pair in pairs { is_misaligned(rows, pair) }
    invariant every pair: Pair {
      if pair.other < other and is_misaligned(rows, pair) { pairs.has(pair) }
    }

    sequence = cells.known_sequence(row) else continue
    edit earlier = by_sequence.get_or_insert(sequence, [])
    pairs.append(earlier.filter(one => rows[one] != row).map(one => Pair { one, other }))
    earlier.push(other)
  }

  pairs
}

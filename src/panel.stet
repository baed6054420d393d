// Picks a small set of columns that tells the rows apart.
import ./cells { Cell, tells_apart }

// Two rows, by their indexes.
pub data Pair { one: Size, other: Size }

// `alike` has the pairs that no column at all tells apart.
pub data Panel { columns: List<Size>, alike: List<Pair> }

fn separates(rows: [List<Cell>], column: Size, pair: Pair) -> Bool {
  tells_apart(rows[pair.one][column], rows[pair.other][column])
}

fn all_pairs(row_count: Size) -> List<Pair> {
  var pairs = List<Pair>()
  for one in 0..row_count {
    for other in one + 1..row_count { pairs.push(Pair { one, other }) }
  }

  pairs
}

fn differ_anywhere(one: [Cell], other: [Cell]) -> Bool {
  for column, cell in one {
    if tells_apart(cell, other[column]) { return true }
  }

  false
}

// How many of the pairs that are still together each column would separate. Most columns are the
// same in every row, so it keeps just those that vary.
type Scores { columns: List<Size>, codes: List<List<u8>>, counts: List<Int> }

// A cell as a byte, which is 0 if it's unknown. Scoring takes most of the time, and bytes let it
// compare many columns at once.
fn code(cell: Cell) -> u8 {
  if cell.is_unknown { 0 } else { u8(Int(cell) + 1) }
}

fn codes_differ(one: u8, other: u8) -> Bool { one != other and min(one, other) != 0 }

claim every one: Cell, other: Cell {
  codes_differ(code(one), code(other)) == tells_apart(one, other)
}

fn Scores.new(rows: [List<Cell>], width: Size) -> Scores {
  var columns = List<Size>(), counts = List<Int>()
  for column in 0..width {
    var seen = List.filled(Cell.all.size, 0), count = 0
    for row in rows {
      for cell in [Cell.a, :c, :g, :t, :gap] {
        if tells_apart(cell, row[column]) { count += seen[Int(cell)] }
      }

      seen[Int(row[column])] += 1
    }

    if count > 0 {
      columns.push(column)
      counts.push(count)
    }
  }

  Scores { codes: rows.map(row => columns.map(column => code(row[column]))), columns, counts }
}

// The leftmost of the columns that separate the most pairs.
fn Scores.best_column(self) -> Size {
  best = @counts.find_min_by(count => -count) else panic("a pair differs, so some column varies")
  @columns[best]
}

fn Scores.remove(edit self, pair: Pair) {
  one = @codes[pair.one][..@counts.size]
  other = @codes[pair.other][..@counts.size]
  for index, edit count in @counts {
    count -= if codes_differ(one[index], other[index]) { 1 } else { 0 }
  }
}

// Keeps taking the column that separates the most of the remaining pairs.
fn cover(rows: [List<Cell>], width: Size, pairs: [Pair]) -> List<Size> {
  var columns = List<Size>(), scores = Scores(rows, width), together = copy pairs
  while not together.is_empty() {
    column = scores.best_column()
    for pair in together {
      if separates(rows, column, pair) { scores.remove(pair) }
    }

    together.retain(pair => not separates(rows, column, pair))
    columns.push(column)
  }

  columns
}

fn is_needed(rows: [List<Cell>], column: Size, columns: [Size], pairs: [Pair]) -> Bool {
  pairs.any(pair => {
    separates(rows, column, pair)
      and not columns.any(other => other != column and separates(rows, other, pair))
  })
}

// Drops the columns that later choices made needless.
fn trim(rows: [List<Cell>], chosen: [Size], pairs: [Pair]) -> List<Size> {
  var columns = copy chosen
  for column in chosen {
    if not is_needed(rows, column, columns, pairs) { columns.retain(other => other != column) }
  }

  columns
}

// The smallest set is too slow to find in general, so this one is greedy, with nothing to spare.
pub fn pick(rows: [List<Cell>], width: Size) -> Panel {
  var distinct = List<Pair>(), alike = List<Pair>()
  for pair in all_pairs(rows.size) {
    if differ_anywhere(rows[pair.one], rows[pair.other]) {
      distinct.push(pair)
    } else {
      alike.push(pair)
    }
  }

  Panel { columns: trim(rows, cover(rows, width, distinct), distinct).sorted(), alike }
}

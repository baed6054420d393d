import ./testing/helpers { cells_of }

fn picked(rows: [Str]) -> Panel { pick(rows.map(row => cells_of(row)), rows[0].size) }

test "the most telling columns are picked, and the leftmost of equals" {
  expect picked(["AAAA", "CAAC", "ACAG", "AACT"]).columns == [3]
  expect picked(["ACC", "AGG"]).columns == [1]
  expect picked(["AC", "A-"]).columns == [1]
  expect picked(["AC"]) == Panel { columns: [], alike: [] }
}

test "an unknown letter tells nothing apart" {
  expect picked(["NA", "CG"]).columns == [1]
  expect picked(["AN", "NC", "AC", "R-"]) == Panel {
    columns: [1],
    alike: [(0, 1), (0, 2), (0, 3), (1, 2)].map(((one, other)) => Pair { one, other }),
  }
}

test "a first choice is dropped if later ones do its work" {
  expect picked(["AAN", "ACC", "NCC", "CCA", "CCA"]).columns == [1, 2]
}

// A plain model, on text.
fn differ_at(one: Str, other: Str, column: Int) -> Bool {
  one[column] != other[column] and "ACGT-".has(one[column]) and "ACGT-".has(other[column])
}

fn pairs_told_apart(rows: [Text], columns: [Int]) -> Int {
  var count = 0
  for index, one in rows {
    count += rows[..index].count(other => columns.any(column => differ_at(one, other, column)))
  }

  count
}

fn model_columns(rows: [Text], all: [Int]) -> List<Int> {
  goal = pairs_told_apart(rows, all)
  var columns = List<Int>()
  while pairs_told_apart(rows, columns) < goal {
    best = all.min_by(column => (-pairs_told_apart(rows, columns + [column]), column))
    columns.push(best else panic("no columns"))
  }

  for column in copy columns {
    rest = columns.filter(other => other != column)
    if pairs_told_apart(rows, rest) == goal { columns = rest }
  }

  columns.sorted()
}

type CommonCell = Cell where it is :a | :c | :g | :gap | :n

test "the columns are the ones that a plain model picks" (rows: List<[CommonCell; 6]>) {
  texts = rows.map(row => row.map(cell => "{cell.symbol}").join(""))
  columns = pick(texts.map(text => cells_of(text)), 6).columns
  expect columns.map(column => Int(column)) == model_columns(texts, [0, 1, 2, 3, 4, 5])
}

import ./testing/helpers { cells_of }

fn best(rows: [Str], pairs: [(Size, Size)]) -> Size? {
  best_column(rows.map(row => cells_of(row)), pairs.map(((one, other)) => Pair { one, other }))
}

test "the column that tells the most pairs apart is chosen, and the leftmost of equals" {
  expect best(["AAAA", "ACCC", "ACGG"], [(0, 0), (1, 1), (2, 2)]) == 2
}

test "no column tells apart two phases of the same letters" {
  expect best(["AC", "GT", "AT", "GC"], [(0, 1), (2, 3)]) is none
}

test "an unknown letter tells no pairs apart, but its partner's letter may" {
  expect best(["AA", "RA", "CC"], [(1, 1), (2, 2)]) == 1
  expect best(["AA", "NN", "CC"], [(0, 1), (1, 2)]) is none
  expect best(["AA", "NN", "CC"], [(0, 1), (2, 2)]) == 0
}

test "a row that's paired with itself twice counts twice" {
  expect best(["AA", "CA", "CC"], [(0, 0), (1, 1), (2, 2)]) == 0
  expect best(["AA", "CA", "CC"], [(0, 0), (1, 1), (2, 2), (2, 2)]) == 1
}

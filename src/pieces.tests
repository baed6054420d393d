import ./testing/helpers { refusal_of, rows_of }

test "a dot repeats the top row, and not the row just above" {
  expect rows_of("A AC-N\nB T.G-\nC ....") == ["A 1 AC-N", "B 1 TCG-", "C 1 AC-N"]
}

test "blocks are joined by name" {
  expect rows_of("A AC\nB .T\nC -.\n\nA G\nC T\nB .") == ["A 1 ACG", "B 1 ATG", "C 1 -CT"]
}

test "blocks that don't fit together are refused" {
  expect refusal_of("A A.") == "1: the top row can't have a dot, since nothing is above it"
  expect refusal_of("A AC\nB .") == "2: B has 1 column, but the top row has 2"
  expect refusal_of("A A\nB .\n\nA C") == "4: this block has no line for B"
  expect refusal_of("A A\n\nA C\nB .") == "4: B isn't in the first block"
  expect refusal_of("A A\nB .\n\nB C\nA .") == "4: the top row has to be A"
  expect refusal_of("A A\nA C")
    == "2: A is in this block twice, and blocks need a blank line between"
}

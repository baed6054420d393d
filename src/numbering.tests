expect [0, 1, 2, 3].map(count => position(1, count)) == [-1, 1, 2, 3]
expect [0, 1, 2, 3].map(count => position(241, count)) == [240, 241, 242, 243]
expect [0, 1, 2, 3].map(count => position(-2, count)) == [-3, -2, -1, 1]
expect letters_before([:gap, :a, :gap, :gap, :n, :t]) == [0, 0, 1, 1, 1, 2, 3]
expect letters_before([]) == [0]
expect positions(-1, [:gap, :a, :gap, :n]) == [none, -1, none, 1]
expect column_names(1, [:gap, :a, :gap, :gap, :n, :gap]) == ["-1.1", "1", "1.1", "1.2", "2", "2.1"]

type LetterOrGap = Cell where it is :a | :n | :gap

test "no two columns have the same name" (start: Start, row: List<LetterOrGap>) {
  expect Set.of(column_names(start, row.map(cell => cell))).size == row.size
}

import ./testing/helpers { calls_of, cells_of }

fn typed(rows: [Str], words: Str) -> Typing {
  type_sample(rows.map(row => cells_of(row)), calls_of(words))
}

// Each line's two groups, by their first rows.
fn pairs(typing: Typing) -> List<(Size, Size)> {
  typing.lines.map(line => (typing.groups[line.one].rows[0], typing.groups[line.other].rows[0]))
}

// Whether two rows with these cells fit the call. The second column keeps them from being deleted.
fn fits(word: Str, one: Str, other: Str) -> Bool {
  typing = typed(["{one}A", "{other}A"], word)
  last = typing.groups.size - 1
  typing.lines.any(line => line.one == 0 and line.other == last and line.failed.is_empty())
}

test "two known cells fit just the call that has them, in either order" {
  expect fits(each("T/-", "-/T"), "T", "-")
  expect not fits(each("T", "-", "T/C", "A/C"), "T", "-")
  expect not fits("T/-", "T", "T")
}

test "an unknown letter may stand for any value, separately in each copy" {
  expect fits(each("C", "C/T", "-/C"), "R", "C")
  expect not fits(each("A", "R", "-"), "R", "C")
  expect fits(each("C", "C/T", "-"), "R", "R")
}

test "rows are grouped by the called positions, whichever unknown letter they have" {
  groups = typed(["AC", "NC", "AG", "RT", "--", "-C", "--"], "A ?").groups
  expect groups.map(group => group.rows) == [[0, 2], [1, 3], [4, 6], [5]]
}

test "two calls of two values fit in both phases" {
  expect pairs(typed(["AC", "AT", "GC", "GT"], "R Y")) == [(0, 3), (1, 2)]
}

test "a deleted gene counts as a second copy of its partner, wherever it stands" {
  expect pairs(typed(["AC", "--"], "A C")) == [(0, 0), (0, 1)]
  expect pairs(typed(["--", "AC"], "A C")) == [(0, 1), (1, 1)]
  expect pairs(typed(["AC", "--", "-C"], "A/- ?")) == [(0, 2)]
  expect pairs(typed(["--", "NC"], "R C")) == [(0, 1), (1, 1)]
  expect pairs(typed(["--", "--"], "- -")) == [(0, 0)]
}

test "if no pair fits, the lines are those that fail the fewest calls" {
  expect typed(["AAN", "CGA", "NAA"], "T T C").lines == [
    Line { one: 0, other: 0, failed: [0, 1], unknown: [2] },
    Line { one: 2, other: 2, failed: [1, 2], unknown: [0] },
  ]
  expect typed(["A"], "C").lines == [Line { one: 0, other: 0, failed: [0], unknown: [] }]
}

test "a line counts each pair of its rows once" {
  typing = typed(["A", "A", "A", "N", "N"], "A")
  expect typing.lines.map(line => typing.line_size(line)) == [6, 6, 3]
  expect Verdict.all.map(verdict => typing.pair_count(verdict)) == [6, 9, 0]
}

import ./testing/helpers { refusal_of }

test "a row has a name, optional counts, and marks in any grouping" {
  block = read_page("A1 -3 Ac .- 12\n").blocks[0]
  expect block.offsets == [6, 7, 9, 10]
  expect block.rows == [
    RowLine {
      line_number: 1,
      name: "A1",
      left_count: -3,
      marks: [:cell(:a), :cell(:c), :dot, :cell(:gap)],
      right_count: 12,
    },
  ]
}

test "a name may be a number, and a lone dash is a gap" {
  row = read_page("01 - A -").blocks[0].rows[0]
  expect (row.name, row.left_count, row.marks.size, row.right_count) == ("01", none, 3, none)
}

test "blank lines end a block, and comments don't" {
  page = read_page("\u{feff}# one\r\n  |\r\nA AC\r\n  # two\r\nB ..\r\n \r\n\r\nA G\r\nB .")
  expect page.comments == ["# one", "# two"]
  expect page.blocks.map(block => (block.rows.size, block.width())) == [(2, 2), (2, 1)]
  expect page.blocks[0].guides == [GuideLine { line_number: 2, text: "  |" }]
}

test "offsets are where a terminal shows the marks" {
  expect read_page("A\tC\tG").blocks[0].offsets == [8, 16]
  expect read_page("é型 CG").blocks[0].offsets == [4, 5]
}

test "a line that can't be read is refused" {
  expect refusal_of("") == "1: the file has no rows"
  expect refusal_of("A AC\nB AE") == "2: 'E' isn't a DNA letter, a dot or a dash"
  expect refusal_of("A 1 AC 2 GT 4") == "1: '2' isn't a DNA letter, a dot or a dash"
  expect refusal_of(each("A", "A 1", "A 1 2")) == "1: A has no letters, dots or dashes after it"
  expect refusal_of("A C 9223372036854775808") == "1: the number 9223372036854775808 is too large"
  expect refusal_of("A\u{1b}[2J C") == "1: the line has a control character"
  expect refusal_of("A C\n\u{feff}B .") == "2: the line has a control character"
  expect refusal_of(['A', 255, ' ', 'C']) == "1: the line isn't UTF-8"
  expect refusal_of("A C\n\n A C")
    == "3: this block has only indented lines, and a row's name has to start its line"
}

test "a space that isn't an ordinary one is refused, except in a comment" {
  expect refusal_of("ref\u{a0}245 ACGT\nvar\u{a0}245 ..T.")
    == "1: the line has U+00A0 in place of an ordinary space"
  expect refusal_of("ref ACGT\nvar\u{3000}ACGT ..T.")
    == "2: the line has U+3000 in place of an ordinary space"
  expect read_page("# 1\u{a0}kb\nA C").comments == ["# 1\u{a0}kb"]
}

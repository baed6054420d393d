import ./testing/helpers { calls_of, refusal_by }

const names: List<Text> = ["-1", "1", "1.1", "2"]

fn sheet_refusal(file: [u8]) -> Text {
  refusal_by(() => { _ = read_sheet(file, names) })
}

test "calls are put in the columns' order, without those that weren't made" {
  file = "\u{feff}\n position\t2  -1 1.1\r\n \t\r\n#12 y ? -/A\n\tposition\tN\tn \t?"
  expect read_sheet(file, names).columns == [0, 2, 3]
  expect read_sheet(file, names).samples == [
    Sample {
      name: "#12",
      calls: [
        Called { column: 2, call: Call { one: :gap, other: :a } },
        Called { column: 3, call: Call { one: :c, other: :t } },
      ],
    },
    Sample { name: "position", calls: [] },
  ]
  expect read_sheet("position 1\n", names) == Sheet { columns: [1], samples: [] }
}

test "the first line has to be the word position and some positions" {
  expect sheet_refusal(each("", "\n \n")) == "1: the file has no positions"
  expect sheet_refusal("\n{each("position", "Position 1", "d1 A", "# note\nposition 1")}")
    == "2: expected the word position and one or more positions"
  expect sheet_refusal("position 1 2 1") == "1: 1 is listed twice"
}

test "a position has to be spelled as pick spells it" {
  name = each("0", "3", "01", "+1", "1.0", "1.2", "1.10", "1.")
  expect sheet_refusal("position 2 {name}") == "1: the reference has no position {name}"
}

test "a bad sample is refused at its line" {
  top = "position 1 2\nd1 N N\n\n"
  expect sheet_refusal("{top}d1 A C") == "4: d1 is listed twice"
  expect sheet_refusal("{top}d2") == "4: d2 has 0 calls for 2 positions"
  expect sheet_refusal("{top}d2 A") == "4: d2 has 1 call for 2 positions"
  expect sheet_refusal("{top}d2 A C N") == "4: d2 has 3 calls for 2 positions"
  expect sheet_refusal("{top}d2 A C/N\nd3") == "4: C/N isn't a call"
}

test "a sample's line with a tab anywhere can't have only spaces between two words" {
  line = each("d1 A\tC", "d1  A C\t", "d1 A C\t \r", "\td1 A C")
  expect sheet_refusal("position 1 2\n{line}\n")
    == "2: the line has a tab, but only spaces between d1 and A"
  expect sheet_refusal("position 1 2\nd1\tA C")
    == "2: the line has a tab, but only spaces between A and C"
  expect sheet_refusal("position\t1 2\t\nd1 A  C \n d2 \t A\t\tC \t") == "accepted"
}

test "the samples have to be plain text, even on a line that starts with #" {
  expect sheet_refusal(concat(["position 1\nd", [0xff], " A"])) == "2: the line isn't UTF-8"
  expect sheet_refusal("position 1\nd\u{1b} A") == "2: the line has a control character"
  expect sheet_refusal("position 1\n{each("d", "#")}1\u{a0}C A")
    == "2: the line has U+00A0 in place of an ordinary space"
}

// What a spreadsheet's cell may hold. Any of these words would pass for a name or for a call.
table Entry | text: Str | word: Str {
  letter    | "A"       | "A"
  two       | "C/-"     | "C/-"
  padded    | "  G "    | "G"
  empty     | ""        | ""
  blank     | " "       | ""
  split     | "T C"     | ""
  far_apart | " A   G"  | ""
}

test "a spreadsheet's row is read cell by cell, or else refused at its line" {
  row = List.filled_by(each(2..=4), _ => each(Entry.all))
  header = ["position"] + names[..row.size - 1]
  line = row.map(entry => entry.text).join("\t")
  file = "{header.join("\t")}\n{line}{each("", "\r\n")}"
  if row.all(entry => entry.word != "") {
    sample = read_sheet(file, names).samples[0]
    expect sample.name == row[0].word
    expect sample.calls == calls_of(row[1..].map(entry => entry.word).join(" "))
  } else if line.is_blank() {
    expect read_sheet(file, names).samples == []
  } else {
    expect sheet_refusal(file).starts_with("2: ")
  }
}

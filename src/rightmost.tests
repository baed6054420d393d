import ./testing/helpers { cells_of }

fn placed_in(reference: Str, variant: Str) -> List<Change> {
  (top, below) = (cells_of(reference), cells_of(variant))
  last_places(differences.find(top, below), top, below)
}

fn names(reference: Str, variant: Str) -> List<Text> {
  placed_in(reference, variant).map(change => change.name(1))
}

test "a change moves to the end of its repeat, and takes the letters there" {
  expect names("ACCCG", each("A-CCG", "AC-CG", "ACC-G")) == ["4delC"]
  expect names("CAGAGAT", "C--AGAT") == ["5_6delGA"]
  expect names("C--AGAGAT", "CAGAGAGAT") == ["6_7insGA"]
  expect names("CAGTAC", "C---AC") == ["3_5delGTA"]
}

test "a change moves past gaps in both rows, as far as the last letter" {
  expect names("AA--A-", "-A--A-") == ["3delA"]
  expect names("-A--A", "AA--A") == ["2_3insA"]
  expect names("AAA", "---") == ["1_3delAAA"]
  expect names("---", "AAA") == ["-1_1insAAA"]
  expect names("--", "--") == []
}

test "a change stops before a substitution, and before letters that are inserted or deleted" {
  expect names("CAAAAT", "C-AGAT") == ["3delA", "4A>G"]
  expect names("C-AAAT", "CAAGAT") == ["2_3insA", "3A>G"]
  expect names("CAT", "C-A") == ["2delA", "3T>A"]
  expect names("CAA-AAT", "C-AGAAT") == ["3delA", "3_4insG"]
  expect names("C-AGAT", "CAA-AT") == ["2_3insA", "3delG"]
}

test "changes in one repeat line up at its end, in the same order" {
  expect names("CAAAAT", "C-A-AT") == ["4delA", "5delA"]
  expect names("CAAAAAAT", "C--A-AAT") == ["5_6delAA", "7delA"]
  expect names("C-A--AT", "CAAAAAT") == ["3_4insA", "3_4insAA"]
  expect names("CAA-AT", "C-AAAT") == ["4delA", "4_5insA"]
  expect names("C-AAAT", "CAA-AT") == ["3_4insA", "4delA"]
}

test "an unknown letter ends a repeat" {
  expect names("AAAA", "-ANA") == ["2delA", "3?"]
  expect names("AANA", each("-ANA", "-AAA")) == ["2delA", "3?"]
  expect names("NNN", "-NN") == ["1delN", "2_3?"]
  expect names("-AA", "NAA") == ["-1_1insN"]
  expect names("CANAAT", "C--AAT") == ["3_4delNA"]
}

fn columns_of(reference: Str, variant: Str) -> List<(Size, Size)> {
  columns = letter_columns(cells_of(reference))
  placed_in(reference, variant)
    .map(change => region_columns(change, columns))
    .map(found => (found.first, found.end))
}

test "a moved deletion has its letters' columns, and a moved insertion that of the letter before" {
  expect columns_of("AAA--A-C", "--A--A-C") == [(2, 6)]
  expect columns_of("-A-A--C", "AA-A--C") == [(3, 4)]
}

test "a change keeps the columns where it's drawn, whether or not it moves" {
  expect placed_in("AA---C", "AA-A-C").map(change => change.drawn) == [Columns { first: 3, end: 4 }]
  expect placed_in("AAAC", "-AAC").map(change => change.drawn) == [Columns { first: 0, end: 1 }]
}

// Every sequence of A, C and N with this many letters.
fn sequences(size: Int) -> List<Text> {
  if size == 0 { return [""] }
  sequences(size - 1).flat_map(head => ["A", "C", "N"].map(letter => "{head}{letter}"))
}

test "an only difference is named as its last drawing is, however it's drawn" {
  for long in sequences(each(1..=6)) {
    for size in 1..=long.size {
      // The last drawing of each shorter sequence. An N outside the gap would be a second line.
      var last_drawings = Map<Text, Text>()
      for at in reverse 0..=long.size - size {
        drawing = "{long[..at]}{"-".repeat(size)}{long[at + size..]}"
        if drawing.has('N') { continue }
        last = cells_of(last_drawings.get_or_insert(drawing.replace("-", ""), drawing))
        expect names(long, drawing) == [differences.find(cells_of(long), last)[0].name(1)]
        expect names(drawing, long) == [differences.find(last, cells_of(long))[0].name(1)]
      }
    }
  }
}

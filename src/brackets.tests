import ./alignment_file { read_alignment }
import ./testing/helpers { refusal_of }

fn regions_of(file: Str) -> List<Text> {
  read_alignment(file).regions.map(region => "{region.first}-{region.last} {region.label}")
}

test "a label goes inside its brackets, or after them" {
  line = each("   [exon 1]", "   [------] exon 1", "   [      ]exon  1 ", "   [======] exon 1")
  expect regions_of("{line}\nA ACGTACGTACGT") == ["1-8 exon 1"]
  expect regions_of("A ACGTACGTACGT\n{line}") == ["1-8 exon 1"]
  expect regions_of("  [-- -35 - D- --]\nA ACGTACGTACGTACGT") == ["0-15 -35 - D-"]
}

test "a label keeps its minus sign, even against a bracket" {
  line = each("  [-35 box]", "  [-------]-35 box")
  expect regions_of("{line}\nA ACGTACGTA") == ["0-8 -35 box"]
  expect regions_of("   ^-67T>C\nA ACG") == ["1-1 -67T>C"]

  // These dashes are the bracket's line.
  expect regions_of("  {each("[-7-]", "[--7]", "[=7=]")}\nA ACGTA") == ["0-4 7"]
}

test "a line may have several regions, and lines may overlap" {
  expect regions_of("   [-型-][b]^ G>A\n    [] c\nA ACGTACGTACGT")
    == ["1-6 型", "2-3 c", "7-9 b", "10-10 G>A"]
}

test "a ^ is part of a label just if it's straight after a digit or a letter from A to Z" {
  symbols = List.filled_by(94, index => Char(u8(33 + index))) + ['é', 'β']

  // The examples above have the brackets and their filler.
  char = each(symbols.filter(symbol => symbol is not '[' | ']' | '^' | '-' | '='))
  regions = regions_of("  [] x{char}^ b\nA ACGTACGTAC")
  if char is '0'..='9' | 'A'..='Z' | 'a'..='z' {
    expect regions == ["0-1 x{char}^ b"]
  } else {
    expect regions == ["0-1 x{char}", "5-5 b"]
  }
}

test "a label's ^ doesn't make a line of brackets, but a second ^ marks a column" {
  expect refusal_of("  [ Fy^a\nA AC\n\n  Fy^a\nA GT\n\n  ] Fy^a\nA A")
    == "4: an indented line has to be a ruler or brackets"
  expect regions_of("  ^a^^b\nA ACGTA") == ["0-0 a^", "3-3 b"]
}

test "a bracket may stand just outside its letters" {
  expect regions_of(" [ a ]\n     [ b ]\nA ACG TAC") == ["0-2 a", "3-5 b"]
}

test "a region carries on until it's closed" {
  middle = each("", "  == a\n", "  = a =\n")
  end = each("  =] a", " a ]")
  expect regions_of("   [ a\nA AC\n\n{middle}A GT\n\n{end}\nA AC") == ["1-5 a"]
  expect regions_of("  [ a\nA AC\n\n   [ a\n  ] a\nA GT\n\n  ] a\nA A") == ["0-2 a", "3-4 a"]
}

test "filler may touch a label in a region that spans blocks, as in one that doesn't" {
  expect regions_of("  [-ex 7-]\nA ACGTACGT") == ["0-7 ex 7"]
  opening = each("[-ex 7--", "[ex 7---", "[-- ex 7")
  middle = each("==ex 7==", "== ex 7")
  closing = each("--ex 7-]", "---ex 7]", "-------] ex 7")
  file = [opening, middle, closing].map(line => "  {line}\nA ACGTACGT\n").join("\n")
  expect regions_of(file) == ["0-23 ex 7"]
}

test "a label that's set off by spaces keeps its own dashes in every block" {
  closing = each("-D- ---]", "-------] -D-")
  expect regions_of("  [== -D-\nA ACGT\n\n  == -D-\nA AC\n\n  {closing}\nA ACGTACGT")
    == ["0-13 -D-"]
}

test "brackets that can't be placed are refused" {
  expect refusal_of("  [ a\nA ACG") == "1: \"a\" is never closed"
  expect refusal_of("  {each("]", "==")} a\nA ACG") == "1: \"a\" isn't open from an earlier block"
  expect refusal_of("  [=]\nA ACG") == "1: a bracket has no label"
  expect refusal_of("  [ long ]\nA ACG") == "1: a ] isn't at a column of the top row"
  expect refusal_of(" ^ a\nA ACG") == "1: a ^ isn't at a column of the top row"
  expect refusal_of("  {each("[a] b", "b [a]")}\nA ACGTA") == "1: \"b\" belongs to no bracket"
  expect refusal_of("  {each("[[a]]", "[a]]", "[^a]")}\nA ACGTA")
    == "1: brackets that overlap need a line each"
  expect refusal_of("  [] a\n   [] a\nA ACG") == "2: two regions named \"a\" overlap"
  expect refusal_of("  [ a\n   [ a\nA ACG") == "2: two regions named \"a\" overlap"
}

import ./testing/helpers { refusal_of }

test "a number labels its tick, or else the letter under its last digit" {
  ruler = each("     100", "     100\n       |", "      100\n       |", "     ..|..\n       100")
  expect refusal_of("{ruler}\nA 98 ACG-T") == "accepted"
  expect refusal_of("A 98 ACG-T\n{ruler}") == "accepted"
}

test "a number that spans several ticks labels the last" {
  expect refusal_of("     100\n     |||\nA 98 ACGT") == "accepted"
  expect refusal_of("       100\n       |||\nA 98 ACGTA")
    == "1: the ruler's 100 is at the top row's position 102"
}

test "a ruler skips gaps and spaces, and carries on from earlier blocks" {
  expect refusal_of("  1    3\nA A-C- G\n\n  ---6\nA A-CG") == "accepted"
  expect refusal_of("    -2 1\nA -2 ACG") == "accepted"
}

test "a wrong ruler is refused" {
  expect refusal_of("     4\nA A-CG") == "1: the ruler's 4 is at the top row's position 3"
  expect refusal_of("       100\nA 98 ACG-T")
    == "1: the ruler's 100 is at the top row's position 101"
  expect refusal_of("{each(" 2", "   2", "      2")}\nA A-CG")
    == "1: the ruler's 2 isn't at a letter of the top row"
}

test "a row that has lost its name isn't taken for a ruler" {
  expect refusal_of("A ACG\n  {each("...", ".T.", ".-.")}")
    == "2: an indented line has to be a ruler or brackets"
}

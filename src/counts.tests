import ./testing/helpers { refusal_of, refused_line, rows_of }

test "the first count on the left numbers a row" {
  expect rows_of("A 241 A-C 242\nB -2 .T. 1\n\nA 243 G 243\nB 2 . 2") == ["A 241 A-CG", "B -2 ATCG"]
  expect rows_of("A --\n\nA 7 CG 8") == ["A 7 --CG"]
  expect refusal_of("A 0 AC") == "1: a row can't start at position 0"
  expect refusal_of("A 9223372036854775807 AC")
    == "1: a row can't start at position 9223372036854775807"
}

test "a row with no count before its first letter starts where the top row does" {
  expect rows_of("A 245 ACG\nB -.. 246\nC 1 ... 3") == ["A 245 ACG", "B 245 -CG", "C 1 ACG"]
  expect rows_of("A --\nB TT\n\nA 7 C\nB 9 .") == ["A 7 --C", "B 7 TTC"]
  expect rows_of("A {each("AC", "--")}\nB 7 TT\nC GG")[2] == "C 1 GG"

  // A count on an earlier line of gaps is checked, and doesn't set the start.
  expect refusal_of("A 245 A\nB 1 -\n\nA C\nB .")
    == "2: B is printed as starting at 1, but starts at 245"
}

test "a row of only gaps has its counts checked from the top row's start" {
  left = each("", "245", "244", "0", "246", "1", "-1")
  right = each("", "244", "0", "245", "-1")
  is_right = left is "" | "245" | "244" | "0" and right is "" | "244" | "0"
  expect refused_line("A 245 AC\nB {left} -- {right}") == if is_right { none } else { some(2) }
}

test "a top row of only gaps starts at 1" {
  expect refusal_of("A 245 -- 244\nB 245 AC")
    == "1: A is printed as starting at 245, but starts at 1"
}

test "a wrong count is refused" {
  expect refusal_of("A AC-T 4") == "1: A is printed as ending at 4, but ends at 3"
  expect refusal_of("A AC 2\nB .- 2") == "2: B is printed as ending at 2, but ends at 1"
  expect refusal_of("A AC\n\nA 2 GT") == "3: A is printed as starting at 2, but starts at 3"
  expect refusal_of("A -2 AC 0") == "1: A is printed as ending at 0, but ends at -1"
  expect refusal_of("A 5 AC\n\nA 0 --") == "3: A is printed as starting at 0, but starts at 7"
  expect refusal_of("A -- 3\n\nA 7 C") == "1: A is printed as ending at 3, but ends at 6"
}

test "a line of gaps may be numbered as other programs do" {
  expect refusal_of("A {each("", "0", "6", "7")} -- {each("", "0", "6")}\n\nA 7 C") == "accepted"
  expect refusal_of("A AC\n\nA {each("", "2", "3")} -- 2") == "accepted"
}

fn call_of(word: Str) -> Call { Call.from_word(word) else panic("not a call") }

test "a call is two values, or one that stands for both, in either case" {
  expect call_of(each("T/-", "t/-")) == Call { one: :t, other: :gap }
  expect call_of(each("G", "g", "G/g")) == Call { one: :g, other: :g }
  expect call_of(each("-", "-/-")) == Call { one: :gap, other: :gap }
}

test "an ambiguity code means its two letters" {
  (code, letters) =
    each(("R", "A/G"), ("Y", "C/T"), ("S", "C/G"), ("W", "A/T"), ("K", "G/T"), ("M", "A/C"))
  expect call_of(code) == call_of(letters)
  expect call_of(code.lower_ascii()) == call_of(letters)
}

expect Call.from_word(each("", "/", "A/", "/A", "AC", "A/C/G", "A//C", "A|C", "Å")) is none
expect Call.from_word(each("N", "C/N", "?/?", "R/A", "A/Y", "B", "X", "*", ".", "U")) is none

test "two pairs are told apart only if no call could fit both" {
  expect tells_pairs_apart((:a, :a), (:a, :gap))
  expect tells_pairs_apart((:a, :n), (:c, :g))
  expect not tells_pairs_apart((:a, :c), (:c, :a))
  expect not tells_pairs_apart((:a, :n), (:c, :n))
  expect not tells_pairs_apart((:r, :r), (:c, :gap))
}

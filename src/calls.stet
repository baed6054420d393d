// What an assay finds at one position, and which two cells could have given it.
import ./cells { Cell, tells_apart }

pub type Value = Cell where it is :a | :c | :g | :t | :gap

// The values in a donor's two copies of the gene, in no particular order.
pub data Call { one: Value, other: Value }

fn read_value(word: Str) -> Value? {
  [symbol] = word.char_list() else return none
  Value.of(try Cell.from_symbol(symbol))
}

// Reads `T/-`, `T` or `Y`, in either case.
pub fn Call.from_word(word: Str) -> Call? {
  spelled: Str = match word.upper_ascii() {
    "R" => "A/G"
    "Y" => "C/T"
    "S" => "C/G"
    "W" => "A/T"
    "K" => "G/T"
    "M" => "A/C"
    else => word
  }

  (first, second) = spelled.cut('/')
  Call { one: try read_value(first), other: try read_value(second else first) }
}

pub fn could_be(cell: Cell, value: Value) -> Bool { cell.is_unknown or cell == value }

// Whether a cell is anything but a known letter or a gap.
pub spec fn is_open(cell: Cell) -> Bool { cell is not :a | :c | :g | :t | :gap }

// Whether the two cells have the call's two values, once any unknown letter is given a value.
pub spec fn could_give(one: Cell, other: Cell, call: Call) -> Bool {
  if is_open(one) {
    return is_open(other) or other == call.one or other == call.other
  }

  if is_open(other) { return one == call.one or one == call.other }
  (one == call.one and other == call.other) or (one == call.other and other == call.one)
}

// A value that both cells could be, if there is one.
spec fn shared_value(one: Cell, other: Cell) -> Cell {
  if not is_open(one) { one } else if not is_open(other) { other } else { :gap }
}

pub fn tells_pairs_apart(pair: (Cell, Cell), other: (Cell, Cell)) -> Bool {
  claim result == not any call: Call {
    could_give(pair.0, pair.1, call) and could_give(other.0, other.1, call)
  }

  spec straight = Call { one: shared_value(pair.0, other.0), other: shared_value(pair.1, other.1) }
  spec crossed = Call { one: shared_value(pair.0, other.1), other: shared_value(pair.1, other.0) }
  prove if not tells_apart(pair.0, other.0) and not tells_apart(pair.1, other.1) {
    could_give(pair.0, pair.1, straight) and could_give(other.0, other.1, straight)
  }

  prove if not tells_apart(pair.0, other.1) and not tells_apart(pair.1, other.0) {
    could_give(pair.0, pair.1, crossed) and could_give(other.0, other.1, crossed)
  }

  (tells_apart(pair.0, other.0) or tells_apart(pair.1, other.1))
    and (tells_apart(pair.0, other.1) or tells_apart(pair.1, other.0))
}

// Whatever an unknown letter really is, it doesn't rule out a call that the truth would fit, or
// tell apart two pairs that the truth wouldn't.
pub proof fn an_unknown_letter_decides_nothing(unknown: Cell, truth: Cell, partner: Cell) {
  require unknown.is_unknown

  claim every call: Call {
    if could_give(truth, partner, call) { could_give(unknown, partner, call) }
  }

  claim every one: Cell, other: Cell {
    if tells_pairs_apart((unknown, partner), (one, other)) {
      tells_pairs_apart((truth, partner), (one, other))
    }
  }
}

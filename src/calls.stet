// What an assay finds at one position, and which two cells could have given it.
import ./cells { Cell, tells_apart }

pub type Value = Cell where it is :a | :c | :g | :t | :gap

// The values in a donor's two copies of the gene, in no particular order.
pub data Call { one: Value, other: Value }

fn read_value(word: Str) -> Value? {
  [symbol] = word.char_list() else return none
  Value.of(try Cell.from_symbol(symbol))
}

// Reads `T/-`, `T` or `Y`, in either case.
pub fn Call.from_word(word: Str) -> Call? {
  spelled: Str = match word.upper_ascii() {
    "R" => "A/G"
    "Y" => "C/T"
    "S" => "C/G"
    "W" => "A/T"
    "K" => "G/T"
    "M" => "A/C"
    else => word
  }

  (first, second) = spelled.cut('/')
  Call { one: try read_value(first), other: try read_value(second else first) }
}

pub fn could_be(cell: Cell, value: Value) -> Bool { cell.is_unknown or cell == value }

pub fn Call.fits(self, one: Cell, other: Cell) -> Bool {
  (could_be(one, @one) and could_be(other, @other))
    or (could_be(one, @other) and could_be(other, @one))
}

// Whether no call could fit both pairs of cells.
pub fn tells_pairs_apart(pair: (Cell, Cell), other: (Cell, Cell)) -> Bool {
  (tells_apart(pair.0, other.0) or tells_apart(pair.1, other.1))
    and (tells_apart(pair.0, other.1) or tells_apart(pair.1, other.0))
}

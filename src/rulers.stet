// Checks the numbers on a block's rulers against the top row's letters.
import ./alignment { Row }
import ./blocks { Block, GuideLine, total_width }
import ./brackets
import ./numbering
import ./text_file { InvalidFile, refusal }

const ruler_symbols = ascii_set("0123456789|.- ")
const digits = ascii_set("0123456789")

// A number on a ruler, and the offsets of its first and last characters.
type Number { value: Int, first: Size, last: Size }

fn read_numbers(ruler: GuideLine) -> List<Number> {
  text = ruler.text

  // A line of only dots and dashes is more likely a row that has lost its name.
  is_ruler = text.bytes.all(byte => ruler_symbols.has(byte))
    and text.bytes.any(byte => byte == '|' or byte.is_digit())
  if not is_ruler {
    fail refusal(ruler.line_number, "an indented line has to be a ruler or brackets")
  }

  var numbers = List<Number>(), end: Size = 0
  while text[end..].find_in(digits) is some(distance) {
    first_digit = end + distance
    end = text.skip(first_digit, digits)

    // One dash is a minus sign, but more are the ruler's line.
    before = text[..first_digit]
    first = if before.ends_with("-") and not before.ends_with("--") {
      first_digit - 1
    } else {
      first_digit
    }

    value = blocks.read_number(text[first..end], ruler.line_number)
    numbers.push(Number { value, first, last: end - 1 })
  }

  numbers
}

// A number labels the tick that it's over or under. Without one, it labels its last digit's column.
fn labeled_offset(number: Number, ticks: Set<Int>) -> Int {
  for offset in reverse number.first..number.last + 1 {
    if ticks.has(offset) { return offset }
  }

  number.last
}

// A ruler's number, with the block's column that it labels, if it's at one.
type Label { line_number: Int, value: Int, column: Size? }

fn read_labels(block: Block) -> List<Label> {
  claim if succeeds {
    every label in result {
      label.column is not some(column) or column < block.offsets.size
    }
  }

  rulers = block.guides.filter(line => not brackets.shows_regions(line))
  var ticks = Set<Int>()
  for ruler in rulers {
    for offset, byte in ruler.text.bytes {
      if byte == '|' { ticks.add(offset) }
    }
  }

  rulers.flat_map(ruler => read_numbers(ruler).map(number => Label {
    line_number: ruler.line_number,
    value: number.value,
    column: block.column_at(labeled_offset(number, ticks)),
  }))
}

// Whether a label is at one of the top row's letters and gives its true position, in a block that
// starts at the column `first`.
spec fn is_right(label: Label, top: Row, first: Int) -> Bool {
  label.column is some(column)
    and 0 <= first + column < top.cells.size
    and top.cells[first + column] != :gap
    and label.value == numbering.last_position(top.start, top.cells[..first + column + 1])
}

// `positions` has the top row's position in each of the block's columns, or none at a gap.
fn check_label(label: Label, positions: [Int?]) {
  claim succeeds == (label.column is some(column) and positions[column] == label.value)
  claim if fails InvalidFile(refused) { refused.line_number == label.line_number }

  Label { line_number, value, column } = label
  position = (if column is some(found) { positions[found] } else { none })
    else fail refusal(line_number, "the ruler's {value} isn't at a letter of the top row")
  if position != value {
    fail refusal(line_number, "the ruler's {value} is at the top row's position {position}")
  }
}

pub spec fn are_right(blocks: [Block], top: Row) -> Bool {
  every at, block in blocks {
    read_labels(block) returns labels
      and every label in labels { is_right(label, top, total_width(blocks[..at])) }
  }
}

pub fn check(blocks: [Block], top: Row) {
  claim if succeeds { are_right(blocks, top) }

  // If the rulers can be read, only a wrong number is refused, and at its own line.
  claim if fails InvalidFile(refused) {
    any at, block in blocks {
      if read_labels(block) returns labels {
        any label in labels {
          label.line_number == refused.line_number
            and not is_right(label, top, total_width(blocks[..at]))
        }
      }
    }
  }

  positions = numbering.positions(top.start, top.cells)
  var first: Size = 0
  for at, block in blocks {
    invariant first == total_width(blocks[..at])

    end = first + block.width()
    for label in read_labels(block) { check_label(label, positions[first..end]) }
    first = end
  }
}

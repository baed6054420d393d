// Checks the numbers on a block's rulers against the top row's letters.
import ./blocks { Block, GuideLine, InvalidFile }

const ruler_symbols = ascii_set("0123456789|.- ")
const digits = ascii_set("0123456789")

// A number on a ruler, and the offsets of its first and last characters.
type Number { value: Int, first: Size, last: Size }

fn refusal(ruler: GuideLine, reason: Str) -> InvalidFile {
  InvalidFile { line_number: ruler.line_number, reason }
}

fn read_numbers(ruler: GuideLine) -> List<Number> {
  text = ruler.text

  // A line of only dots and dashes is more likely a row that has lost its name.
  is_ruler = text.bytes.all(byte => ruler_symbols.has(byte))
    and text.bytes.any(byte => byte == '|' or byte.is_digit())
  if not is_ruler {
    fail refusal(ruler, "an indented line has to be a ruler or brackets")
  }

  var numbers = List<Number>(), end: Size = 0
  while text[end..].find_in(digits) is some(distance) {
    first_digit = end + distance
    end = text.skip(first_digit, digits)

    // One dash is a minus sign, but more are the ruler's line.
    before = text[..first_digit]
    first = if before.ends_with("-") and not before.ends_with("--") {
      first_digit - 1
    } else {
      first_digit
    }

    value = blocks.read_number(text[first..end], ruler.line_number)
    numbers.push(Number { value, first, last: end - 1 })
  }

  numbers
}

// A number labels the tick that it's over or under. Without one, it labels its last digit's column.
fn labeled_offset(number: Number, ticks: Set<Int>) -> Int {
  for offset in reverse number.first..number.last + 1 {
    if ticks.has(offset) { return offset }
  }

  number.last
}

// `positions` has the top row's position in each of the block's columns, or none at a gap.
pub fn check(rulers: [GuideLine], block: Block, positions: [Int?]) {
  var ticks = Set<Int>()
  for ruler in rulers {
    for offset, byte in ruler.text.bytes {
      if byte == '|' { ticks.add(offset) }
    }
  }

  for ruler in rulers {
    for number in read_numbers(ruler) {
      column = block.column_at(labeled_offset(number, ticks))
      position = (if column is some(found) { positions[found] } else { none })
        else fail refusal(ruler, "the ruler's {number.value} isn't at a letter of the top row")
      if position != number.value {
        fail refusal(ruler, "the ruler's {number.value} is at the top row's position {position}")
      }
    }
  }
}

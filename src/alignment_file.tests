// Reads generated files, both as they were made and with one slip.
import random
import ./testing/generator { Layout, Number, nth_position }
import ./testing/helpers { as_text, refused_line }

test "a right file is accepted and gives the same rows, however it's laid out" (seed: u64) {
  var rng = random.new(seed)
  made_up = generator.any_text_alignment(edit rng)
  file = generator.any_layout(edit rng, made_up).file()
  expect as_text(read_alignment(file)) == made_up
}

test "leaving out a first count that equals the top row's start changes nothing" (seed: u64) {
  var rng = random.new(seed)
  made_up = generator.any_text_alignment(edit rng)
  var layout = generator.any_layout(edit rng, made_up)
  original = read_alignment(layout.file())
  for edit line in layout.lines {
    line.retain(word => {
      :number(number) = word else return true
      not (number.row > 0 and number.sets_start and number.value == made_up.rows[0].start)
    })
  }

  expect read_alignment(layout.file()) == original
}

// Each number in the file, with its line's number.
fn numbers_of(layout: Layout) -> List<(Int, Number)> {
  var numbers = List<(Int, Number)>()
  for index, line in layout.lines {
    for word in line {
      if word is :number(number) { numbers.push((index + 1, number)) }
    }
  }

  numbers
}

// The first line with a wrong count, in the first row that has one, or else with a wrong ruler.
fn line_at_fault(layout: Layout) -> Int? {
  numbers = numbers_of(layout)
  var starts = Map<Int, Int>()
  for (line_number, number) in numbers {
    if not number.sets_start { continue }
    if number.value == 0 or number.value.abs() > 1_000_000_000_000_000_000 { return line_number }
    starts[number.row] = number.value
  }

  wrong = numbers.filter(((_, number)) => {
    start = starts.get(number.row) else starts.get(0) else 1
    not (number.may_be_zero and number.value == 0)
      and not number.letters.any(count => nth_position(start, count) == number.value)
  })

  wrong
    .min_by(((line_number, number)) => (number.is_on_ruler, number.row, line_number))
    .map(found => found.0)
}

test "any one wrong count or ruler number is refused at its line" (seed: u64) {
  var rng = random.new(seed)
  layout = generator.any_layout(edit rng, generator.any_text_alignment(edit rng))
  for index, line in layout.lines {
    for place, word in line {
      :number(number) = word else continue
      right = number.value
      value = [right + 1, right - 1, right + 10, -right, 0][rng.below(5)]
      var changed = copy layout
      changed.lines[index][place] = :number(Number { ..number, value })

      // A changed start can only be caught where another number disagrees with it, and a line of
      // gaps has several right counts.
      refused = refused_line(changed.file())
      expect refused == line_at_fault(changed)
      if not number.sets_start and number.letters.size == 1 and not number.may_be_zero {
        expect refused == index + 1
      }
    }
  }
}

// Every character that Unicode calls a space, other than the ordinary one.
const other_spaces = "\u{a0}\u{1680}\u{2000}\u{2001}\u{2002}\u{2003}\u{2004}\u{2005}\u{2006}"
  + "\u{2007}\u{2008}\u{2009}\u{200a}\u{202f}\u{205f}\u{3000}"

test "a file that looks the same is read the same, or refused at the line that differs" (
  seed: u64,
) {
  var rng = random.new(seed)
  made_up = generator.any_text_alignment(edit rng)
  lines = generator.any_layout(edit rng, made_up).file().lines().map(line => "{line}")
  spaces = other_spaces.char_list()
  for index, line in lines {
    words = line.split(' ').list()
    if words.size == 1 { continue }
    at = 1 + rng.below(words.size - 1)
    space = spaces[rng.below(spaces.size)]
    var changed = copy lines
    changed[index] = "{words[..at].join(" ")}{space}{words[at..].join(" ")}"
    file = changed.join("\n")
    match refused_line(file) {
      some(line_number) => expect line_number == index + 1 and not line.starts_with("#")
      none => expect as_text(read_alignment(file)) == made_up
    }
  }
}

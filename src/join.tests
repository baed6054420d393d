// Which line is blamed where rows differ in width.
import random { Rng }
import ./testing/generator { Layout, TextAlignment, Word }
import ./testing/helpers { refusal_of }

test "where rows differ in width, a wrong count on the top row's line comes first" {
  expect refusal_of("A AC 2\nB ..\n\nA 4 GT\nB .")
    == "4: A is printed as starting at 4, but starts at 3"
  expect refusal_of("A 0 AC\nB .") == "1: a row can't start at position 0"

  // That's so whatever else is wrong in this block or a later one.
  rest = each("A ..\nB .", "B . 9", "B .\n\nB .\nA C", "B .\n\nA .\nB .", "B .\n\nC A")
  expect refusal_of("A AC 3\n{rest}") == "1: A is printed as ending at 3, but ends at 2"
  expect refusal_of("A A. 3\nB .") == "1: A is printed as ending at 3, but ends at 2"
}

test "a top line of gaps over a wider row is checked by the start that a later block gives" {
  later = each("A 7 C\nB .", "B C\nA 7 C")
  expect refusal_of("A - 3\nB AC\n\n{later}") == "1: A is printed as ending at 3, but ends at 6"
  expect refusal_of("A - 6\nB AC\n\n{later}") == "2: B has 2 columns, but the top row has 1"
}

test "if the top row's line has no wrong count, the row of another width is named" {
  top = each("A GT", "A 3 GT 4", "A 3 G.")
  expect refusal_of("A AC {each("", "9")}\nB ..\n\n{top}\nB . 9")
    == "5: B has 1 column, but the top row has 2"
  expect refusal_of("A 0 AC\nB ..\n\n{top}\nB .") == "5: B has 1 column, but the top row has 2"

  // B's counts are right, though they'd be wrong for A.
  expect refusal_of("A AC\nB .-\n\nB 2 G 2\nA GT") == "5: A has 2 columns, but the top row has 1"
}

// The index of each row's line in the file, with that row's name.
fn row_lines(layout: Layout, made_up: TextAlignment) -> List<(Int, Text)> {
  var found = List<(Int, Text)>()
  for index, line in layout.lines {
    some(:text(first)) = line.first() else continue
    if made_up.rows.any(row => row.name == first.trim_end()) {
      found.push((index, first.trim_end()))
    }
  }

  found
}

// Drops or doubles one of a line's marks, and returns it. A line never loses its only letter.
fn slip(edit rng: Rng, edit line: List<Word>) -> u8 {
  place = line.find_last_where(word => word is :text(_)) else panic("a row has marks")
  :text(marks) = copy line[place] else panic("it's text")
  var at = rng.below(marks.size)
  while marks[at] == ' ' { at -= 1 }
  may_drop = marks.bytes.count(mark => mark is not ' ' | '-') > 1
  copies = if may_drop and rng.below(2) == 0 { 0 } else { 2 }
  line[place] = :text("{marks[..at]}{marks[at..at + 1].repeat(copies)}{marks[at + 1..]}")
  marks[at]
}

test "a dropped or doubled mark is refused at its line, unless no count shows it in the top row" (
  seed: u64,
) {
  var rng = random.new(seed)
  made_up = generator.any_text_alignment(edit rng)
  layout = generator.any_layout(edit rng, made_up)
  lines = row_lines(layout, made_up)

  // A row by itself has no other to differ from in width.
  if made_up.rows.size == 1 { return }
  for turn, (index, name) in lines {
    var changed = copy layout
    mark = slip(edit rng, edit changed.lines[index])
    refused = refusal_of(changed.file())
    if name != made_up.rows[0].name {
      expect refused.starts_with("{index + 1}: {name} has ")
    } else if mark != '-' and layout.lines[index].last() is some(:number(count)) {
      expect refused.starts_with("{index + 1}: {name} is printed as ending at {count.value}, ")
    } else {
      (next_index, next_name) = lines[turn + 1]
      expect refused.starts_with("{next_index + 1}: {next_name} has ")
    }
  }
}

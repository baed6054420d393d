// Makes up alignments, and writes them in all the ways that README.md allows. It works on text and
// shares no code with the program, so that it can't share a mistake with `draw`.
import random { Rng }
import unicode

// `symbols` has a capital, a ? or a dash for each column.
pub data Sequence { name: Text, start: Int, symbols: Text }
pub data Span { first: Int, last: Int, label: Text }

// An alignment as plain text, which the models work on.
pub data TextAlignment { rows: List<Sequence>, spans: List<Span> }

// Each of these takes five cells of a terminal.
const names: List<Text> = ["ref.1", "01234", "型é*A", "A1-01", "[.-#]"]
const labels: List<Text> = ["exon 7", "12", "-35 box", "型", "Fy^a 2^"]
const starts: List<Int> = [1, 1, 1, 2, -1, -2, -9, -12, 7, 95, -103, 999_999_999_999_999_990]

fn one_in(edit rng: Rng, odds: Int) -> Bool { rng.below(odds) == 0 }

fn any_symbol(edit rng: Rng, symbols: Str) -> Text {
  at = rng.below(symbols.size)
  symbols[at..at + 1]
}

// Counts letters off one at a time. A count of 0 gives the position before the first.
pub fn nth_position(start: Int, count: Int) -> Int {
  var number = if start == 1 { -1 } else { start - 1 }
  for _ in 0..count {
    number = if number == -1 { 1 } else { number + 1 }
  }

  number
}

pub fn ungapped(symbols: Str) -> Text { symbols.replace("-", "") }

// Rows mostly follow the top one, and some alphabets make runs of gaps or shifted repeats likely.
pub fn any_text_alignment(edit rng: Rng) -> TextAlignment {
  width = 1 + rng.below(if one_in(edit rng, 3) { 5 } else { 40 })
  alphabet = ["ACGT-", "AACCGGTT--NR?", "AC---N", "A-", "AAN--"][rng.below(5)]
  var rows = List<Sequence>()
  for name in names[..1 + rng.below(names.size)] {
    odds = 1 + rng.below(8)
    var symbols = ""
    for column in 0..width {
      is_copied = not rows.is_empty() and not one_in(edit rng, odds)
      if is_copied {
        symbols.add(rows[0].symbols[column..column + 1])
      } else {
        symbols.add(any_symbol(edit rng, alphabet))
      }
    }

    var start = starts[rng.below(starts.size)]
    if not rows.is_empty() and one_in(edit rng, 2) { start = rows[0].start }

    // A row of gaps has no first letter to number.
    rows.push(Sequence {
      name,
      start: if ungapped(symbols).is_empty() { 1 } else { start },
      symbols,
    })
  }

  var spans = List<Span>()
  for label in labels[..rng.below(labels.size + 1)] {
    first = rng.below(width)
    spans.push(Span { first, last: first + rng.below(width - first), label })
  }

  TextAlignment { rows, spans: spans.sorted_by(span => (span.first, span.last, span.label[..])) }
}

// A number in the file. It's right if it's the position of one of these `letters` of its row, or if
// it's 0 and `may_be_zero`.
pub data Number {
  row: Int,
  letters: List<Int>,
  may_be_zero: Bool = false,
  sets_start: Bool = false,
  is_on_ruler: Bool = false,
  is_flush_left: Bool = false,
  value: Int = 0,
}

// A number always takes `room` cells, so that changing it moves nothing else.
pub type Word = text(Text) | number(Number)
pub data Layout { lines: List<List<Word>>, room: Int, line_end: Text }

pub fn Layout.file(self) -> Text {
  var file = ""
  for line in @lines {
    for word in line {
      file.add(match word {
        :text(text) => text
        :number(number) if number.is_flush_left => "{number.value}".pad_end(@room)
        :number(number) => "{number.value}".pad_start(@room)
      })
    }

    file.add(@line_end)
  }

  file
}

// Fills in one of the values that the number may have.
fn printed(edit rng: Rng, number: Number, made_up: TextAlignment) -> Word {
  count = number.letters[rng.below(number.letters.size)]
  is_zero = number.may_be_zero and one_in(edit rng, 2)

  // A row of gaps is counted as though it started where the top row does.
  row = made_up.rows[number.row]
  start = if ungapped(row.symbols).is_empty() { made_up.rows[0].start } else { row.start }
  value = if is_zero { 0 } else { nth_position(start, count) }
  :number(Number { ..number, value })
}

// The columns `first..end`, which make one block.
type Cut { first: Int, end: Int, room: Int }

// Returns the row's line, and how far from the left each of its symbols is.
fn row_line(edit rng: Rng, made_up: TextAlignment, row: Int, cut: Cut) -> (List<Word>, List<Int>) {
  Sequence { name, start, symbols } = made_up.rows[row]
  before = ungapped(symbols[..cut.first]).size
  through = ungapped(symbols[..cut.end]).size
  left = Number {
    row,
    letters: if through > before { [before + 1] } else { [before, before + 1] },
    may_be_zero: through == 0,
    sets_start: before == 0 < through,
  }

  var words: List<Word> = [:text(name + (if one_in(edit rng, 2) { "\t" } else { "   " }))]
  var offset = 8
  unprinted_start = if row == 0 { 1 } else { made_up.rows[0].start }
  if (left.sets_start and start != unprinted_start) or not one_in(edit rng, 3) {
    words.append([printed(edit rng, left, made_up), :text(" ")])
    offset += cut.room + 1
  }

  var text = "", offsets = List<Int>()
  group = 1 + rng.below(12)
  for column in cut.first..cut.end {
    if column > cut.first and (column - cut.first) % group == 0 { text.add(" ") }
    offsets.push(offset + text.size)
    symbol = symbols[column..column + 1]
    is_dot =
      row > 0 and symbols[column] == made_up.rows[0].symbols[column] and not one_in(edit rng, 4)
    text.add(if is_dot { "." } else if one_in(edit rng, 4) { symbol.lower_ascii() } else { symbol })
  }

  words.push(:text("{text} "))
  if not one_in(edit rng, 3) {
    words.push(
      printed(edit rng, Number { row, letters: [through], may_be_zero: through == 0 }, made_up)
    )
  }

  (words, offsets)
}

// A number ends over its letter, or else begins there and has a tick.
fn ruler_lines(
  edit rng: Rng,
  made_up: TextAlignment,
  cut: Cut,
  offsets: [Int],
) -> List<List<Word>> {
  symbols = made_up.rows[0].symbols
  is_flush_left = one_in(edit rng, 2)
  var numbers = List<Word>(), used = 0, ticks = " "
  for column in cut.first..cut.end {
    offset = offsets[column - cut.first]
    from = if is_flush_left { offset } else { offset + 1 - cut.room }
    if symbols[column] == '-' or from <= used or one_in(edit rng, 3) { continue }
    count = ungapped(symbols[..column + 1]).size
    number = Number { row: 0, letters: [count], is_on_ruler: true, is_flush_left }
    numbers.append([:text(" ".repeat(from - used)), printed(edit rng, number, made_up)])
    used = from + cut.room
    ticks.add(any_symbol(edit rng, " .-").repeat(offset - ticks.size) + "|")
  }

  if numbers.is_empty() { return [] }
  if is_flush_left or one_in(edit rng, 2) { [numbers, [:text(ticks)]] } else { [numbers] }
}

// Fills `room` cells with the label, if it fits. Spaces part it from the filler on both sides or on
// neither, and always if it has a dash of its own.
fn label_inside(edit rng: Rng, label: Str, filler: Str, room: Int) -> Text? {
  spare = room - unicode.display_width(label)
  if spare < 0 { return none }
  left = rng.below(spare + 1)
  is_sign = left == 1 and left == spare and filler == "-" and label[0].is_digit()
  if one_in(edit rng, 2) and not label.starts_with("-") and not is_sign {
    return "{filler.repeat(left)}{label}{filler.repeat(spare - left)}"
  }

  before = if left == 0 { "" } else { filler.repeat(left - 1) + " " }
  after = if left == spare { "" } else { " " + filler.repeat(spare - left - 1) }
  "{before}{label}{after}"
}

fn bracket_line(edit rng: Rng, span: Span, cut: Cut, offsets: [Int]) -> Text? {
  if span.last < cut.first or span.first >= cut.end { return none }
  from = offsets[max(span.first, cut.first) - cut.first]
  to = offsets[min(span.last, cut.end - 1) - cut.first]
  indent = " ".repeat(from)
  opening = if span.first >= cut.first { "[" } else { "" }
  closing = if span.last < cut.end { "]" } else { "" }
  space = if one_in(edit rng, 2) { " " } else { "" }
  if span.first == span.last { return "{indent}^{space}{span.label}" }
  if opening == "" and closing == "" {
    if one_in(edit rng, 2) { return none }
    inside = label_inside(edit rng, span.label, "=", to - from + 1) else ""
    return if inside.starts_with("=") { "{indent}{inside}" } else { "{indent}== {span.label}" }
  }

  filler = any_symbol(edit rng, "-= ")
  room = to - from + 1 - opening.size - closing.size
  if one_in(edit rng, 2) and label_inside(edit rng, span.label, filler, room) is some(inside) {
    return "{indent}{opening}{inside}{closing}"
  }

  ending = if closing == "" { " " } else { "]{space}" }
  "{indent}{opening}{filler.repeat(room)}{ending}{span.label}"
}

fn block_lines(edit rng: Rng, made_up: TextAlignment, cut: Cut) -> List<List<Word>> {
  var order = List.filled_by(made_up.rows.size, row => row)
  if cut.first > 0 { rng.shuffle(edit order[1..]) }
  (top, offsets) = row_line(edit rng, made_up, 0, cut)
  var lines: List<List<Word>> = [top]
  for row in order[1..] { lines.push(row_line(edit rng, made_up, row, cut).0) }

  var others = ruler_lines(edit rng, made_up, cut, offsets)
  for span in made_up.spans {
    if bracket_line(edit rng, span, cut, offsets) is some(text) { others.push([:text(text)]) }
  }

  if one_in(edit rng, 4) { others.push([:text("# 1 ACGT 9")]) }
  for line in others { lines.insert(rng.below(lines.size + 1), line) }
  lines
}

// Blocks have any widths, and a line may have its letters in groups, lack its counts or be moved.
pub fn any_layout(edit rng: Rng, made_up: TextAlignment) -> Layout {
  width = made_up.rows[0].symbols.size
  room = if made_up.rows.any(row => row.start > 1000) { 20 } else { 5 }
  var lines = List<List<Word>>(), first = 0
  while first < width {
    end = min(width, first + 1 + rng.below(if one_in(edit rng, 3) { 3 } else { 30 }))
    lines.append(block_lines(edit rng, made_up, Cut { first, end, room }))
    for _ in 0..1 + rng.below(2) { lines.push([]) }
    first = end
  }

  Layout { lines, room, line_end: if one_in(edit rng, 4) { "\r\n" } else { "\n" } }
}

// Compares `type` with a plain model, which tries every pair of rows.
import random { Rng }
import ../numbering
import ../sheet
import ../testing/generator { Sequence, TextAlignment, ungapped }
import ./common { model_column_name }
import ../alignment_file { read_alignment }
import ../testing/generator { Sequence, TextAlignment, ungapped }
import ../typing_report { print_answer }
import ./common { model_column_name, model_heading }
import ./warnings_by_redrawing { model_warnings }

// A sample's calls have a word for each column, such as "A/-", or "?" if it's uncalled.
const values: List<Text> = ["A", "C", "G", "T", "-"]

fn is_unknown(symbol: u8) -> Bool { not "ACGT-".has(symbol) }

fn is_deleted(row: Sequence) -> Bool { ungapped(row.symbols).is_empty() }

// The two symbols that a pair is judged by.
fn symbols_at(one: Sequence, other: Sequence, column: Int) -> (u8, u8) {
  (
    (if is_deleted(one) { other } else { one }).symbols[column],
    (if is_deleted(other) { one } else { other }).symbols[column],
  )
}

// Every call that the symbols could give, in both orders.
fn calls_from(symbols: (u8, u8)) -> List<Text> {
  var words = List<Text>()
  for one in values.filter(value => is_unknown(symbols.0) or value[0] == symbols.0) {
    for other in values.filter(value => is_unknown(symbols.1) or value[0] == symbols.1) {
      words.append(["{one}/{other}", "{other}/{one}"])
    }
  }

  words
}

type ModelPair { one: Int, other: Int, failed: List<Int>, unknown: List<Int> }

fn model_pairs(rows: [Sequence], calls: [Text]) -> List<ModelPair> {
  var pairs = List<ModelPair>()
  for one in 0..rows.size {
    for other in one..rows.size {
      var pair = ModelPair { one, other, failed: [], unknown: [] }
      for column, call in calls {
        if call == "?" { continue }
        symbols = symbols_at(rows[one], rows[other], column)
        if not calls_from(symbols).has(call) { pair.failed.push(column) }
        if is_unknown(symbols.0) or is_unknown(symbols.1) { pair.unknown.push(column) }
      }

      pairs.push(pair)
    }
  }

  pairs.filter(pair => pairs.all(rival => pair.failed.size <= rival.failed.size))
}

// The rows that are in a group with this one.
fn model_group(rows: [Sequence], row: Sequence, calls: [Text]) -> List<Sequence> {
  rows.filter(other => {
    for column, call in calls {
      (own, theirs) = (row.symbols[column], other.symbols[column])
      is_same = own == theirs or (is_unknown(own) and is_unknown(theirs))
      if call != "?" and not is_same { return false }
    }

    is_deleted(row) == is_deleted(other)
  })
}

fn model_line(rows: [Sequence], pair: ModelPair, calls: [Text]) -> Text {
  var names = List<Text>()
  for row in [rows[pair.one], rows[pair.other]] {
    group = model_group(rows, row, calls)
    if group[0] != row { return "" }
    listed = group.map(member => member.name).join(" or ")
    names.push(if group.size == 1 { listed } else { "({listed})" })
  }

  var line = "  {names.join(" + ")}"
  for (title, columns) in [("fails", pair.failed), ("unknown", pair.unknown)] {
    positions = columns.map(column => model_column_name(rows[0], column))
    if not columns.is_empty() { line.add("  {title} at {positions.join(", ")}") }
  }

  line + "\n"
}

fn model_next_test(rows: [Sequence], pairs: [ModelPair]) -> Text {
  var most = 0, line = "  No position tells these apart.\n"
  for column in 0..rows[0].symbols.size {
    fitted = pairs.map(pair => calls_from(symbols_at(rows[pair.one], rows[pair.other], column)))
    var count = 0
    for index, words in fitted {
      count += fitted[..index].count(earlier => not earlier.any(word => words.has(word)))
    }

    if count > most {
      most = count
      line = "  Test next: {model_column_name(rows[0], column)}\n"
    }
  }

  line
}

fn model_typing(rows: [Sequence], calls: [Text]) -> Text {
  if calls.all(call => call == "?") { return "d1: no calls\n" }
  pairs = model_pairs(rows, calls)
  if not pairs[0].failed.is_empty() {
    return "d1: 0 matching, 0 possible\n  No pair fits. The nearest are:\n"
      + pairs.map(pair => model_line(rows, pair, calls)).join("")
  }

  matching = pairs.filter(pair => pair.unknown.is_empty())
  possible = pairs.filter(pair => not pair.unknown.is_empty())
  "d1: {matching.size} matching, {possible.size} possible\n"
    + (matching + possible).map(pair => model_line(rows, pair, calls)).join("")
    + if pairs.size > 1 { model_next_test(rows, pairs) } else { "" }
}

// Some rows are deleted genes, and most calls are ones that two of the rows could give.
fn any_assay(edit rng: Rng) -> (List<Sequence>, List<Text>) {
  var rows = generator.any_text_alignment(edit rng).rows
  width = rows[0].symbols.size
  for edit row in rows {
    if rng.below(6) == 0 {
      row = Sequence { ..row, start: 1, symbols: "-".repeat(width) }
    }
  }

  (one, other) = (rows[rng.below(rows.size)], rows[rng.below(rows.size)])
  odds = 1 + rng.below(width)
  var calls = List<Text>()
  for column in 0..width {
    words = calls_from(if rng.below(8) == 0 { ('N', 'N') } else { symbols_at(one, other, column) })
    calls.push(if rng.below(odds) == 0 { words[rng.below(words.size)] } else { "?" })
  }

  (rows, calls)
}

// Writes both files, with the positions in any order and named by `top`, and types the sample.
fn printed_typing(edit rng: Rng, rows: [Sequence], top: Sequence, calls: [Text]) -> Text {
  var alignment =
    read_alignment(generator.any_layout(edit rng, TextAlignment { rows, spans: [] }).file())
  expect alignment.change_reference(top.name)

  var order = List.filled_by(calls.size, column => column)
  rng.shuffle(edit order)
  positions = order.map(column => model_column_name(top, column))
  file = "position {positions.join(" ")}\nd1 {order.map(column => calls[column]).join(" ")}"
  var answer = ""
  print_answer(alignment, file, text => answer.add(text))
  answer
}

test "type prints what a plain model does" (seed: u64) {
  var rng = random.new(seed)
  for _ in 0..5 {
    (rows, calls) = any_assay(edit rng)
    top = rows[rng.below(rows.size)]
    made_up = TextAlignment { rows: [top] + rows.filter(row => row != top), spans: [] }
    warnings = model_warnings(made_up, List.filled_by(calls.size, column => Int(column)))
    expect printed_typing(edit rng, rows, top, calls)
      == "{model_heading(top)}{warnings}\n{model_typing(made_up.rows, calls)}"
  }
}

// The counts and the pairs of names that a reader would take from an answer, in a fixed order.
fn pairs_read_from(answer: Str) -> List<Text> {
  typed = answer.cut_text("\n\n").1 else panic("a blank line follows the heading")
  var pairs: List<Text> = [typed.lines()[0]]
  for line in typed.lines() {
    (left, some(right)) = line.trim().cut_text("  ").0.cut_text(" + ") else continue
    for one in left.trim_chars(ascii_set("()")).split_text(" or ") {
      for other in right.trim_chars(ascii_set("()")).split_text(" or ") {
        pairs.push_unique(
          "{[one, other].sorted()} {line.contains("fails")} {line.contains("unknown")}"
        )
      }
    }
  }

  pairs.sorted()
}

test "changing the reference changes no sample's pairs" (seed: u64) {
  var rng = random.new(seed)
  (rows, calls) = any_assay(edit rng)
  pairs = pairs_read_from(printed_typing(edit rng, rows, rows[0], calls))
  expect (pairs.size > 1) == calls.any(call => call != "?")
  for top in rows[1..] {
    expect pairs_read_from(printed_typing(edit rng, rows, top, calls)) == pairs
  }
}

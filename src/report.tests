// Compares the printed answers with a plain model of README.md, which works on text.
import random { Rng }
import ./join
import ./numbering
import ./testing/generator { TextAlignment, Sequence, nth_position, ungapped }
import ./sheet
import ./testing/helpers { any_alignment }

// The position of the last letter before the column `end`.
fn position_before(row: Sequence, end: Int) -> Int {
  nth_position(row.start, ungapped(row.symbols[..end]).size)
}

fn has_known_letter(symbols: Str) -> Bool { symbols.bytes.any(symbol => "ACGT".has(symbol)) }

fn model_labels(made_up: TextAlignment, first: Int, last: Int) -> Text {
  made_up.spans
    .filter(span => max(span.first, first) <= min(span.last, last))
    .map(span => span.label)
    .join(", ")
}

fn model_heading(top: Sequence) -> Text {
  last = position_before(top, top.symbols.size)
  span = if ungapped(top.symbols).is_empty() { "none" } else { "{top.start} to {last}" }
  "Reference: {top.name}, positions {span}\n"
}

fn only_gaps_differ(one: Sequence, other: Sequence) -> Bool {
  one.symbols != other.symbols
    and ungapped(one.symbols) == ungapped(other.symbols)
    and one.symbols.bytes.all(symbol => "ACGT-".has(symbol))
}

type Shape = same | changed | inserted | deleted | unclear

fn shape_of(top: u8, below: u8) -> Shape {
  if top == '-' { return :inserted }
  if below == '-' { return :deleted }
  if not "ACGT".has(top) or not "ACGT".has(below) { return :unclear }
  if top == below { :same } else { :changed }
}

// The kind and the name of what the columns `first..end` hold.
fn model_name(top: Sequence, variant: Sequence, first: Int, end: Int) -> (Text, Text) {
  removed = ungapped(top.symbols[first..end])
  added = ungapped(variant.symbols[first..end])
  from = nth_position(top.start, ungapped(top.symbols[..first]).size + 1)
  to = position_before(top, end)
  place = if from == to { "{from}" } else { "{from}_{to}" }
  match shape_of(top.symbols[first], variant.symbols[first]) {
    :inserted =>
      (if has_known_letter(added) { "insertion" } else { "unknown" }, "{to}_{from}ins{added}")
    :deleted =>
      (if has_known_letter(removed) { "deletion" } else { "unknown" }, "{place}del{removed}")
    :changed => ("substitution", "{place}{removed}>{added}")
    else => ("unknown", "{place}?")
  }
}

// Two rows without the columns where both have a gap.
type Drawing { top: List<u8>, below: List<u8> }

fn used_columns(top: Sequence, variant: Sequence) -> List<Int> {
  List
    .filled_by(top.symbols.size, column => Int(column))
    .filter(column => top.symbols[column] != '-' or variant.symbols[column] != '-')
}

fn Drawing.new(top: Sequence, variant: Sequence) -> Drawing {
  used = used_columns(top, variant)
  Drawing {
    top: used.map(column => top.symbols[column]),
    below: used.map(column => variant.symbols[column]),
  }
}

// Redraws the gap in `first..=last` one column to the right, if both rows then spell what they did
// and it has only passed a match.
fn Drawing.slide(edit self, first: Int, last: Int) -> Bool {
  if last + 1 == @top.size or shape_of(@top[last + 1], @below[last + 1]) is not :same {
    return false
  }

  if @top[first] == '-' and @below[first] == @top[last + 1] {
    @top.swap(first, last + 1)
  } else if @below[first] == '-' and @top[first] == @below[last + 1] {
    @below.swap(first, last + 1)
  } else {
    return false
  }

  true
}

// The name and the regions of each run that can be redrawn further right, by its first column.
fn model_moves(
  made_up: TextAlignment,
  variant: Sequence,
  runs: [(Shape, Int, Int)],
) -> Map<Int, (Text, Text)> {
  top = made_up.rows[0]
  columns = List.filled_by(top.symbols.size, column => Int(column))
  used = used_columns(top, variant)
  letter_columns = columns.filter(column => top.symbols[column] != '-')
  var drawing = Drawing(top, variant), moves = Map<Int, (Text, Text)>()
  for (shape, drawn_first, drawn_last) in runs.reversed() {
    var first = used.count(column => column < drawn_first)
    var last = used.count(column => column < drawn_last)
    while drawing.slide(first, last) {
      first += 1
      last += 1
      (_, name) = model_name(
        Sequence { ..top, symbols: drawing.top.utf8_lossy() },
        Sequence { ..variant, symbols: drawing.below.utf8_lossy() },
        first,
        last + 1,
      )
      before = drawing.top[..first].count(symbol => symbol != '-')
      moves[drawn_first] = (
        name,
        if shape is :inserted {
          model_labels(made_up, letter_columns[before - 1], letter_columns[before - 1])
        } else {
          model_labels(made_up, letter_columns[before], letter_columns[before + last - first])
        },
      )
    }
  }

  moves
}

fn model_regions(labels: Str) -> Text {
  if labels.is_empty() { "" } else { "  in {labels}" }
}

fn model_differences(
  made_up: TextAlignment,
  variant: Sequence,
  is_rightmost: Bool = false,
) -> Text {
  top = made_up.rows[0]
  var runs = List<(Shape, Int, Int)>(), matches = 0
  for column, symbol in top.symbols.bytes {
    if symbol == '-' and variant.symbols[column] == '-' { continue }
    shape = shape_of(symbol, variant.symbols[column])
    if shape is :same { matches += 1 }
    if shape is not :changed and runs.last()?.0 == shape {
      runs[runs.size - 1].2 = column
    } else {
      runs.push((shape, column, column))
    }
  }

  moves = model_moves(made_up, variant, runs)
  var kinds = List<Text>(), lines = ""
  for (_, first, last) in runs.filter(run => run.0 is not :same) {
    (kind, name) = model_name(top, variant, first, last + 1)
    if is_rightmost and moves.get(first) is some((moved, labels)) {
      lines.add("  {kind.pad_end(14)}{moved}{model_regions(labels)}  drawn as {name}\n")
    } else {
      lines.add("  {kind.pad_end(14)}{name}{model_regions(model_labels(made_up, first, last))}\n")
    }

    kinds.push(kind)
  }

  if only_gaps_differ(top, variant) {
    lines.add("  These cancel out: the two rows differ only in where their gaps are drawn.\n")
  }

  totals = ["substitution", "insertion", "deletion"].map(
    kind => kinds.count(each => each == kind).with_noun(kind)
  )
  "\n{variant.name}: {totals.join(", ")}, {matches.with_noun("match", "matches")}\n{lines}"
}

test "diff prints what a plain model does" (seed: u64) {
  var rng = random.new(seed)
  (alignment, made_up) = any_alignment(edit rng)
  variants = made_up.rows[1..].map(variant => model_differences(made_up, variant))
  expect all_differences(alignment) == model_heading(made_up.rows[0]) + variants.join("")
}

test "diff --rightmost prints what a model that redraws the gaps does" (seed: u64) {
  var rng = random.new(seed)
  (alignment, made_up) = any_alignment(edit rng)
  variants =
    made_up.rows[1..].map(variant => model_differences(made_up, variant, is_rightmost: true))
  expect all_differences(alignment, is_rightmost: true)
    == model_heading(made_up.rows[0]) + variants.join("")
}

// Redraws each of a variant's gaps on its own, as far to the right as it goes. Returns the columns
// that it comes to, outside the place where it's drawn.
fn reached_rightward(top: Sequence, variant: Sequence) -> List<Int> {
  drawn = Drawing(top, variant)
  shapes = List.filled_by(drawn.top.size, at => shape_of(drawn.top[at], drawn.below[at]))
  var reached = List<Int>()
  for first, shape in shapes {
    if shape is not :inserted | :deleted or shapes.get(first - 1) == shape { continue }
    var drawing = copy drawn, last = first, steps = 0
    while shapes.get(last + 1) == shape { last += 1 }
    while drawing.slide(first + steps, last + steps) {
      steps += 1
      end = if shape is :deleted { last + steps } else { first + steps }
      before = drawing.top[..end].count(symbol => symbol != '-')
      for column, symbol in top.symbols.bytes {
        if (symbol == '-') == (shape is :inserted)
            and ungapped(top.symbols[..column]).size == before {
          reached.push(column)
        }
      }
    }
  }

  reached
}

fn mirrored(row: Sequence) -> Sequence {
  Sequence { ..row, symbols: row.symbols.bytes.reversed().utf8_lossy() }
}

fn model_warnings(made_up: TextAlignment, columns: [Int]) -> Text {
  top = made_up.rows[0]
  var named = List.filled(top.symbols.size, List<Text>())
  for row in made_up.rows {
    leftward =
      reached_rightward(mirrored(top), mirrored(row)).map(column => named.size - 1 - column)
    for column in leftward + reached_rightward(top, row) { named[column].push_unique(row.name) }
  }

  var text = ""
  for column, names in named {
    if names.is_empty() or not columns.has(column) { continue }
    text.add("Warning at {model_column_name(top, column)}: ")
    text.add("a change in this repeat is drawn elsewhere in {names.join(", ")}.\n")
  }

  text
}

test "every column is warned of as by a model that redraws the gaps" (seed: u64) {
  var rng = random.new(seed)
  (alignment, made_up) = any_alignment(edit rng)
  columns = List.filled_by(alignment.width(), column => Int(column))
  expect repeat_warnings(alignment, columns.map(column => Size(column)))
    == model_warnings(made_up, columns)
}

// The column that a reader would take a name such as 259 or 259.1 to mean.
fn column_named(name: Str, top: Sequence) -> Int {
  (number, gaps) = name.cut('.')
  var end = 0
  while "{position_before(top, end)}" != number { end += 1 }
  column = end - 1 + ((gaps else "0").to_int() else panic("{name} isn't a column's name"))
  expect "{position_before(top, column + 1)}" == number
  column
}

fn is_told_apart(one: Sequence, other: Sequence, columns: [Int]) -> Bool {
  columns.any(column => {
    (above, below) = (one.symbols[column], other.symbols[column])
    above != below and "ACGT-".has(above) and "ACGT-".has(below)
  })
}

fn model_table(made_up: TextAlignment, names: [Text], columns: [Int]) -> Text {
  if columns.is_empty() { return "" }
  var lines: List<List<Text>> = [["position"] + names]
  regions = columns.map(column => model_labels(made_up, column, column))
  if regions.any(labels => labels != "") { lines.push(["region"] + regions) }
  for row in made_up.rows {
    lines.push([row.name] + columns.map(column => "{Char(row.symbols[column])}"))
  }

  "\n{unicode.format_table(lines, [])}"
}

fn titled(title: Str, lines: Str) -> Text {
  if lines.is_empty() { "" } else { "\n{title}\n{lines}" }
}

test "the positions that pick prints tell apart every two rows that it doesn't list" (seed: u64) {
  var rng = random.new(seed)
  (alignment, made_up) = any_alignment(edit rng)
  top = made_up.rows[0]
  text = picked_positions(alignment)
  header = text.lines().first_where(line => line.starts_with("position ")) else "position"
  names: List<Text> = header.words().list()[1..].map(name => "{name}")
  columns = names.map(name => column_named(name, top))
  all_columns = List.filled_by(top.symbols.size, column => Int(column))

  var alike = "", misaligned = ""
  for index, row in made_up.rows {
    for later in made_up.rows[index + 1..] {
      expect is_told_apart(row, later, columns) == is_told_apart(row, later, all_columns)
      if not is_told_apart(row, later, columns) { alike.add("  {row.name} and {later.name}\n") }
    }

    for earlier in made_up.rows[..index] {
      if only_gaps_differ(earlier, row) { misaligned.add("  {earlier.name} and {row.name}\n") }
    }
  }

  expect text
    == model_heading(top)
      + "Picked: {columns.size.with_noun("position")}\n"
      + model_warnings(made_up, columns)
      + model_table(made_up, names, columns)
      + titled("No position tells these apart:", alike)
      + titled("These differ only in where their gaps are drawn:", misaligned)
}

// A sample's calls have a word for each column, such as "A/-", or "?" if it's uncalled.
const values: List<Text> = ["A", "C", "G", "T", "-"]

fn is_unknown(symbol: u8) -> Bool { not "ACGT-".has(symbol) }

fn is_deleted(row: Sequence) -> Bool { ungapped(row.symbols).is_empty() }

// The two symbols that a pair is judged by.
fn symbols_at(one: Sequence, other: Sequence, column: Int) -> (u8, u8) {
  (
    (if is_deleted(one) { other } else { one }).symbols[column],
    (if is_deleted(other) { one } else { other }).symbols[column],
  )
}

// Every call that the symbols could give, in both orders.
fn calls_from(symbols: (u8, u8)) -> List<Text> {
  var words = List<Text>()
  for one in values.filter(value => is_unknown(symbols.0) or value[0] == symbols.0) {
    for other in values.filter(value => is_unknown(symbols.1) or value[0] == symbols.1) {
      words.append(["{one}/{other}", "{other}/{one}"])
    }
  }

  words
}

fn model_column_name(top: Sequence, column: Int) -> Text {
  var gaps = 0
  while gaps <= column and top.symbols[column - gaps] == '-' { gaps += 1 }
  "{position_before(top, column + 1)}{if gaps > 0 { ".{gaps}" } else { "" }}"
}

type ModelPair { one: Int, other: Int, failed: List<Int>, unknown: List<Int> }

fn model_pairs(rows: [Sequence], calls: [Text]) -> List<ModelPair> {
  var pairs = List<ModelPair>()
  for one in 0..rows.size {
    for other in one..rows.size {
      var pair = ModelPair { one, other, failed: [], unknown: [] }
      for column, call in calls {
        if call == "?" { continue }
        symbols = symbols_at(rows[one], rows[other], column)
        if not calls_from(symbols).has(call) { pair.failed.push(column) }
        if is_unknown(symbols.0) or is_unknown(symbols.1) { pair.unknown.push(column) }
      }

      pairs.push(pair)
    }
  }

  pairs.filter(pair => pairs.all(rival => pair.failed.size <= rival.failed.size))
}

// The rows that are in a group with this one.
fn model_group(rows: [Sequence], row: Sequence, calls: [Text]) -> List<Sequence> {
  rows.filter(other => {
    for column, call in calls {
      (own, theirs) = (row.symbols[column], other.symbols[column])
      is_same = own == theirs or (is_unknown(own) and is_unknown(theirs))
      if call != "?" and not is_same { return false }
    }

    is_deleted(row) == is_deleted(other)
  })
}

fn model_line(rows: [Sequence], pair: ModelPair, calls: [Text]) -> Text {
  var names = List<Text>()
  for row in [rows[pair.one], rows[pair.other]] {
    group = model_group(rows, row, calls)
    if group[0] != row { return "" }
    listed = group.map(member => member.name).join(" or ")
    names.push(if group.size == 1 { listed } else { "({listed})" })
  }

  var line = "  {names.join(" + ")}"
  for (title, columns) in [("fails", pair.failed), ("unknown", pair.unknown)] {
    positions = columns.map(column => model_column_name(rows[0], column))
    if not columns.is_empty() { line.add("  {title} at {positions.join(", ")}") }
  }

  line + "\n"
}

fn model_next_test(rows: [Sequence], pairs: [ModelPair]) -> Text {
  var most = 0, line = "  No position tells these apart.\n"
  for column in 0..rows[0].symbols.size {
    fitted = pairs.map(pair => calls_from(symbols_at(rows[pair.one], rows[pair.other], column)))
    var count = 0
    for index, words in fitted {
      count += fitted[..index].count(earlier => not earlier.any(word => words.has(word)))
    }

    if count > most {
      most = count
      line = "  Test next: {model_column_name(rows[0], column)}\n"
    }
  }

  line
}

fn model_typing(rows: [Sequence], calls: [Text]) -> Text {
  if calls.all(call => call == "?") { return "d1: no calls\n" }
  pairs = model_pairs(rows, calls)
  if not pairs[0].failed.is_empty() {
    return "d1: 0 matching, 0 possible\n  No pair fits. The nearest are:\n"
      + pairs.map(pair => model_line(rows, pair, calls)).join("")
  }

  matching = pairs.filter(pair => pair.unknown.is_empty())
  possible = pairs.filter(pair => not pair.unknown.is_empty())
  "d1: {matching.size} matching, {possible.size} possible\n"
    + (matching + possible).map(pair => model_line(rows, pair, calls)).join("")
    + if pairs.size > 1 { model_next_test(rows, pairs) } else { "" }
}

// Some rows are deleted genes, and most calls are ones that two of the rows could give.
fn any_assay(edit rng: Rng) -> (List<Sequence>, List<Text>) {
  var rows = generator.any_text_alignment(edit rng).rows
  width = rows[0].symbols.size
  for edit row in rows {
    if rng.below(6) == 0 {
      row = Sequence { ..row, start: 1, symbols: "-".repeat(width) }
    }
  }

  (one, other) = (rows[rng.below(rows.size)], rows[rng.below(rows.size)])
  odds = 1 + rng.below(width)
  var calls = List<Text>()
  for column in 0..width {
    words = calls_from(if rng.below(8) == 0 { ('N', 'N') } else { symbols_at(one, other, column) })
    calls.push(if rng.below(odds) == 0 { words[rng.below(words.size)] } else { "?" })
  }

  (rows, calls)
}

// Writes both files, with the positions in any order and named by `top`, and types the sample.
fn printed_typing(edit rng: Rng, rows: [Sequence], top: Sequence, calls: [Text]) -> Text {
  var alignment =
    join.read_alignment(generator.any_layout(edit rng, TextAlignment { rows, spans: [] }).file())
  expect alignment.change_reference(top.name)

  var order = List.filled_by(calls.size, column => column)
  rng.shuffle(edit order)
  positions = order.map(column => model_column_name(top, column))
  file = "position {positions.join(" ")}\nd1 {order.map(column => calls[column]).join(" ")}"
  names = numbering.column_names(alignment.reference().start, alignment.reference().cells)
  typed_sample(alignment.rows, names, sheet.read_sheet(file, names).samples[0])
}

test "type prints what a plain model does" (seed: u64) {
  var rng = random.new(seed)
  for _ in 0..5 {
    (rows, calls) = any_assay(edit rng)
    top = rows[rng.below(rows.size)]
    expect printed_typing(edit rng, rows, top, calls)
      == model_typing([top] + rows.filter(row => row != top), calls)
  }
}

// The counts and the pairs of names that a reader would take from an answer, in a fixed order.
fn pairs_read_from(answer: Str) -> List<Text> {
  var pairs: List<Text> = [answer.lines()[0]]
  for line in answer.lines() {
    (left, some(right)) = line.trim().cut_text("  ").0.cut_text(" + ") else continue
    for one in left.trim_chars(ascii_set("()")).split_text(" or ") {
      for other in right.trim_chars(ascii_set("()")).split_text(" or ") {
        pairs.push_unique(
          "{[one, other].sorted()} {line.contains("fails")} {line.contains("unknown")}"
        )
      }
    }
  }

  pairs.sorted()
}

test "changing the reference changes no sample's pairs" (seed: u64) {
  var rng = random.new(seed)
  (rows, calls) = any_assay(edit rng)
  pairs = pairs_read_from(printed_typing(edit rng, rows, rows[0], calls))
  expect (pairs.size > 1) == calls.any(call => call != "?")
  for top in rows[1..] {
    expect pairs_read_from(printed_typing(edit rng, rows, top, calls)) == pairs
  }
}

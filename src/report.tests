// Compares the printed answers with a plain model of README.md, which works on text.
import random
import ./join
import ./samples { Sample, Sequence, nth_position, ungapped }

// Reads a made-up file, and moves any one of its rows to the top.
fn any_alignment(seed: u64) -> (Alignment, Sample) {
  var rng = random.new(seed)
  sample = samples.any_sample(edit rng)
  var alignment = join.read_alignment(samples.any_layout(edit rng, sample).file())
  top = sample.rows[rng.below(sample.rows.size)]
  expect alignment.change_reference(top.name)
  (alignment, Sample { ..sample, rows: [top] + sample.rows.filter(row => row != top) })
}

// The position of the last letter before the column `end`.
fn position_before(row: Sequence, end: Int) -> Int {
  nth_position(row.start, ungapped(row.symbols[..end]).size)
}

fn has_known_letter(symbols: Str) -> Bool { symbols.bytes.any(symbol => "ACGT".has(symbol)) }

fn model_labels(sample: Sample, first: Int, last: Int) -> Text {
  sample.spans
    .filter(span => max(span.first, first) <= min(span.last, last))
    .map(span => span.label)
    .join(", ")
}

fn model_heading(top: Sequence) -> Text {
  last = position_before(top, top.symbols.size)
  span = if ungapped(top.symbols).is_empty() { "none" } else { "{top.start} to {last}" }
  "Reference: {top.name}, positions {span}\n"
}

fn only_gaps_differ(one: Sequence, other: Sequence) -> Bool {
  one.symbols != other.symbols
    and ungapped(one.symbols) == ungapped(other.symbols)
    and one.symbols.bytes.all(symbol => "ACGT-".has(symbol))
}

type Shape = same | changed | inserted | deleted | unclear

fn shape_of(top: u8, below: u8) -> Shape {
  if top == '-' { return :inserted }
  if below == '-' { return :deleted }
  if not "ACGT".has(top) or not "ACGT".has(below) { return :unclear }
  if top == below { :same } else { :changed }
}

// The kind and the name of what the columns `first..end` hold.
fn model_name(top: Sequence, variant: Sequence, first: Int, end: Int) -> (Text, Text) {
  removed = ungapped(top.symbols[first..end])
  added = ungapped(variant.symbols[first..end])
  from = nth_position(top.start, ungapped(top.symbols[..first]).size + 1)
  to = position_before(top, end)
  place = if from == to { "{from}" } else { "{from}_{to}" }
  match shape_of(top.symbols[first], variant.symbols[first]) {
    :inserted =>
      (if has_known_letter(added) { "insertion" } else { "unknown" }, "{to}_{from}ins{added}")
    :deleted =>
      (if has_known_letter(removed) { "deletion" } else { "unknown" }, "{place}del{removed}")
    :changed => ("substitution", "{place}{removed}>{added}")
    else => ("unknown", "{place}?")
  }
}

fn model_differences(sample: Sample, variant: Sequence) -> Text {
  top = sample.rows[0]
  var runs = List<(Shape, Int, Int)>(), matches = 0
  for column, symbol in top.symbols.bytes {
    if symbol == '-' and variant.symbols[column] == '-' { continue }
    shape = shape_of(symbol, variant.symbols[column])
    if shape is :same { matches += 1 }
    if shape is not :changed and runs.last()?.0 == shape {
      runs[runs.size - 1].2 = column
    } else {
      runs.push((shape, column, column))
    }
  }

  var kinds = List<Text>(), lines = ""
  for (_, first, last) in runs.filter(run => run.0 is not :same) {
    (kind, name) = model_name(top, variant, first, last + 1)
    labels = model_labels(sample, first, last)
    lines.add("  {kind.pad_end(14)}{name}{if labels.is_empty() { "" } else { "  in {labels}" }}\n")
    kinds.push(kind)
  }

  if only_gaps_differ(top, variant) {
    lines.add("  These cancel out: the two rows differ only in where their gaps are drawn.\n")
  }

  totals = ["substitution", "insertion", "deletion"].map(
    kind => kinds.count(each => each == kind).with_noun(kind)
  )
  "\n{variant.name}: {totals.join(", ")}, {matches.with_noun("match", "matches")}\n{lines}"
}

test "diff prints what a plain model does" (seed: u64) {
  (alignment, sample) = any_alignment(seed)
  variants = sample.rows[1..].map(variant => model_differences(sample, variant))
  expect all_differences(alignment) == model_heading(sample.rows[0]) + variants.join("")
}

// The column that a reader would take a name such as 259 or 259.1 to mean.
fn column_named(name: Str, top: Sequence) -> Int {
  (number, gaps) = name.cut('.')
  var end = 0
  while "{position_before(top, end)}" != number { end += 1 }
  column = end - 1 + ((gaps else "0").to_int() else panic("{name} isn't a column's name"))
  expect "{position_before(top, column + 1)}" == number
  column
}

fn is_told_apart(one: Sequence, other: Sequence, columns: [Int]) -> Bool {
  columns.any(column => {
    (above, below) = (one.symbols[column], other.symbols[column])
    above != below and "ACGT-".has(above) and "ACGT-".has(below)
  })
}

fn model_table(sample: Sample, names: [Text], columns: [Int]) -> Text {
  if columns.is_empty() { return "" }
  var lines: List<List<Text>> = [["position"] + names]
  regions = columns.map(column => model_labels(sample, column, column))
  if regions.any(labels => labels != "") { lines.push(["region"] + regions) }
  for row in sample.rows {
    lines.push([row.name] + columns.map(column => "{Char(row.symbols[column])}"))
  }

  "\n{unicode.format_table(lines, [])}"
}

fn titled(title: Str, lines: Str) -> Text {
  if lines.is_empty() { "" } else { "\n{title}\n{lines}" }
}

test "the positions that pick prints tell apart every two rows that it doesn't list" (seed: u64) {
  (alignment, sample) = any_alignment(seed)
  top = sample.rows[0]
  text = picked_positions(alignment)
  header = text.lines().first_where(line => line.starts_with("position ")) else "position"
  names: List<Text> = header.words().list()[1..].map(name => "{name}")
  columns = names.map(name => column_named(name, top))
  all_columns = List.filled_by(top.symbols.size, column => Int(column))

  var alike = "", misaligned = ""
  for index, row in sample.rows {
    for later in sample.rows[index + 1..] {
      expect is_told_apart(row, later, columns) == is_told_apart(row, later, all_columns)
      if not is_told_apart(row, later, columns) { alike.add("  {row.name} and {later.name}\n") }
    }

    for earlier in sample.rows[..index] {
      if only_gaps_differ(earlier, row) { misaligned.add("  {earlier.name} and {row.name}\n") }
    }
  }

  expect text
    == model_heading(top)
      + "Picked: {columns.size.with_noun("position")}\n"
      + model_table(sample, names, columns)
      + titled("No position tells these apart:", alike)
      + titled("These differ only in where their gaps are drawn:", misaligned)
}

// Checks all that `pick` prints, given the positions that it chose. panel.tests has the model of
// that choice.
import random
import unicode
import ../report { picked_positions }
import ../testing/generator { Sequence, TextAlignment }
import ../testing/helpers { any_alignment }
import ./common { model_heading, model_labels, only_gaps_differ, position_before }
import ./warnings_by_redrawing { model_warnings }

// The column that a reader would take a name such as 259 or 259.1 to mean.
fn column_named(name: Str, top: Sequence) -> Int {
  (number, gaps) = name.cut('.')
  var end = 0
  while "{position_before(top, end)}" != number { end += 1 }
  column = end - 1 + ((gaps else "0").to_int() else panic("{name} isn't a column's name"))
  expect "{position_before(top, column + 1)}" == number
  column
}

fn is_told_apart(one: Sequence, other: Sequence, columns: [Int]) -> Bool {
  columns.any(column => {
    (above, below) = (one.symbols[column], other.symbols[column])
    above != below and "ACGT-".has(above) and "ACGT-".has(below)
  })
}

fn model_table(made_up: TextAlignment, names: [Text], columns: [Int]) -> Text {
  if columns.is_empty() { return "" }
  var lines: List<List<Text>> = [["position"] + names]
  regions = columns.map(column => model_labels(made_up, column, column))
  if regions.any(labels => labels != "") { lines.push(["region"] + regions) }
  for row in made_up.rows {
    lines.push([row.name] + columns.map(column => "{Char(row.symbols[column])}"))
  }

  "\n{unicode.format_table(lines, [])}"
}

fn titled(title: Str, lines: Str) -> Text {
  if lines.is_empty() { "" } else { "\n{title}\n{lines}" }
}

test "the positions that pick prints tell apart every two rows that it doesn't list" (seed: u64) {
  var rng = random.new(seed)
  (alignment, made_up) = any_alignment(edit rng)
  top = made_up.rows[0]
  text = picked_positions(alignment)
  header = text.lines().first_where(line => line.starts_with("position ")) else "position"
  names: List<Text> = header.words().list()[1..].map(name => "{name}")
  columns = names.map(name => column_named(name, top))
  all_columns = List.filled_by(top.symbols.size, column => Int(column))

  var alike = "", misaligned = ""
  for index, row in made_up.rows {
    for later in made_up.rows[index + 1..] {
      expect is_told_apart(row, later, columns) == is_told_apart(row, later, all_columns)
      if not is_told_apart(row, later, columns) { alike.add("  {row.name} and {later.name}\n") }
    }

    for earlier in made_up.rows[..index] {
      if only_gaps_differ(earlier, row) { misaligned.add("  {earlier.name} and {row.name}\n") }
    }
  }

  expect text
    == model_heading(top)
      + "Picked: {columns.size.with_noun("position")}\n"
      + model_warnings(made_up, columns)
      + model_table(made_up, names, columns)
      + titled("No position tells these apart:", alike)
      + titled("These differ only in where their gaps are drawn:", misaligned)
}

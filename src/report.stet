// Words the answers of `check`, `diff` and `pick`, and the lines that `type` shares with them.
import unicode
import ./alignment { Alignment, Row }
import ./cells { Cell }
import ./differences { Change, Columns, Kind }
import ./numbering { position }
import ./pair { Pair }
import ./panel
import ./reach
import ./rightmost

fn span(row: Row) -> Text {
  count = cells.letter_count(row.cells)
  if count == 0 { "none" } else { "{row.start} to {position(row.start, count)}" }
}

pub fn summary(alignment: Alignment) -> Text {
  var lines: List<List<Text>> = [["row", "positions", "letters", "unknown"]]
  for row in alignment.rows {
    unknown = row.cells.count(cell => cell.is_unknown)
    lines.push([row.name, span(row), "{cells.letter_count(row.cells)}", "{unknown}"])
  }

  size = "{alignment.rows.size.with_noun("row")} of {alignment.width().with_noun("column")}"
  "{size}. No printed count is wrong.\n\n"
    + unicode.format_table(lines, [:left, :left, :right, :right])
}

pub fn heading(reference: Row) -> Text {
  "Reference: {reference.name}, positions {span(reference)}\n"
}

fn gap_notice(reference: [Cell], variant: [Cell]) -> Text {
  claim result.is_empty() == not cells.differ_only_in_gaps(reference, variant)

  sequence = cells.known_sequence(variant) else return ""
  if variant == reference or cells.known_sequence(reference) != sequence { return "" }
  "  These cancel out: the two rows differ only in where their gaps are drawn.\n"
}

fn kind_text(change: Change) -> Text { "  {change.kind.name.pad_end(12)}  " }

fn regions_text(alignment: Alignment, columns: Columns) -> Text {
  labels = alignment.labels(columns.first, columns.end)
  if labels.is_empty() { "" } else { "  in {labels.join(", ")}" }
}

fn difference_line(alignment: Alignment, change: Change) -> Text {
  spec top = alignment.rows[0]
  claim every variant: List<Cell> {
    if differences.is_found_in(change, top.cells, variant) {
      name =
        differences.true_name(top.start, top.cells, variant, change.drawn.first, change.drawn.end)
      result.bytes
        == kind_text(change).bytes + name + regions_text(alignment, change.drawn).bytes + "\n"
    }
  }

  name = change.name(alignment.reference().start)
  "{kind_text(change)}{name}{regions_text(alignment, change.drawn)}\n"
}

fn rightmost_line(
  alignment: Alignment,
  found: Change,
  placed: Change,
  letter_columns: [Size],
) -> Text {
  spec top = alignment.rows[0]
  claim if placed.before == found.before {
    result == difference_line(alignment, found)
  } else if placed.removed.is_empty() or placed.added.is_empty() {
    result.bytes
      == kind_text(placed).bytes
        + differences.name_at(top.start, placed)
        + regions_text(alignment, rightmost.region_columns(placed, letter_columns)).bytes
        + "  drawn as "
        + found.name(top.start).bytes
        + "\n"
  }

  if placed.before == found.before { return difference_line(alignment, found) }
  start = alignment.reference().start
  regions = regions_text(alignment, rightmost.region_columns(placed, letter_columns))
  "{kind_text(placed)}{placed.name(start)}{regions}  drawn as {found.name(start)}\n"
}

fn variant_differences(alignment: Alignment, variant: Row, is_rightmost: Bool) -> Text {
  reference = alignment.reference()
  changes = differences.find(reference.cells, variant.cells)
  var totals = [Kind.substitution, :insertion, :deletion].map(
    kind => changes.count(change => change.kind == kind).with_noun(kind.name)
  )
  matches = differences.match_count(reference.cells, variant.cells)
  totals.push(matches.with_noun("match", "matches"))

  var text = "{variant.name}: {totals.join(", ")}\n"
  if is_rightmost {
    letter_columns = rightmost.letter_columns(reference.cells)
    for index, placed in rightmost.last_places(changes, reference.cells, variant.cells) {
      text.add(rightmost_line(alignment, changes[index], placed, letter_columns))
    }
  } else {
    for change in changes { text.add(difference_line(alignment, change)) }
  }

  text + gap_notice(reference.cells, variant.cells)
}

pub fn all_differences(alignment: Alignment, is_rightmost: Bool = false) -> Text {
  var text = heading(alignment.reference())
  for variant in alignment.rows[1..] {
    text.add("\n{variant_differences(alignment, variant, is_rightmost)}")
  }

  text
}

pub fn names_at(columns: [Size], column_names: [Text]) -> List<Str> {
  from column_names
  claim result.size == columns.size
  claim every index, column in columns { result[index] == column_names[column] }

  columns.map(column => column_names[column][..])
}

// A line for each of the columns that some rows' changes could slide to, but aren't drawn in.
pub fn repeat_warnings(alignment: Alignment, columns: [Size], column_names: [Text]) -> Text {
  reference = alignment.reference()
  variants = alignment.rows[1..]
  reached = variants.map(variant => reach.reached_columns(reference.cells, variant.cells))
  var text = ""
  for index, position_name in names_at(columns, column_names) {
    var names = List<Str>()
    for row, variant in variants {
      if reached[row][columns[index]] { names.push(variant.name) }
    }

    if names.is_empty() { continue }
    rows = names.join(", ")
    text.add("Warning at {position_name}: a change in this repeat is drawn elsewhere in {rows}.\n")
  }

  text
}

// What each row has in each of the columns.
fn panel_table(alignment: Alignment, columns: [Size], column_names: [Text]) -> Text {
  var lines: List<List<Text>> = [["position"]]
  for name in names_at(columns, column_names) { lines[0].push(name) }

  var regions: List<Text> = ["region"]
  regions.append(columns.map(column => alignment.labels(column, column + 1).join(", ")))
  if regions[1..].any(labels => not labels.is_empty()) { lines.push(regions) }

  for row in alignment.rows {
    lines.push([row.name] + columns.map(column => cells.spell(row.cells[column..column + 1])))
  }

  unicode.format_table(lines, [])
}

fn pair_list(title: Str, pairs: [Pair], rows: [Row]) -> Text {
  if pairs.is_empty() { return "" }
  "\n{title}\n"
    + pairs.map(pair => "  {rows[pair.one].name} and {rows[pair.other].name}\n").join("")
}

pub fn picked_positions(alignment: Alignment) -> Text {
  rows = alignment.rows
  grid = rows.map(row => row.cells)
  picked = panel.pick(grid, alignment.width())
  column_names = alignment.column_names()
  var text = "{heading(alignment.reference())}Picked: {picked.columns.size.with_noun("position")}\n"
  text.add(repeat_warnings(alignment, picked.columns, column_names))
  if not picked.columns.is_empty() {
    text.add("\n{panel_table(alignment, picked.columns, column_names)}")
  }

  text.add(pair_list("No position tells these apart:", picked.alike, rows))
  misaligned = panel.misaligned_pairs(grid)
  text + pair_list("These differ only in where their gaps are drawn:", misaligned, rows)
}

// Words the commands' answers for a reader.
import unicode
import ./alignment { Alignment, Row }
import ./cells
import ./numbering { position }

fn span(row: Row) -> Text {
  count = cells.letter_count(row.cells)
  if count == 0 { "none" } else { "{row.start} to {position(row.start, count)}" }
}

pub fn summary(alignment: Alignment) -> Text {
  var lines: List<List<Text>> = [["row", "positions", "letters", "unknown"]]
  for row in alignment.rows {
    unknown = row.cells.count(cell => cell.is_unknown)
    lines.push([row.name, span(row), "{cells.letter_count(row.cells)}", "{unknown}"])
  }

  size = "{alignment.rows.size.with_noun("row")} of {alignment.width().with_noun("column")}"
  "{size}. No printed count is wrong.\n\n"
    + unicode.format_table(lines, [:left, :left, :right, :right])
}

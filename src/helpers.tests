import ./alignment { Alignment }
import ./cells { Cell }
import ./join
import ./samples { Sample, Sequence, Span }

// Why a file is refused, as "LINE: REASON".
pub fn refusal_of(file: [u8]) -> Text {
  _ = join.read_alignment(file) catch e { return "{e.line_number}: {e.reason}" }
  "accepted"
}

pub fn cells_of(text: Str) -> List<Cell> {
  text.char_list().map(symbol => Cell.from_symbol(symbol) else panic("not a cell"))
}

pub fn sample_of(alignment: Alignment) -> Sample {
  Sample {
    rows: alignment.rows.map(row => Sequence {
      name: row.name,
      start: row.start,
      symbols: cells.spell(row.cells),
    }),
    spans: alignment.regions.map(region => Span {
      first: region.first,
      last: region.last,
      label: region.label,
    }),
  }
}

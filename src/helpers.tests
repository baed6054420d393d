import ./cells { Cell }
import ./join

// Why a file is refused, as "LINE: REASON".
pub fn refusal_of(file: [u8]) -> Text {
  _ = join.read_alignment(file) catch e { return "{e.line_number}: {e.reason}" }
  "accepted"
}

pub fn cells_of(text: Str) -> List<Cell> {
  text.char_list().map(symbol => Cell.from_symbol(symbol) else panic("not a cell"))
}

// Helpers that the tests of several modules share.
import random { Rng }
import ../alignment { Alignment }
import ../calls { Call }
import ../cells { Cell }
import ../sheet { Called }
import ../text_file { InvalidFile }
import ./generator { Sequence, Span, TextAlignment }
import ../alignment_file { read_alignment }

// Why a reader refuses its file, as "LINE: REASON".
pub fn refusal_by(reader: fn() fails InvalidFile) -> Text {
  reader() catch e { return "{e.line_number}: {e.reason}" }
  "accepted"
}

pub fn refusal_of(file: [u8]) -> Text {
  refusal_by(() => { _ = read_alignment(file) })
}

pub fn refused_line(file: Str) -> Int? {
  _ = read_alignment(file) catch e { return e.line_number }
  none
}

// Each row of a file, as "NAME START CELLS".
pub fn rows_of(file: Str) -> List<Text> {
  read_alignment(file).rows.map(row => "{row.name} {row.start} {cells.spell(row.cells)}")
}

pub fn cells_of(text: Str) -> List<Cell> {
  text.char_list().map(symbol => Cell.from_symbol(symbol) else panic("not a cell"))
}

// Takes a word for each column, which is ? if it's uncalled.
pub fn calls_of(words: Str) -> List<Called> {
  var called = List<Called>()
  for column, word in words.words().list() {
    if word == "?" { continue }
    called.push(Called { column, call: Call.from_word(word) else panic("not a call") })
  }

  called
}

pub fn as_text(alignment: Alignment) -> TextAlignment {
  TextAlignment {
    rows: alignment.rows.map(row => Sequence {
      name: row.name,
      start: row.start,
      symbols: cells.spell(row.cells),
    }),
    spans: alignment.regions.map(region => Span {
      first: region.first,
      last: region.last,
      label: region.label,
    }),
  }
}

// Reads a made-up file, and moves any one of its rows to the top.
pub fn any_alignment(edit rng: Rng) -> (Alignment, TextAlignment) {
  made_up = generator.any_text_alignment(edit rng)
  var alignment = read_alignment(generator.any_layout(edit rng, made_up).file())
  top = made_up.rows[rng.below(made_up.rows.size)]
  expect alignment.change_reference(top.name)
  (alignment, TextAlignment { ..made_up, rows: [top] + made_up.rows.filter(row => row != top) })
}

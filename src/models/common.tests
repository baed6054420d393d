// What several models share. The models follow README.md and work on text. They use none of the
// program's code, so that they can't share a mistake with it.
import ../testing/generator { Sequence, TextAlignment, nth_position, ungapped }

// The position of the last letter before the column `end`.
pub fn position_before(row: Sequence, end: Int) -> Int {
  nth_position(row.start, ungapped(row.symbols[..end]).size)
}

pub fn model_column_name(top: Sequence, column: Int) -> Text {
  var gaps = 0
  while gaps <= column and top.symbols[column - gaps] == '-' { gaps += 1 }
  "{position_before(top, column + 1)}{if gaps > 0 { ".{gaps}" } else { "" }}"
}

pub fn model_labels(made_up: TextAlignment, first: Int, last: Int) -> Text {
  made_up.spans
    .filter(span => max(span.first, first) <= min(span.last, last))
    .map(span => span.label)
    .join(", ")
}

pub fn model_heading(top: Sequence) -> Text {
  last = position_before(top, top.symbols.size)
  span = if ungapped(top.symbols).is_empty() { "none" } else { "{top.start} to {last}" }
  "Reference: {top.name}, positions {span}\n"
}

pub fn only_gaps_differ(one: Sequence, other: Sequence) -> Bool {
  one.symbols != other.symbols
    and ungapped(one.symbols) == ungapped(other.symbols)
    and one.symbols.bytes.all(symbol => "ACGT-".has(symbol))
}

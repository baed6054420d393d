// What the readers of alignments and of samples share: lines of plain text, and refusing one.
import unicode

pub data InvalidFile { line_number: Int, reason: Text }

pub fn refusal(line_number: Int, reason: Str) -> InvalidFile { InvalidFile { line_number, reason } }

const tab_stop = 8

// Guides point at columns by where they're printed, so a tab has to become what it looks like.
fn expand_tabs(line: Str) -> Text {
  var expanded = "", offset = 0
  for index, piece in line.split('\t').list() {
    if index > 0 {
      padding = tab_stop - offset % tab_stop
      expanded.add(" ".repeat(padding))
      offset += padding
    }

    expanded.add(piece)
    offset += unicode.display_width(piece)
  }

  expanded
}

pub fn is_comment(line: Str) -> Bool { line.trim_start().starts_with("#") }

// Splits a file into lines, without any byte order mark at its start.
pub fn raw_lines(file: [u8]) -> List<[u8]> {
  (file.strip_prefix("\u{feff}") else file).split('\n').list()
}

// Returns a line with spaces for its tabs and none at its end, or refuses one that isn't plain
// text. In a file that has comments, those may hold special spaces.
pub fn clean_line(raw: [u8], line_number: Int, has_comments: Bool) -> Text {
  text = raw.utf8() else fail refusal(line_number, "the line isn't UTF-8")
  line = expand_tabs(text.trim_end())
  for char in line.chars {
    // In a name, a byte order mark would be lost if that row were redrawn on the first line.
    if char.is_unsafe_to_print() or char == '\u{feff}' {
      fail refusal(line_number, "the line has a control character")
    }

    // A no-break space may have been meant to part two words or to join them, and a wrong guess
    // would move every position.
    if char != ' ' and char.is_space() and not (has_comments and is_comment(line)) {
      code = Int(char).hex(4).upper_ascii()
      fail refusal(line_number, "the line has U+{code} in place of an ordinary space")
    }
  }

  line
}

// Reads the samples: a line of positions, and then a name and its calls on each line.
import ./calls { Call }
import ./text_file { clean_line, raw_lines, refusal }

pub data Called { column: Size, call: Call }

// The calls go from left to right, and leave out the positions that weren't called.
pub data Sample { name: Text, calls: List<Called> }

// `columns` has those of all the listed positions, called or not, from left to right.
pub data Sheet { columns: List<Size>, samples: List<Sample> }

fn read_columns(words: [Str], column_names: [Text], line_number: Int) -> List<Size> {
  if words[0] != "position" or words.size < 2 {
    fail refusal(line_number, "expected the word position and one or more positions")
  }

  var by_name = Map<Str, Size>(), columns = Set<Size>()
  for column, name in column_names { by_name[name] = column }
  for word in words[1..] {
    column =
      by_name.get(word) else fail refusal(line_number, "the reference has no position {word}")

    if columns.has(column) { fail refusal(line_number, "{word} is listed twice") }

    columns.add(column)
  }

  columns.keys()
}

// A line with a tab is a spreadsheet's row, where a cell of two words would make up for an empty
// one. This takes the raw line, since a cleaned one has lost its tabs.
fn check_cells(raw: [u8], line_number: Int) {
  if not raw.has('\t') { return }
  for cell in raw.utf8_lossy().split('\t') {
    [one, other, ..] = cell.words().list() else continue
    fail refusal(line_number, "the line has a tab, but only spaces between {one} and {other}")
  }
}

fn read_sample(words: [Str], columns: [Size], line_number: Int) -> Sample {
  name = words[0]
  if words.size - 1 != columns.size {
    found = (words.size - 1).with_noun("call")
    fail refusal(line_number, "{name} has {found} for {columns.size.with_noun("position")}")
  }

  var called = List<Called>()
  for index, word in words[1..] {
    if word is "N" | "n" | "?" { continue }
    call = Call.from_word(word) else fail refusal(line_number, "{word} isn't a call")
    called.push(Called { column: columns[index], call })
  }

  Sample { name, calls: called.sorted_by(each => each.column) }
}

pub fn read_sheet(file: [u8], column_names: [Text]) -> Sheet {
  var columns = List<Size>(), samples = List<Sample>(), names = Set<Text>()
  for index, raw in raw_lines(file) {
    line_number = index + 1
    line = clean_line(raw, line_number, has_comments: false)
    words = line.words().list()
    if words.is_empty() { continue }
    if columns.is_empty() {
      columns = read_columns(words, column_names, line_number)
    } else {
      check_cells(raw, line_number)
      if names.has(words[0]) { fail refusal(line_number, "{words[0]} is listed twice") }

      names.add(words[0])
      samples.push(read_sample(words, columns, line_number))
    }
  }

  if columns.is_empty() { fail refusal(1, "the file has no positions") }

  Sheet { columns: columns.sorted(), samples }
}

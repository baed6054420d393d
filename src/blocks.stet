// Splits a file into blocks of lines. Dots and printed counts are kept as they were written.
import unicode
import ./cells { Cell }
import ./text_file { InvalidFile, clean_line, is_comment, raw_lines, refusal }

pub type Mark = dot | cell(Cell)

// One row's line in one block.
pub data RowLine {
  line_number: Int,
  name: Text,
  left_count: Int?,
  marks: List<Mark>,
  right_count: Int?,
}

pub fn RowLine.blame(self, reason: Str) -> InvalidFile { refusal(@line_number, reason) }

// An indented line, which holds a ruler or brackets.
pub data GuideLine { line_number: Int, text: Text }

pub data Block {
  rows: List<RowLine>,
  guides: List<GuideLine>,
  // For each of the top row's marks, how far from the left edge of the page it's printed.
  offsets: List<Int>,
} where not rows.is_empty()

pub data Page { comments: List<Text>, blocks: List<Block> } where not blocks.is_empty()

pub fn Block.width(self) -> Size { @rows[0].marks.size }

pub fn Block.is_uneven(self) -> Bool { @rows.any(line => line.marks.size != @width()) }

pub spec fn total_width(blocks: [Block]) -> Int {
  claim result >= 0

  blocks.sum(block => block.rows[0].marks.size)
}

// The block's column that's printed at this offset, if any.
pub fn Block.column_at(self, offset: Int) -> Size? {
  column = @offsets.partition_point(each => each < offset)
  if @offsets.get(column) == offset { column } else { none }
}

fn is_number(word: Str) -> Bool {
  digits = word.trim_prefix("-")
  not digits.is_empty() and digits.bytes.all(byte => byte.is_digit())
}

pub fn read_number(word: Str, line_number: Int) -> Int {
  word.to_int() else fail refusal(line_number, "the number {word} is too large")
}

fn read_count(word: Str, line_number: Int) -> Int? {
  if is_number(word) { read_number(word, line_number) } else { none }
}

fn read_mark(symbol: Char, line_number: Int) -> Mark {
  if symbol == '.' { return :dot }
  cell = Cell.from_symbol(symbol)
    else fail refusal(line_number, "'{symbol}' isn't a DNA letter, a dot or a dash")

  :cell(cell)
}

// Reads NAME [COUNT] MARKS [COUNT], and also returns the offset of each mark.
fn read_row(line: Str, line_number: Int) -> (RowLine, List<Int>) {
  name = line.cut(' ').0
  var body = line[name.size..].trim_start()
  first_word = body.cut(' ').0
  left_count = read_count(first_word, line_number)
  if left_count is not none { body = body[first_word.size..] }

  var offset = unicode.display_width(line[..line.size - body.size])
  last_word = body.cut_last(' ').1 else body
  right_count = read_count(last_word, line_number)
  if right_count is not none { body = body[..body.size - last_word.size] }

  var marks = List<Mark>(), offsets = List<Int>()
  for symbol in body.chars {
    if symbol != ' ' {
      marks.push(read_mark(symbol, line_number))
      offsets.push(offset)
    }

    offset += 1
  }

  if marks.is_empty() {
    fail refusal(line_number, "{name} has no letters, dots or dashes after it")
  }

  (RowLine { line_number, name, left_count, marks, right_count }, offsets)
}

// The lines that have been read since the last blank one.
type PartialBlock {
  rows: List<RowLine> = [],
  guides: List<GuideLine> = [],
  offsets: List<Int> = [],
}

fn PartialBlock.add_row(edit self, line: Str, line_number: Int) {
  (row, offsets) = read_row(line, line_number)
  if @rows.is_empty() { @offsets = offsets }
  @rows.push(row)
}

fn finish_block(take partial: PartialBlock, edit blocks: List<Block>) {
  PartialBlock { rows, guides, offsets } = take partial
  if not rows.is_empty() { return blocks.push(Block { rows, guides, offsets }) }
  if guides.first() is some(guide) {
    reason = "this block has only indented lines, and a row's name has to start its line"
    fail refusal(guide.line_number, reason)
  }
}

pub fn read_page(file: [u8]) -> Page {
  var comments = List<Text>(), blocks = List<Block>(), partial = PartialBlock {}
  for index, raw in raw_lines(file) {
    line_number = index + 1
    line = clean_line(raw, line_number, has_comments: true)
    if line.is_empty() {
      finish_block(replace(edit partial, PartialBlock {}), edit blocks)
    } else if is_comment(line) {
      comments.push(line.trim_start())
    } else if line.starts_with(" ") {
      partial.guides.push(GuideLine { line_number, text: line })
    } else {
      partial.add_row(line, line_number)
    }
  }

  finish_block(partial, edit blocks)
  if blocks.is_empty() { fail refusal(1, "the file has no rows") }

  Page { comments, blocks }
}

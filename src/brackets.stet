// Reads the brackets that label regions. A region may span blocks, and may overlap others.
import unicode
import ./alignment { Region }
import ./blocks { Block, GuideLine }
import ./text_file { InvalidFile, refusal }

const filler = ascii_set("-=")

// A ^ straight after a letter or a digit is part of a label, as in Fy^a.
fn is_bracket(text: Str, index: Size) -> Bool {
  follows_word = text.get(index - 1) is some(byte) and (byte.is_letter() or byte.is_digit())
  text[index] is '[' | ']' or (text[index] == '^' and not follows_word)
}

// Returns a line's brackets, and the texts before, between and after them.
fn cut_at_brackets(text: Str) -> (List<u8>, List<Str>) {
  var symbols = List<u8>(), texts = List<Str>(), first: Size = 0
  for index, byte in text.bytes {
    if not is_bracket(text, index) { continue }
    symbols.push(byte)
    texts.push(text[first..index])
    first = index + 1
  }

  texts.push(text[first..])
  (symbols, texts)
}

// Whether an indented line shows regions, and so isn't a ruler. One that only carries a region
// through a block, as `== label` does, has no bracket.
pub fn shows_regions(line: GuideLine) -> Bool {
  for index in 0..line.text.size {
    if is_bracket(line.text, index) { return true }
  }

  line.text.trim_start().starts_with("=")
}

// The part of a region that one block shows. An end that lies in another block is none.
type Part { line_number: Int, label: Text, first: Size?, last: Size? }

// One of [, ] and ^, with the alignment's column that it points at and the label that follows it.
type Bracket { symbol: u8, column: Size, label: Text }

fn is_filler(word: Str) -> Bool { word.skip(0, filler) == word.size }

// Drops the filler that touches a bracket. `left` and `right` are the brackets on either side of
// the text, or none at the line's edge.
fn without_touching_filler(left: u8?, text: Str, right: u8?) -> Str {
  drawn = if left is none { text.trim_start() } else { text }

  // Where a region spans blocks, the line's edge stands in for the missing bracket. That's not so
  // if a space sets the label off, since the dashes in "[== D--" are its own.
  bare = drawn.trim_chars(filler)
  is_edge_a_bracket = (left is none or left == '[') and bare == bare.trim()

  var end = drawn.size
  if right is not none or is_edge_a_bracket {
    while end > 0 and filler.has(drawn[end - 1]) { end -= 1 }
  }

  // As on a ruler, one dash before a number is a minus sign. But in [-7-] it's filler, as the one
  // at the other end shows.
  label = drawn[..end]
  has_dash = label.starts_with("-") and label.get(1) is some(byte) and byte.is_digit()
  if has_dash and (end == drawn.size or label.ends_with(" ")) { return label }

  if left is not none or is_edge_a_bracket { label[label.skip(0, filler)..] } else { label }
}

// Drops the filler that stands alone at either end, and leaves one space between words.
fn without_lone_filler(text: Str) -> Text {
  words = text.words().list()
  first = words.find_where(word => not is_filler(word)) else return ""
  last = words.find_last_where(word => not is_filler(word)) else return ""
  words[first..last + 1].join(" ")
}

// A square bracket stands over its region's end, or just outside it.
fn column_of(symbol: u8, offset: Int, block: Block) -> Size? {
  block.column_at(offset) else match symbol {
    '[' => block.column_at(offset + 1)
    ']' => block.column_at(offset - 1)
    else => none
  }
}

// Returns the label that comes before any bracket, and then the brackets.
fn split_line(line: GuideLine, block: Block, first_column: Size) -> (Text, List<Bracket>) {
  (symbols, texts) = cut_at_brackets(line.text)
  labels = List.filled_by(texts.size, index => {
    (left, right) = (symbols.get(index - 1), symbols.get(index))
    without_lone_filler(without_touching_filler(left, texts[index], right))
  })

  var brackets = List<Bracket>(), offset = 0
  for index, symbol in symbols {
    offset += unicode.display_width(texts[index])
    column = column_of(symbol, offset, block)
      else fail refusal(line.line_number, "a {Char(symbol)} isn't at a column of the top row")
    brackets.push(Bracket { symbol, column: first_column + column, label: labels[index + 1] })
    offset += 1
  }

  (labels[0], brackets)
}

// A part's label is inside its brackets, or else just after them.
fn one_label(inside: Str, after: Str, line_number: Int) -> Text {
  if inside.is_empty() { return after }
  if not after.is_empty() {
    fail refusal(line_number, "\"{after}\" belongs to no bracket")
  }

  inside
}

fn read_parts(line: GuideLine, block: Block, first_column: Size) -> List<Part> {
  line_number = line.line_number
  (leading, brackets) = split_line(line, block, first_column)
  if brackets.is_empty() {
    return [Part { line_number, label: leading, first: none, last: none }]
  }

  if not leading.is_empty() and brackets[0].symbol != ']' {
    fail refusal(line_number, "\"{leading}\" belongs to no bracket")
  }

  var parts = List<Part>(), open: Bracket? = none
  for index, bracket in brackets {
    last = bracket.column
    part = match (open.take(), bracket.symbol) {
      (none, '[') => {
        open = bracket
        continue
      }
      (none, '^') => Part { line_number, label: "", first: last, last }
      (none, _) if index == 0 => Part { line_number, label: leading, first: none, last }
      (some(opening), ']') => Part {
        line_number,
        label: opening.label,
        first: opening.column,
        last,
      }
      else => fail refusal(line_number, "brackets that overlap need a line each")
    }

    parts.push(Part { ..part, label: one_label(part.label, bracket.label, line_number) })
  }

  if open is some(opening) {
    parts.push(Part { line_number, label: opening.label, first: opening.column, last: none })
  }

  parts
}

// Where a region was opened.
type Opening { line_number: Int, first: Size }

// Collects a file's regions, one block at a time.
type Collector { open: Map<Text, Opening> = Map(), closed: List<(Region, Int)> = [] }

fn overlap(line_number: Int, label: Str) -> InvalidFile {
  refusal(line_number, "two regions named \"{label}\" overlap")
}

fn Collector.add_part(edit self, part: Part) {
  Part { line_number, label, first, last } = part
  if label.is_empty() { fail refusal(line_number, "a bracket has no label") }
  if first is some(column) {
    if @open.has(label) and last is none { fail overlap(line_number, label) }
    if last is some(end) {
      return @closed.push((Region { first: column, last: end, label }, line_number))
    }

    @open[label] = Opening { line_number, first: column }
  } else {
    opening = @open.get(label)
      else fail refusal(line_number, "\"{label}\" isn't open from an earlier block")
    if last is some(end) {
      @closed.push((Region { first: opening.first, last: end, label }, opening.line_number))
      _ = @open.swap_remove(label)
    }
  }
}

// `first_column` is how many columns the earlier blocks have.
fn Collector.add_block(edit self, block: Block, first_column: Size) {
  lines = block.guides.filter(line => shows_regions(line))
  parts = lines.flat_map(line => read_parts(line, block, first_column))

  // Earlier blocks' regions go first, so that the order of a block's lines doesn't matter.
  for part in parts {
    if part.first is none { @add_part(part) }
  }

  for part in parts {
    if part.first is not none { @add_part(part) }
  }
}

// Returns the regions from left to right.
fn Collector.finish(self) -> List<Region> {
  for label, opening in @open {
    fail refusal(opening.line_number, "\"{label}\" is never closed")
  }

  // If namesakes could overlap, their ends couldn't be paired once they were wrapped another way.
  var last_columns = Map<Text, Size>(), regions = List<Region>()
  for (region, line_number) in @closed.sorted_by(
    ((each, _)) => (each.first, each.last, each.label[..])
  ) {
    if last_columns.get(region.label) is some(last) and last >= region.first {
      fail overlap(line_number, region.label)
    }

    last_columns[region.label] = region.last
    regions.push(region)
  }

  regions
}

pub fn read_regions(blocks: [Block]) -> List<Region> {
  var collector = Collector {}, first_column: Size = 0
  for block in blocks {
    collector.add_block(block, first_column)
    first_column += block.width()
  }

  collector.finish()
}

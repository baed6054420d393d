// Draws an alignment in wrapped blocks, in the format that the program reads.
import unicode
import ./alignment { Alignment, Region, Row }
import ./blocks { Mark }
import ./cells { Cell, is_match }
import ./numbering { position }
import ./pieces

pub type Width = Int where it >= 1, "has to be at least 1"

const ruler_step = 10

// Puts a dot wherever a row matches the top row.
fn with_dots(row: [Cell], top: [Cell]) -> List<Mark> {
  require row.size == top.size
  claim result.size == row.size
  claim every column in 0..row.size {
    (result[column] is :dot) == is_match(row[column], top[column])
  }

  List.filled_by(row.size, column => {
    if is_match(row[column], top[column]) { Mark.dot } else { :cell(row[column]) }
  })
}

pub proof fn dots_read_back(row: [Cell], top: [Cell]) {
  require row.size == top.size

  claim pieces.fill_dots(with_dots(row, top), top) == row
}

fn spell_marks(marks: [Mark]) -> Text {
  var text = ""
  for mark in marks {
    text.push_char(match mark {
      :dot => '.'
      :cell(cell) => cell.symbol
    })
  }

  text
}

// The room that names and counts take on the left of every block.
type Margin { name_width: Int, count_width: Int }

fn Margin.new(rows: [Row]) -> Margin {
  var name_width = 0, count_width = 0
  for row in rows {
    last = position(row.start, cells.letter_count(row.cells))
    name_width = max(name_width, unicode.display_width(row.name))
    count_width = max(count_width, max("{row.start}".size, "{last}".size))
  }

  Margin { name_width, count_width }
}

fn Margin.width(self) -> Int { @name_width + 1 + @count_width + 1 }

// `before` and `added` count the row's letters in earlier blocks and in this one.
fn row_line(row: Row, marks: Str, before: Size, added: Size, margin: Margin) -> Text {
  name = row.name + " ".repeat(margin.name_width - unicode.display_width(row.name))
  if added == 0 { return "{name} {" ".repeat(margin.count_width)} {marks}\n" }
  first = "{position(row.start, before + 1)}".pad_start(margin.count_width)
  "{name} {first} {marks} {position(row.start, before + added)}\n"
}

// Numbers every tenth position, where there's room.
fn ruler_lines(positions: [Int?], margin: Margin) -> Text {
  var numbers = "", ticks = ""
  for column, here in positions {
    if here is some(number) and number % ruler_step == 0 {
      end = margin.width() + column + 1
      if numbers.size + "{number}".size < end {
        numbers.add("{number}".pad_start(end - numbers.size))
        ticks.add("|".pad_start(end - ticks.size))
      }
    }
  }

  if numbers.is_empty() { "" } else { "{numbers}\n{ticks}\n" }
}

// Draws the part of a region that's in the columns `first..end`. The label follows it, since it may
// not fit inside.
fn bracket_line(region: Region, first: Size, end: Size, margin: Margin) -> Text {
  from = max(region.first, first)
  var line = " ".repeat(margin.width() + from - first)
  for column in from..min(region.last + 1, end) {
    line.push(match (column == region.first, column == region.last) {
      (true, true) => '^'
      (true, false) => '['
      (false, true) => ']'
      (false, false) => '='
    })
  }

  "{line} {region.label}\n"
}

pub fn draw(alignment: Alignment, width: Width) -> Text {
  reference = alignment.reference()
  positions = numbering.positions(reference.start, reference.cells)
  margin = Margin(alignment.rows)
  var text = alignment.comments.map(comment => "{comment}\n").join("")
  var letters_drawn = List.filled(alignment.rows.size, 0), first: Size = 0
  while first < alignment.width() {
    end = first + min(width, alignment.width() - first)
    if not text.is_empty() { text.add("\n") }
    for region in alignment.regions {
      if region.overlaps(first, end) { text.add(bracket_line(region, first, end, margin)) }
    }

    text.add(ruler_lines(positions[first..end], margin))
    top = reference.cells[first..end]
    for index, row in alignment.rows {
      piece = row.cells[first..end]
      marks = if index == 0 { cells.spell(piece) } else { spell_marks(with_dots(piece, top)) }
      added = cells.letter_count(piece)
      text.add(row_line(row, marks, letters_drawn[index], added, margin))
      letters_drawn[index] += added
    }

    first = end
  }

  text
}

// Joins a file's blocks into whole rows, and checks the counts that are printed beside them.
import ./alignment { Alignment, Row }
import ./blocks { Block, InvalidFile, Mark, RowLine }
import ./brackets
import ./cells { Cell, without_gaps }
import ./numbering { Start, position }
import ./rulers

// Puts a block's lines in the order of `names`, which are the first block's.
fn lines_in_order(block: Block, names: Set<Text>) -> List<read RowLine> {
  var by_name = Map<Text, read RowLine>()
  for line in block.rows {
    if not names.has(line.name) { fail refusal(line, "{line.name} isn't in the first block") }
    if by_name.has(line.name) {
      fail refusal(line, "{line.name} is in this block twice, and blocks need a blank line between")
    }

    if line.marks.size != block.width() {
      columns = line.marks.size.with_noun("column")
      fail refusal(line, "{line.name} has {columns}, but the top row has {block.width()}")
    }

    by_name[line.name] = line
  }

  top = block.rows[0]
  var lines = List<read RowLine>()
  for name in names {
    lines.push(by_name.get(name) else fail refusal(top, "this block has no line for {name}"))
  }

  if top.name != lines[0].name { fail refusal(top, "the top row has to be {lines[0].name}") }
  lines
}

fn refusal(line: RowLine, reason: Str) -> InvalidFile {
  InvalidFile { line_number: line.line_number, reason }
}

fn top_cells(top: RowLine) -> List<Cell> {
  top.marks.map(mark => match mark {
    :cell(cell) => cell
    :dot => fail refusal(top, "the top row can't have a dot, since nothing is above it")
  })
}

pub fn fill_dots(marks: [Mark], top: [Cell]) -> List<Cell> {
  require marks.size == top.size
  claim result.size == marks.size
  claim every column in 0..marks.size {
    match marks[column] {
      :dot => result[column] == top[column]
      :cell(cell) => result[column] == cell
    }
  }

  List.filled_by(marks.size, column => match marks[column] {
    :dot => top[column]
    :cell(cell) => cell
  })
}

// One row's part of one block.
type Piece { line: read RowLine, cells: List<Cell> }

spec fn joined(pieces: [Piece]) -> [Cell] { pieces.flat_map(piece => piece.cells) }

spec fn has_letter(row: [Cell]) -> Bool {
  any cell in row { cell != :gap }
}

// Where a row starts, if the count on the left of its first letter is believed.
spec fn printed_start(pieces: [Piece]) -> Int {
  index = pieces.find_where(piece => has_letter(piece.cells)) else return 1
  pieces[index].line.left_count else 1
}

// Whether the counts on a line are right, if it holds `own` and its row's earlier lines `earlier`.
spec fn has_right_counts(line: RowLine, start: Int, earlier: [Cell], own: [Cell]) -> Bool {
  next = numbering.following_position(start, earlier)
  last = numbering.last_position(start, earlier + own)
  is_blank = without_gaps(own).is_empty()
  is_before_row = without_gaps(earlier + own).is_empty()
  (line.left_count is not some(left)
      or left == next
      or (is_blank and left == last)
      or (is_before_row and left == 0))
    and (line.right_count is not some(right) or right == last or (is_before_row and right == 0))
}

// Whether a row's piece at this index has a count that's wrong, or that no row can start at.
spec fn is_at_fault(pieces: [Piece], index: Int) -> Bool {
  if not (0 <= index < pieces.size) { return false }
  start = printed_start(pieces)
  if not numbering.is_start(start) {
    return pieces.find_where(piece => has_letter(piece.cells)) == index
  }

  not has_right_counts(pieces[index].line, start, joined(pieces[..index]), pieces[index].cells)
}

// The count on the left of a row's first letter says where its numbering starts.
fn find_start(pieces: [Piece]) -> Start {
  claim succeeds == numbering.is_start(printed_start(pieces))
  claim if succeeds { result == printed_start(pieces) }
  claim if fails InvalidFile(refused) {
    any index, piece in pieces {
      is_at_fault(pieces, index) and piece.line.line_number == refused.line_number
    }
  }

  first = pieces.first_where(piece => piece.cells.any(cell => cell.is_letter())) else return 1
  count = first.line.left_count else return 1
  Start.of(count) else fail refusal(first.line, "a row can't start at position {count}")
}

// Checks the counts on a line that has `added` letters, and comes after `before` of its row's.
fn check_counts(line: RowLine, start: Start, before: Size, added: Size) {
  claim every earlier: List<Cell>, own: List<Cell> {
    if before == without_gaps(earlier).size and added == without_gaps(own).size {
      succeeds == has_right_counts(line, start, earlier, own)
    }
  }

  claim if fails InvalidFile(refused) { refused.line_number == line.line_number }

  first = position(start, before + 1)
  last = position(start, before + added)

  // Other programs mark a line of gaps with the row's last position on both sides, or with 0 if
  // the row hasn't begun.
  stand_in = if before + added == 0 { 0 } else { last }
  if line.left_count is some(count) and count != first {
    if added > 0 or (count != last and count != stand_in) {
      fail refusal(line, "{line.name} is printed as starting at {count}, but starts at {first}")
    }
  }

  if line.right_count is some(count) and count != last and count != stand_in {
    fail refusal(line, "{line.name} is printed as ending at {count}, but ends at {last}")
  }
}

fn join_row(name: Str, pieces: [Piece]) -> Row {
  claim succeeds == every index in 0..pieces.size { not is_at_fault(pieces, index) }
  claim if succeeds {
    result.name == name and result.start == printed_start(pieces) and result.cells == joined(pieces)
  }

  claim if fails InvalidFile(refused) {
    any index, piece in pieces {
      is_at_fault(pieces, index) and piece.line.line_number == refused.line_number
    }
  }

  var row = Row { name, start: find_start(pieces), cells: [] }, before: Size = 0
  for index, piece in pieces {
    invariant row.name == name and row.start == printed_start(pieces)
    invariant row.cells == joined(pieces[..index]) and before == without_gaps(row.cells).size
    invariant every done in 0..index { not is_at_fault(pieces, done) }

    added = cells.letter_count(piece.cells)
    check_counts(piece.line, row.start, before, added)
    prove has_right_counts(piece.line, row.start, row.cells, piece.cells)
    row.cells.extend(piece.cells)
    before += added
  }

  row
}

fn join_rows(blocks: [Block]) -> List<Row> {
  names = Set.of(blocks[0].rows.map(line => line.name))
  var pieces = List.filled_by(names.size, _ => List<Piece>())
  for block in blocks {
    lines = lines_in_order(block, names)
    top = top_cells(lines[0])
    for index, line in lines {
      pieces[index].push(Piece { line, cells: fill_dots(line.marks, top) })
    }
  }

  pieces.map(row => join_row(row[0].line.name, row))
}

pub fn read_alignment(file: [u8]) -> Alignment {
  page = blocks.read_page(file)
  rows = join_rows(page.blocks)
  positions = numbering.positions(rows[0].start, rows[0].cells)
  var regions = brackets.Collector(), first_column: Size = 0
  for block in page.blocks {
    ruler_lines = block.guides.filter(line => not brackets.has_brackets(line))
    rulers.check(ruler_lines, block, positions[first_column..first_column + block.width()])
    regions.add_block(block.guides.filter(line => brackets.has_brackets(line)), block, first_column)
    first_column += block.width()
  }

  Alignment { comments: page.comments, rows, regions: regions.finish() }
}

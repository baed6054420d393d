// Joins a file's blocks into whole rows, and checks the counts that are printed beside them.
import ./alignment { Row }
import ./blocks { Block, Mark, RowLine, total_width }
import ./cells { Cell, without_gaps }
import ./numbering { Start, position }
import ./text_file { InvalidFile }

part proofs/join

// Puts a block's lines in the order of `names`, which are the first block's.
fn lines_in_order(block: Block, names: Set<Text>) -> List<read RowLine> {
  from block
  claim if succeeds { result.size == names.size and result[0] == block.rows[0] }

  claim if succeeds {
    every index, line in result {
      line.name == names.keys()[index] and block.rows.has(line) and line.marks.size == block.width()
    }
  }

  claim if succeeds {
    every line in block.rows {
      any found in result { found == line }
    }
  }

  var by_name = Map<Text, read RowLine>()
  for index, line in block.rows {
    invariant every name, found in by_name {
      found.name == name and block.rows.has(found) and found.marks.size == block.width()
    }

    invariant every done in block.rows[..index] {
      names.has(done.name) and by_name.get(done.name) is some(found) and found == done
    }

    if not names.has(line.name) { fail line.blame("{line.name} isn't in the first block") }
    if by_name.has(line.name) {
      fail line.blame("{line.name} is in this block twice, and blocks need a blank line between")
    }

    if line.marks.size != block.width() {
      columns = line.marks.size.with_noun("column")
      fail line.blame("{line.name} has {columns}, but the top row has {block.width()}")
    }

    by_name[line.name] = line
  }

  top = block.rows[0]
  var lines = List<read RowLine>()
  for name in names {
    lines.push(by_name.get(name) else fail top.blame("this block has no line for {name}"))
  }

  if top.name != lines[0].name { fail top.blame("the top row has to be {lines[0].name}") }
  lines
}

fn top_cells(top: RowLine) -> List<Cell> {
  claim if succeeds {
    result.size == top.marks.size
      and every column, cell in result { top.marks[column] == :cell(cell) }
  }

  top.marks.map(mark => match mark {
    :cell(cell) => cell
    :dot => fail top.blame("the top row can't have a dot, since nothing is above it")
  })
}

pub fn fill_dots(marks: [Mark], top: [Cell]) -> List<Cell> {
  require marks.size == top.size
  claim result.size == marks.size
  claim every column in 0..marks.size {
    match marks[column] {
      :dot => result[column] == top[column]
      :cell(cell) => result[column] == cell
    }
  }

  List.filled_by(marks.size, column => match marks[column] {
    :dot => top[column]
    :cell(cell) => cell
  })
}

// One row's part of one block.
type Piece { line: read RowLine, cells: List<Cell> }

spec fn joined(pieces: [Piece]) -> [Cell] { pieces.flat_map(piece => piece.cells) }

spec fn has_letter(row: [Cell]) -> Bool {
  any cell in row { cell != :gap }
}

// Where a row's counts start from, if the one on the left of its first letter is believed.
spec fn printed_start(pieces: [Piece], default_start: Int) -> Int {
  index = pieces.find_where(piece => has_letter(piece.cells)) else return default_start
  pieces[index].line.left_count else default_start
}

spec fn row_start(pieces: [Piece], default_start: Int) -> Int {
  if has_letter(joined(pieces)) { printed_start(pieces, default_start) } else { 1 }
}

// Whether the counts on a line are right, if it holds `own` and its row's earlier lines `earlier`.
spec fn has_right_counts(line: RowLine, start: Int, earlier: [Cell], own: [Cell]) -> Bool {
  next = numbering.following_position(start, earlier)
  last = numbering.last_position(start, earlier + own)
  is_blank = without_gaps(own).is_empty()
  is_before_row = without_gaps(earlier + own).is_empty()
  (line.left_count is not some(left)
      or left == next
      or (is_blank and left == last)
      or (is_before_row and left == 0))
    and (line.right_count is not some(right) or right == last or (is_before_row and right == 0))
}

// Whether a row's piece at this index has a count that's wrong, or that no row can start at.
spec fn is_at_fault(pieces: [Piece], default_start: Int, index: Int) -> Bool {
  if not (0 <= index < pieces.size) { return false }
  start = printed_start(pieces, default_start)
  if not numbering.is_start(start) {
    return pieces.find_where(piece => has_letter(piece.cells)) == index
  }

  not has_right_counts(pieces[index].line, start, joined(pieces[..index]), pieces[index].cells)
}

// Whether a refusal names one of the row's lines that's at fault.
spec fn blames(refused: InvalidFile, pieces: [Piece], default_start: Int) -> Bool {
  any index, piece in pieces {
    is_at_fault(pieces, default_start, index) and piece.line.line_number == refused.line_number
  }
}

// The count on the left of a row's first letter says where its numbering starts.
fn find_start(pieces: [Piece], default_start: Start) -> Start {
  claim succeeds == numbering.is_start(printed_start(pieces, default_start))
  claim if succeeds { result == printed_start(pieces, default_start) }
  claim if fails InvalidFile(refused) { blames(refused, pieces, default_start) }

  first =
    pieces.first_where(piece => piece.cells.any(cell => cell.is_letter())) else return default_start
  count = first.line.left_count else return default_start
  Start.of(count) else fail first.line.blame("a row can't start at position {count}")
}

// Checks the counts on a line that has `added` letters, and comes after `before` of its row's.
fn check_counts(line: RowLine, start: Start, before: Size, added: Size) {
  claim every earlier: List<Cell>, own: List<Cell> {
    if before == without_gaps(earlier).size and added == without_gaps(own).size {
      succeeds == has_right_counts(line, start, earlier, own)
    }
  }

  claim if fails InvalidFile(refused) { refused.line_number == line.line_number }

  first = position(start, before + 1)
  last = position(start, before + added)

  // Other programs mark a line of gaps with the row's last position on both sides, or with 0 if
  // the row hasn't begun.
  stand_in = if before + added == 0 { 0 } else { last }
  if line.left_count is some(count) and count != first {
    if added > 0 or (count != last and count != stand_in) {
      fail line.blame("{line.name} is printed as starting at {count}, but starts at {first}")
    }
  }

  if line.right_count is some(count) and count != last and count != stand_in {
    fail line.blame("{line.name} is printed as ending at {count}, but ends at {last}")
  }
}

fn join_row(name: Str, pieces: [Piece], default_start: Start) -> Row {
  claim succeeds == every index in 0..pieces.size { not is_at_fault(pieces, default_start, index) }
  claim if succeeds { result.name == name and result.cells == joined(pieces) }
  claim if succeeds { result.start == row_start(pieces, default_start) }
  claim if fails InvalidFile(refused) { blames(refused, pieces, default_start) }

  var row = Row { name, start: find_start(pieces, default_start), cells: [] }, before: Size = 0
  for index, piece in pieces {
    invariant row.name == name and row.start == printed_start(pieces, default_start)
    invariant row.cells == joined(pieces[..index]) and before == without_gaps(row.cells).size
    invariant every done in 0..index { not is_at_fault(pieces, default_start, done) }

    added = cells.letter_count(piece.cells)
    check_counts(piece.line, row.start, before, added)
    prove has_right_counts(piece.line, row.start, row.cells, piece.cells)
    row.cells.extend(piece.cells)
    before += added
  }

  // A row of gaps has no positions of its own, and no count for `draw` to keep a start in.
  if before == 0 { row.start = 1 }
  row
}

// Whether these are the cells that a line's marks stand for, under the block's top line.
spec fn spells_out(cells: [Cell], line: RowLine, block: Block) -> Bool {
  top = block.rows[0].marks
  cells.size == line.marks.size == top.size and every column, mark in line.marks {
    (if mark is :dot { top[column] } else { mark }) == :cell(cells[column])
  }
}

// Whether a row has one piece from each of these blocks, and all under this name.
spec fn is_row_of(pieces: [Piece], name: [u8], blocks: [Block]) -> Bool {
  pieces.size == blocks.size and every index, piece in pieces {
    piece.line.name.bytes == name
      and blocks[index].rows.has(piece.line)
      and spells_out(piece.cells, piece.line, blocks[index])
  }
}

// One block's pieces, in the order of `names`.
fn block_pieces(block: Block, names: Set<Text>) -> List<Piece> {
  from block
  claim if succeeds {
    result.size == names.size and result[0].line == block.rows[0]
  }

  claim if succeeds {
    every index, piece in result {
      piece.line.name == names.keys()[index]
        and block.rows.has(piece.line)
        and spells_out(piece.cells, piece.line, block)
    }
  }

  claim if succeeds {
    every line in block.rows {
      any piece in result { piece.line == line }
    }
  }

  lines = lines_in_order(block, names)
  top = top_cells(lines[0])
  lines.map(line => Piece { line, cells: fill_dots(line.marks, top) })
}

// The top row's pieces, from blocks that may not fit together. A dot counts as a letter here.
fn top_pieces(blocks: [Block]) -> List<Piece> {
  from blocks

  var pieces = List<Piece>()
  for block in blocks {
    line = block.rows.first_where(each => each.name == blocks[0].rows[0].name) else continue
    pieces.push(Piece { line, cells: fill_dots(line.marks, List.filled(line.marks.size, Cell.n)) })
  }

  pieces
}

// Checks the counts on just one of the top row's lines. The row's start may be on any of them.
fn check_top_line(pieces: [Piece], index: Size) {
  require index < pieces.size
  claim if is_at_fault(pieces, 1, index) { fails }
  claim if fails InvalidFile(refused) {
    refused.line_number == pieces[index].line.line_number and blames(refused, pieces, 1)
  }

  line = pieces[index].line
  start = find_start(pieces, 1) catch e {
    if e.line_number == line.line_number { fail e }
    return
  }

  earlier = pieces[..index].flat_map(piece => piece.cells)
  own = pieces[index].cells
  (before, added) = (cells.letter_count(earlier), cells.letter_count(own))
  prove before == without_gaps(earlier).size and added == without_gaps(own).size

  check_counts(line, start, before, added)
}

// Sorts the blocks' lines into rows, and fills in their dots.
fn gather(blocks: [Block]) -> List<List<Piece>> {
  require not blocks.is_empty()
  claim if succeeds { is_gathered(result, blocks) }

  names = Set.of(blocks[0].rows.map(line => line.name))
  var rows = List.filled_by(names.size, _ => List<Piece>())
  for done, block in blocks {
    invariant rows.size == names.size > 0
    invariant every index, pieces in rows { is_row_of(pieces, names.keys()[index], blocks[..done]) }
    invariant every at in 0..done { rows[0][at].line == blocks[at].rows[0] }
    invariant every at in 0..done {
      every line in blocks[at].rows {
        any pieces in rows { pieces[at].line == line }
      }
    }

    // Widths are compared with the top row's, so first see whether its counts show it to be wrong.
    is_uneven = block.rows.any(line => line.marks.size != block.width())
    if is_uneven and block.rows[0].name == blocks[0].rows[0].name {
      check_top_line(top_pieces(blocks), done)
    }

    spec earlier = rows
    added = block_pieces(block, names)
    spec all_added = added
    for index, piece in take added {
      invariant rows.size == earlier.size
      invariant every row in 0..rows.size {
        rows[row] == if row < index { earlier[row] + [all_added[row]] } else { earlier[row] }
      }

      rows[index].push(piece)
    }
  }

  rows
}

// Whether every line of the blocks is in a row, with the top lines in the first.
spec fn is_gathered(rows: [List<Piece>], blocks: [Block]) -> Bool {
  rows.size > 0
    and blocks.size > 0
    and (every pieces in rows {
      pieces.size == blocks.size and is_row_of(pieces, pieces[0].line.name, blocks)
    })
    and (every one in 0..rows.size {
      every other in 0..one { rows[one][0].line.name != rows[other][0].line.name }
    })
    and every at, block in blocks {
      rows[0][at].line == block.rows[0] and every line in block.rows {
        any pieces in rows { pieces[at].line == line }
      }
    }
}

// Whether a row's numbering fits its line for the columns `first..end`. If no count is before its
// first letter, the top row starts at 1, and any other row where the top row does.
spec fn is_numbered(line: RowLine, row: Row, top: Row, first: Int, end: Int) -> Bool {
  default_start = if row.name == top.name { 1 } else { Int(top.start) }
  (earlier, own) = (row.cells[..first], row.cells[first..end])
  if not has_letter(row.cells) {
    return row.start == 1 and has_right_counts(line, default_start, earlier, own)
  }

  has_first_letter = has_letter(own) and not has_letter(earlier)
  has_right_counts(line, row.start, earlier, own)
    and if has_first_letter { row.start == (line.left_count else default_start) }
}

// Whether a line shows this row's name, cells and counts, from the column `first` on.
spec fn shows(line: RowLine, block: Block, row: Row, top: Row, first: Int) -> Bool {
  end = first + line.marks.size
  line.name == row.name
    and 0 <= first
    and end <= row.cells.size
    and spells_out(row.cells[first..end], line, block)
    and is_numbered(line, row, top, first, end)
}

// Whether the rows are just what the blocks show, and every count and start is right.
pub spec fn agree(blocks: [Block], rows: [Row]) -> Bool {
  rows.size > 0
    and (every row in rows { row.cells.size == total_width(blocks) })
    and (every one in 0..rows.size {
      every other in 0..one { rows[one].name != rows[other].name }
    })
    and every at, block in blocks {
      first = total_width(blocks[..at])
      shows(block.rows[0], block, rows[0], rows[0], first)
        and (every line in block.rows {
          any row in rows { shows(line, block, row, rows[0], first) }
        })
        and every row in rows {
          any line in block.rows { shows(line, block, row, rows[0], first) }
        }
    }
}

// Whether a row is these pieces end to end, and none of them is at fault.
spec fn is_joined(row: Row, pieces: [Piece], default_start: Int) -> Bool {
  pieces.size > 0
    and row.name == pieces[0].line.name
    and row.start == row_start(pieces, default_start)
    and row.cells == joined(pieces)
    and every index in 0..pieces.size { not is_at_fault(pieces, default_start, index) }
}

pub fn join_rows(blocks: [Block]) -> List<Row> {
  require not blocks.is_empty()
  claim if succeeds { agree(blocks, result) }

  // If the blocks fit together, only a wrong count is refused, and at its own line.
  claim if gather(blocks) returns gathered and fails InvalidFile(refused) {
    any pieces in gathered { blames(refused, pieces, printed_start(gathered[0], 1)) }
  }

  gathered = gather(blocks)
  top_start = find_start(gathered[0], 1)
  rows = gathered.map(pieces => join_row(pieces[0].line.name, pieces, top_start))
  proof joined_rows_agree(rows, gathered, blocks)
  rows
}

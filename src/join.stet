// Joins a file's blocks into whole rows, unless they don't fit together or a count is wrong.
import ./alignment { Row }
import ./blocks { Block, RowLine, total_width }
import ./cells { Cell, letter_count, without_gaps }
import ./counts { CountedLine, blames, check_counts, has_right_counts, is_at_fault, printed_start }
import ./numbering { Start }
import ./pieces { Piece, gather, is_gathered, is_row_of, spells_out }
import ./text_file { InvalidFile }

part proofs/join

spec fn joined(pieces: [Piece]) -> [Cell] { pieces.flat_map(piece => piece.cells) }

spec fn has_letter(row: [Cell]) -> Bool {
  any cell in row { cell != :gap }
}

spec fn row_start(pieces: [Piece], default_start: Int) -> Int {
  if has_letter(joined(pieces)) { printed_start(counted_lines(pieces), default_start) } else { 1 }
}

fn counted_lines(pieces: [Piece]) -> List<CountedLine> {
  claim result.size == pieces.size
  claim every index, piece in pieces {
    result[index].line == piece.line and result[index].letters == without_gaps(piece.cells).size
  }

  pieces.map(piece => CountedLine { line: piece.line, letters: letter_count(piece.cells) })
}

fn join_row(pieces: [Piece], default_start: Start) -> Row {
  require not pieces.is_empty()
  claim succeeds == every index in 0..pieces.size {
    not is_at_fault(counted_lines(pieces), default_start, index)
  }

  claim if succeeds { is_joined(result, pieces, default_start) }
  claim if fails InvalidFile(refused) { blames(refused, counted_lines(pieces), default_start) }

  checked = check_counts(counted_lines(pieces), default_start)
  if checked.mistakes.first() is some(mistake) { fail mistake }

  var cells = List<Cell>()
  for piece in pieces { cells.extend(piece.cells) }

  // A row of gaps has no positions of its own, and no count for `draw` to keep a start in.
  start = if cells.any(cell => cell.is_letter()) { checked.start } else { 1 }
  Row { name: pieces[0].line.name, start, cells }
}

// The top row's lines, in blocks that may not fit together. Every mark but a gap is a letter here.
fn top_row_lines(blocks: [Block]) -> List<CountedLine> {
  require not blocks.is_empty()

  var lines = List<CountedLine>()
  for block in blocks {
    line = block.rows.first_where(each => each.name == blocks[0].rows[0].name) else continue
    lines.push(CountedLine { line, letters: line.marks.count(mark => mark != :cell(:gap)) })
  }

  lines
}

// The wrong count on this line, if it's one of the top row's and has one.
fn top_row_mistake(blocks: [Block], line_number: Int) -> InvalidFile? {
  require not blocks.is_empty()
  claim every index, each in top_row_lines(blocks) {
    if each.line.line_number == line_number and is_at_fault(top_row_lines(blocks), 1, index) {
      result is not none
    }
  }

  claim if result is some(refused) {
    refused.line_number == line_number and blames(refused, top_row_lines(blocks), 1)
  }

  checked = check_counts(top_row_lines(blocks), 1)
  checked.mistakes.first_where(mistake => mistake.line_number == line_number)
}

// `gather` blames a row whose width isn't the top row's. But if the top row's line has a wrong
// count too, the slip is more likely there, so this refuses that line first.
fn check_uneven_block(blocks: [Block]) {
  require not blocks.is_empty()
  claim if fails {
    any block in blocks { block.is_uneven() }
  }

  at = blocks.find_where(block => block.is_uneven()) else return
  mistake = top_row_mistake(blocks, blocks[at].rows[0].line_number) else return

  // An earlier block that doesn't fit still comes before it.
  if at > 0 { _ = gather(blocks[..at]) }
  fail mistake
}

// Whether a row's numbering fits its line for the columns `first..end`. If no count is before its
// first letter, the top row starts at 1, and any other row where the top row does.
spec fn is_numbered(line: RowLine, row: Row, top: Row, first: Int, end: Int) -> Bool {
  default_start = if row.name == top.name { 1 } else { Int(top.start) }
  earlier = without_gaps(row.cells[..first]).size
  own = without_gaps(row.cells[first..end]).size
  if not has_letter(row.cells) {
    return row.start == 1 and has_right_counts(line, default_start, earlier, own)
  }

  has_first_letter = own > 0 and earlier == 0
  has_right_counts(line, row.start, earlier, own)
    and if has_first_letter { row.start == (line.left_count else default_start) }
}

// Whether a line shows this row's name, cells and counts, from the column `first` on.
spec fn shows(line: RowLine, block: Block, row: Row, top: Row, first: Int) -> Bool {
  end = first + line.marks.size
  line.name == row.name
    and 0 <= first
    and end <= row.cells.size
    and spells_out(row.cells[first..end], line, block)
    and is_numbered(line, row, top, first, end)
}

// Whether the rows are just what the blocks show, and every count and start is right.
pub spec fn agree(blocks: [Block], rows: [Row]) -> Bool {
  rows.size > 0
    and (every row in rows { row.cells.size == total_width(blocks) })
    and (every one in 0..rows.size {
      every other in 0..one { rows[one].name != rows[other].name }
    })
    and every at, block in blocks {
      first = total_width(blocks[..at])
      shows(block.rows[0], block, rows[0], rows[0], first)
        and (every line in block.rows {
          any row in rows { shows(line, block, row, rows[0], first) }
        })
        and every row in rows {
          any line in block.rows { shows(line, block, row, rows[0], first) }
        }
    }
}

// Whether a row is these pieces end to end, and none of them is at fault.
spec fn is_joined(row: Row, pieces: [Piece], default_start: Int) -> Bool {
  pieces.size > 0
    and row.name == pieces[0].line.name
    and row.start == row_start(pieces, default_start)
    and row.cells == joined(pieces)
    and every index in 0..pieces.size {
      not is_at_fault(counted_lines(pieces), default_start, index)
    }
}

pub fn join_rows(blocks: [Block]) -> List<Row> {
  require not blocks.is_empty()
  claim if succeeds { agree(blocks, result) }

  // If the blocks fit together, only a wrong count is refused, and at its own line.
  claim if gather(blocks) returns gathered and fails InvalidFile(refused) {
    any pieces in gathered {
      blames(refused, counted_lines(pieces), printed_start(counted_lines(gathered[0]), 1))
    }
  }

  check_uneven_block(blocks)
  gathered = gather(blocks)
  var rows: List<Row> = [join_row(gathered[0], 1)]
  top_start = rows[0].start
  for pieces in gathered[1..] { rows.push(join_row(pieces, top_start)) }
  proof joined_rows_agree(rows, gathered, blocks)
  rows
}

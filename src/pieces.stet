// Sorts the blocks' lines into rows and fills in their dots, or refuses blocks that don't fit
// together.
import ./blocks { Block, Mark, RowLine }
import ./cells { Cell }

// Puts a block's lines in the order of `names`, which are the first block's.
fn lines_in_order(block: Block, names: Set<Text>) -> List<read RowLine> {
  from block
  claim if succeeds { result.size == names.size and result[0] == block.rows[0] }

  claim if succeeds {
    every index, line in result {
      line.name == names.keys()[index] and block.rows.has(line) and line.marks.size == block.width()
    }
  }

  claim if succeeds {
    every line in block.rows {
      any found in result { found == line }
    }
  }

  var by_name = Map<Text, read RowLine>()
  for index, line in block.rows {
    invariant every name, found in by_name {
      found.name == name and block.rows.has(found) and found.marks.size == block.width()
    }

    invariant every done in block.rows[..index] {
      names.has(done.name) and by_name.get(done.name) is some(found) and found == done
    }

    if not names.has(line.name) { fail line.blame("{line.name} isn't in the first block") }
    if by_name.has(line.name) {
      fail line.blame("{line.name} is in this block twice, and blocks need a blank line between")
    }

    if line.marks.size != block.width() {
      columns = line.marks.size.with_noun("column")
      fail line.blame("{line.name} has {columns}, but the top row has {block.width()}")
    }

    by_name[line.name] = line
  }

  top = block.rows[0]
  var lines = List<read RowLine>()
  for name in names {
    lines.push(by_name.get(name) else fail top.blame("this block has no line for {name}"))
  }

  if top.name != lines[0].name { fail top.blame("the top row has to be {lines[0].name}") }
  lines
}

fn top_cells(top: RowLine) -> List<Cell> {
  claim if succeeds {
    result.size == top.marks.size
      and every column, cell in result { top.marks[column] == :cell(cell) }
  }

  top.marks.map(mark => match mark {
    :cell(cell) => cell
    :dot => fail top.blame("the top row can't have a dot, since nothing is above it")
  })
}

pub fn fill_dots(marks: [Mark], top: [Cell]) -> List<Cell> {
  require marks.size == top.size
  claim result.size == marks.size
  claim every column in 0..marks.size {
    match marks[column] {
      :dot => result[column] == top[column]
      :cell(cell) => result[column] == cell
    }
  }

  List.filled_by(marks.size, column => match marks[column] {
    :dot => top[column]
    :cell(cell) => cell
  })
}

// One row's part of one block.
pub data Piece { line: read RowLine, cells: List<Cell> }

// Whether these are the cells that a line's marks stand for, under the block's top line.
pub spec fn spells_out(cells: [Cell], line: RowLine, block: Block) -> Bool {
  top = block.rows[0].marks
  cells.size == line.marks.size == top.size and every column, mark in line.marks {
    (if mark is :dot { top[column] } else { mark }) == :cell(cells[column])
  }
}

// Whether a row has one piece from each of these blocks, and all under this name.
pub spec fn is_row_of(pieces: [Piece], name: [u8], blocks: [Block]) -> Bool {
  pieces.size == blocks.size and every index, piece in pieces {
    piece.line.name.bytes == name
      and blocks[index].rows.has(piece.line)
      and spells_out(piece.cells, piece.line, blocks[index])
  }
}

// One block's pieces, in the order of `names`.
fn block_pieces(block: Block, names: Set<Text>) -> List<Piece> {
  from block
  claim if succeeds {
    result.size == names.size and result[0].line == block.rows[0]
  }

  claim if succeeds {
    every index, piece in result {
      piece.line.name == names.keys()[index]
        and block.rows.has(piece.line)
        and spells_out(piece.cells, piece.line, block)
    }
  }

  claim if succeeds {
    every line in block.rows {
      any piece in result { piece.line == line }
    }
  }

  lines = lines_in_order(block, names)
  top = top_cells(lines[0])
  lines.map(line => Piece { line, cells: fill_dots(line.marks, top) })
}

// Sorts the blocks' lines into rows, and fills in their dots.
pub fn gather(blocks: [Block]) -> List<List<Piece>> {
  require not blocks.is_empty()
  claim if succeeds { is_gathered(result, blocks) }

  names = Set.of(blocks[0].rows.map(line => line.name))
  var rows = List.filled_by(names.size, _ => List<Piece>())
  for done, block in blocks {
    invariant rows.size == names.size > 0
    invariant every index, pieces in rows { is_row_of(pieces, names.keys()[index], blocks[..done]) }
    invariant every at in 0..done { rows[0][at].line == blocks[at].rows[0] }
    invariant every at in 0..done {
      every line in blocks[at].rows {
        any pieces in rows { pieces[at].line == line }
      }
    }

    spec earlier = rows
    added = block_pieces(block, names)
    spec all_added = added
    for index, piece in take added {
      invariant rows.size == earlier.size
      invariant every row in 0..rows.size {
        rows[row] == if row < index { earlier[row] + [all_added[row]] } else { earlier[row] }
      }

      rows[index].push(piece)
    }
  }

  rows
}

// Whether every line of the blocks is in a row, with the top lines in the first.
pub spec fn is_gathered(rows: [List<Piece>], blocks: [Block]) -> Bool {
  rows.size > 0
    and blocks.size > 0
    and (every pieces in rows {
      pieces.size == blocks.size and is_row_of(pieces, pieces[0].line.name, blocks)
    })
    and (every one in 0..rows.size {
      every other in 0..one { rows[one][0].line.name != rows[other][0].line.name }
    })
    and every at, block in blocks {
      rows[0][at].line == block.rows[0] and every line in block.rows {
        any pieces in rows { pieces[at].line == line }
      }
    }
}

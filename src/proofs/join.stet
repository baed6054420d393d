// Lemmas that carry what holds of each piece over to the whole rows.
part of join

proof fn widths_add_up(pieces: [Piece], name: [u8], blocks: [Block], count: Int) {
  require is_row_of(pieces, name, blocks), 0 <= count <= blocks.size
  decreases count

  claim joined(pieces[..count]).size == total_width(blocks[..count])

  if count > 0 { widths_add_up(pieces, name, blocks, count - 1) }
}

proof fn letters_carry_over(pieces: [Piece]) {
  decreases pieces.size

  claim has_letter(joined(pieces)) == any piece in pieces { has_letter(piece.cells) }

  if pieces.size > 0 { letters_carry_over(pieces[..pieces.size - 1]) }
}

proof fn letters_add_up(pieces: [Piece], count: Int) {
  require 0 <= count <= pieces.size
  decreases count

  claim counts.letters_in(counted_lines(pieces)[..count])
    == without_gaps(joined(pieces[..count])).size

  if count > 0 { letters_add_up(pieces, count - 1) }
}

// A line's counts were checked against numbers of letters, which are those of the joined row.
proof fn piece_is_numbered(row: Row, top: Row, pieces: [Piece], default_start: Int, at: Int) {
  spec lines = counted_lines(pieces)
  spec own_default = if row.name == top.name { 1 } else { Int(top.start) }

  require is_joined(row, pieces, default_start) and 0 <= at < pieces.size
  require printed_start(lines, default_start) == printed_start(lines, own_default)
  require numbering.is_start(default_start)

  spec first = joined(pieces[..at]).size
  spec end = first + pieces[at].cells.size
  claim end <= row.cells.size and row.cells[first..end] == pieces[at].cells
  claim is_numbered(pieces[at].line, row, top, first, end)

  letters_add_up(pieces, at)
  letters_carry_over(pieces)
  letters_carry_over(pieces[..at])
  prove every index, piece in pieces { has_letter(piece.cells) == (lines[index].letters > 0) }
}

proof fn joined_rows_agree(rows: [Row], gathered: [List<Piece>], blocks: [Block]) {
  require is_gathered(gathered, blocks), rows.size == gathered.size
  require every index, row in rows {
    is_joined(row, gathered[index], printed_start(counted_lines(gathered[0]), 1))
  }

  claim agree(blocks, rows)

  prove every index, row in rows { row.cells.size == total_width(blocks) } by {
    widths_add_up(gathered[index], row.name, blocks, blocks.size)
  }

  letters_carry_over(gathered[0])
  prove every index, row in rows {
    every at, block in blocks {
      shows(gathered[index][at].line, block, row, rows[0], total_width(blocks[..at]))
    }
  } by {
    widths_add_up(gathered[index], row.name, blocks, at)
    piece_is_numbered(
      row,
      rows[0],
      gathered[index],
      printed_start(counted_lines(gathered[0]), 1),
      at,
    )
  }
}

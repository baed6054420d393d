// Lemmas that carry what holds of each piece over to the whole rows.
part of join

proof fn widths_add_up(pieces: [Piece], name: [u8], blocks: [Block], count: Int) {
  require is_row_of(pieces, name, blocks), 0 <= count <= blocks.size
  decreases count

  claim joined(pieces[..count]).size == total_width(blocks[..count])

  if count > 0 { widths_add_up(pieces, name, blocks, count - 1) }
}

proof fn letters_carry_over(pieces: [Piece]) {
  decreases pieces.size

  claim has_letter(joined(pieces)) == any piece in pieces { has_letter(piece.cells) }

  if pieces.size > 0 { letters_carry_over(pieces[..pieces.size - 1]) }
}

proof fn joined_rows_agree(rows: [Row], gathered: [List<Piece>], blocks: [Block]) {
  require is_gathered(gathered, blocks), rows.size == gathered.size
  require every index, row in rows {
    is_joined(row, gathered[index], printed_start(counted_lines(gathered[0]), 1))
  }

  claim agree(blocks, rows)

  prove every index, row in rows { row.cells.size == total_width(blocks) } by {
    widths_add_up(gathered[index], row.name, blocks, blocks.size)
  }

  letters_carry_over(gathered[0])
  prove every index, row in rows {
    every at, block in blocks {
      shows(gathered[index][at].line, block, row, rows[0], total_width(blocks[..at]))
    }
  } by {
    letters_carry_over(gathered[index])
    letters_carry_over(gathered[index][..at])
  }
}

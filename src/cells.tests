test "a symbol reads back as its cell, in either case" {
  cell = each(Cell.all)
  expect Cell.from_symbol(cell.symbol) == cell
  expect Cell.from_symbol(cell.symbol.lower_ascii()) == cell
}

expect Cell.from_symbol(each('.', 'U', 'E', '1', ' ', 'Å')) is none
expect spell(Cell.all.filter(cell => cell.is_unknown)) == "NX?*RYSWKMBDHV"
expect spell(letters([:a, :gap, :n, :gap, :t])) == "ANT"

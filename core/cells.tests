test "a wall keeps any symbol, whatever it had before" {
  var cells = Cells.new([0, 7])
  cells.set_wall(0, Symbol(each(u32(5), wall + 5)))
  symbol = Symbol(each(u32(0), wall - 1, wall, u32.max_value()))
  cells.set_wall(0, symbol)
  expect cells.id(0) is none and cells.symbol(0) == symbol and cells.id(1) == 7
}

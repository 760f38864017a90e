test "the id of a pair that has gone is used again" {
  layout = Layout.new(2)
  var index = PairIndex.new([0, 0], layout)
  for number in 1..100 {
    index.unlink(1, layout)
    index.cells.set_symbol(1, Symbol(number))
    index.link(1, layout)
    index.rerank()
  }

  expect index.ids.size == 1 and index.tallies.size == 2
}

test "joining and cutting a run follows its length, and not its width" {
  width = each(1, 3, 100)
  var runs = Runs.new(5 * width)
  for boundary in 0..5 * width {
    if boundary % width != 0 { runs.fuse(boundary) }
  }

  expect runs.join(1 * width, width) == 1  // aa a a a
  expect runs.join(2 * width, width) == 0  // aaa a a
  expect runs.join(4 * width, width) == 1  // aaa aa
  expect runs.join(3 * width, width) == 0  // aaaaa
  expect runs.cut(1 * width, width) == 0   // a aaaa
  expect runs.cut(2 * width, width) == 1   // a a aaa
}

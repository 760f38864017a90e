test "a barrier is found between two boundaries, however far off, but not at either one" {
  var layout = Layout.new(300_000)
  expect not layout.has_barrier_between(0, 300_000)

  at = each(1, 63, 64, 4096, 262_144, 299_999)
  for boundary in [0, at, 300_000] { layout.add_barrier(boundary) }
  expect layout.has_barrier_between(0, 300_000) and layout.has_barrier_between(at - 1, at + 1)
  expect not layout.has_barrier_between(0, at) and not layout.has_barrier_between(at, 300_000)

  layout.remove_barrier(at)
  expect not layout.has_barrier_between(0, 300_000)
}

import ./cells { wall }

const twins: u32 = 7

// Joins or cuts the runs at a seam, and returns the pairs that this gains or loses.
fn toggle(edit runs: Runs, edit cells: [u32], seam: Size, width: Size) -> Size {
  if cells[seam] == twins { runs.mark(seam) }
  cells[seam] = if cells[seam] == twins { wall } else { twins }
  runs.pairs_across(seam, width, twins, cells)
}

test "joining and cutting a run follows its length, and not its width" {
  width = each(1, 3, 100)
  var runs = Runs.new(5 * width), cells = List.filled(5 * width + 1, wall)

  expect toggle(edit runs, edit cells, 1 * width, width) == 1  // aa a a a
  expect toggle(edit runs, edit cells, 2 * width, width) == 0  // aaa a a
  expect toggle(edit runs, edit cells, 4 * width, width) == 1  // aaa aa
  expect toggle(edit runs, edit cells, 3 * width, width) == 0  // aaaaa
  expect toggle(edit runs, edit cells, 1 * width, width) == 0  // a aaaa
  expect toggle(edit runs, edit cells, 2 * width, width) == 1  // a a aaa
}

expect count_twins([], 1) == 0
expect count_twins([2, 4, 6, 10, 12, 20], 2) == 4

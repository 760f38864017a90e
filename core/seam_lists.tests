import ./symbols { max_input_size }

// The list's block is never read here, so it needn't take its 8 GB.
test "editing one spot of the longest run doesn't get its list pruned" {
  run_length = u32(max_input_size - each(0, 1, 1000))
  var lists = SeamLists.new([]), list = SeamList.of(0, run_length - 1)
  for _ in 0..2000 {
    lists.add(edit list, 1000)
    expect not list.is_bloated(run_length / 2)

    // Rebuilding the lists relies on this to leave room for the run's seams.
    expect list.length() >= run_length - 1
  }
}

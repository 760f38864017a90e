import ./symbols { max_input_size }

fn index_of(numbers: [u32], alphabet_size: Size) -> PairIndex {
  PairIndex.new(numbers, List.filled_by(alphabet_size, number => Symbol(number)), proof_only([]))
}

test "ids and lists don't pile up as a spot is edited again and again" {
  var index = index_of([0, 1, 0, 1, 0], 2)
  for number in 2..2000 {
    index.fuse(Piece { symbol: Symbol(number), start: 1, end: 3 }, 2, true)
    index.settle()
    index.split(Piece { symbol: 1, start: 1, end: 2 }, Piece { symbol: 0, start: 2, end: 3 })
    index.settle()
  }

  expect index.tallies.size == 4 and not is_wasteful(index.lists, 4, 6) and not index.ids.is_full()
  expect index.seams(Pair { left: 1, right: 0 }) == [2, 4]
}

test "the pairs are counted across the parts that the cores take" {
  var index = index_of(List.filled_by(300_001, at => u32(at % 3)), 3)
  expect index.ranked(9).map(top => Int(top.count)) == [100_000, 100_000, 100_000]
}

// `commonest` is right without a leader too, so only this shows that it's quick.
test "a settled index has a leader for as long as it has a pair" {
  var index = index_of(List.filled_by(3000, at => u32(at % 2000)), 2000)
  for seam in 1..3000 {
    expect index.ranking.first() is not none
    index.unlink(seam, 1)
    unsettled = index.commonest()
    index.settle()
    expect index.commonest() == unsettled
  }

  expect index.commonest() is none
}

test "the items' symbols may be as high as any" {
  index = PairIndex.new([0, 1, 0, 1], [0xffff_ffff, 7], proof_only([]))
  expect index.symbol(0, 1) == 0xffff_ffff and index.symbol(2, 3) == 0xffff_ffff
  expect index.seams(Pair { left: 0xffff_ffff, right: 7 }) == [1, 3]
}

// The list's block is never read here, so it needn't take its 8 GB.
test "editing one spot of the longest run doesn't get its list pruned" {
  run_length = u32(max_input_size - each(0, 1, 1000))
  var lists = SeamLists.new([]), list = SeamList.of(0, run_length - 1)
  for _ in 0..2000 {
    lists.add(edit list, 1000)
    expect not Tally {
      pair: Pair { left: 0, right: 0 },
      count: run_length / 2,
      seams: list,
    }.is_bloated()

    // Rebuilding the lists relies on this to leave room for the run's seams.
    expect list.length() >= run_length - 1
  }
}

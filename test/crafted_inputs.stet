// Times inputs that were made to defeat the index's hash and its samples. Each has to take about as
// long as an ordinary input of the same shape.
//
// To aim at them, it copies some numbers from core/hashing.stet, core/neighbors.stet,
// core/ranking.stet and core/rank_bags.stet, and has to change when those do.
import pairseq { Pair, Sequence }
import random
import ./timing { check_and_print_time, least_time }

// A crafted input may take this many times as long as an ordinary one.
const allowance = 8

fn compare(name: Str, ordinary: [Int], crafted: [Int]) {
  budget = least_time(0s, () => index_and_fuse(ordinary)) * allowance
  check_and_print_time(name, budget, () => index_and_fuse(crafted))
}

fn index_and_fuse(input: [Int]) -> Size {
  var sequence = Sequence<Int>.new(input) catch _ { panic("the input is short enough") }
  _ = sequence.fuse_all(Pair { left: 0, right: 1 }) catch _ { panic("there are symbols left") }
  sequence.size
}

const neighbor_count = 30_000

// Has the item 1 before each of many others, and those pairs get the ids from 1 up. The chosen ones
// have the item 0 before them, so they're the neighbors when 0 and 1 are fused.
fn with_neighbors(is_chosen: fn(Int) -> Bool) -> List<Int> {
  var input: List<Int> = [0], chosen = 0, id = 1
  while chosen < neighbor_count {
    if id > 1 and is_chosen(id) {
      input.push(0)
      chosen += 1
    }

    input.extend([1, id + 1])
    id += 1
  }

  input
}

// Whether core/neighbors.stet hashes an id to the first eighth of its table.
fn has_low_hash(id: Int) -> Bool {
  table_size = 2 << u64(neighbor_count).bit_width()
  Int((u64(id) *% 0x9e37_79b9_7f4a_7c15) >> 32) % table_size < table_size / 8
}

// Of this many pairs, core/ranking.stet starts by putting this many in one bag.
const pair_count = 400_000
const bag_size = 25_992

// Every pair occurs once, so those with 0 on the left rank highest. They get the first ids, and
// `heights` says how many of them each ranks above. The first has to be the highest.
fn with_top_pairs(heights: [Int]) -> List<Int> {
  items = List.filled_by(pair_count - 2 * (bag_size - 1) + 1, at => at)
  items + heights[1..].flat_map(height => [0, bag_size - height])
}

// Follows core/rank_bags.stet as it divides the bag, and puts the lowest ranks where it samples.
fn misleading_heights() -> List<Int> {
  var heights = List.filled(bag_size, bag_size), bag = List.filled_by(bag_size, id => id)
  var next_height = 1
  heights[bag_size - 1] = 0
  while bag.size > 64 {
    stride = bag.size / 7
    var rng = random.new(bag.size)
    sample = List.filled_by(7, number => bag[number * stride + rng.below(stride)])
    for id in sample[3..] {
      if heights[id] == bag_size { heights[id] = replace(edit next_height, next_height + 1) }
    }

    median = sample.map(id => heights[id]).sorted()[3]
    bag.retain(id => heights[id] >= median)
  }

  for id in reverse bag {
    if heights[id] == bag_size { heights[id] = replace(edit next_height, next_height + 1) }
  }

  heights
}

fn main() {
  compare("neighbors that collide", with_neighbors(id => id % 8 == 0), with_neighbors(has_low_hash))

  falling = List.filled_by(bag_size, id => bag_size - 1 - id)
  compare("ranks that mislead", with_top_pairs(falling), with_top_pairs(misleading_heights()))
}

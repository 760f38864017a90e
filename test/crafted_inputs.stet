// Times inputs that were made to defeat the index's hash and its samples. Each has to take about as
// long as an ordinary input of the same shape.
import pairseq { Pair, Sequence }
import ./timing { least_time }

// A crafted input may take this many times as long as an ordinary one.
const allowance = 8

fn compare(name: Str, ordinary: [Int], crafted: [Int]) {
  budget = least_time(0s, () => index_and_fuse(ordinary)) * allowance
  time = least_time(budget, () => index_and_fuse(crafted))
  Console.print("{name}: {time.ms()} ms, and may take {budget.ms()} ms")
  if time > budget { panic("a crafted input is too slow") }
}

fn index_and_fuse(input: [Int]) -> Size {
  var sequence = Sequence<Int>.new(input) catch _ { panic("the input is short enough") }
  _ = sequence.fuse_all(Pair { left: 0, right: 1 }) catch _ { panic("there are symbols left") }
  sequence.size
}

const neighbor_count = 30_000

// Has the item 1 before each of many others, and those pairs get the ids from 1 up. The chosen ones
// have the item 0 before them, so they're the neighbors when 0 and 1 are fused.
fn with_neighbors(is_chosen: fn(Int) -> Bool) -> List<Int> {
  var input: List<Int> = [0], chosen = 0, id = 1
  while chosen < neighbor_count {
    if id > 1 and is_chosen(id) {
      input.push(0)
      chosen += 1
    }

    input.extend([1, id + 1])
    id += 1
  }

  input
}

// Whether core/neighbors.stet hashes an id to the first eighth of its table.
fn has_low_hash(id: Int) -> Bool {
  table_size = 2 << u64(neighbor_count).bit_width()
  Int((u64(id) *% 0x9e37_79b9_7f4a_7c15) >> 32) % table_size < table_size / 8
}

fn main() {
  compare("neighbors that collide", with_neighbors(id => id % 8 == 0), with_neighbors(has_low_hash))
}

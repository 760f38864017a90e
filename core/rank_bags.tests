import random
import ./ranks { rank_of }
import ./symbols { Pair }

const id_count = 3000

fn rank_with(id: Int, count: Int) -> Rank {
  rank_of(Pair { left: 0, right: 0 }, u32(count), u32(id))
}

// Checks that the bags have just these ranks, and that the greatest are quick to read.
fn RankBags.expect_holds(self, ranks: [Rank?]) {
  sorted = ranks.filter_map(rank => rank).sorted().reversed()
  expect @size == sorted.size
  for limit in [1, 100, id_count] {
    var top = List<Rank>()
    @read_top(edit top, limit)
    expect top == sorted.first_items(limit)
  }

  @expect_balanced()
}

// A bag is only read if more ranks are wanted than there are above it.
fn RankBags.expect_balanced(self) {
  var above = 0
  for bag in reverse @bags {
    expect bag.size <= 4 * above + 200
    above += bag.size
  }

  expect @bags.size <= 2 * u64(@size).bit_width() + 8
}

// The ids are taken in order, and each gets a count that follows a pattern or loses its rank.
type Sweep = rising | falling | scattered | remove_most | pop_all
type Sweeps = List<Sweep> where it.size <= 4

test "the bags stay few, and small at the top, whichever ranks change" (sweeps: Sweeps, seed: u64) {
  set_time_limit(120s)
  var rng = random.new(seed), bags = RankBags.new(), ranks = List<Rank?>()
  ranks.grow_to(id_count, none)
  bags.push(0, [])

  for sweep in [Sweep.scattered] + sweeps {
    for id in 0..id_count {
      to: Rank? = match sweep {
        :rising => rank_with(id, id)
        :falling => rank_with(id, id_count - id)
        :scattered => rank_with(id, rng.below(id_count))
        :remove_most => if rng.below(100) == 0 { ranks[id] } else { none }
        :pop_all => {
          (_, popped) = bags.pop() else break
          for rank in popped { ranks[id_of(rank)] = none }
          bags.expect_balanced()
          continue
        }
      }

      match (replace(edit ranks[id], to), to) {
        (some(from), some(rank)) => bags.change(from, rank)
        (some(from), none) => bags.remove(from)
        (none, some(rank)) => bags.add(rank)
        (none, none) => {}
      }

      bags.expect_balanced()
    }

    bags.expect_holds(ranks)
    if sweep == :pop_all { bags.push(0, []) }
  }
}

import random
import ./ranks { PairCount, id_of, pair_count_of, rank_of }
import ./symbols { Pair, Symbol }

fn pair_for(id: Int) -> Pair { Pair { left: Symbol(id % 5), right: Symbol(id / 5) } }

// A ranking, and each id's count.
type Counts {
  ranking: Ranking = Ranking.new(),
  counts: List<u32>,
  wanted: Size = 1,
  // The number of ranks that the ranking has looked up while it settled.
  settling_reads: Int = 0,
}

fn rank_in(counts: [u32], id: Int) -> Rank { rank_of(pair_for(id), counts[id], u32(id)) }

fn Counts.set(edit self, id: Int, count: u32) {
  from = rank_in(@counts, id)
  @counts[id] = count
  @ranking.change(from, rank_in(@counts, id))
  @ranking.settle(@wanted, @counts.size, each => {
    @settling_reads += 1
    rank_in(@counts, each)
  })
}

fn Counts.expect_sorted(self) {
  sorted = List
    .filled_by(@counts.size, id => PairCount { pair: pair_for(id), count: @counts[id] })
    .filter(each => each.count > 0)
    .sorted_by(each => (-each.count, Int(each.pair.left), Int(each.pair.right)))

  expect @ranking.first().map(rank => pair_count_of(rank)) == sorted.first()
  for limit in [0, 3, 100, 300, 5000] {
    top = @ranking.top(limit, @counts.size, id => rank_in(@counts, id))
    expect top.map(rank => pair_count_of(rank)) == sorted.first_items(limit)
  }
}

type Id = Int where 0 <= it < 24
type Count = u32 where it <= 5
type Steps = List<(Id, Count)> where it.size <= 200

test "it agrees with sorting the counts" (steps: Steps) {
  var counts = Counts { counts: List.filled(24, 0) }
  for (id, count) in steps {
    counts.set(id, count)
    counts.expect_sorted()
  }
}

test "it agrees as thousands of pairs come and go" {
  var rng = random.new(1), counts = Counts { counts: List.filled(3000, 0), wanted: each(1, 16) }
  most = each(1, 3, 2000)
  for step in 0..6000 {
    counts.set(rng.below(3000), u32(rng.below(most + 1)))
    if step % 500 == 0 { counts.expect_sorted() }
  }

  while counts.ranking.first() is some(rank) {
    counts.set(id_of(rank), count_of(rank) / 16)
    if id_of(rank) % 400 == 0 { counts.expect_sorted() }
  }

  expect counts.counts.all(count => count == 0)
}

test "a misleading sample still gives the greatest ranks" {
  // Every third id is sampled, and those have either the highest counts or the lowest.
  sampled_count = each(u32(1), u32(9))
  counts = List.filled_by(3000, id => if id % 3 == 0 { sampled_count } else { u32(5) })
  (ranks, floor) = greatest_ranks(150, 3000, id => rank_in(counts, id))
  expect 150 <= ranks.size <= 450
  expect ranks.sorted()
    == List.filled_by(3000, id => rank_in(counts, id)).filter(rank => rank >= floor).sorted()
}

test "a pair that rises and falls again and again doesn't crowd the bags" {
  var counts = Counts { counts: List.filled_by(20_000, id => u32(1 + id % 500)) }
  counts.set(0, 9000)
  waiting = counts.ranking.waiting.size
  for step in 0..8000 { counts.set(1, u32(497 + step % 2)) }

  expect counts.ranking.waiting.size < waiting + 3000
  counts.expect_sorted()
}

// Checks that the work of finding the top ranks goes by how many are asked for.
fn Counts.expect_quick_top(self) {
  for limit in [2, 20, 300] {
    var reads = 0
    _ = @ranking.top(limit, @counts.size, id => {
      reads += 1
      rank_in(@counts, id)
    })

    expect reads <= 8 * limit + 400
  }
}

// Changes the count of a pair just below the top few, or of any pair, or lets every pair go.
type Habit = pass_over(u8) | change_any | clear
type Habits = List<Habit> where it.size <= 3

test "the top ranks take few reads, whichever counts have changed" (habits: Habits, seed: u64) {
  set_time_limit(120s)
  var rng = random.new(seed)
  most = 1 + rng.below(1 << rng.below(12))
  var counts = Counts { counts: List.filled_by(4000, _ => u32(rng.below(most + 1))) }
  counts.set(0, 1)

  for habit in habits {
    ids = List.filled_by(4000, id => id).sorted_by(id => -rank_in(counts.counts, id))
    for step, id in ids {
      match habit {
        :pass_over(passed) => if step >= passed { counts.set(id, counts.counts[id] / 4) }
        :change_any => counts.set(rng.below(4000), u32(rng.below(most + 1)))
        :clear => counts.set(step, 0)
      }

      if step % 250 == 249 { counts.expect_quick_top() }
    }

    counts.expect_sorted()
  }

  // Nor has the work just moved to the changes.
  expect counts.settling_reads <= 40 * 4000 * (habits.size + 1)
}

test "a fair part of the pairs is kept as they all come and then go from the top" {
  set_time_limit(120s)
  var rng = random.new(2), counts = Counts { counts: List.filled(12_000, 0) }
  for id in 0..12_000 { counts.set(id, u32(1 + rng.below(50))) }

  expect counts.ranking.size() <= 8000
  counts.expect_sorted()
  for left in reverse 0..12_000 {
    counts.set(id_of(counts.ranking.first() else panic("a pair is left")), 0)
    expect counts.ranking.size() >= min(left, 500)
    if left % 3000 == 0 { counts.expect_sorted() }
  }
}

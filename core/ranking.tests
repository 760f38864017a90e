import ./symbols { Symbol }

type Id = u32 where it < 24
type Count = u32 where 1 <= it <= 5
type Step = set(Id, Count) | remove(Id)
type Steps = List<Step> where it.size <= 200

fn pair_for(id: u32) -> Pair { Pair { left: Symbol(id % 5), right: Symbol(id / 5) } }

test "it agrees with sorting the counts" (steps: Steps) {
  var ranking = Ranking.new(), counts = Map<u32, u32>()
  for step in steps {
    match step {
      :set(id, count) => {
        ranking.set(id, pair_for(id), count)
        counts[id] = count
      }
      :remove(id) => {
        ranking.remove(id)
        counts.swap_remove(id)
      }
    }

    sorted = counts
      .map((id, count) => PairCount { pair: pair_for(id), count })
      .sorted_by(each => (-each.count, Int(each.pair.left), Int(each.pair.right)))

    expect ranking.first() == sorted.first()
    for limit in [0, 3, 100] { expect ranking.top(limit) == sorted.first_items(limit) }
  }
}

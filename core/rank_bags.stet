// Holds ranks in bags, each of which has a range of ranks in no order. A bag is only divided when
// it's crowded or its turn has come. Unlike a heap, this reads and writes memory in order.
import ./ranks { Rank }

// A bag is handed out once it's this small.
const small_bag = 80

// A bag is divided into at most this many, which has to be a power of two.
const max_parts = 8

// A bag is crowded once it has more than `room` ranks.
type Bag { ranks: List<Rank>, room: Size }

pub type RankBags {
  // Each bag's range starts at its floor, and ends at the next one. The greatest ranks are last.
  pub readonly floors: List<Rank> = [],
  bags: List<Bag> = [],
  pub readonly size: Size = 0,
}

pub fn RankBags.new() -> RankBags { RankBags {} }

pub fn RankBags.ranks_in(self, place: Size) -> [Rank] { @bags[place].ranks }

// Adds a bag whose range is above all the others.
pub fn RankBags.push(edit self, floor: Rank, take ranks: List<Rank>) {
  @size += ranks.size
  @floors.push(floor)
  @bags.push(bag_of(ranks))
}

// Removes the top bag, after making it small. Returns its floor and its ranks.
pub fn RankBags.pop(edit self) -> (Rank, List<Rank>)? {
  while (try @bags.last()).ranks.size > small_bag { @divide<max_parts>(@bags.size - 1) }

  bag = try @bags.pop()
  @size -= bag.ranks.size
  (try @floors.pop(), take bag.ranks)
}

// Adds a rank, which can't be below the lowest floor.
pub fn RankBags.add(edit self, rank: Rank) {
  place = place_of(rank, @floors)
  @bags[place].ranks.push(rank)
  @size += 1
  if @bags[place].ranks.size > @bags[place].room { @divide<2>(place) }
}

// Divides a bag at some of its own ranks. Any copies of those are dropped, so each part is smaller
// than the bag was, and copies of one rank can't pile up.
fn RankBags.divide<parts>(edit self, place: Size) {
  ranks = @bags[place].ranks.take()
  var sample = List.filled_by(3 * parts, number => ranks[number * ranks.size / (3 * parts)])
  sample.sort()

  var floors = [@floors[place]; parts]
  for number in 1..parts { floors[number] = sample[3 * number] }

  var groups = List.filled_by(parts, _ => List<Rank>())
  for edit group in groups { group.reserve(ranks.size / parts * 3 / 2) }
  for rank in ranks {
    var number = 0
    for floor in floors[1..] { number += Int(rank >= floor) }
    if number == 0 or rank != floors[number] { groups[number].push(rank) }
  }

  var new_floors = List<Rank>(), new_bags = List<Bag>()
  @size -= ranks.size
  for number, edit group in groups {
    if number + 1 < parts and floors[number] == floors[number + 1] { continue }

    if number > 0 { group.push(floors[number]) }
    @size += group.size
    new_floors.push(floors[number])
    new_bags.push(bag_of(group.take()))
  }

  @floors.replace_range(place, place + 1, new_floors)
  @bags.replace_range(place, place + 1, new_bags)
}

fn bag_of(take ranks: List<Rank>) -> Bag {
  room = 4 * ranks.size + 256
  Bag { ranks, room }
}

// Returns the place of the last floor that a rank reaches. It has no branch on the comparisons,
// which would be guesses.
fn place_of(rank: Rank, floors: [Rank]) -> Size {
  var place: Size = 0, span = floors.size
  while span > 1 {
    half = span / 2
    place += half * Int(rank >= floors[place + half])
    span -= half
  }

  place
}

import random

test "items are numbered as they first appear, in one part or in several" {
  var rng = random.new(1), seen = Map<Int, ()>()
  rarity = each(4, 10_000)
  input = List.filled_by(each(0, 1, 300_000), at => rng.below(1 + at / rarity))
  (items, numbers) = number_items(input)
  expect numbers == input.map(item => u32(seen.position_or_insert(item, ())))
  expect items.keys() == seen.keys()
}

// Numbers the distinct items of an input in the order that they first appear.
import parallel
import ./large_lists { bounds_for_cores }

// Returns the distinct items, and each item's position among those. The list has room for one more.
pub fn number_items<T: Key + Copy + Owned>(input: [T]) -> (Map<T, ()>, List<u32>) {
  var numbers = parallel.filled_by(input.size + 1, _ => u32(0))
  numbers.pop()

  // Each core numbers the items of its own part. With many distinct items, merging the parts would
  // cost more than that saves.
  bounds = if has_few_distinct(input) { bounds_for_cores(input.size) } else { [0, input.size] }
  var parts = parallel.map_parts(edit numbers, bounds, (place, edit part) => {
    var items = Map<T, ()>()
    for offset, item in input[bounds[place]..bounds[place + 1]] {
      part[offset] = u32(items.position_or_insert(item, ()))
    }

    items
  })

  // The first part's numbers are right already, and the others' are translated.
  var items = parts.remove(0)
  translations = parts.map(part => part.map((item, _) => u32(items.position_or_insert(item, ()))))
  parallel.parts(edit numbers, bounds[1..], (place, edit part) => {
    translation = translations[place]
    for edit number in part { number = translation[number] }
  })

  (items, numbers)
}

// This is a guess, from one item in a thousand.
fn has_few_distinct<T: Key + Copy + Owned>(input: [T]) -> Bool {
  sample = List.filled_by(min(input.size / 1000, 2000), number => input[number * 1000])
  Set.of(sample).size < sample.size / 8
}

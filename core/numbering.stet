// Numbers the distinct items of an input in the order that they first appear.
import parallel
import ./large_lists { bounds_for_cores }

// Returns the distinct items, and each item's position among those. The list has room for one more.
internal fn number_items<T: Key + Copy + Owned>(input: [T]) -> (Map<T, ()>, List<u32>) {
  claim are_numbers_of(result.1, input, result.0) and result.0.size <= input.size

  var numbers = parallel.filled_by(input.size + 1, _ => u32(0))
  numbers.pop()

  // Each core numbers the items of its own part. With many distinct items, merging the parts would
  // cost more than that saves.
  bounds = if has_few_distinct(input) { bounds_for_cores(input.size) } else { [0, input.size] }
  var parts = parallel.map_parts(edit numbers, bounds, (place, edit part) => {
    number_part(input[bounds[place]..bounds[place + 1]], edit part)
  })

  prove every place in 0..parts.size {
    every at in bounds[place]..bounds[place + 1] {
      is_number_of(numbers[at], input[at], parts[place])
    }
  }

  prove every place, part in parts { part.size <= bounds[place + 1] - bounds[place] }

  // The first part's numbers are right already, and the others' are translated.
  spec (own_numbers, own_items) = (numbers, parts)
  var items = parts.remove(0), translations = List<List<u32>>()
  for place, part in parts {
    invariant translations.size == place and keys_of(own_items[0]).is_prefix_of(keys_of(items))
    invariant items.size <= bounds[place + 1]
    invariant every i in 0..place { are_numbers_of(translations[i], keys_of(parts[i]), items) }

    translations.push(merge(part, edit items))
  }

  parallel.parts(edit numbers, bounds[1..], (place, edit part) => {
    invariant every at in bounds[place + 1]..input.size { numbers[at] == own_numbers[at] }

    translate(edit part, translations[place])
  })

  (items, numbers)
}

// Numbers a part of the input by itself, and returns its distinct items.
fn number_part<T: Key + Copy + Owned>(input: [T], edit numbers: [u32]) -> Map<T, ()> {
  require numbers.size == input.size
  claim are_numbers_of(numbers, input, result) and result.size <= input.size

  var items = Map<T, ()>()
  for at, item in input { numbers[at] = u32(items.position_or_insert(item, ())) }

  items
}

// Adds a part's distinct items to the rest, and returns their positions there.
fn merge<T: Key + Copy + Owned>(part: Map<T, ()>, edit items: Map<T, ()>) -> List<u32> {
  claim keys_of(old items).is_prefix_of(keys_of(items)) and items.size <= old items.size + part.size
  claim are_numbers_of(result, keys_of(part), items)

  var numbers = List<u32>()
  for at in 0..part.size {
    numbers.push(u32(items.position_or_insert(part.key_at(at), ())))
  }

  numbers
}

fn translate(edit numbers: [u32], translation: [u32]) {
  claim every at, number in old numbers { translation.get(number) == numbers[at] }

  for edit number in numbers { number = translation[number] }
}

// This is a guess, from one item in a thousand.
fn has_few_distinct<T: Key + Copy + Owned>(input: [T]) -> Bool {
  sample = List.filled_by(min(input.size / 1000, 2000), number => input[number * 1000])
  Set.of(sample).size < sample.size / 8
}

// Whether each number is the position of its item among the distinct ones.
internal spec fn are_numbers_of<T: Key + Copy + Owned>(
  numbers: [u32],
  input: [T],
  items: Map<T, ()>,
) -> Bool {
  numbers.size == input.size
    and every at, number in numbers { is_number_of(number, input[at], items) }
}

spec fn is_number_of<T: Key + Copy + Owned>(number: u32, item: T, items: Map<T, ()>) -> Bool {
  number < items.size and keys_of(items)[number] == item
}

internal spec fn keys_of<T: Key + Copy + Owned>(items: Map<T, ()>) -> [T] {
  items.entry_list().map(entry => entry.key)
}

// Helps with the lists that are as long as the input.

// Returns a list of `size` copies of a value, with room for `spare` more.
//
// `List.filled` leaves a list of zeros on small pages, where reading at random is much slower than
// on the huge pages that reserved memory gets.
internal fn filled<T: Copy>(size: Size, value: T, spare: Size = 0) -> List<T> {
  claim result.size == size and every item in result { identical(item, value) }

  var list = List<T>()
  list.reserve_exact(size + spare)
  list.grow_by(size, value)
  list
}

// Returns where to divide a list, so that each part is worth a core of its own. There are few
// parts, since each one's results have to be merged with the rest.
internal fn bounds_for_cores(size: Size) -> List<Int> {
  claim result.size >= 2 and result[0] == 0 and result[result.size - 1] == size
  claim every j in 0..result.size {
    every i in 0..=j { 0 <= result[i] <= result[j] <= size }
  }

  parts = (size / 65_536).clamp(1, 4)
  List.filled_by(parts + 1, number => size * number / parts)
}

// Returns a list of `size` copies of a value, with room for `spare` more.
//
// `List.filled` leaves a list of zeros on small pages, where reading at random is much slower than
// on the huge pages that reserved memory gets.
pub fn filled<T: Copy>(size: Size, value: T, spare: Size = 0) -> List<T> {
  var list = List<T>()
  list.reserve_exact(size + spare)
  list.grow_by(size, value)
  list
}

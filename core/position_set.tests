// These are at the edges of words on each of a set's four levels.
const landmarks: List<Size> = [0, 1, 62, 63, 64, 65, 127, 128, 4095, 4096, 4097, 262_143, 262_144]

fn empty_set(last: Size) -> PositionSet {
  var set = PositionSet.full(last)
  for position in 0..=last { set.remove(position) }

  set
}

test "a set that starts empty is like one that was emptied" {
  last = each(landmarks)
  expect PositionSet.empty(last) == empty_set(last)
}

const largest_empty_set = empty_set(262_144)

type Landmark = Int where 0 <= it < 13
type Step = add(Landmark) | remove(Landmark)

test "it agrees with a list that's searched from the start" (steps: List<Step>) {
  var set = largest_empty_set, members = List<Size>()
  for step in steps {
    match step {
      :add(landmark) => {
        set.add(landmarks[landmark])
        members.push(landmarks[landmark])
      }
      :remove(landmark) => {
        set.remove(landmarks[landmark])
        members.retain(member => member != landmarks[landmark])
      }
    }

    for position in landmarks {
      expect set.has(position) == members.has(position)
      expect set.after(position) == members.filter(member => member > position).min()
      expect set.before(position) == members.filter(member => member < position).max()
    }
  }
}

test "the last position fits, whatever the size" {
  last = each(landmarks)
  var set = empty_set(last)
  set.add(last)
  expect set.has(last) and set.after(last) is none and set.before(last) is none
  if last > 0 { expect set.after(0) == last }
}

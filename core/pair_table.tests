import ./symbols { Symbol }

fn pair_for(number: Int) -> Pair { Pair { left: Symbol(number % 7), right: Symbol(number / 7) } }

test "each pair is found, whether it's queued, in a bucket or in the overflow" {
  size = each(0, 1, 16, 17, 300)
  var table = PairTable.new(each(0, 100, 1000))
  for number in 0..size { table.add(pair_for(number), u32(number)) }
  for number in 0..size + 20 {
    found = table.find(pair_for(number), id => Int(id) == number)
    expect found == if number < size { u32(number) } else { none }
  }
}

test "a pair that's added again and again is found by its latest id" {
  var table = PairTable.new(100)
  for latest in 0..200 {
    table.add(pair_for(5), u32(latest))
    expect table.find(pair_for(5), id => Int(id) == latest) == u32(latest)
    expect table.find(pair_for(5), _ => false) is none
  }

  expect table.is_full() and table.overflow.size == 1
}

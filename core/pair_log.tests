test "a pair is found under its newer symbol, though other symbols were skipped" {
  var log = PairLog.new(), pairs = List<Pair>()
  for symbol in [Symbol(400), Symbol(401), Symbol(405)] {
    for other in 0..300 {
      for pair in [
        Pair { left: Symbol(other), right: symbol },
        Pair { left: symbol, right: Symbol(other) },
      ] {
        log.add(pair, u32(pairs.size))
        pairs.push(pair)
      }
    }

    log.finish(symbol)
  }

  for id, pair in pairs {
    expect log.find(pair, each => pairs[each] == pair) == u32(id)
  }

  expect log.find(Pair { left: 0, right: Symbol(each(399, 403, 406)) }, _ => true) is none
}

// What several of the scripts need, apart from timing.
import pairseq { Pair, PairCount, Sequence }

// Returns the script's argument, or `usual` if it was given none.
pub fn number_argument(usual: Size) -> Size {
  [argument] = Env.args() else return usual
  Size(argument.to_int() else panic("the argument should be a number"))
}

// Counts and ranks a sequence's pairs without using its index.
pub fn recount<T: Key + Copy + Owned>(sequence: Sequence<T>) -> List<PairCount> {
  pieces = sequence.pieces()
  if pieces.size != sequence.size { panic("the size is wrong") }

  var counts = Map<Pair, Int>(), counted: Pair? = none
  for at in 1..pieces.size {
    pair = Pair { left: pieces[at - 1].symbol, right: pieces[at].symbol }
    counted = if counted == pair or sequence.has_barrier(pieces[at].start) { none } else { pair }
    if counted is not none { counts.increment(pair) }
  }

  counts
    .map((pair, count) => PairCount { pair, count })
    .sorted_by(each => (-each.count, Int(each.pair.left), Int(each.pair.right)))
}

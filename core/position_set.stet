// A set of positions that finds the nearest member on either side of any position. It's a bit set
// with a summary, 64 times smaller, of which words have members. The summary has a summary in turn,
// so a search crosses a gap of any length in a few steps.

import ./word_bits {
  bits_above, bits_below, highest_bit, is_set, lowest_bit, with_bit, without_bit,
}

pub type PositionSet {
  words: List<u64>,
  // The indexes of the words that aren't zero. A set of one word has no summary.
  summary: Box<PositionSet>?,
}
  claim if @summary is some(summary) { summarizes(summary, @words) } else { @words.size == 1 }

// Returns the set of all the positions from 0 to `last`.
// allow(deep-input): each level is 64 times smaller, so there are at most ten.
internal fn PositionSet.full(last: Size) -> PositionSet {
  claim last < result.capacity()
  claim every n: Int { result.holds(n) == (0 <= n <= last) }
  claim terminates

  var words = List.filled(last / 64 + 1, u64.max_value())
  words[last / 64] = with_bit(bits_below(u64.max_value(), last % 64), last % 64)
  PositionSet { words, summary: if last < 64 { none } else { Box.of(PositionSet.full(last / 64)) } }
}

// Returns an empty set that has room for the positions from 0 to `last`.
// allow(deep-input): each level is 64 times smaller, so there are at most ten.
internal fn PositionSet.empty(last: Size) -> PositionSet {
  claim last < result.capacity()
  claim every n: Int { not result.holds(n) }
  claim terminates

  words = List.filled(last / 64 + 1, u64(0))
  PositionSet {
    words,
    summary: if last < 64 { none } else { Box.of(PositionSet.empty(last / 64)) },
  }
}

internal fn PositionSet.has(self, position: Size) -> Bool {
  claim result == @holds(position)

  is_set(@words[position / 64], position % 64)
}

internal fn PositionSet.prefetch(self, position: Size) { @words.prefetch(position / 64) }

internal fn PositionSet.add(edit self, position: Size) {
  claim @capacity() == (old self).capacity()
  claim every n: Int { @holds(n) == (n == position or (old self).holds(n)) }

  index = position / 64
  if @words[index] == 0 and edit @summary is some(summary) { summary.add(index) }
  @words[index] = with_bit(@words[index], position % 64)
}

internal fn PositionSet.remove(edit self, position: Size) {
  claim @capacity() == (old self).capacity()
  claim every n: Int { @holds(n) == (n != position and (old self).holds(n)) }

  index = position / 64
  @words[index] = without_bit(@words[index], position % 64)
  if @words[index] == 0 and edit @summary is some(summary) { summary.remove(index) }
}

// Returns the least member that's greater than `position`.
internal fn PositionSet.after(self, position: Size) -> Size? {
  claim if result is some(found) { found > position and @holds(found) }
  claim every n: Int {
    if n > position and @holds(n) { result is some(found) and found <= n }
  }

  index = position / 64
  above = bits_above(@words[index], position % 64)
  if above != 0 { return index * 64 + lowest_bit(above) }

  summary = try @summary
  next = try summary.after(index)
  next * 64 + lowest_bit(@words[next])
}

// Returns the greatest member that's less than `position`.
internal fn PositionSet.before(self, position: Size) -> Size? {
  claim if result is some(found) { found < position and @holds(found) }
  claim every n: Int {
    if n < position and @holds(n) { result is some(found) and found >= n }
  }

  index = position / 64
  below = bits_below(@words[index], position % 64)
  if below != 0 { return index * 64 + highest_bit(below) }

  summary = try @summary
  previous = try summary.before(index)
  previous * 64 + highest_bit(@words[previous])
}

// The claims above are written in terms of these definitions.

internal spec fn PositionSet.capacity(self) -> Int { @words.size * 64 }

internal spec fn PositionSet.holds(self, position: Int) -> Bool {
  0 <= position < @capacity() and has_bit(@words[position / 64], position % 64)
}

spec fn summarizes(summary: PositionSet, words: [u64]) -> Bool {
  words.size <= summary.capacity() and every index: Int {
    summary.holds(index) == (0 <= index < words.size and words[index] != 0)
  }
}

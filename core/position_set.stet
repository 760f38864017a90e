// A set of positions that finds the nearest member on either side of any position. It's a bit set
// with a summary, 64 times smaller, of which words have members. The summary has a summary in turn,
// so a search crosses a gap of any length in a few steps.

pub type PositionSet {
  words: List<u64>,
  // The indexes of the words that aren't zero. A set of one word has no summary.
  summary: Box<PositionSet>?,
}

// Returns an empty set with room for the positions from 0 to `last`.
pub fn PositionSet.new(last: Size) -> PositionSet {
  claim terminates

  PositionSet {
    words: List.filled(last / 64 + 1, u64(0)),
    summary: if last < 64 { none } else { Box.of(PositionSet.new(last / 64)) },
  }
}

// Returns the set of all the positions from 0 to `last`.
pub fn PositionSet.full(last: Size) -> PositionSet {
  var set = PositionSet.new(last)
  for position in 0..last + 1 { set.add(position) }
  set
}

pub fn PositionSet.has(self, position: Size) -> Bool {
  (@words[position / 64] & bit(position)) != 0
}

pub fn PositionSet.add(edit self, position: Size) {
  index = position / 64
  if @words[index] == 0 and edit @summary is some(summary) { summary.add(index) }
  @words[index] |= bit(position)
}

pub fn PositionSet.remove(edit self, position: Size) {
  index = position / 64
  @words[index] &= ~bit(position)
  if @words[index] == 0 and edit @summary is some(summary) { summary.remove(index) }
}

// Returns the least member that's greater than `position`.
pub fn PositionSet.after(self, position: Size) -> Size? {
  index = position / 64
  above = @words[index] & (~u64(1) <<% (position % 64))
  if above != 0 { return index * 64 + above.trailing_zeros() }

  summary = try @summary
  next = try summary.after(index)
  next * 64 + @words[next].trailing_zeros()
}

// Returns the greatest member that's less than `position`.
pub fn PositionSet.before(self, position: Size) -> Size? {
  index = position / 64
  below = @words[index] & (bit(position) - 1)
  if below != 0 { return index * 64 + 63 - below.leading_zeros() }

  summary = try @summary
  previous = try summary.before(index)
  previous * 64 + 63 - @words[previous].leading_zeros()
}

fn bit(position: Size) -> u64 { u64(1) << (position % 64) }

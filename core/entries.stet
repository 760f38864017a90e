// What's kept for each symbol, so that it can be measured, split and expanded.
part of grammar

// A symbol covers `width` items, and has a pair if that's more than one. If its items' numbers fit
// in `spelling`, they're packed there from the low bits up, so that expanding it doesn't have to
// visit its parts.
type Entry { spelling: i128, pair: Pair, width: u32, left_width: u32 }

const spelling_bits = 127

// A symbol has a spelling if it covers at most `max_width` items, and each of those takes `bits`.
type Packing { bits: Int where 1 <= it <= 32, max_width: Int where it >= 1 }

fn Packing.of(item_count: Size) -> Packing {
  claim item_count <= 1 << result.bits

  bits = u32(max(item_count - 1, 1)).bit_width()
  Packing { bits, max_width: spelling_bits / bits }
}

inline fn Entry.of_item(number: Size) -> Entry {
  Entry { spelling: number, pair: Pair { left: 0, right: 0 }, width: 1, left_width: 0 }
}

inline fn Entry.of_pair(pair: Pair, left: Entry, right: Entry, packing: Packing) -> Entry {
  width = left.width + right.width
  spelling: i128 = if width <= packing.max_width {
    left.spelling + (right.spelling << (Int(left.width) * packing.bits))
  } else {
    0
  }

  Entry { spelling, pair, width, left_width: left.width }
}

inline fn Entry.parts(self) -> Pair? {
  if @width > 1 { @pair } else { none }
}

spec fn Entry.describes(self, symbol: Int, words: [List<Int>], packing: Packing) -> Bool {
  word = words.get(symbol) else return false
  @width == word.size
    and (@width > packing.max_width or @spelling == packed(word, packing.bits))
    and (@width == 1
      or (@pair.newer() < symbol
        and word == words[Int(@pair.left)] + words[Int(@pair.right)]
        and @left_width == words[Int(@pair.left)].size))
}

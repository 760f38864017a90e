// Decodes symbols that a caller gives, for both a vocabulary and a sequence.
part of grammar

// Why some symbols weren't decoded. `unknown_symbol` has that symbol's place in the list, from 0.
pub type DecodeRefusal = unknown_symbol(Size) | too_long

DecodeRefusal is Shown {
  fn text(self) -> Text {
    match self {
      :unknown_symbol(place) => "the symbol at place {place} isn't in the vocabulary"
      :too_long =>
        "the symbols stand for more items than the limit or max_input_size, whichever is lower"
    }
  }
}

// Returns the items that some symbols stand for, in order. It measures them before it builds any.
internal fn Grammar.decode(self, symbols: [Symbol], limit: Int) -> List<T> fails DecodeRefusal {
  proved require limit >= 0
  spec items = symbols.flat_map(symbol => @items_of(symbol))
  claim if symbols.find_where(symbol => Int(symbol) >= @size()) is some(first) {
    fails :unknown_symbol(place) and place == first
  } else if items.size > limit or items.size > promised_items() {
    fails :too_long
  } else {
    succeeds and result == items
  }

  if symbols.find_where(symbol => Int(symbol) >= @size()) is some(place) {
    fail :unknown_symbol(place)
  }

  most_items = min(limit, max_input_size)
  var width: Size = 0
  for at, symbol in symbols {
    invariant width == symbols[..at].flat_map(each => @items_of(each)).size <= most_items

    width += @width(symbol)
    if width > most_items { fail :too_long }
  }

  @expand_all(symbols, width)
}

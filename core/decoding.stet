// Decodes symbols that a caller gives, for both a vocabulary and a sequence.
part of grammar

// Why some symbols weren't decoded. `unknown_symbol` has that symbol's place in the list, from 0.
pub type DecodeRefusal = unknown_symbol(Size) | too_long

DecodeRefusal is Shown {
  fn text(self) -> Text {
    match self {
      :unknown_symbol(place) => "the symbol at place {place} isn't in the vocabulary"
      :too_long => "the symbols stand for more than max_input_size items"
    }
  }
}

// Returns the items that some symbols stand for, in order.
internal fn Grammar.decode(self, symbols: [Symbol]) -> List<T> fails DecodeRefusal {
  spec items = symbols.flat_map(symbol => @items_of(symbol))
  claim if symbols.find_where(symbol => Int(symbol) >= @size()) is some(first) {
    fails :unknown_symbol(place) and place == first
  } else if items.size >= 1 << 31 {
    fails :too_long
  } else {
    succeeds and result == items
  }

  if symbols.find_where(symbol => Int(symbol) >= @size()) is some(place) {
    fail :unknown_symbol(place)
  }

  var width: Size = 0
  for at, symbol in symbols {
    invariant width == symbols[..at].flat_map(each => @items_of(each)).size <= max_input_size

    width += @width(symbol)
    if width > max_input_size { fail :too_long }
  }

  @expand_all(symbols, width)
}

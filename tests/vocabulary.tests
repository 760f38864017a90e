// Builds vocabularies, and uses them as a tokenizer and a compressor's reader would.
import pairseq {
  BadEntry, DecodeRefusal, Meaning, Pair, PairCount, Sequence, Symbol, Vocabulary, max_input_size,
}
import ./helpers { abc_vocabulary, fused, items, letters, started, symbols_of, train, trained_abc }

// Returns a, (0, 0), (1, 1) and so on, so that symbol n stands for 2^n items.
fn doublings(last: Size) -> List<Meaning<u8>> {
  items("a") + List.filled_by(last, n => fused(n, n))
}

test "a vocabulary has the meanings that it's built from, with items and pairs mixed" {
  meanings = items("ab") + [fused(0, 1)] + items("c") + [fused(2, 3)]
  vocabulary = Vocabulary<u8>.new(meanings)
  expect vocabulary.size() == 5 and vocabulary.meanings() == meanings
  expect vocabulary.symbol_of('c') == Symbol(3) and vocabulary.symbol_of('x') is none
  expect vocabulary.meaning(3) == :item('c') and vocabulary.meaning(4) == fused(2, 3)
}

test "a vocabulary may be empty" {
  vocabulary = Vocabulary<u8>.new([])
  expect vocabulary.size() == 0 and vocabulary.meanings().is_empty()
  expect vocabulary.symbol_of('a') is none
}

test "an entry can't name a symbol that isn't earlier" {
  entry = each(fused(0, 1), fused(1, 0), fused(0, 0xffff_ffff))
  expect Vocabulary<u8>.new(items("a") + [entry]) fails BadEntry { number: 1, reason: :not_earlier }
  expect Vocabulary<u8>.new([entry]) fails BadEntry { number: 0, reason: :not_earlier }
}

test "an entry can't repeat an earlier one" {
  expect Vocabulary<u8>.new(items("aa")) fails BadEntry { number: 1, reason: :repeat }
  twice = items("ab") + [fused(0, 1), fused(0, 1)]
  expect Vocabulary<u8>.new(twice) fails BadEntry { number: 3, reason: :repeat }
}

test "an entry may stand for as many items as the longest input, and no more" {
  expect Vocabulary<u8>.new(doublings(31)) fails BadEntry { number: 31, reason: :too_long }

  // Symbol 60 stands for 2^30 + 2^29 + ... + 1 items.
  longest = doublings(30) + List.filled_by(30, n => fused(30 + n, 29 - n))
  expect Vocabulary<u8>.new(longest).size() == 61
  expect Vocabulary<u8>.new(longest + [fused(0, 60)]) fails BadEntry {
    number: 61,
    reason: :too_long,
  }
}

test "a bad entry explains itself" {
  bad = BadEntry { number: 3, reason: :repeat }
  expect "{bad}" == "entry 3 is refused, since it repeats an earlier entry"
}

fn first_bad_entry(meanings: [Meaning<u8>]) -> BadEntry? {
  var widths = List<Int>()
  for number, meaning in meanings {
    if meanings[..number].has(meaning) { return BadEntry { number, reason: :repeat } }

    var width = 1
    if meaning is :fused(pair) {
      left = widths.get(Int(pair.left)) else return BadEntry { number, reason: :not_earlier }
      right = widths.get(Int(pair.right)) else return BadEntry { number, reason: :not_earlier }
      width = left + right
    }

    if width > max_input_size { return BadEntry { number, reason: :too_long } }
    widths.push(width)
  }

  none
}

type NearSymbol = Int where 24 <= it <= 34

test "any list is refused at its first bad entry, or else kept" (
  more: List<(u8?, NearSymbol, NearSymbol)>,
) {
  meanings = doublings(29) + more.map(((item, left, right)) => {
    if item is some(letter) { Meaning.item(letter) } else { fused(left, right) }
  })

  vocabulary = Vocabulary<u8>.new(meanings) catch bad {
    expect first_bad_entry(meanings) == bad
    return
  }

  expect first_bad_entry(meanings) is none and vocabulary.meanings() == meanings
}

test "a sequence's vocabulary has the symbols that are out of use too, and ignores later edits" {
  var sequence = trained_abc()
  sequence.split_all(4)
  vocabulary = sequence.vocabulary()
  sequence.fuse_at(2)
  expect vocabulary.meanings() == items("abc") + [fused(0, 1), fused(3, 2)]
  expect sequence.vocabulary().meanings() == vocabulary.meanings() + [fused(2, 3)]
}

test "a vocabulary decodes symbols without their sequence" {
  expect abc_vocabulary().decode([2, 4, 3]) == "cabcab".bytes
  expect abc_vocabulary().decode([]).is_empty()
  expect Vocabulary<u8>.new(doublings(30)).decode([9, 0, 8]) == List.filled(769, u8('a'))
}

test "decoding refuses the first symbol that the vocabulary lacks" {
  expect abc_vocabulary().decode([3, each(5, 7, 0xffff_ffff), 9]) fails :unknown_symbol(1)
  expect "{DecodeRefusal.unknown_symbol(1)}" == "the symbol at place 1 isn't in the vocabulary"
}

test "decoding refuses a result that's too long, unless a symbol is unknown" {
  vocabulary = Vocabulary<u8>.new(doublings(30))
  expect vocabulary.decode([30, 30]) fails :too_long
  expect vocabulary.decode([30, 30, 31]) fails :unknown_symbol(2)
}

test "a deeply nested symbol is loaded and decoded without overflowing the stack" {
  vocabulary = Vocabulary<u8>.new(items("a") + List.filled_by(200_000, n => fused(n, 0)))
  expect vocabulary.decode([200_000]) == List.filled(200_001, u8('a'))
}

test "a sequence starts with its vocabulary's symbols, and with nothing fused" {
  sequence = started(abc_vocabulary(), "cabcab")
  expect symbols_of(sequence) == [2, 0, 1, 2, 0, 1]
  expect sequence.vocabulary().meanings() == abc_vocabulary().meanings()
  expect sequence.expand(4) == "abc".bytes
  expect started(abc_vocabulary(), "").symbol_of('c') == Symbol(2)
}

test "new items take the next numbers, and new fusions follow those" {
  vocabulary = abc_vocabulary()
  var sequence = started(vocabulary, "xabyab"), other = started(vocabulary, "yx")
  expect symbols_of(sequence) == [5, 0, 1, 6, 0, 1] and sequence.symbol_of('c') == Symbol(2)
  expect sequence.fuse_all(Pair { left: 0, right: 1 }) == Symbol(3)
  expect sequence.fuse_at(0).symbol == 7 and sequence.expand(7) == "xab".bytes
  expect vocabulary.size() == 5 and symbols_of(other) == [5, 6]
  expect other.fuse_at(0).symbol == 7 and other.expand(7) == "yx".bytes
}

test "a tie goes by the vocabulary's numbers, and not by the input's order" {
  expect started(abc_vocabulary(), "xcba").commonest()?.pair == Pair { left: 1, right: 0 }
}

test "a symbol expands however many new items come with it" {
  vocabulary = Vocabulary<u8>.new(items("abc") + [fused(0, 1), fused(3, 2)])
  text = "abc" + "defghijk"[..each(1..=8)]
  var sequence = started(vocabulary, text)
  while sequence.size > 1 { sequence.fuse_at(0) }
  expect sequence.expand(4) == "abc".bytes
    and sequence.expand(symbols_of(sequence)[0]) == text.bytes
}

fn ends_of<T: Key + Copy + Owned>(sequence: Sequence<T>) -> List<Size> {
  sequence.pieces().map(piece => piece.end)
}

test "applying the rules encodes new text, and a second time does nothing" {
  var sequence = started(abc_vocabulary(), "cabcab")
  expect sequence.apply_rules() == 3
  expect symbols_of(sequence) == [2, 4, 3] and ends_of(sequence) == [1, 4, 6]
  expect sequence.apply_rules() == 0
}

test "no rule crosses a barrier until it's removed" {
  var sequence = started(abc_vocabulary(), "cabcab")
  sequence.add_barrier(3)
  expect sequence.apply_rules() == 2 and symbols_of(sequence) == [2, 3, 2, 3]
  sequence.remove_barrier(3)
  expect sequence.apply_rules() == 1 and symbols_of(sequence) == [2, 4, 3]
}

test "training goes on after the rules, and its vocabulary is saved and loaded" {
  vocabulary = abc_vocabulary()
  var sequence = started(vocabulary, "xabyab")
  sequence.apply_rules()
  expect symbols_of(sequence) == [5, 3, 6, 3]
  expect sequence.commonest() == PairCount { pair: Pair { left: 3, right: 6 }, count: 1 }
  expect sequence.fuse_at(0).symbol == 7

  saved = sequence.vocabulary().meanings()
  expect saved == items("abc") + [fused(0, 1), fused(3, 2)] + items("xy") + [fused(5, 3)]
  expect Vocabulary<u8>.new(saved).decode([7, 6, 3]) == "xabyab".bytes
  expect vocabulary.size() == 5
  expect vocabulary.decode([3, 7]) fails :unknown_symbol(1)
}

test "a sequence decodes its own new items and fusions, which its first vocabulary lacks" {
  vocabulary = abc_vocabulary()
  var sequence = started(vocabulary, "xabyab")
  sequence.apply_rules()
  expect sequence.decode([5, 3, 6, 3]) == "xabyab".bytes
  expect sequence.decode([4, 5]) == "abcx".bytes
  expect sequence.decode([3, 7]) fails :unknown_symbol(1)

  expect sequence.fuse_at(0).symbol == 7
  expect sequence.decode([3, 7]) == "abxab".bytes
  expect sequence.decode([3, 8, 9]) fails :unknown_symbol(1)
  expect vocabulary.decode([5]) fails :unknown_symbol(0)
}

test "a vocabulary and a sequence decode up to a limit, and refuse an unknown symbol first" {
  vocabulary = abc_vocabulary()
  expect vocabulary.decode([2, 4, 3], limit: 6) == "cabcab".bytes
  expect vocabulary.decode([2, 4, 3], limit: 5) fails :too_long
  expect vocabulary.decode([], limit: 0).is_empty()
  expect vocabulary.decode([0], limit: 0) fails :too_long
  expect vocabulary.decode([4, 4, 9], limit: 1) fails :unknown_symbol(2)

  sequence = started(vocabulary, "ab")
  expect sequence.decode([2, 4, 3], limit: 6) == "cabcab".bytes
  expect sequence.decode([2, 4, 3], limit: 5) fails :too_long
  expect sequence.decode([], limit: 0).is_empty()
  expect sequence.decode([0], limit: 0) fails :too_long
  expect sequence.decode([4, 4, 9], limit: 1) fails :unknown_symbol(2)
}

test "a limit keeps a tiny vocabulary from using all the memory" {
  text = "x".repeat(34)
  pairs = List.filled_by(30, n => Pair { left: Symbol(n), right: Symbol(n) })
  vocabulary = Vocabulary<Text>.new([Meaning.item(text)] + pairs.map(pair => Meaning.fused(pair)))
  expect vocabulary.decode([19], limit: 1_000_000) == List.filled(524_288, text)
  expect vocabulary.decode([19, 19], limit: 1_000_000) fails :too_long
  expect vocabulary.decode([30], limit: 1_000_000) fails :too_long
}

test "no limit allows more items than the longest input" {
  vocabulary = Vocabulary<u8>.new(doublings(30))
  limit = each(1 << 31, 1 << 40, Int.max_value())
  expect vocabulary.decode([30, 30], limit) fails :too_long
  expect started(vocabulary, "b").decode([30, 30], limit) fails :too_long
  expect vocabulary.decode([1], limit) == "aa".bytes
}

test "a result that's too long is explained in words that are true of either limit" {
  expect "{DecodeRefusal.too_long}"
    == "the symbols stand for more items than the limit or max_input_size, whichever is lower"
}

// Returns a symbol's items, or none if it isn't in the list.
fn spelled_out(meanings: [Meaning<u8>], symbol: Symbol) -> List<u8>? {
  match try meanings.get(Int(symbol)) {
    :item(item) => [item]
    :fused(pair) => (try spelled_out(meanings, pair.left)) + (try spelled_out(meanings, pair.right))
  }
}

// The sequence has from 12 to 16 symbols, so the highest few of these are unknown.
type LowSymbol = Int where 0 <= it <= 16
type FewSymbols = List<LowSymbol> where it.size <= 8
type FusionCount = Int where 0 <= it <= 4

test "any symbols are decoded if they fit the limit, and refused if they don't" (
  numbers: FewSymbols,
  fusions: FusionCount,
) {
  var sequence = started(Vocabulary<u8>.new(doublings(8)), "xayaz")
  for _ in 0..fusions { sequence.fuse_at(0) }
  vocabulary = sequence.vocabulary()
  symbols = numbers.map(number => Symbol(number))
  spellings = symbols.map(symbol => spelled_out(vocabulary.meanings(), symbol))
  all = spellings.flat_map(spelling => spelling else [])
  for limit in [0, max(all.size - 1, 0), all.size, all.size + 1, Int.max_value()] {
    if spellings.find_where(spelling => spelling is none) is some(place) {
      expect vocabulary.decode(symbols, limit) fails :unknown_symbol(place)
      expect sequence.decode(symbols, limit) fails :unknown_symbol(place)
    } else if all.size > limit {
      expect vocabulary.decode(symbols, limit) fails :too_long
      expect sequence.decode(symbols, limit) fails :too_long
    } else {
      expect vocabulary.decode(symbols, limit) == all and sequence.decode(symbols, limit) == all
    }
  }
}

fn bc_before_ab() -> Vocabulary<u8> {
  Vocabulary<u8>.new(items("abc") + [fused(1, 2), fused(0, 1)])
}

test "the rules go by their numbers, and not by how common their pairs are" {
  var sequence = started(bc_before_ab(), "ababc")
  sequence.apply_rules()
  expect symbols_of(sequence) == [4, 0, 3]
}

test "applying the rules splits nothing" {
  var sequence = started(bc_before_ab(), "abc")
  expect sequence.fuse_at(0).symbol == 4 and sequence.alphabet_size() == 5
  expect sequence.apply_rules() == 0
  sequence.split_at(0)
  expect sequence.apply_rules() == 1 and symbols_of(sequence) == [0, 3]
}

test "the rules fuse a run from the left" {
  var sequence = started(Vocabulary<u8>.new(doublings(2) + [fused(1, 0)]), "aaaaaaa")
  expect sequence.apply_rules() == 5
  expect symbols_of(sequence) == [2, 3] and ends_of(sequence) == [4, 7]
}

test "a fusion that was undone is still a rule, so the training text is encoded differently" {
  var sequence = letters("abcbc")
  sequence.fuse_at(0)
  sequence.split_at(0)
  train(edit sequence)
  expect symbols_of(sequence) == [0, 4, 4]

  var again = started(sequence.vocabulary(), "abcbc")
  again.apply_rules()
  expect symbols_of(again) == [3, 2, 4]
}

test "a sequence applies the rules that it made itself" {
  var sequence = trained_abc()
  for symbol in [Symbol(4), Symbol(3)] { sequence.split_all(symbol) }
  expect sequence.apply_rules() == 6 and symbols_of(sequence) == [4, 4, 4]
}

# pairseq
A sequence that indexes every adjacent pair of symbols, for phrase finders and grammar compressors.
Ask it for the commonest pair, fuse that everywhere or at one spot without scanning, set barriers
that nothing may cross, and split any fusion back. Every position is one in the original input.

Add it to a program with `stet add DIR scope/pairseq`, where DIR is this folder.

```stet
import scope/pairseq { Sequence }

fn main() {
  var sequence = Sequence<u8>.new("abcabcabc".bytes)
  sequence.add_barrier(7)  // The last "a" can't fuse with the "b" after it.
  while sequence.commonest() is some(top) and top.count > 1 { sequence.fuse_all(top.pair) }
  sequence.split_at(4)  // This splits whichever symbol covers position 4.

  for piece in sequence.pieces() {
    Console.print("{piece.start}..{piece.end} {sequence.expand(piece.symbol).utf8_lossy()}")
  }
}
```
```text
0..3 abc
3..4 a
4..6 bc
6..7 a
7..9 bc
```
The items can be of any type that can be a Map's key and doesn't borrow. demo/main.stet finds
phrases in a list of words.

## Using what it learned on another input
A `Vocabulary` has a sequence's symbols, and outlives it. This trains, saves, loads, encodes other
text and decodes it.

```stet
import json { Json }
import scope/pairseq { Meaning, Sequence, Vocabulary }

data Saved is Json { meanings: List<Meaning<u8>> }

fn main() {
  var training = Sequence<u8>.new("abcabcabc".bytes)
  while training.commonest() is some(top) and top.count > 1 { training.fuse_all(top.pair) }
  saved = json.encode(Saved { meanings: training.vocabulary().meanings() })

  vocabulary = Vocabulary<u8>.new(json.decode<Saved>(saved).meanings)
  var sequence = Sequence<u8>.with_vocabulary(vocabulary, "cabcab".bytes)
  sequence.apply_rules()  // Set any barriers before this.
  symbols = sequence.pieces().map(piece => piece.symbol)
  Console.print("{symbols} is {vocabulary.decode(symbols, limit: 1000).utf8_lossy()}")
}
```
```text
[2, 4, 3] is cabcab
```
An item that the vocabulary lacks gets a symbol in that sequence alone, and another sequence may
give the same number to another item. So to decode a line that may have new items, call
`sequence.decode(symbols)` on the sequence that encoded it. That sequence's `vocabulary()` would
give the same answer, but has to copy all the symbols first.

**Give `decode` a limit if you don't trust the symbols or the vocabulary.** In a vocabulary of 31
entries, one symbol can stand for a billion items. The limit is the most items that you'll accept,
however large each is, and a longer result is refused before any of it is made. `expand` has no
limit, so use `decode` for a single untrusted symbol too.

## Keeping a phrase whole
`apply_rules` doesn't look for phrases. It only fuses pairs, in the order that their rules were
made, so an earlier rule can hide a phrase that you made one piece with `fuse_range`. If training
has already fused `>y`, then `x<end>y` encodes as `x`, `<end`, `>y`, and the marker `<end>` is lost.
It isn't enough to mark phrases before training, since marking `Ann` and then `JoAnn` gives a
vocabulary that encodes `JoAnn` as `Jo`, `Ann`.

The sure way is to find the phrase yourself in each input, before you train or apply the rules. Make
it one piece, and set a barrier at each end.

```stet
import scope/pairseq { Sequence }

const marker = "<end>"

fn keep_markers_whole(edit sequence: Sequence<u8>, text: Str) {
  var from = 0
  while text.bytes[from..].find_bytes(marker) is some(offset) {
    start = from + offset
    end = start + marker.size
    sequence.fuse_range(start, end)
    sequence.add_barrier(start)
    sequence.add_barrier(end)
    from = end
  }
}

fn main() {
  sample = "x<end>y>y>y"
  var training = Sequence<u8>.new(sample.bytes)
  keep_markers_whole(edit training, sample)
  while training.commonest() is some(top) and top.count > 1 { training.fuse_all(top.pair) }

  line = "x<end>y>y<end>"
  var sequence = Sequence<u8>.with_vocabulary(training.vocabulary(), line.bytes)
  keep_markers_whole(edit sequence, line)
  sequence.apply_rules()
  for piece in sequence.pieces() {
    Console.print("{piece.symbol} {line[piece.start..piece.end]}")
  }
}
```
```text
0 x
10 <end>
6 y
11 >y
10 <end>
```
A fusion that was undone is still a rule, so a vocabulary may encode its own training text
differently. In `abcbc`, fuse and split `ab`, and then train, which leaves `a`, `bc`, `bc`. Its
vocabulary encodes the same text as `ab`, `c`, `bc`.

## Calls
A `Symbol` stands for an item or for a fused `Pair { left, right }`. Symbols are numbered from 0:
first those of any vocabulary that the sequence is started from, then the other items as they
appear, and then each new pair as it's first fused. A `Piece { symbol, start, end }` is a symbol in
its place, and its range doesn't include `end`.

| Call | What it does |
|-|-|
| `Sequence<T>.new(items)` | Makes one symbol of each item, of which there may be up to 2^31 - 1. |
| `Sequence<T>.with_vocabulary(vocabulary, items)` | The same, but it starts with all of a vocabulary's symbols. Nothing is fused yet. |
| `size`, `input_size()` | The number of pieces now, and of items in the input. |
| `piece_at(position)`, `pieces()` | The piece that covers a position, or all the pieces in order. |
| `count(pair)`, `occurrences(pair)` | How often a pair occurs, or where each occurrence starts. They go from left to right without overlaps, so `aaaaa` has `aa` at 0 and 2. |
| `commonest()`, `ranked(limit)` | The top `PairCount { pair, count }`, or the top few. A tie goes to the lower symbols. |
| `fuse_all(pair)` | Fuses every occurrence. Returns the fused symbol, or none if the pair doesn't occur. |
| `fuse_at(position)` | Fuses the piece there with the next one, and returns the new piece. |
| `fuse_range(start, end)` | Makes one piece of that stretch, which doesn't include `end`, and returns it. For as long as either end falls inside a piece, it splits that piece. Then it fuses the stretch's pieces from the left. It fails with `:empty_range`, `:backward_range`, `:out_of_range`, or `:barrier` if there's one inside the stretch. |
| `apply_rules()` | Goes through the fused symbols from the lowest to the highest, and fuses each one's pair everywhere. Returns the number of fusions. It doesn't look for phrases. |
| `split_at(position)` | Splits the piece there into the two that made it, and returns them. |
| `split_all(symbol)` | Splits every piece that has this symbol, and returns how many it split. |
| `add_barrier(position)`, `remove_barrier(position)`, `has_barrier(position)` | A barrier stands just before its position, and can't go inside a fused symbol. |
| `symbol_of(item)`, `meaning(symbol)`, `expand(symbol)` | An item's symbol, a symbol's `:item(…)` or `:fused(pair)`, and all of a symbol's items. |
| `decode(symbols, limit)` | Returns their items, or refuses them, just as its vocabulary would at that moment. |
| `alphabet_size()` | The number of symbols so far. `meaning` and `expand` panic for any other. |
| `vocabulary()` | All the symbols so far, in use or not. Later edits don't change it. |

A call that can't be done, such as a fusion across a barrier, fails with a `Refusal` that says why.

| A vocabulary's call | What it does |
|-|-|
| `Vocabulary<T>.new(meanings)` | Builds one from a list, in which items and pairs may be mixed. It fails with the first `BadEntry { number, reason }`. The reason is `:not_earlier` if that names a symbol that isn't earlier, `:repeat`, `:too_long` if it stands for over 2^31 - 1 items, or `:out_of_symbols` after 2^32 entries. |
| `meanings()` | That list, in order of number. |
| `size()`, `symbol_of(item)`, `meaning(symbol)` | The number of symbols, an item's symbol, and a symbol's meaning. `meaning` panics for a symbol that it lacks. |
| `decode(symbols, limit)` | Returns their items. It fails with `:unknown_symbol(place)` for the first that it lacks, or else with `:too_long` for more items than the limit, or than 2^31 - 1. Both are a `DecodeRefusal`. The limit may be left out, and a negative one panics. |

## Speed
bench/jobs.stet times some jobs on a text file of your choice. These are their median times and
peak memory on 20 MB of licenses and source code, on a shared machine with four cores. They include
the caller's own work and data, and reading out all the pieces.

| Job | Time | Memory |
|-|-|-|
| `compress` fuses the bytes until no pair repeats, with 390,000 rules. | 0.8 s | 251 MB |
| `train` sets a barrier before each space and line end, and fuses 32,000 pairs. | 0.6 s | 291 MB |
| `phrases` fuses the words, and then makes a million scattered lookups and edits. | 0.6 s | 211 MB |

Encoding that text with `train`'s vocabulary takes about as long as `train`, and with `compress`'s
about a quarter longer than `compress`. A line at a time, it takes about 0.8 s for 100,000 lines.
Saving and loading 390,000 symbols takes 30 ms, and decoding the 20 MB takes 0.1 s.

`count` and `commonest` take constant time. A lookup or an edit at one spot takes logarithmic time
(amortized), even in the middle of a long run. Now and then an edit also rebuilds a part of the
index, which takes tens of milliseconds at that size. The first edit in a run walks it once, which
takes a few tenths of a second if the run is all 20 MB.
- `fuse_range` takes as long as its splits and fusions would at one spot each, and a million take
  about half a second. Refusing a stretch, or returning one that's a piece already, takes
  logarithmic time. The exception needs over 2^31 symbols: if a new one for each fusion of the
  stretch's items wouldn't fit in 2^32, it works on a copy of the sequence, in case they run out.
- `ranked(k)` takes O(k log k) time on every call, whatever edits came before, and however many
  pairs there are or once were. The top two take under a microsecond, and the top 300 about ten.
- `fuse_all` and `apply_rules` are fastest for a pair that has never been fused in this sequence.
  Otherwise they make one edit for each occurrence, as `split_all` always does, which is up to 20
  times slower. The first `split_all` also lists all the pieces.
- `with_vocabulary`, `apply_rules` and `pieces` take time that depends on the input's length, give
  or take a logarithm, and not on the vocabulary's size. Sequences share their vocabulary's memory.
- `decode` takes time that depends on its list and its result, and not on the number of symbols that
  the sequence or the vocabulary has. A refusal only depends on the list.
- `Vocabulary.new` takes time and memory in proportion to its list, however many items the symbols
  stand for. `vocabulary()` does too, unless the sequence has added no symbol to its vocabulary.
- `occurrences` takes O(k log k) time for k occurrences, however common the pair once was.
- `new` and `with_vocabulary` use several cores for a long input, and no other call does.

test/large_inputs.stet times random bytes and one long run too, and takes the size as an argument.
test/top_pairs.stet times jobs that pass over the commonest pairs.

## What's proved
These hold after any series of calls, for inputs of any size.
- **Counts.** `count` and `occurrences` give just what you'd find by going through the pieces from
  left to right, without overlaps and without crossing a barrier, even in a run.
- **Ranking.** `commonest` and `ranked` give the true top pairs, in order and with their true
  counts. A tie goes to the lower symbols.
- **Barriers.** No piece has a barrier inside it. `fuse_at` and `fuse_range` refuse to cross one,
  and `add_barrier` refuses to put one inside a piece. Only `add_barrier` and `remove_barrier`
  change the barriers.
- **Ranges.** The pieces cover the input exactly and in order, and `size` is their number.
  `piece_at` finds the one at a position. Each piece's symbol expands to the items in its range.
- **Fusing.** `fuse_at` joins just the two pieces that it's asked to, and `fuse_all` just a pair's
  occurrences. The symbol that they make means that pair, and a symbol's meaning never changes.
  Both accept any neighbors that have no barrier between them, while there are symbols left.
- **Splitting.** `split_at` accepts every fused symbol, and gives back the two that went into it,
  each over its own items. `split_all` does that for every piece of its symbol, and says how many.
  No other piece changes.
- **Stretches.** The piece that `fuse_range` returns covers exactly its stretch, and stands for its
  items. The sequence ends up just as if you'd made its splits and fusions one at a time, and no
  piece changes unless it overlaps the stretch. While there are symbols left, it accepts every
  stretch of the input that isn't empty and has no barrier inside.
- **Symbols.** Equal items have one symbol, which `symbol_of` finds, and a pair always fuses into
  the same symbol. Only a fusion adds a symbol, with the next number. A phrase can still have
  several symbols, even from `fuse_range`: `ab` with `c` is a different pair from `a` with `bc`.
- **Refusals.** A refused edit changes nothing, and each `Refusal` gives the true reason. While
  there are symbols left, `new` and `with_vocabulary` only refuse an input that's too long.
- **Vocabularies.** A sequence's vocabulary has just that sequence's symbols, with their numbers and
  meanings. `Vocabulary.new` always accepts a vocabulary's `meanings()`, and gives the same symbols
  back. A sequence that's started from a vocabulary has them too, under the same numbers.
  `Vocabulary.new` refuses just the lists that have a bad entry, and gives the first one's number
  and true reason.
- **Applying.** `apply_rules` leaves just the pieces that calling `fuse_all` for each rule in order
  would, and returns the number of fusions. It makes no symbol and splits nothing, and afterward no
  rule's pair occurs.
- **Decoding.** `decode` gives its symbols' items, and only refuses the first unknown symbol or a
  result that's longer than your limit or than 2^31 - 1. It never gives more items than your limit.
  When it refuses, it has expanded no symbol. A sequence gives just the items and the refusals that
  its vocabulary would, and its pieces decode to exactly its input.

The claims are on the calls in core/sequence.stet and core/vocabulary.stet, and proved.stet has
those about several calls. They rest on a proof of the whole index. core/proofs/index_rules.stet
says how its parts have to agree, and is the place to start before changing one.

Where the proofs stop:
- They're about calls that return. That no call panics or runs forever is only tested.
- Some things are checked as the call runs, and would panic if they were wrong. `vocabulary()`
  checks that a sequence's symbols have no bad entry, and the index checks that its lists and its
  numbers for pairs fit. There are also the usual guards on indexes and arithmetic.
- There can be 2^32 symbols. `fuse_at` and `fuse_all` only run out once all are used. For
  `fuse_range` and `with_vocabulary`, it's only proved that they don't run out if there's a symbol
  left for each item of the stretch or the input.
- The proofs are for items of type Int, and for bytes and Text in the calls that bench/ and demo/
  make. If one of your own claims relies on them, your release checks them for your type.
- They don't limit a call's time or memory, even on hostile input.

## What's only tested
- That new items' symbols are numbered in the order that they appear, and that `symbol_of` finds
  none for an item that neither the input nor its vocabulary has.
- That a phrase which is marked in each input, as above, stays one piece and keeps its symbol.
- Saving a vocabulary's list as JSON and reading it back, which only the example above tests.
- What a vocabulary costs. test/vocabulary_costs.stet times a sequence's calls with a large one
  against a small one, and loading or refusing wide symbols against narrow ones. test/encoding.stet
  times encoding against training, and decoding many short inputs. It also checks that a text gives
  the same pieces whole and by lines, and takes a text file as an argument.
- What `fuse_range` costs. test/range_costs.stet times it on a million items, and times the same
  calls in a long input against a short one.
- What `ranked` costs, by timing it for 2 to 3,000 pairs throughout random jobs on long inputs.
  test/large_inputs.stet would also stall if an edit walked a long run.
- That an edit at one spot is as quick and small in the longest run as in a shorter one.
  slow/longest_run.stet times that, and is run by hand since it needs 20 GB.
- What `occurrences` costs, by timing it for pairs that random jobs have made rare.
- What `new` and `fuse_all` cost, on ordinary input and on two that were made to slow them down.

The tests also go over what's proved, without using the claims. The package is compared with a plain
list of trees after each of many random edits, and with a version that has no index over whole jobs
on real and generated input. test/long_jobs.stet does that on inputs of up to about 400,000 items,
for the pieces, the barriers, the counts, the occurrences and the ranking. No test runs out of the
2^32 symbols, or has a sequence with over 2^31 of them.

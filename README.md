# pairseq
pairseq is a Stet package for programs that look for repeats, such as phrase finders, tokenizers and
grammar compressors. Those programs keep replacing the commonest two neighbors in their input with
one. This package keeps count of all the neighbors as you do that, so it finds them without scanning
the input again. You can undo any replacement, and ask which part of the input each one covers.

To get started, read the next two sections and [Warnings and limits](#warnings-and-limits). The rest
is there to look things up in.

## The words that it uses
- An **item** is one element of your input, such as a byte or a word. A **position** is an item's
  place in the input, from 0, and it never changes.
- A **sequence** divides the input into **pieces**. At first each item is a piece of its own. To
  **fuse** two neighboring pieces is to make one of them, and to **split** a piece is to undo that.
- A **symbol** is a number that says what a piece holds. Equal items have the same symbol, and a
  **pair** is the symbols of two neighboring pieces.
- A **rule** says which symbol a pair fuses into. The first time that you fuse a pair, the sequence
  makes a new symbol for it, and keeps that rule from then on.
- A **barrier** stands between two pieces, and nothing fuses across it.
- A **vocabulary** lists a sequence's symbols, each with its item or its rule, for use on other
  inputs.

In `abab`, for example, the four pieces have the symbols 0, 1, 0, 1. Fusing the pair (0, 1)
everywhere makes the rule that it becomes symbol 2, and leaves two pieces that both have that
symbol.

## Finding repeats
Make a program and add the package to it, where DIR is the folder that this file is in.

```sh
stet new repeats tool empty
cd repeats
stet add DIR scope/pairseq
```

Put this in src/main.stet, and run it with `stet run src/main.stet`. It fuses the commonest pair
until no pair repeats, which is called training, and prints each piece's range and items.

```stet
import scope/pairseq { Sequence }

fn main() {
  var sequence = Sequence<u8>.new("abcabcabc".bytes)
  sequence.add_barrier(7)  // The last "a" can't fuse with the "b" after it.
  while sequence.commonest() is some(top) and top.count > 1 { sequence.fuse_all(top.pair) }
  sequence.split_at(4)  // This splits whichever piece covers position 4.

  for piece in sequence.pieces() {
    Console.print("{piece.start}..{piece.end} {sequence.expand(piece.symbol).utf8_lossy()}")
  }
}
```
```text
0..3 abc
3..4 a
4..6 bc
6..7 a
7..9 bc
```
The items can be of any type that can be a Map's key and doesn't borrow. demo/main.stet finds
phrases in a list of words.

## Using what it learned on another input
To encode another input, start a sequence from a vocabulary and apply its rules. The pieces' symbols
are then the encoding. This example trains, saves and loads the vocabulary, encodes other text, and
decodes it.

```stet
import json { Json }
import scope/pairseq { Meaning, Sequence, Vocabulary }

data Saved is Json { meanings: List<Meaning<u8>> }

fn main() {
  var training = Sequence<u8>.new("abcabcabc".bytes)
  while training.commonest() is some(top) and top.count > 1 { training.fuse_all(top.pair) }
  saved = json.encode(Saved { meanings: training.vocabulary().meanings() })

  vocabulary = Vocabulary<u8>.new(json.decode<Saved>(saved).meanings)
  var sequence = Sequence<u8>.with_vocabulary(vocabulary, "cabcab".bytes)
  sequence.apply_rules()  // Set any barriers before this.
  symbols = sequence.pieces().map(piece => piece.symbol)
  Console.print("{symbols} is {vocabulary.decode(symbols, limit: 1000).utf8_lossy()}")
}
```
```text
[2, 4, 3] is cabcab
```

## Warnings and limits
- **An input can have up to 2^31 - 1 items,** which is `max_input_size`, and there can be up to 2^32
  symbols. A symbol keeps its number even after its last piece is split, so they only pile up.
- **Give `decode` a limit if you don't trust the symbols or the vocabulary.** In a vocabulary of 31
  entries, one symbol can stand for a billion items. The limit is the most items that you'll accept,
  however large each is, and a longer result is refused before any of it is made. `expand` has no
  limit, so use `decode` for a single untrusted symbol too.
- **Decode a new item with the sequence that encoded it.** An item that the vocabulary lacks gets a
  symbol in that sequence alone, and another sequence may give the same number to another item. So
  call `sequence.decode(symbols)`. That sequence's `vocabulary()` would give the same answer, but
  has to copy all the symbols first.
- **One phrase can have several symbols,** even from `fuse_range`, since `ab` with `c` is a
  different pair from `a` with `bc`. You can't make two pairs fuse into one symbol.
- **A fusion that was undone is still a rule,** so a vocabulary may encode its own training text
  differently. In `abcbc`, fuse and split `ab`, and then train, which leaves `a`, `bc`, `bc`. Its
  vocabulary encodes the same text as `ab`, `c`, `bc`.
- **One rule can hide a phrase that you made one piece.** The next section shows how to prevent
  that.

## Keeping a phrase whole
`apply_rules` doesn't look for phrases. It only fuses pairs, in the order that their rules were
made, so an earlier rule can hide a phrase that you made one piece with `fuse_range`. If training
has already fused `>y`, then `x<end>y` encodes as `x`, `<end`, `>y`, and the marker `<end>` is lost.
It isn't enough to mark phrases before training, since marking `Ann` and then `JoAnn` gives a
vocabulary that encodes `JoAnn` as `Jo`, `Ann`.

The sure way is to find the phrase yourself in each input, before you train or apply the rules. Make
it one piece, and set a barrier at each end.

```stet
import scope/pairseq { Sequence }

const marker = "<end>"

fn keep_markers_whole(edit sequence: Sequence<u8>, text: Str) {
  var from = 0
  while text.bytes[from..].find_bytes(marker) is some(offset) {
    start = from + offset
    end = start + marker.size
    sequence.fuse_range(start, end)
    sequence.add_barrier(start)
    sequence.add_barrier(end)
    from = end
  }
}

fn main() {
  sample = "x<end>y>y>y"
  var training = Sequence<u8>.new(sample.bytes)
  keep_markers_whole(edit training, sample)
  while training.commonest() is some(top) and top.count > 1 { training.fuse_all(top.pair) }

  line = "x<end>y>y<end>"
  var sequence = Sequence<u8>.with_vocabulary(training.vocabulary(), line.bytes)
  keep_markers_whole(edit sequence, line)
  sequence.apply_rules()
  for piece in sequence.pieces() {
    Console.print("{piece.symbol} {line[piece.start..piece.end]}")
  }
}
```
```text
0 x
10 <end>
6 y
11 >y
10 <end>
```

## Calls
A piece is a `Piece { symbol, start, end }`, whose range doesn't include `end`, and a pair is a
`Pair { left, right }`. Each `Symbol` is numbered from 0: first come those of any vocabulary that
the sequence is started from, then the other items as they appear, and then each new pair as it's
first fused.

| Call | What it does |
|-|-|
| `Sequence<T>.new(items)` | Makes one piece of each item. |
| `Sequence<T>.with_vocabulary(vocabulary, items)` | The same, but it starts with all of a vocabulary's symbols. Nothing is fused yet. |
| `size`, `input_size()` | The number of pieces now, and of items in the input. |
| `piece_at(position)`, `pieces()` | The piece that covers a position, or all the pieces in order. |
| `count(pair)`, `occurrences(pair)` | How often a pair occurs, or where each occurrence starts. They go from left to right without overlaps, so `aaaaa` has `aa` at 0 and 2. |
| `commonest()`, `ranked(limit)` | The top `PairCount { pair, count }`, or the top few. A tie goes to the lower left symbol, and then to the lower right one. |
| `fuse_all(pair)` | Fuses every occurrence. Returns the fused symbol, or none if the pair doesn't occur. |
| `fuse_at(position)` | Fuses the piece there with the next one, and returns the new piece. |
| `fuse_range(start, end)` | Makes one piece of that stretch, which doesn't include `end`, and returns it. For as long as either end falls inside a piece, it splits that piece. Then it fuses the stretch's pieces from the left. It fails with `:empty_range`, `:backward_range`, `:out_of_range`, or `:barrier` if there's one inside the stretch. |
| `apply_rules()` | Goes through the rules from the lowest symbol to the highest, and fuses each one's pair everywhere. Returns the number of fusions. It doesn't look for phrases. |
| `split_at(position)` | Splits the piece there into the two that made it, and returns them. |
| `split_all(symbol)` | Splits every piece that has this symbol, and returns how many it split. |
| `add_barrier(position)`, `remove_barrier(position)`, `has_barrier(position)` | A barrier stands just before its position, and is refused inside a piece until you split that. |
| `symbol_of(item)`, `meaning(symbol)`, `expand(symbol)` | An item's symbol, a symbol's `:item(…)` or `:fused(pair)`, and all of a symbol's items. |
| `decode(symbols, limit)` | Returns their items, or refuses them, just as its vocabulary would at that moment. |
| `alphabet_size()` | The number of symbols so far. `meaning` and `expand` panic for any other. |
| `vocabulary()` | All the symbols so far, in use or not. Later edits don't change it. |

A call that can't be done, such as a fusion across a barrier, fails with a `Refusal` that says why.

| A vocabulary's call | What it does |
|-|-|
| `Vocabulary<T>.new(meanings)` | Builds one from a list, in which items and pairs may be mixed. It fails with the first `BadEntry { number, reason }`. The reason is `:not_earlier` if that names a symbol that isn't earlier, `:repeat`, `:too_long` if it stands for over 2^31 - 1 items, or `:out_of_symbols` after 2^32 entries. |
| `meanings()` | That list, in order of number. |
| `size()`, `symbol_of(item)`, `meaning(symbol)` | The number of symbols, an item's symbol, and a symbol's meaning. `meaning` panics for a symbol that it lacks. |
| `decode(symbols, limit)` | Returns their items. It fails with `:unknown_symbol(place)` for the first that it lacks, or else with `:too_long` for more items than the limit, or than 2^31 - 1. Both are a `DecodeRefusal`. The limit may be left out, and a negative one panics. |

## Speed
Training on 20 MB of text has taken from under one second to three on shared machines with four
cores, and under 300 MB. Encoding that text takes about as long, or a quarter longer with 390,000
rules. You only need the rest of this section if a call is in your inner loop.

| Call | Its time depends on |
|-|-|
| `count`, `commonest` | Nothing, since it's constant. |
| A lookup or an edit at one spot | The logarithm of the input's length, on average, even in the longest run of one symbol. |
| `fuse_range` | The number of its splits and fusions, each of which is an edit at one spot. Refusing a stretch costs one lookup. |
| `ranked(k)`, `occurrences` | The number of answers, as O(k log k), whatever edits came before. |
| `with_vocabulary`, `apply_rules`, `pieces` | The input's length, give or take a logarithm, and not the vocabulary's size, even if the input has new items. |
| `decode` | Its list and its result, and not the number of symbols that there are. A refusal only depends on the list. |
| `Vocabulary.new`, `vocabulary()` | The number of symbols, however many items they stand for. So does their memory. `vocabulary()` copies nothing if the sequence has added no symbol. |

Some calls can take longer than you'd expect.
- Now and then an edit rebuilds a part of the index, which takes tens of milliseconds at 20 MB. The
  first edit in a run walks it once, which takes a few tenths of a second if the run is all 20 MB.
- `fuse_all` and `apply_rules` are fastest for a pair that has never been fused in this sequence.
  Otherwise they make one edit for each occurrence, as `split_all` always does, which is up to 20
  times slower. The first `split_all` also lists all the pieces.
- With over 2^31 symbols, `fuse_range` may work on a copy of the sequence, in case they run out.

Sequences share their vocabulary's memory. `new` and `with_vocabulary` use several cores for a long
input, and no other call does. bench/jobs.stet times some whole jobs on a text file of your choice.

## What's proved
In short, nearly every answer is proved to be right, but speed, memory and the absence of panics are
only tested. The list below says just what's proved. It holds whenever a call returns, after any
series of calls and for inputs of any size.
- **Counts.** `count` and `occurrences` give just what you'd find by going through the pieces from
  left to right, without overlaps and without crossing a barrier, even in a run.
- **Ranking.** `commonest` and `ranked` give the true top pairs, in order and with their true
  counts. A tie goes to the lower symbols.
- **Barriers.** No piece has a barrier inside it. `fuse_at` and `fuse_range` refuse to cross one,
  and `add_barrier` refuses to put one inside a piece. Only `add_barrier` and `remove_barrier`
  change the barriers.
- **Pieces.** The pieces cover the input exactly and in order, and `size` is their number.
  `piece_at` finds the one at a position. Each piece's symbol expands to the items in its range.
- **Fusing.** `fuse_at` joins just the two pieces that it's asked to, and `fuse_all` just a pair's
  occurrences. The symbol that they make means that pair, and a symbol's meaning never changes.
  Both accept any neighbors that have no barrier between them, while there are symbols left.
- **Splitting.** `split_at` accepts every fused piece, and gives back the two that went into it,
  each over its own items. `split_all` does that for every piece of its symbol, and says how many.
  No other piece changes.
- **Stretches.** The piece that `fuse_range` returns covers exactly its stretch, and stands for its
  items. The sequence ends up just as if you'd made its splits and fusions one at a time, and no
  piece changes unless it overlaps the stretch. While there are symbols left, it accepts every
  stretch of the input that isn't empty and has no barrier inside.
- **Symbols.** Equal items have one symbol, which `symbol_of` finds, and a pair always fuses into
  the same symbol. Only a fusion adds a symbol, with the next number.
- **Refusals.** A refused edit changes nothing, and each `Refusal` gives the true reason. While
  there are symbols left, `new` and `with_vocabulary` only refuse an input that's too long.
- **Vocabularies.** A sequence's vocabulary has just that sequence's symbols, with their numbers and
  meanings. `Vocabulary.new` always accepts a vocabulary's `meanings()`, and gives the same symbols
  back. A sequence that's started from a vocabulary has them too, under the same numbers.
  `Vocabulary.new` refuses just the lists that have a bad entry, and gives the first one's number
  and true reason.
- **Applying.** `apply_rules` leaves just the pieces that calling `fuse_all` for each rule in order
  would, and returns the number of fusions. It makes no symbol and splits nothing, and afterward no
  rule's pair occurs.
- **Decoding.** `decode` gives its symbols' items, and only refuses the first unknown symbol or a
  result that's longer than your limit or than 2^31 - 1. It never gives more items than your limit.
  When it refuses, it has expanded no symbol. A sequence gives just the items and the refusals that
  its vocabulary would, and its pieces decode to exactly its input.

The proofs stop short in these places, which matter most if your own claims rely on them.
- They're for items of type Int, and for bytes and Text in the calls that bench/ and demo/ make. If
  one of your own claims relies on them, your release checks them for your type.
- `fuse_at` and `fuse_all` only run out of symbols once all 2^32 are used. For `fuse_range` and
  `with_vocabulary`, it's only proved that they don't run out if there's a symbol left for each item
  of the stretch or the input.
- Some things are checked as the call runs, and would panic if they were wrong. `vocabulary()`
  checks that a sequence's symbols have no bad entry, and the index checks that its lists and its
  numbers for pairs fit. There are also the usual guards on indexes and arithmetic.

## What's only tested
- No call panics or runs forever.
- The calls are as quick as [Speed](#speed) says. `new` and `fuse_all` are also timed on two inputs
  that were made to slow them down. Nothing is proved about time or memory, even on hostile input.
- New items' symbols are numbered in the order that they appear, and `symbol_of` finds none for an
  item that neither the input nor its vocabulary has.
- A phrase that's marked in each input, as above, stays one piece and keeps its symbol.
- A vocabulary's list can be saved as JSON and read back, which only the example above tests.

The tests also go over what's proved, without using the claims. They compare the package with three
slow and plain versions, on real and generated inputs of up to about 400,000 items. No test runs out
of the 2^32 symbols, or has a sequence with over 2^31 of them.

## Working on the package
Run these from this folder. A change has to pass the last two, which .ci/run runs.

| Command | What it does |
|-|-|
| `stet test` | Runs the .tests files, in some seconds. |
| `stet prove --thorough` | Proves the claims, which takes some minutes the first time. Commit what it saves in proofs/. |
| `stet test --thorough --scripts` | Tests harder, and runs the scripts in test/ too, in a minute or two. |

- **tests/** has the tests of whole calls, and the texts that they read. pairseq.tests has the
  simplest ones, and core/ has tests beside its modules.
- **test/** has scripts, which are built as programs to time the calls or try large inputs. One of
  them runs the examples in this file.
- **slow/** has a script that needs 20 GB, so it's only run by hand. It times edits in the longest
  run, and says at its top how to build it.

The calls and their claims are in core/sequence.stet and core/vocabulary.stet, and proved.stet has
the claims about several calls. They rest on a proof of the whole index. Before you change a part of
that, read core/proofs/index_rules.stet, which says how the parts have to agree.

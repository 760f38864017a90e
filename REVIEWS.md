# Reviews
The owner has settled all the questions in the two reviews below. README.md and NOTES.md say what
holds today.

## 2027-01-09, of 693c119
**No bug was found.** The package was called from a separate program that added it with `stet add`.

### What was tried
- **Answers.** About 230,000 random jobs against a plain list written for this review, on inputs of
  0 to 40,000 items with runs, repeats and many ties. They mixed every edit, refused ones too, and
  passed each vocabulary on to the next input. The pieces, symbols, counts, occurrences, ranking and
  decoding all agreed, and nothing panicked.
- **Time.** Eleven jobs on twelve shapes of input, at 100,000 and 800,000 items. They included
  growing and shrinking a stretch, undoing and redoing all fusions, passing over the top pair, and
  editing one spot for a long time. None grew quadratically. One job, which splits a stretch after
  each fusion, kept making repeats, and was stopped on six shapes. Timed by the step on a long run,
  it took 5 µs at both sizes.
- **The largest input.** 2^31 - 1 bytes, with fusions everywhere, stretches and barriers at its end,
  and `apply_rules`. That took 41 s and 19 GB. One item more is refused.
- **Odd use.** Optionals, `()`, lists, odd text and extreme Ints as items, vocabularies saved as
  JSON, one vocabulary in 64 tasks, extreme positions and symbols, and a release of the README's
  second example.
- **Not tried,** for lack of memory: over 2^31 symbols, and one run of the largest size.

### For the owner to decide
Each of these follows the rules as they're written, but could hurt a user.
1. **A tiny vocabulary can make `decode` use all the memory.** Take one item, and then (0, 0),
   (1, 1) and so on. With a 34-byte Text as the item and 27 entries, decoding the last symbol took
   4.6 GB and 5 s. Each further entry doubles that, and 31 are accepted, which would be about 74 GB.
   NOTES.md says that the list may be hostile, but `decode` only refuses over 2^31 - 1 items. It
   takes no lower limit, and no call gives a symbol's length. Should it take a limit?
2. **A marker from `fuse_range` isn't always found in the next input.** Train on `x<end>y>y>y` until
   no pair repeats, and make 1..6 one piece. With that vocabulary, `apply_rules` on `x<end>y` gives
   `x`, `<end`, `>y`, since the rule for `>y` is earlier. A user who expects the ticket's case 6
   silently loses the marker. Should the README warn of that, and say to mark phrases before training?
3. **One phrase can get several symbols.** In `abc abc`, the stretches 5..7, 0..3 and 4..7 leave
   symbols 6 and 7, which both stand for `abc`, and whose pairs are counted apart. So a user can't
   find a name by one symbol. The README said "no two symbols mean the same", and now explains this.
4. **A new item decodes wrongly with another sequence's vocabulary.** Start `ax` and `ay` from the
   vocabulary of `ab`. The second's vocabulary decodes the first's pieces as `ay`, with no refusal.
   The README warns of it. Should there be a way to start a sequence that refuses unknown items?

## 2027-01-09, a second review, of 663f622
**No bug was found.** This one looked where the first didn't.

### What was tried
- **Time.** 6,000 random loops of two to seven calls, on 16 shapes of input in seven states, such as
  trained, encoded or full of barriers. Each ran at 10,000 and 320,000 items, and the ten worst at
  3.2 million. None panicked or grew quadratically. On 4 million items of each shape, encoding took
  at most 1.6 times as long as training. It gave the same pieces, and so did undoing and redoing.
- **Items that might hash alike.** 20 kinds of up to 128,000 each, such as shifted numbers, one text
  cut in different places, nested lists and trees. None was slow.
- **Other builds.** 2,204 random jobs gave the same answers natively, in a development build, in
  JavaScript, in Wasm, on one core and inside a parallel loop. One also ran in a `const`. A release
  passed for a program whose own claim relies on `fuse_range`, with records as its items.
- **Saving.** 400,000 damaged or cut copies of a vocabulary, as JSON and as bytes. No cut one loaded,
  and each that did load encoded a text and decoded it again. Ten million symbols loaded from JSON.
- **One long run.** 2^31 - 1 equal items, with barriers at both ends and a stretch (70 s, 18 GB),
  and 800 million fused until no pair repeats (164 s, 18 GB). The counts were right.
- **Running out of symbols,** but only in a copy whose limits were cut to 511 items and 1,024
  symbols. In 8,000 jobs, the counts, ranking and pieces were right, and none of 347,000 refusals
  for lack of symbols changed the pieces or the number of symbols.
- **Not seen at full size,** for lack of memory: in a run of almost exactly `max_input_size` items,
  removing a barrier seems to take time in proportion to the run, again and again. In a copy whose
  limit was 2^22 - 1, it took 42 ms each time at the limit, and 3.5 ms on average ten items below.

### For the owner to decide
These follow the rules too. The first review's four questions are still open.
1. **Decoding lines that have new items can take minutes.** The README says that only the sequence's
   own `vocabulary()` decodes a new item, and that call then rebuilds the whole vocabulary. With
   400,000 symbols, a line of four items took 15 ms if one was new, and 2 µs if none was. That would
   be 25 minutes for 100,000 lines. Calling `expand` on each piece took 2 µs. Should the README
   point to that?
2. **A fusion that was undone is still a rule.** In `abcbc`, call `fuse_at(0)` and `split_at(0)`, and
   then train until no pair repeats. That leaves `a`, `bc`, `bc`, but its vocabulary encodes the same
   text as `ab`, `c`, `bc`. Undone symbols also pile up: sliding a stretch of 1,000 along 20,000
   distinct items, one at a time, made 19 million symbols and took 1.2 GB. Should there be a way to
   drop the symbols that no piece uses?
3. **Marking phrases before training doesn't settle the first review's question 2.** With no training
   at all, make pieces of 0..3 and then 11..16 in `Ann Joanna JoAnn`. That vocabulary encodes the
   same text with `JoAnn` as `Jo`, `Ann`, and also fuses the `Jo` of `Joanna`. So a warning would
   have to say that one marked phrase can hide another.

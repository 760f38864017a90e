# Reviews

## 2027-01-09, of 693c119
**No bug was found.** The package was called from a separate program that added it with `stet add`.

### What was tried
- **Answers.** About 230,000 random jobs against a plain list written for this review, on inputs of
  0 to 40,000 items with runs, repeats and many ties. They mixed every edit, refused ones too, and
  passed each vocabulary on to the next input. The pieces, symbols, counts, occurrences, ranking and
  decoding all agreed, and nothing panicked.
- **Time.** Eleven jobs on twelve shapes of input, at 100,000 and 800,000 items. They included
  growing and shrinking a stretch, undoing and redoing all fusions, passing over the top pair, and
  editing one spot for a long time. None grew quadratically. One job, which splits a stretch after
  each fusion, kept making repeats, and was stopped on six shapes. Timed by the step on a long run,
  it took 5 µs at both sizes.
- **The largest input.** 2^31 - 1 bytes, with fusions everywhere, stretches and barriers at its end,
  and `apply_rules`. That took 41 s and 19 GB. One item more is refused.
- **Odd use.** Optionals, `()`, lists, odd text and extreme Ints as items, vocabularies saved as
  JSON, one vocabulary in 64 tasks, extreme positions and symbols, and a release of the README's
  second example.
- **Not tried,** for lack of memory: over 2^31 symbols, and one run of the largest size.

### For the owner to decide
Each of these follows the rules as they're written, but could hurt a user.
1. **A tiny vocabulary can make `decode` use all the memory.** Take one item, and then (0, 0),
   (1, 1) and so on. With a 34-byte Text as the item and 27 entries, decoding the last symbol took
   4.6 GB and 5 s. Each further entry doubles that, and 31 are accepted, which would be about 74 GB.
   NOTES.md says that the list may be hostile, but `decode` only refuses over 2^31 - 1 items. It
   takes no lower limit, and no call gives a symbol's length. Should it take a limit?
2. **A marker from `fuse_range` isn't always found in the next input.** Train on `x<end>y>y>y` until
   no pair repeats, and make 1..6 one piece. With that vocabulary, `apply_rules` on `x<end>y` gives
   `x`, `<end`, `>y`, since the rule for `>y` is earlier. A user who expects the ticket's case 6
   silently loses the marker. Should the README warn of that, and say to mark phrases before training?
3. **One phrase can get several symbols.** In `abc abc`, the stretches 5..7, 0..3 and 4..7 leave
   symbols 6 and 7, which both stand for `abc`, and whose pairs are counted apart. So a user can't
   find a name by one symbol. The README said "no two symbols mean the same", and now explains this.
4. **A new item decodes wrongly with another sequence's vocabulary.** Start `ax` and `ay` from the
   vocabulary of `ab`. The second's vocabulary decodes the first's pieces as `ay`, with no refusal.
   The README warns of it. Should there be a way to start a sequence that refuses unknown items?

# Notes

## Open questions
SPEC.md is silent on these. Each gives the answer that the package takes.
- **Who names a fused symbol?** The sequence does, and a pair always fuses into the same symbol. A
  caller can't make two pairs fuse into one symbol, as some tokenizers do with `ab c` and `a bc`.
- **What does a barrier inside a fused symbol do?** It's refused, and the caller may split the
  symbol first. Splitting it for them would undo their work silently.
- **Which pair is the commonest in a tie?** The one with the lower left symbol, and then the lower
  right one, so that the answer doesn't depend on the edits that led there.
- **Do a pair's occurrences have to be a linked list?** SPEC.md says that they're "linked together".
  I take that to mean that they're found from the pair, without scanning the sequence. They lie side
  by side in a block, which is far quicker to read, and only later ones are linked in front of it.

## Rules that must always hold
1. A pair's count is what I'd get by counting it from left to right without overlaps, even in a
   long run of one symbol.
2. Nothing fuses across a barrier.
3. The symbols' ranges cover my input exactly and in order, and each symbol stands for the items in
   its range.
4. No pair occurs more often than the one that I'm told is the commonest.
5. Splitting a fusion gives me back the two symbols that went into it.
6. A call that's refused changes nothing.

## Other rules
- A symbol keeps its number and its meaning after its last piece is split, so the alphabet never
  shrinks.
- `fuse_at` may fuse any two neighbors, even in a run where they aren't one of the counted pairs.
- A barrier may stand at either end of the input, where it has no effect. Adding one twice is the
  same as adding it once.
- Removing a barrier makes its neighbors a pair again, and doesn't fuse them.
- `split_all` leaves a symbol fused where it has become part of a larger one.
- `ranked` lists only the pairs that occur.

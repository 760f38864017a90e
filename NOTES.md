# Notes

## Rules that must always hold
1. A pair's count is what I'd get by counting it from left to right without overlaps, even in a
   long run of one symbol.
2. Nothing fuses across a barrier.
3. The pieces cover my input exactly and in order, and each one's symbol stands for the items in its
   range. The piece that `fuse_range` gives me covers exactly my stretch.
4. The top pairs that I'm given are the true top pairs, in order, with their true counts, so no pair
   occurs more often than the commonest.
5. Asking for the top few pairs stays quick, whichever pairs I fuse or pass over. Its time depends
   on how many I ask for, give or take a logarithm, and not on how many there are or once were.
6. Splitting a fusion gives me back the two pieces that went into it.
7. A call that's refused changes nothing.
8. A symbol has the same number and meaning in every sequence that's started from its vocabulary,
   also after saving and loading.
9. A sequence decodes just as its vocabulary would, and its pieces decode to exactly its input.
10. Decoding never gives or builds more items than my limit, and refuses nothing as too long that
    fits.
11. Applying the rules gives just what fusing each rule's pair everywhere, in order, would give.
12. When `fuse_range` gives me a piece, the sequence is just as its splits and fusions would have
    left it, one at a time.

## Other rules
- The input may come from someone hostile, so no choice of items may make a call's time or memory
  quadratic.
- A pair's occurrences needn't be a linked list, so long as they're found without scanning the
  sequence, or all the places where the pair used to be.
- `ranked` lists only the pairs that occur.
- `fuse_at` may fuse any two neighbors, even in a run where they aren't one of the counted pairs.
- `split_all` leaves a symbol fused where it has become part of a larger one.
- A stretch that's wrong in several ways is refused for the first of these: it's empty or runs
  backwards, it reaches outside the input, it has a barrier inside it, the symbols wouldn't last for
  it. A barrier at either end of the stretch is no obstacle.
- A barrier may stand at either end of the input, where it has no effect. Adding one twice is the
  same as adding it once.
- Removing a barrier makes its neighbors a pair again, and doesn't fuse them.

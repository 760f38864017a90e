# Notes

## Rules that must always hold
1. A pair's count is what I'd get by counting it from left to right without overlaps, even in a
   long run of one symbol.
2. Nothing fuses across a barrier.
3. The symbols' ranges cover my input exactly and in order, and each symbol stands for the items in
   its range.
4. No pair occurs more often than the one that I'm told is the commonest.
5. Splitting a fusion gives me back the two symbols that went into it.
6. A call that's refused changes nothing.
7. The top pairs that I'm given are the true top pairs, in order, with their true counts.
8. Asking for the top few pairs stays quick, whichever pairs I fuse or pass over. Its time depends
   on how many I ask for, give or take a logarithm, and not on how many there are or once were.
9. A symbol has the same number and meaning in every sequence that's started from its vocabulary,
   also after saving and loading.
10. Decoding a sequence's pieces with that sequence's vocabulary gives back exactly its input.
11. Applying the rules gives just what fusing each rule's pair everywhere, in order, would give.
12. A piece that `fuse_range` gives me covers exactly my stretch, and stands for its items.
13. When `fuse_range` gives me a piece, the sequence is just as its splits and fusions would have
    left it, one at a time.
14. A sequence decodes just as its vocabulary would.
15. Decoding never gives or builds more items than my limit, and refuses nothing as too long that
    fits.

## Other rules
- The sequence names a fused symbol, and a pair always fuses into the same one. A caller can't make
  two pairs fuse into one symbol, as some tokenizers do with `ab c` and `a bc`.
- A barrier inside a fused symbol is refused, and the caller may split the symbol first.
- A tie goes to the pair with the lower left symbol, and then the lower right one, whatever edits
  led there.
- A pair's occurrences needn't be a linked list, so long as they're found without scanning the
  sequence, or all the places where the pair used to be.
- The input may come from someone hostile, so no choice of items may make a call's time or memory
  quadratic.
- It's enough that an edit at one spot is quick and small on average. It has to be as much so in the
  longest input as in a shorter one.
- A vocabulary's list may come from someone hostile too. Building takes time and memory in
  proportion to its length, however many items its symbols stand for.
- Starting from a vocabulary, applying the rules and reading the pieces take time that depends on
  the input's length, give or take a logarithm, and not on the vocabulary's size, even if the input
  has new items. One long input encodes about as fast as it trains, or faster.
- Decoding takes time that depends on the list and the result, give or take a logarithm, and not on
  the number of symbols that the vocabulary or the sequence has.
- A limit on decoding can't allow more items than the longest input. A result that's too long is
  refused in time that depends only on the list's length.
- A symbol keeps its number and its meaning after its last piece is split, so the alphabet never
  shrinks.
- `fuse_at` may fuse any two neighbors, even in a run where they aren't one of the counted pairs.
- `fuse_range` refuses a stretch that has a barrier inside it, or that the symbols wouldn't last
  for, and then splits and fuses nothing (rules 2 and 6). A barrier at either end is no obstacle.
- A stretch that's wrong in several ways is refused for the first of these: it's empty or runs
  backwards, it reaches outside the input, it has a barrier inside it.
- On average, `fuse_range` takes time that depends on its number of splits and fusions, give or take
  a logarithm, and not on the input's length. So a barrier is found quickly however far in it is.
  With over 2^31 symbols it may take longer, to be sure that a refusal changes nothing.
- A barrier may stand at either end of the input, where it has no effect. Adding one twice is the
  same as adding it once.
- Removing a barrier makes its neighbors a pair again, and doesn't fuse them.
- `split_all` leaves a symbol fused where it has become part of a larger one.
- `ranked` lists only the pairs that occur.

// Gets ready for the edits that are likely to come next, so that they wait less for memory. None of
// this changes an answer.
part of sequence

// `apply_rules` prepares this many rules at a time, if it has a long agenda. With a shorter one,
// their memory is likely to be in the cache already.
const prepared_rules = 32
const long_agenda = 1024

inline fn Sequence.prefetch(self, position: Size) {
  @layout.prefetch(position)
  @index.prefetch(position)
}

// Prepares to fuse the pairs at the top of the ranking.
fn Sequence.prepare_leaders(edit self) {
  claim @index.tiling == old @index.tiling

  for rank in @index.leaders() { @grammar.prefetch(pair_of(rank)) }
  @index.prepare_fusions(@index.leaders().map(id_of), @layout, @grammar)
}

// Prepares to fuse these symbols' pairs.
fn Sequence.prepare_rules(edit self, symbols: [Symbol]) {
  claim @index.tiling == old @index.tiling

  pairs = symbols.filter_map(symbol => @grammar.parts(symbol))
  for pair in pairs { @grammar.prefetch(pair) }
  @index.prepare_fusions(@index.ids_of(pairs), @layout, @grammar)
}

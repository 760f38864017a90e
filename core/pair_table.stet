// Finds the id that was given to a pair. It's a hash table whose buckets each fill one cache line.
//
// It keeps just a tag for each pair, and never removes one. So it only offers candidates, which its
// owner checks against its own records. Once it's full, the owner fills a new one.
import ./hashing { hash_multiplier }
import ./large_lists
import ./symbols { Pair }

const bucket_capacity = 10

// Buckets hold this many on average when the table is full, so that few of them overflow.
const max_load = 7

// An addition waits for this many later ones, which gives its bucket time to reach the cache.
const queue_size = 16

type Bucket { tags: [u16; bucket_capacity], size: u32, ids: [u32; bucket_capacity] }

pub type PairTable {
  buckets: List<Bucket>,
  // The additions whose buckets were full. Pairs that were chosen to collide only end up here.
  overflow: Map<Pair, u32> = Map(),
  // A ring of the latest additions.
  queued_pairs: [Pair; queue_size] = [Pair { left: 0, right: 0 }; queue_size],
  queued_ids: [u32; queue_size] = [0; queue_size],
  added: Size = 0,
  latest: ProofOnly<SpecMap<Pair, Addition>> = proof_only(SpecMap<Pair, Addition>()),
}
  claim @buckets.size > 0
  // Each pair's latest addition is still queued, or else it has been stored.
  claim every pair, addition in @latest {
    addition.number < @added
      and if addition.number >= @added - queue_size {
        @queued_pairs[addition.number % queue_size] == pair
          and @queued_ids[addition.number % queue_size] == addition.id
      } else {
        is_stored(@buckets, @overflow, pair, addition.id)
      }
  }
  claim every number in max(@added - queue_size, 0)..@added {
    @latest.get(@queued_pairs[number % queue_size]) is some(addition) and addition.number >= number
  }

// The id that a pair was added with. `number` says how many additions came before this one.
type Addition { id: u32, number: Size }

// Returns a table that's full after about this many additions.
internal fn PairTable.new(capacity: Size) -> PairTable {
  claim every pair: Pair { result.id_of(pair) is none }

  empty = Bucket { tags: [0; bucket_capacity], size: 0, ids: [0; bucket_capacity] }
  PairTable { buckets: large_lists.filled(capacity / max_load + 1, empty) }
}

// A full table still works, but gets slower.
internal fn PairTable.is_full(self) -> Bool { @added > @buckets.size * max_load + queue_size }

// Returns an id that was added with this pair, and that `has_pair` accepts.
internal inline fn PairTable.find(self, pair: Pair, has_pair: fn(u32) -> Bool) -> u32? {
  claim if result is some(id) { has_pair(id) }
  claim if @id_of(pair) is some(id) and has_pair(id) { result is not none }

  hash = hash_of(pair)
  bucket = @buckets[home(hash, @buckets.size)]
  var matches = bucket.matches(hash)
  while matches != 0 {
    invariant every slot in 0..bucket_capacity {
      if bucket.tags[slot] == tag_of(hash) and has_pair(bucket.ids[slot]) { has_bit(matches, slot) }
    }

    id = bucket.ids[matches.trailing_zeros()]
    if has_pair(id) { return id }
    matches = without_lowest_bit(matches)
  }

  for slot in 0..min(@added, queue_size) {
    if @queued_pairs[slot].bits() == pair.bits() and has_pair(@queued_ids[slot]) {
      return @queued_ids[slot]
    }
  }

  if bucket.size < bucket_capacity { return none }
  id = try @overflow.get(pair)
  if has_pair(id) { id } else { none }
}

// Adds a pair and its id. Any id that the pair had before has to be out of use.
internal inline fn PairTable.add(edit self, pair: Pair, id: u32) {
  claim @id_of(pair) == id
  claim every other: Pair { other == pair or @id_of(other) == (old self).id_of(other) }

  @prefetch(pair)
  slot = @added % queue_size
  if @added >= queue_size {
    store(edit @buckets, edit @overflow, @queued_pairs[slot], @queued_ids[slot])
  }

  @queued_pairs[slot] = pair
  @queued_ids[slot] = id
  @latest = proof_only(@latest.with_entry(pair, Addition { id, number: @added }))
  @added += 1
}

internal fn PairTable.prefetch(self, pair: Pair) {
  @buckets.prefetch(home(hash_of(pair), @buckets.size))
}

// Returns the id that a pair most likely has, if it has one.
internal inline fn PairTable.guess(self, pair: Pair) -> u32 {
  hash = hash_of(pair)
  bucket = @buckets[home(hash, @buckets.size)]
  bucket.ids[(bucket.matches(hash) | 1).bit_width() - 1]
}

// Returns a bit for each slot that has a hash's tag.
inline fn Bucket.matches(self, hash: u64) -> u32 {
  claim every slot in 0..bucket_capacity { has_bit(result, slot) == (@tags[slot] == tag_of(hash)) }

  var matches: u32 = 0
  for slot in 0..bucket_capacity { matches |= u32(@tags[slot] == tag_of(hash)) << slot }

  matches
}

inline fn without_lowest_bit(word: u32) -> u32 {
  require word != 0
  claim every bit in 0..32 {
    has_bit(result, bit) == (has_bit(word, bit) and bit != word.trailing_zeros())
  }

  word & (word - 1)
}

inline fn store(edit buckets: List<Bucket>, edit overflow: Map<Pair, u32>, pair: Pair, id: u32) {
  claim buckets.size == old buckets.size
  claim is_stored(buckets, overflow, pair, id)
  claim every other: Pair {
    every other_id: u32 {
      if other != pair and is_stored(old buckets, old overflow, other, other_id) {
        is_stored(buckets, overflow, other, other_id)
      }
    }
  }

  hash = hash_of(pair)
  edit bucket = buckets[home(hash, buckets.size)]
  if bucket.size >= bucket_capacity {
    overflow[pair] = id
    return
  }

  bucket.tags[bucket.size] = tag_of(hash)
  bucket.ids[bucket.size] = id
  bucket.size += 1
}

fn home(hash: u64, bucket_count: Size) -> Int { Int(hash.mul_high(u64(bucket_count))) }

fn hash_of(pair: Pair) -> u64 {
  mixed = pair.bits() *% hash_multiplier
  (mixed ^ (mixed >> 32)) *% 0xd6e8_feb8_6659_fd93
}

// It's never 0, which is the tag of an empty slot.
fn tag_of(hash: u64) -> u16 { u16.wrap(hash >> 16) | 1 }

// Returns the latest id that was added with a pair.
internal spec fn PairTable.id_of(self, pair: Pair) -> u32? { @latest.get(pair)?.id }

spec fn is_stored(buckets: [Bucket], overflow: Map<Pair, u32>, pair: Pair, id: u32) -> Bool {
  opaque
  hash = hash_of(pair)
  if buckets.size > 1 << 48 { return false }
  bucket = buckets.get(home(hash, buckets.size)) else return false
  (bucket.size >= bucket_capacity and overflow.get(pair) == id) or any slot in 0..bucket_capacity {
    slot < bucket.size and bucket.tags[slot] == tag_of(hash) and bucket.ids[slot] == id
  }
}

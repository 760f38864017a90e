// Finds the id that was given to a pair. It's a hash table whose buckets each fill one cache line.
//
// It keeps just a tag for each pair, and never removes one. So it only offers candidates, which its
// owner checks against its own records. Once it's full, the owner fills a new one.
import ./large_lists
import ./symbols { Pair }

const bucket_capacity = 10

// Buckets hold this many on average when the table is full, so that few of them overflow.
const max_load = 7

// An entry waits for this many later ones, which gives its bucket time to reach the cache.
const queue_size = 16

type Bucket { tags: [u16; bucket_capacity], size: u32, ids: [u32; bucket_capacity] }

pub type PairTable {
  buckets: List<Bucket>,
  // The entries whose buckets were full. Pairs that were chosen to collide only end up here.
  overflow: Map<Pair, u32> = Map(),
  // A ring of the latest entries.
  queued_pairs: [Pair; queue_size] = [Pair { left: 0, right: 0 }; queue_size],
  queued_ids: [u32; queue_size] = [0; queue_size],
  added: Size = 0,
}

// Returns a table that's full after about this many entries.
pub fn PairTable.new(capacity: Size) -> PairTable {
  empty = Bucket { tags: [0; bucket_capacity], size: 0, ids: [0; bucket_capacity] }
  PairTable { buckets: large_lists.filled(capacity / max_load + 1, empty) }
}

// A full table still works, but gets slower.
pub fn PairTable.is_full(self) -> Bool { @added > @buckets.size * max_load + queue_size }

// Returns an id that was added with this pair, and that `has_pair` accepts.
pub inline fn PairTable.find(self, pair: Pair, has_pair: fn(u32) -> Bool) -> u32? {
  hash = hash_of(pair)
  bucket = @buckets[@home(hash)]
  var matches = bucket.matches(hash)
  while matches != 0 {
    id = bucket.ids[matches.trailing_zeros()]
    if has_pair(id) { return id }
    matches &= matches - 1
  }

  for slot in 0..min(@added, queue_size) {
    if @queued_pairs[slot].bits() == pair.bits() and has_pair(@queued_ids[slot]) {
      return @queued_ids[slot]
    }
  }

  if bucket.size < bucket_capacity { return none }
  id = try @overflow.get(pair)
  if has_pair(id) { id } else { none }
}

// Adds an entry. Any id that the pair had before has to be out of use.
pub inline fn PairTable.add(edit self, pair: Pair, id: u32) {
  @prefetch(pair)
  slot = @added % queue_size
  if @added >= queue_size { @store(@queued_pairs[slot], @queued_ids[slot]) }
  @queued_pairs[slot] = pair
  @queued_ids[slot] = id
  @added += 1
}

pub fn PairTable.prefetch(self, pair: Pair) { @buckets.prefetch(@home(hash_of(pair))) }

// Returns the id that a pair most likely has, if it has one.
pub inline fn PairTable.guess(self, pair: Pair) -> u32 {
  hash = hash_of(pair)
  bucket = @buckets[@home(hash)]
  bucket.ids[(bucket.matches(hash) | 1).bit_width() - 1]
}

// Returns a bit for each slot that has a hash's tag.
inline fn Bucket.matches(self, hash: u64) -> u32 {
  var matches: u32 = 0
  for slot in 0..bucket_capacity { matches |= u32(@tags[slot] == tag_of(hash)) << slot }

  matches
}

inline fn PairTable.store(edit self, pair: Pair, id: u32) {
  hash = hash_of(pair)
  edit bucket = @buckets[@home(hash)]
  if bucket.size >= bucket_capacity {
    @overflow[pair] = id
    return
  }

  bucket.tags[bucket.size] = tag_of(hash)
  bucket.ids[bucket.size] = id
  bucket.size += 1
}

fn PairTable.home(self, hash: u64) -> Int { Int(hash.mul_high(u64(@buckets.size))) }

fn hash_of(pair: Pair) -> u64 {
  mixed = pair.bits() *% 0x9e37_79b9_7f4a_7c15
  (mixed ^ (mixed >> 32)) *% 0xd6e8_feb8_6659_fd93
}

// It's never 0, which is the tag of an empty slot.
fn tag_of(hash: u64) -> u16 { u16.wrap(hash >> 16) | 1 }

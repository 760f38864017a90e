// Keeps track of the parts of a long list that aren't in use, so that they can be used again.

// Smaller gaps aren't worth keeping track of.
pub const least_gap = 64

type Gap { start: u32, size: u32 }

pub type Gaps {
  // The gaps, by the number of bits in their sizes.
  by_bits: List<List<Gap>> = [],
}
  claim every bits, gaps in @by_bits {
    every index, gap in gaps {
      every other_bits, others in @by_bits {
        every other_index, other in others {
          (bits == other_bits and index == other_index) or gap.is_apart_from(other)
        }
      }
    }
  }
  claim every gaps in @by_bits {
    every gap in gaps { gap.size > 0 }
  }

internal fn Gaps.new() -> Gaps {
  claim every at: Int { not result.has(at) }

  Gaps {}
}

// Records that a part is no longer in use, unless it's too small to matter.
internal inline fn Gaps.add(edit self, start: u32, size: u32) {
  proved require every at in start..start + size { not @has(at) }
  claim every at: Int {
    if @has(at) { (old self).has(at) or start <= at < start + size }
  }

  if size >= least_gap { @push(Gap { start, size }) }
}

// Returns the start of some room, which is then in use, if a gap is large enough.
internal fn Gaps.take_room(edit self, size: u32) -> u32? {
  claim every at: Int {
    if @has(at) { (old self).has(at) }
  }

  claim if result is some(start) {
    every at in start..start + size { (old self).has(at) and not @has(at) }
  }

  for bits in size.bit_width()..@by_bits.size {
    gap = @by_bits[bits].last() else continue
    if gap.size < size { continue }

    @by_bits[bits].pop()
    @add(gap.start + size, gap.size - size)
    return gap.start
  }

  none
}

fn Gaps.push(edit self, gap: Gap) {
  proved require gap.size > 0 and every at in gap.start..gap.start + gap.size { not @has(at) }
  claim every at: Int {
    if @has(at) { (old self).has(at) or gap.has(at) }
  }

  prove every gaps in @by_bits {
    every other in gaps {
      not other.has(max(gap.start, other.start)) or not gap.has(max(gap.start, other.start))
    }
  }

  @by_bits.grow_to(gap.size.bit_width() + 1, [])
  @by_bits[gap.size.bit_width()].push(gap)
}

// The claims above are written in terms of these definitions.

internal spec fn Gaps.has(self, at: Int) -> Bool {
  opaque
  any gaps in @by_bits {
    any gap in gaps { gap.has(at) }
  }
}

spec fn Gap.has(self, at: Int) -> Bool { @start <= at < @start + @size }

spec fn Gap.is_apart_from(self, other: Gap) -> Bool {
  @start + @size <= other.start or other.start + other.size <= @start
}

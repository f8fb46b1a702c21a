// Bloom filters of book titles. A filter never misses a title that was added to it, but it may
// match one that wasn't.
import bitset { BitSet }
import splitmix
import xxh
import ./titles { Title }

// Hints are meant to be small. Each link keeps six filters, so a large network can run out of
// memory within these limits.
pub type BitCount = Int where 1 <= it <= 1_048_576
pub type HashCount = Int where 1 <= it <= 32

// All the libraries of a network have to use the same shape, or their filters couldn't be merged.
pub data Shape { bits: BitCount, hashes: HashCount }

// Returns the bits that stand for a title. The same bit may come up more than once.
pub fn Shape.pattern(self, title: Title) -> List<Size> {
  var state = xxh.xxh64(title.key), bits = List<Size>()
  for _ in 0..@hashes { bits.push(Size(splitmix.next(edit state) % u64(@bits))) }
  bits
}

// Returns true if a title with this pattern may have been added to the filter.
pub fn matches(filter: BitSet, pattern: [Size]) -> Bool {
  claim result == every bit in pattern { filter.has(bit) }

  pattern.all(bit => filter.has(bit))
}

// A filter that patterns can be taken out of again. They share bits, so it counts each bit's uses,
// and clears the bit only after the last one.
pub type CountingFilter { pub readonly bits: BitSet, pub readonly counts: Map<Int, Int> }
  claim every bit: Int { @bits.has(bit) == ((@counts.get(bit) else 0) > 0) }

pub spec fn CountingFilter.uses(self, bit: Int) -> Int { @counts.get(bit) else 0 }

pub fn CountingFilter.new() -> CountingFilter {
  CountingFilter { bits: BitSet.new(), counts: Map() }
}

pub spec fn CountingFilter.has_same_bits(self, other: CountingFilter) -> Bool {
  every bit: Int { @bits.has(bit) == other.bits.has(bit) }
}

// Returns true if that set a new bit.
pub fn CountingFilter.add(edit self, pattern: [Size]) -> Bool {
  claim result or @has_same_bits(old self)
  claim every bit: Int {
    @uses(bit) == (old self).uses(bit) + pattern.count(each => each == bit)
  }

  is_new = not matches(@bits, pattern)
  for done, added in pattern {
    invariant every bit: Int {
      @uses(bit) == (old self).uses(bit) + pattern[..done].count(each => each == bit)
    }

    @count(added, 1)
  }

  is_new
}

// Returns true if that cleared a bit.
pub fn CountingFilter.remove(edit self, pattern: [Size]) -> Bool {
  claim result or @has_same_bits(old self)
  claim every bit: Int {
    @uses(bit) == (old self).uses(bit) - pattern.count(each => each == bit)
  }

  for removed in pattern { @count(removed, -1) }
  not matches(@bits, pattern)
}

fn CountingFilter.count(edit self, bit: Size, change: Int) {
  uses = (@counts.get(bit) else 0) + change
  @counts[bit] = uses
  if uses > 0 { @bits.add(bit) } else { @bits.remove(bit) }
}

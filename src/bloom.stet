// Bloom filters of book titles. A filter never misses a title that was added to it, but it may
// match one that wasn't.
import bitset { BitSet }
import splitmix
import unicode
import xxh

// A title in the form that catalogs compare, in which case and surrounding spaces don't count.
pub type Title { key: Text }

pub Title is Equal

pub fn Title.new(typed: Str) -> Title { Title { key: unicode.name_key(typed) } }

// Hints are meant to be small, and these limits keep a typing slip from exhausting memory.
pub type BitCount = Int where 1 <= it <= 1_048_576
pub type HashCount = Int where 1 <= it <= 32

// All the libraries of a network have to use the same shape, or their filters couldn't be merged.
pub data Shape { bits: BitCount, hashes: HashCount }

// Returns the bits that stand for a title. The same bit may come up more than once.
pub fn Shape.pattern(self, title: Title) -> List<Size> {
  var state = xxh.xxh64(title.key), bits = List<Size>()
  for _ in 0..@hashes { bits.push(Size(splitmix.next(edit state) % u64(@bits))) }
  bits
}

// Returns true if a title with this pattern may have been added to the filter.
pub fn matches(filter: BitSet, pattern: [Size]) -> Bool {
  claim result == every bit in pattern { filter.has(bit) }

  pattern.all(bit => filter.has(bit))
}

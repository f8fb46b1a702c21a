// The layered filters that a library gives to a neighbor.
//
// Distances are counted from the neighbor that gets them, so the layer for one hop is the giver's
// own catalog. Each later layer merges the one before it from the giver's other neighbors. The last
// isn't passed on, so a hint can't circle the network after its book is gone.
import bitset { BitSet }

pub const max_hops = 3

pub type Hops = Int where 1 <= it <= max_hops

pub type Filter = Frozen<BitSet>

// Some of the layers, each known by its distance.
pub type LayerSet { flags: [Bool; max_hops] }

pub fn LayerSet.empty() -> LayerSet { LayerSet { flags: [false; max_hops] } }

pub fn LayerSet.full() -> LayerSet { LayerSet { flags: [true; max_hops] } }

pub fn LayerSet.has(self, hops: Hops) -> Bool { @flags[hops - 1] }

pub fn LayerSet.add(edit self, hops: Hops) {
  claim every other: Hops { @has(other) == (other == hops or (old self).has(other)) }

  @flags[hops - 1] = true
}

pub fn LayerSet.remove(edit self, hops: Hops) {
  claim every other: Hops { @has(other) == (other != hops and (old self).has(other)) }

  @flags[hops - 1] = false
}

// Whether a filter has just the bits of `heard`, leaving out `heard[from..to]`.
spec fn merges_all_but(merged: BitSet, heard: [Filter], from: Int, to: Int) -> Bool {
  every bit: Int {
    merged.has(bit)
      == any index, filter in heard { (index < from or index >= to) and filter.has(bit) }
  }
}

// Returns the filter to give each neighbor, from those that were heard from each. A neighbor's own
// is left out, since it could only lead a search back to it. So it gets those that come before its
// own and those that come after, which takes one pass in each direction.
pub fn merge_for_each(heard: [Filter]) -> List<BitSet> {
  claim result.size == heard.size
  claim every index, given in result { merges_all_but(given, heard, index, index + 1) }
  claim BitSet.add_all.calls.size <= 3 * heard.size

  var merged = List<BitSet>(), before = BitSet.new()
  for done, filter in heard {
    invariant merged.size == done and BitSet.add_all.calls.size == done
    invariant merges_all_but(before, heard, done, heard.size)
    invariant every index, given in merged { merges_all_but(given, heard, index, heard.size) }

    merged.push(before)
    before.add_all(filter)
  }

  var after = BitSet.new()
  for at, filter in reverse heard {
    invariant merged.size == heard.size and BitSet.add_all.calls.size == 3 * heard.size - 2 * at
    invariant merges_all_but(after, heard, 0, at)
    invariant every index, given in merged {
      merges_all_but(given, heard, index, if index < at { heard.size } else { index + 1 })
    }

    merged[at].add_all(after)
    after.add_all(filter)
  }

  merged
}

pub fn have_same_bits(first: BitSet, second: BitSet) -> Bool {
  // No change is overlooked. That none is imagined is only tested.
  claim if result {
    every bit: Int { first.has(bit) == second.has(bit) }
  }

  first == second
}

test "bits that came and went don't make hints differ" (kept: List<u8>, gone: List<u16>) {
  plain = BitSet.of(kept.map(bit => Size(bit)))
  var grown = copy plain
  for bit in gone { grown.add(256 + Int(bit)) }
  for bit in gone { grown.remove(256 + Int(bit)) }
  expect have_same_bits(grown, plain) and have_same_bits(plain, grown)
}

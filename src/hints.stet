// The layered filters that a library gives to a neighbor.
import bitset { BitSet }
import ./bloom

pub const max_hops = 3

pub type Hops = Int where 1 <= it <= max_hops

// Distances are counted from the neighbor that gets these, so `one_hop` is the giver's own catalog.
pub data Hints {
  one_hop: BitSet = BitSet.new(),
  two_hops: BitSet = BitSet.new(),
  three_hops: BitSet = BitSet.new(),
}

pub fn Hints.layer(self, hops: Hops) -> read BitSet {
  match hops {
    1 => @one_hop
    2 => @two_hops
    3 => @three_hops
  }
}

// Adds another neighbor's hints, which are a hop further away for whoever gets these. Its third
// layer is dropped, so a hint can't circle the network after its book is gone.
pub fn Hints.pass_on(edit self, heard: Hints) {
  claim identical(@one_hop, old @one_hop)
  claim every bit: Int {
    @two_hops.has(bit) == ((old @two_hops).has(bit) or heard.one_hop.has(bit))
  }

  claim every bit: Int {
    @three_hops.has(bit) == ((old @three_hops).has(bit) or heard.two_hops.has(bit))
  }

  @two_hops.add_all(heard.one_hop)
  @three_hops.add_all(heard.two_hops)
}

// Whether these have just the bits of `heard`, a hop further off, leaving out `heard[from..to]`.
pub spec fn Hints.passes_on_all_but(self, heard: [Frozen<Hints>], from: Int, to: Int) -> Bool {
  every bit: Int {
    @two_hops.has(bit)
        == (any index, hints in heard { (index < from or index >= to) and hints.one_hop.has(bit) })
      and @three_hops.has(bit)
        == (any index, hints in heard { (index < from or index >= to) and hints.two_hops.has(bit) })
  }
}

// Returns the hints to give each neighbor, from those that were heard from each. A neighbor's own
// are left out, since they could only lead a search back to it. So it gets those that come before
// its own and those that come after, which takes one pass in each direction.
pub fn merge_for_each(catalog_filter: BitSet, heard: [Frozen<Hints>]) -> List<Hints> {
  claim result.size == heard.size
  claim every index, given in result {
    identical(given.one_hop, catalog_filter) and given.passes_on_all_but(heard, index, index + 1)
  }

  claim BitSet.add_all.calls.size <= 6 * heard.size

  var merged = List<Hints>(), before = Hints { one_hop: catalog_filter }
  for done, hints in heard {
    invariant merged.size == done and BitSet.add_all.calls.size == 2 * done
    invariant identical(before.one_hop, catalog_filter)
    invariant before.passes_on_all_but(heard, done, heard.size)
    invariant every index, given in merged {
      identical(given.one_hop, catalog_filter) and given.passes_on_all_but(heard, index, heard.size)
    }

    merged.push(before)
    before.pass_on(hints)
  }

  var after = Hints {}
  for at, hints in reverse heard {
    invariant merged.size == heard.size and BitSet.add_all.calls.size == 6 * heard.size - 4 * at
    invariant after.passes_on_all_but(heard, 0, at)
    invariant every index, given in merged {
      identical(given.one_hop, catalog_filter)
        and given.passes_on_all_but(heard, index, if index < at { heard.size } else { index + 1 })
    }

    merged[at].two_hops.add_all(after.two_hops)
    merged[at].three_hops.add_all(after.three_hops)
    after.pass_on(hints)
  }

  merged
}

// Returns the least distance at which a title with this pattern may be held.
pub fn Hints.nearest(self, pattern: [Size]) -> Hops? {
  claim if result is some(hops) { bloom.matches(@layer(hops), pattern) }
  claim every hops: Hops {
    if bloom.matches(@layer(hops), pattern) { result is some(nearest) and nearest <= hops }
  }

  if bloom.matches(@one_hop, pattern) { return 1 }
  if bloom.matches(@two_hops, pattern) { return 2 }
  if bloom.matches(@three_hops, pattern) { return 3 }
  none
}

pub fn Hints.has_same_bits(self, other: Hints) -> Bool {
  // No change is overlooked. That none is imagined is only tested, and matters as much: each
  // needless edition would prompt another, so an exchange would never end.
  claim if result {
    every bit: Int {
      @one_hop.has(bit) == other.one_hop.has(bit)
        and @two_hops.has(bit) == other.two_hops.has(bit)
        and @three_hops.has(bit) == other.three_hops.has(bit)
    }
  }

  are_equal(@one_hop, other.one_hop)
    and are_equal(@two_hops, other.two_hops)
    and are_equal(@three_hops, other.three_hops)
}

// The prover needs this stated for one set at a time.
fn are_equal(first: BitSet, second: BitSet) -> Bool {
  claim if result {
    every bit: Int { first.has(bit) == second.has(bit) }
  }

  first == second
}

test "a hint gets one hop further each time it's passed on, and ends at three" {
  var hints = Hints { one_hop: BitSet.of([4, 70]) }
  for expected in 1..=max_hops {
    expect hints.nearest([4, 70]) == expected and hints.nearest([4, 5]) is none
    var next = Hints {}
    next.pass_on(hints)
    expect not next.has_same_bits(hints)
    hints = next
  }

  expect hints.has_same_bits(Hints {})
}

test "bits that came and went don't make hints differ" (kept: List<u8>, gone: List<u16>) {
  plain = BitSet.of(kept.map(bit => Size(bit)))
  var grown = copy plain
  for bit in gone { grown.add(256 + Int(bit)) }
  for bit in gone { grown.remove(256 + Int(bit)) }
  expect Hints { one_hop: grown, two_hops: plain, three_hops: grown }.has_same_bits(Hints {
    one_hop: plain,
    two_hops: grown,
    three_hops: plain,
  })
}

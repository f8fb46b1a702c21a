// What a library has heard from its neighbors, and what it still has to tell them.
//
// Messages may be late, repeated or lost. So each edition of a neighbor's hints replaces the last
// one whole, has a higher version, and is sent until it's acknowledged.
import bitset { BitSet }
import ./hints { Hints, Hops }

pub type Name = Text

// Both sides start from version 0, which is empty and is never sent.
pub data Edition { version: Int = 0, hints: Frozen<Hints> = Frozen.of(Hints {}) }

// A neighbor whose hints say that a title may be this many hops away, in its direction.
pub data Lead { neighbor: Name, hops: Hops }

pub type Neighbor {
  pub readonly heard: Edition = Edition {},
  pub readonly told: Edition = Edition {},
  acknowledged: Int = 0,
}

pub fn Neighbor.is_up_to_date(self) -> Bool { @acknowledged == @told.version }

pub type Neighbors { pub readonly by_name: Map<Name, Neighbor> = Map() }

pub fn Neighbors.new() -> Neighbors { Neighbors {} }

pub fn Neighbors.add(edit self, name: Str) {
  if not @by_name.has(name) { @by_name[name] = Neighbor {} }
}

// Keeps a neighbor's edition if it's newer than the one that's here, and returns whether it was.
pub fn Neighbors.hear(edit self, name: Str, edition: Edition) -> Bool {
  require @by_name.has(name)
  claim result == (edition.version > (old @by_name)[name].heard.version)
  claim if result { identical(@by_name[name].heard, edition) } else { identical(self, old self) }

  if edition.version <= @by_name[name].heard.version { return false }
  @by_name[name].heard = edition
  true
}

pub fn Neighbors.acknowledge(edit self, name: Str, version: Int) {
  edit neighbor = @by_name[name]
  neighbor.acknowledged = max(neighbor.acknowledged, version)
}

// Starts a new edition for each neighbor whose hints have changed.
pub fn Neighbors.revise(edit self, catalog_filter: BitSet) {
  for name in @by_name.keys() {
    latest = @hints_for(name, catalog_filter)
    edit told = @by_name[name].told
    if not latest.has_same_bits(told.hints) {
      told = Edition { version: told.version + 1, hints: Frozen.of(latest) }
    }
  }
}

// A neighbor's own hints are left out, since they could only lead a search back to it.
fn Neighbors.hints_for(self, recipient: Str, catalog_filter: BitSet) -> Hints {
  // Nothing that the library holds or has heard of within two hops is left out.
  claim identical(result.one_hop, catalog_filter)
  claim every name, neighbor in @by_name {
    name == recipient or result.passes_on(neighbor.heard.hints)
  }

  var merged = Hints { one_hop: catalog_filter }
  for name, neighbor in @by_name {
    if name != recipient { merged.pass_on(neighbor.heard.hints) }
  }

  merged
}

// Returns the leads for a title, in the order that the neighbors were added.
pub fn Neighbors.leads(self, pattern: [Size]) -> List<Lead> {
  @by_name.filter_map((name, neighbor) => {
    Lead { neighbor: name, hops: try neighbor.heard.hints.nearest(pattern) }
  })
}

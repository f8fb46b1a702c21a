// What a library has heard from its neighbors, and what it still has to tell them.
//
// Messages may be late, repeated or lost. So each edition of a neighbor's hints replaces the last
// one whole, has a higher version, and is sent until it's acknowledged.
import bitset { BitSet }
import ./hints { Hints, Hops }

pub type Name = Text

// Both sides start from version 0, which is empty and is never sent.
pub data Edition { version: Int = 0, hints: Frozen<Hints> = Frozen.of(Hints {}) }

// Whether this edition is `latest`, or one that came before it.
pub spec fn Edition.is_up_to(self, latest: Edition) -> Bool {
  @version < latest.version or identical(self, latest)
}

// A neighbor whose hints say that a title may be this many hops away, in its direction.
pub data Lead { neighbor: Name, hops: Hops }

pub type Neighbor {
  pub readonly heard: Edition = Edition {},
  pub readonly told: Edition = Edition {},
  pub readonly acknowledged: Int = 0,
}

pub fn Neighbor.is_up_to_date(self) -> Bool { @acknowledged == @told.version }

pub spec fn Neighbor.is_revision_of(self, was: Neighbor) -> Bool {
  identical(@heard, was.heard)
    and @acknowledged == was.acknowledged
    and (identical(@told, was.told) or @told.version > was.told.version)
}

pub type Neighbors { pub readonly by_name: Map<Name, Neighbor> = Map() }

pub fn Neighbors.new() -> Neighbors { Neighbors {} }

pub fn Neighbors.add(edit self, name: Str) {
  claim @by_name.has(name)
  claim if (old @by_name).has(name) { identical(self, old self) }

  if not @by_name.has(name) { @by_name[name] = Neighbor {} }
}

// Keeps a neighbor's edition if it's newer than the one that's here, and returns whether it was.
pub fn Neighbors.hear(edit self, name: Str, edition: Edition) -> Bool {
  require @by_name.has(name)
  claim result == (edition.version > (old @by_name)[name].heard.version)
  claim if result { identical(@by_name[name].heard, edition) } else { identical(self, old self) }

  if edition.version <= @by_name[name].heard.version { return false }
  @by_name[name].heard = edition
  true
}

pub fn Neighbors.acknowledge(edit self, name: Str, version: Int) {
  edit neighbor = @by_name[name]
  neighbor.acknowledged = max(neighbor.acknowledged, version)
}

// Whether a neighbor other than `recipient` has this bit in one layer of its hints.
pub spec fn Neighbors.has_heard(self, recipient: Str, hops: Hops, bit: Int) -> Bool {
  any name, neighbor in @by_name {
    name != recipient and neighbor.heard.hints.layer(hops).has(bit)
  }
}

// Whether hints for `recipient` have just the catalog's bits at one hop, and just the other
// neighbors' bits a hop further than they were heard.
pub spec fn Neighbors.are_right_for(
  self,
  recipient: Str,
  catalog_filter: BitSet,
  given: Hints,
) -> Bool {
  every bit: Int {
    given.one_hop.has(bit) == catalog_filter.has(bit)
      and given.two_hops.has(bit) == @has_heard(recipient, 1, bit)
      and given.three_hops.has(bit) == @has_heard(recipient, 2, bit)
  }
}

pub spec fn Neighbors.is_revised(self, catalog_filter: BitSet) -> Bool {
  every name, neighbor in @by_name { @are_right_for(name, catalog_filter, neighbor.told.hints) }
}

// Starts a new edition for each neighbor whose hints have changed.
pub fn Neighbors.revise(edit self, catalog_filter: BitSet) {
  claim @is_revised(catalog_filter)
  claim @by_name.keys() == (old @by_name).keys()

  // However many neighbors there are, each costs only a few merges of one filter into another.
  claim BitSet.add_all.calls.size <= 6 * @by_name.size

  // Only an edition changes, and then it has a higher version, so the neighbor will take it.
  claim every name, was in old @by_name {
    @by_name.get(name) is some(now) and now.is_revision_of(was)
  }

  names = @by_name.keys()
  for done, latest in take @hints_for_each(catalog_filter) {
    invariant @by_name.keys() == names
    invariant every other, was in old @by_name {
      @by_name.get(other) is some(now) and now.is_revision_of(was)
    }

    invariant every other in names[..done] {
      (old self).are_right_for(other, catalog_filter, @by_name[other].told.hints)
    }

    edit told = @by_name[names[done]].told
    if not latest.has_same_bits(told.hints) {
      told = Edition { version: told.version + 1, hints: Frozen.of(latest) }
    }
  }
}

// Returns the hints to give each neighbor, in the order that they were added.
fn Neighbors.hints_for_each(self, catalog_filter: BitSet) -> List<Hints> {
  claim result.size == @by_name.size
  claim every index, name in @by_name.keys() { @are_right_for(name, catalog_filter, result[index]) }

  hints.merge_for_each(catalog_filter, @by_name.keys().map(name => @by_name[name].heard.hints))
}

// Whether these are the leads for a title with this pattern: each comes from a layer that matches,
// and each layer that matches has a lead that's at least as near.
pub spec fn Neighbors.has_leads(self, pattern: [Size], leads: [Lead]) -> Bool {
  (every lead in leads { @hints_at(lead.neighbor, lead.hops, pattern) })
    and every name: Name, hops: Hops {
      if @hints_at(name, hops, pattern) {
        any lead in leads { lead.neighbor == name and lead.hops <= hops }
      }
    }
}

// Whether one layer of the hints that were heard from a neighbor matches a pattern.
pub spec fn Neighbors.hints_at(self, name: Str, hops: Hops, pattern: [Size]) -> Bool {
  @by_name.get(name) is some(neighbor)
    and every bit in pattern { neighbor.heard.hints.layer(hops).has(bit) }
}

// Returns the leads for a title, in the order that the neighbors were added.
pub fn Neighbors.leads(self, pattern: [Size]) -> List<Lead> {
  claim @has_leads(pattern, result)

  @by_name.filter_map((name, neighbor) => {
    Lead { neighbor: name, hops: try neighbor.heard.hints.nearest(pattern) }
  })
}

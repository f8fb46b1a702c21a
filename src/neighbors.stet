// What a library has heard from its neighbors, and what it still has to tell them.
//
// Messages may be late, repeated or lost. So each edition of a layer of a neighbor's hints replaces
// the last one whole, has a higher version, and is sent until it's acknowledged.
import bitset { BitSet }
import ./bloom
import ./hints { Filter, Hops, max_hops }
import ./names { Name }

// Both sides start from version 0, which is empty and is never sent.
pub data Edition { version: Int = 0, filter: Filter = Frozen.of(BitSet.new()) }

// Whether this edition is `latest`, or one that came before it.
pub spec fn Edition.is_up_to(self, latest: Edition) -> Bool {
  @version < latest.version or identical(self, latest)
}

// A neighbor whose hints say that a title may be this many hops away, in its direction.
pub data Lead { neighbor: Name, hops: Hops }

// One layer of the hints that go each way along a link.
pub type Layer {
  pub readonly heard: Edition = Edition {},
  pub readonly told: Edition = Edition {},
  pub readonly acknowledged: Int = 0,
}

pub fn Layer.is_acknowledged(self) -> Bool { @acknowledged == @told.version }

// Whether nothing has been told or heard yet.
pub spec fn Layer.is_new(self) -> Bool { identical(self, Layer {}) }

pub spec fn Layer.is_revision_of(self, was: Layer) -> Bool {
  identical(@heard, was.heard)
    and @acknowledged == was.acknowledged
    and (identical(@told, was.told) or @told.version > was.told.version)
}

pub type Neighbor { layers: [Layer; max_hops] = [Layer {}, Layer {}, Layer {}] }

pub fn Neighbor.layer(self, hops: Hops) -> read Layer { @layers[hops - 1] }

// Whether this differs from `was` only by a revision of one layer.
pub spec fn Neighbor.is_revision_of(self, was: Neighbor, hops: Hops) -> Bool {
  @layer(hops).is_revision_of(was.layer(hops))
    and every other: Hops { other == hops or identical(@layer(other), was.layer(other)) }
}

// Returns the least distance at which this neighbor's hints say that a title may be held.
fn Neighbor.nearest(self, pattern: [Size]) -> Hops? {
  claim if result is some(hops) { bloom.matches(@layer(hops).heard.filter, pattern) }
  claim every hops: Hops {
    if bloom.matches(@layer(hops).heard.filter, pattern) {
      result is some(nearest) and nearest <= hops
    }
  }

  if bloom.matches(@layer(1).heard.filter, pattern) { return 1 }
  if bloom.matches(@layer(2).heard.filter, pattern) { return 2 }
  if bloom.matches(@layer(3).heard.filter, pattern) { return 3 }
  none
}

pub type Neighbors { pub readonly by_name: Map<Name, Neighbor> = Map() }

pub fn Neighbors.new() -> Neighbors { Neighbors {} }

pub fn Neighbors.add(edit self, name: Str) {
  claim @by_name.has(name)
  claim if (old @by_name).has(name) { identical(self, old self) }

  if not @by_name.has(name) { @by_name[name] = Neighbor {} }
}

// Keeps a neighbor's edition if it's newer than the one that's here, and returns whether it was.
pub fn Neighbors.hear(edit self, name: Str, hops: Hops, edition: Edition) -> Bool {
  require @by_name.has(name)
  claim result == (edition.version > (old @by_name)[name].layer(hops).heard.version)
  claim if result {
    identical(@by_name[name].layer(hops).heard, edition)
  } else {
    identical(self, old self)
  }

  if edition.version <= @by_name[name].layer(hops).heard.version { return false }
  @by_name[name].layers[hops - 1].heard = edition
  true
}

pub fn Neighbors.acknowledge(edit self, name: Str, hops: Hops, version: Int) {
  edit layer = @by_name[name].layers[hops - 1]
  layer.acknowledged = max(layer.acknowledged, version)
}

// Whether a neighbor other than `recipient` has this bit in one layer of its hints.
pub spec fn Neighbors.has_heard(self, recipient: Str, hops: Hops, bit: Int) -> Bool {
  any name, neighbor in @by_name {
    name != recipient and neighbor.layer(hops).heard.filter.has(bit)
  }
}

// Whether a layer for `recipient` has just the catalog's bits if it's the first, and otherwise just
// the other neighbors' bits, a hop further than they were heard.
pub spec fn Neighbors.is_right_for(
  self,
  recipient: Str,
  hops: Hops,
  catalog_filter: BitSet,
  given: BitSet,
) -> Bool {
  every bit: Int {
    given.has(bit)
      == if hops == 1 { catalog_filter.has(bit) } else { @has_heard(recipient, hops - 1, bit) }
  }
}

pub spec fn Neighbors.is_revised(self, hops: Hops, catalog_filter: BitSet) -> Bool {
  every name, neighbor in @by_name {
    @is_right_for(name, hops, catalog_filter, neighbor.layer(hops).told.filter)
  }
}

// Starts a new edition of one layer, for each neighbor for which that has changed.
pub fn Neighbors.revise(edit self, hops: Hops, catalog_filter: BitSet) {
  claim @is_revised(hops, catalog_filter)
  claim @by_name.keys() == (old @by_name).keys()
  claim every other: Hops {
    if (old self).is_revised(other, catalog_filter) { @is_revised(other, catalog_filter) }
  }

  // However many neighbors there are, each costs only a few merges of one filter into another.
  claim BitSet.add_all.calls.size <= if hops == 1 { 0 } else { 3 * @by_name.size }

  // Only an edition changes, and then it has a higher version, so the neighbor will take it.
  claim every name, was in old @by_name {
    @by_name.get(name) is some(now) and now.is_revision_of(was, hops)
  }

  names = @by_name.keys()
  for done, latest in take @filter_for_each(hops, catalog_filter) {
    invariant @by_name.keys() == names
    invariant every other, was in old @by_name {
      @by_name.get(other) is some(now) and now.is_revision_of(was, hops)
    }

    invariant every other in names[..done] {
      (old self).is_right_for(other, hops, catalog_filter, @by_name[other].layer(hops).told.filter)
    }

    edit told = @by_name[names[done]].layers[hops - 1].told
    if not hints.have_same_bits(latest, told.filter) {
      told = Edition { version: told.version + 1, filter: latest }
    }
  }

  prove every recipient: Name, layer: Hops, bit: Int {
    @has_heard(recipient, layer, bit) == (old self).has_heard(recipient, layer, bit)
  }
}

// Returns one layer for each neighbor, in the order that they were added.
fn Neighbors.filter_for_each(self, hops: Hops, catalog_filter: BitSet) -> List<Filter> {
  claim result.size == @by_name.size
  claim every index, name in @by_name.keys() {
    @is_right_for(name, hops, catalog_filter, result[index])
  }

  if hops == 1 { return List.filled(@by_name.size, Frozen.of(catalog_filter)) }

  heard = @by_name.values().map(neighbor => neighbor.layer(hops - 1).heard.filter)
  var filters = List<Filter>()
  for merged in take hints.merge_for_each(heard) { filters.push(Frozen.of(merged)) }
  filters
}

// Whether these are the leads for a title with this pattern: each comes from a layer that matches,
// and each layer that matches has a lead that's at least as near.
pub spec fn Neighbors.has_leads(self, pattern: [Size], leads: [Lead]) -> Bool {
  (every lead in leads { @hints_at(lead.neighbor, lead.hops, pattern) })
    and every name: Name, hops: Hops {
      if @hints_at(name, hops, pattern) {
        any lead in leads { lead.neighbor == name and lead.hops <= hops }
      }
    }
}

// Whether one layer of the hints that were heard from a neighbor matches a pattern.
pub spec fn Neighbors.hints_at(self, name: Str, hops: Hops, pattern: [Size]) -> Bool {
  @by_name.get(name) is some(neighbor)
    and every bit in pattern { neighbor.layer(hops).heard.filter.has(bit) }
}

// Returns the leads for a title, in the order that the neighbors were added.
pub fn Neighbors.leads(self, pattern: [Size]) -> List<Lead> {
  claim @has_leads(pattern, result)

  @by_name.filter_map((name, neighbor) => {
    Lead { neighbor: name, hops: try neighbor.nearest(pattern) }
  })
}

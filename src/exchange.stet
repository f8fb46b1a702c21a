// Decides which hints the network carries, and when.
//
// A new book changes hints up to three hops around it, and most of those change again before any
// search reads them. So a change only marks the libraries that it leaves behind, and a library
// catches up when its hints are needed, in just the layers that are. All that it learns still comes
// in its neighbors' messages.
part of network

// A number of layers, counted from the one for one hop.
pub type Depth = Int where 0 <= it <= max_hops

// How many layers of its hints each library is known to have up to date. One that has all of them
// has no entry.
type Behind = Map<Name, Depth>

fn depth(behind: Behind, name: Name) -> Depth { behind.get(name) else max_hops }

// Marks a library as up to date in no more than `most` layers. What it passes on is a hop further
// off, so its neighbors keep a layer more.
fn fall_behind(edit behind: Behind, libraries: Map<Name, Library>, name: Name, most: Depth) {
  decreases max_hops - most

  if depth(behind, name) <= most { return }
  behind[name] = most
  if most + 1 < max_hops {
    leave_neighbors_behind(edit behind, libraries, name, most + 1)
  }
}

fn leave_neighbors_behind(
  edit behind: Behind,
  libraries: Map<Name, Library>,
  name: Name,
  most: Depth,
) {
  for neighbor, _ in libraries[name].neighbors.by_name {
    fall_behind(edit behind, libraries, neighbor, most)
  }
}

// Call this after changing a library's catalog or links. If it had news before that, its neighbors
// are behind already, so a long catalog marks them just once.
fn note_news(edit behind: Behind, libraries: Map<Name, Library>, name: Name, had_news: Bool) {
  if not had_news and libraries[name].needs_revision(1) {
    leave_neighbors_behind(edit behind, libraries, name, 0)
  }
}

// Whether `hearer` has acknowledged a layer from `giver` that was made from up-to-date hints.
fn is_settled(
  behind: Behind,
  libraries: Map<Name, Library>,
  giver: Name,
  hearer: Name,
  hops: Hops,
) -> Bool {
  depth(behind, giver) >= hops - 1
    and libraries.get(giver) is some(library)
    and not library.needs_revision(hops)
    and library.neighbors.by_name.get(hearer) is some(neighbor)
    and neighbor.layer(hops).acknowledged >= neighbor.layer(hops).told.version
}

// Whether a library and its online neighbors have nothing to tell each other.
fn Network.has_missed_nothing(self, name: Name) -> Bool {
  for other in @online_neighbors(name) {
    for hops in 1..=max_hops {
      if not is_settled(@behind, @libraries, name, other, hops) { return false }
      if not is_settled(@behind, @libraries, other, name, hops) { return false }
    }
  }

  true
}

fn Network.online_neighbors(self, name: Name) -> List<Name> {
  @libraries[name].neighbors.by_name.keys().filter(neighbor => @is_online(neighbor))
}

// Brings every library's hints up to date.
pub fn Network.exchange_hints(edit self) {
  // However messages were lost or overtaken, no online library is left with old hints from another.
  claim every name, library in @libraries {
    every other, _ in library.neighbors.by_name {
      @offline.has(name)
        or @offline.has(other)
        or (@libraries.get(other) is some(giver)
          and every hops: Hops { library.is_current_with(giver, hops) })
    }
  }

  // It can't get there by closing a library, cutting a link or changing a catalog.
  claim identical(@offline, old @offline) and has_same_layout(@libraries, old @libraries)

  for name in @behind.keys() { @catch_up(name, max_hops) }
}

// Brings the hints that a library and its neighbors have from each other up to date.
pub fn Network.exchange_hints_around(edit self, name: Name) {
  if not @is_online(name) { return }
  for neighbor in @online_neighbors(name) { @catch_up(neighbor, max_hops) }
  @catch_up(name, max_hops)
}

// Brings a library's first `layers` layers up to date. Its neighbors make each from the one before,
// so they catch up on that first.
fn Network.catch_up(edit self, name: Name, layers: Depth) {
  decreases layers

  if depth(@behind, name) >= layers { return }
  @catch_up(name, layers - 1)
  if @is_online(name) {
    for giver in @online_neighbors(name) {
      @catch_up(giver, layers - 1)
      @carry_hints(giver, name, layers)
    }
  }

  if layers == max_hops { _ = @behind.swap_remove(name) } else { @behind[name] = layers }
}

// Has `giver` send one layer of its hints until that's acknowledged.
fn Network.carry_hints(edit self, giver: Name, hearer: Name, hops: Hops) {
  while @libraries[giver].share_hints(hearer, hops) is some(envelope) {
    @send(envelope)
    @deliver_all()
  }
}

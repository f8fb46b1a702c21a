// Decides which hints the network carries, and when.
//
// A new book changes hints up to three hops around it, and most of those change again before any
// search reads them. So a change only marks the libraries that it leaves behind, and a library
// catches up when its hints are needed, in just the layers that are. All that it learns still comes
// in its neighbors' messages.
//
// Four words say how far one layer of hints has got:
// - It's *revised* when its giver has worked it out from the catalog and the hints that it has now.
//   Those hints may be old themselves.
// - It's *current* when it's revised, and the hearer has that edition. This compares two libraries,
//   so only claims speak of it.
// - It's *settled* when it's revised from hints that are up to date, and the giver has had the
//   hearer's acknowledgment. So it's current, and the giver has nothing more to send.
// - A library has it *up to date* when `Progress` says so. It's then settled with each online
//   neighbor, if the library is online. Otherwise the library is *behind* in it, until it catches
//   up, though it may turn out to have missed nothing.
part of network

// Whether a library and its online neighbors have nothing to tell each other.
fn Network.has_missed_nothing(self, name: Name) -> Bool {
  claim if result {
    every other: Name, hops: Hops {
      if are_linked(@libraries, name, other) and not @offline.has(other) {
        @progress.is_settled(@libraries, name, other, hops)
          and @progress.is_settled(@libraries, other, name, hops)
      }
    }
  }

  @online_neighbors(name).all(other => @owes_nothing(name, other) and @owes_nothing(other, name))
}

fn Network.owes_nothing(self, giver: Name, hearer: Name) -> Bool {
  claim if result {
    every hops: Hops { @progress.is_settled(@libraries, giver, hearer, hops) }
  }

  for hops in 1..=max_hops {
    if not @progress.is_settled(@libraries, giver, hearer, hops) { return false }
  }

  true
}

fn Network.online_neighbors(self, name: Name) -> List<Name> {
  claim every other: Name {
    result.has(other) == (are_linked(@libraries, name, other) and not @offline.has(other))
  }

  @libraries[name].neighbors.by_name.keys().filter(neighbor => @is_online(neighbor))
}

// Whether the same libraries are online and linked as `before`, none is further behind, and every
// layer that an online one had settled still is.
spec fn Network.has_lost_no_ground(self, before: Network) -> Bool {
  identical(@offline, before.offline)
    and (every name: Name {
      @progress.layers_up_to_date(name) >= before.progress.layers_up_to_date(name)
    })
    and (every name: Name, other: Name {
      are_linked(@libraries, name, other) == are_linked(before.libraries, name, other)
    })
    and every giver: Name, hearer: Name, hops: Hops {
      if not @offline.has(giver)
          and before.progress.is_settled(before.libraries, giver, hearer, hops) {
        @progress.is_settled(@libraries, giver, hearer, hops)
      }
    }
}

// Whether `hearer` has heard just what `giver` would now tell it in one layer.
spec fn Network.is_current(self, hearer: Name, giver: Name, hops: Hops) -> Bool {
  @libraries.get(hearer) is some(hearing)
    and @libraries.get(giver) is some(giving)
    and hearing.is_current_with(giving, hops)
}

spec fn Network.is_open_link(self, name: Name, other: Name) -> Bool {
  are_linked(@libraries, name, other) and not @offline.has(name) and not @offline.has(other)
}

// A library that isn't behind in a layer has it current, made from layers that aren't behind
// either.
proof fn up_to_date_is_current(network: Network, hearer: Name, giver: Name, hops: Hops) {
  require network.is_open_link(hearer, giver), hops <= network.progress.layers_up_to_date(hearer)
  claim network.is_current(hearer, giver, hops)
    and hops - 1 <= network.progress.layers_up_to_date(giver)

  prove side(network.libraries, hearer, giver, hops) is not none
  prove side(network.libraries, giver, hearer, hops) is not none
}

// So every open way from a library, as far as it's up to date, has the current hints that
// `nearest_copy_is_not_missed` supposes.
pub proof fn way_is_current(network: Network, way: [Name]) {
  require way.size >= 2, way.size - 1 <= network.progress.layers_up_to_date(way[0])
  require every hop in 1..way.size { network.is_open_link(way[hop - 1], way[hop]) }
  decreases way.size
  claim every hop in 1..way.size { network.is_current(way[hop - 1], way[hop], way.size - hop) }

  up_to_date_is_current(network, way[0], way[1], way.size - 1)
  if way.size > 2 { way_is_current(network, way[1..]) }
}

// Stops hints from spreading, once they've got as far as they would have by now.
pub fn Network.pause_hints(edit self) {
  @exchange_hints()
  @are_hints_paused = true
}

pub fn Network.resume_hints(edit self) { @are_hints_paused = false }

// Brings every library's hints up to date, unless hints are paused.
pub fn Network.exchange_hints(edit self) {
  // However messages were lost or overtaken, no online library is left with old hints from another.
  claim every name: Name, other: Name, hops: Hops {
    if not (old @are_hints_paused) and @is_open_link(name, other) { @is_current(name, other, hops) }
  } by {
    up_to_date_is_current(self, name, other, hops)
  }

  // It can't get there by closing a library, cutting a link or changing a catalog.
  claim identical(@offline, old @offline) and keeps_books_and_links(@libraries, old @libraries)

  if @are_hints_paused { return }
  names = @progress.libraries_behind()
  for done, name in names {
    invariant keeps_books_and_links(@libraries, old @libraries) and @has_lost_no_ground(old self)
    invariant every other in names[..done] { @progress.layers_up_to_date(other) == max_hops }

    @catch_up(name, max_hops)
  }

  prove every name: Name { @progress.layers_up_to_date(name) == max_hops }
}

// Brings the hints that a library and its neighbors have from each other up to date, unless hints
// are paused.
fn Network.exchange_hints_around(edit self, name: Name) {
  claim every other: Name {
    if not (old @are_hints_paused) and @is_open_link(name, other) {
      @progress.layers_up_to_date(name) == max_hops
        and @progress.layers_up_to_date(other) == max_hops
    }
  }

  claim identical(@offline, old @offline) and keeps_books_and_links(@libraries, old @libraries)

  if @are_hints_paused or not @is_online(name) { return }
  neighbors = @online_neighbors(name)
  for done, neighbor in neighbors {
    invariant keeps_books_and_links(@libraries, old @libraries) and @has_lost_no_ground(old self)
    invariant every other in neighbors[..done] { @progress.layers_up_to_date(other) == max_hops }

    @catch_up(neighbor, max_hops)
  }

  @catch_up(name, max_hops)
}

// Brings a library's first `layers` layers up to date. Its neighbors make each from the one before,
// so they catch up on that first.
fn Network.catch_up(edit self, name: Name, layers: LayerCount) {
  decreases layers
  claim every other: Name {
    @progress.layers_up_to_date(other) <= max((old @progress).layers_up_to_date(other), layers)
  }

  claim @progress.layers_up_to_date(name) >= layers and @has_lost_no_ground(old self)
  claim keeps_books_and_links(@libraries, old @libraries)

  if @progress.layers_up_to_date(name) >= layers { return }
  @catch_up(name, layers - 1)
  if @is_online(name) {
    givers = @online_neighbors(name)
    for done, giver in givers {
      invariant keeps_books_and_links(@libraries, old @libraries) and @has_lost_no_ground(old self)
      invariant @progress.layers_up_to_date(name) >= layers - 1
      invariant every other: Name {
        @progress.layers_up_to_date(other)
          <= max((old @progress).layers_up_to_date(other), layers - 1)
      }

      invariant every other in givers[..done] {
        @progress.is_settled(@libraries, other, name, layers)
      }

      @catch_up(giver, layers - 1)
      @carry_hints(giver, name, layers)
    }
  }

  @progress.record(name, layers)
}

// Has `giver` send one layer of its hints until that's acknowledged.
fn Network.carry_hints(edit self, giver: Name, hearer: Name, hops: Hops) {
  claim keeps_books_and_links(@libraries, old @libraries) and @has_lost_no_ground(old self)
  claim @progress.layers_up_to_date(giver) < hops - 1
    or @progress.is_settled(@libraries, giver, hearer, hops)

  while @libraries[giver].share_hints(hearer, hops) is some(envelope) {
    invariant keeps_books_and_links(@libraries, old @libraries) and @has_lost_no_ground(old self)

    @send(envelope)
    @deliver_all()
  }
}

// A simulated network of libraries: its state, what's always true of that, and the changes that a
// script makes to it. Each of its other jobs is a part:
// - post carries envelopes between neighbors.
// - progress tracks which libraries' hints are behind.
// - exchange decides which hints are posted, and when.
// - requests runs searches.
// - van moves books.
part exchange, post, progress, requests, van

import random
import ./bloom { Shape }
import ./catalog { Confirmation, Copies }
import ./hints { Hops, max_hops }
import ./library { Envelope, Library, Objection, SearchId }
import ./names { Name }
import ./neighbors { Layer }
import ./search { Search }
import ./titles { Title }

pub type Network {
  pub readonly shape: Shape,
  pub readonly libraries: Map<Name, Library> = Map(),
  offline: Set<Name> = Set(),
  are_hints_paused: Bool = false,
  progress: Progress = Progress {},
  in_flight: List<Envelope> = [],
  loss: LossPercent,
  rng: random.Rng,
  // Questions and answers are lost by draws of their own. Otherwise a search's luck would depend on
  // how many hints had been sent, and so on when they were exchanged, or on a repeated line.
  search_rng: random.Rng,
}
  claim every name, library in @libraries {
    library.catalog.owner == name and library.catalog.shape == @shape
  }
  // Links join two libraries, both ways. A library has only heard editions that it was told, and
  // has only acknowledged those that it heard.
  claim every giver: Name, hearer: Name, hops: Hops {
    if side(@libraries, giver, hearer, hops) is some(giving) {
      giver != hearer
        and side(@libraries, hearer, giver, hops) is some(hearing)
        and hearing.heard.is_up_to(giving.told)
        and giving.acknowledged <= hearing.heard.version
    }
  }
  claim every envelope in @in_flight { is_genuine(envelope, @libraries) }
  // In each layer that it isn't behind in, an online library has all that its online neighbors owe.
  claim every giver: Name, hearer: Name, hops: Hops {
    side(@libraries, giver, hearer, hops) is none
      or @offline.has(giver)
      or @offline.has(hearer)
      or @progress.layers_up_to_date(hearer) < hops
      or @progress.is_settled(@libraries, giver, hearer, hops)
  }
  // The copies that a library has out are just those that reading rooms have from it.
  claim every lender: Name, title: Title {
    copies_out(@libraries, lender, title) == copies_borrowed(@libraries, lender, title)
  }

spec fn are_linked(libraries: Map<Name, Library>, name: Name, other: Name) -> Bool {
  libraries.get(name) is some(library) and library.neighbors.by_name.has(other)
}

// What one library knows of one layer of its link to another.
spec fn side(libraries: Map<Name, Library>, name: Name, other: Name, hops: Hops) -> Layer? {
  (try libraries.get(name)).side(other, hops)
}

// Whether every library is still there, with its catalog, its loans and its links. Its hints and
// searches may have moved on.
spec fn keeps_books_and_links(now: Map<Name, Library>, before: Map<Name, Library>) -> Bool {
  every name, was in before {
    now.get(name) is some(library)
      and identical(library.catalog, was.catalog)
      and identical(library.loans, was.loans)
      and every other, _ in was.neighbors.by_name { library.neighbors.by_name.has(other) }
  }
}

pub fn Network.new(shape: Shape, loss: LossPercent, seed: Int) -> Network {
  Network { shape, loss, rng: random.new(~seed), search_rng: random.new(seed) }
}

pub fn Network.add_library(edit self, name: Name) {
  require not @libraries.has(name)

  @libraries[name] = Library(name, @shape)
}

pub fn Network.link(edit self, first: Name, second: Name) {
  require first != second

  if @libraries[first].neighbors.by_name.has(second) { return }
  @progress.track_change(edit @libraries, first, (edit library) => library.add_neighbor(second))
  @progress.track_change(edit @libraries, second, (edit library) => library.add_neighbor(first))
  prove every name: Name, other: Name, hops: Hops {
    if (name == first and other == second) or (name == second and other == first) {
      side(@libraries, name, other, hops) is some(layer) and layer.is_new()
    } else {
      identical(side(@libraries, name, other, hops), side(old @libraries, name, other, hops))
    }
  }

  @progress.fall_behind(@libraries, first, 0)
  @progress.fall_behind(@libraries, second, 0)
}

pub fn Network.add_title(edit self, name: Name, title: Title) {
  @progress.track_change(edit @libraries, name, (edit library) => library.add_title(title))
}

// Returns the waiting rooms that the library then lends to.
pub fn Network.set_copies(edit self, name: Name, title: Title, copies: Copies) -> List<Name> {
  claim @libraries[name].has_served(result, title, (old @libraries)[name].loans, returned: 0)

  served = @progress.track_change(edit @libraries, name, (edit library) => {
    library.set_copies(title, copies)
  })

  deliver_copies(edit @libraries, name, title, served)
  served
}

// Returns the rooms whose waits are canceled, or none if the library doesn't hold the title.
pub fn Network.remove_title(edit self, name: Name, title: Title) -> List<Name>? {
  @progress.track_change(edit @libraries, name, (edit library) => library.remove_title(title))
}

pub fn Network.is_online(self, name: Str) -> Bool { not @offline.has(name) }

// The library keeps its catalog, and its neighbors aren't told. Both sides keep the hints that
// would have reached them by now.
pub fn Network.take_offline(edit self, name: Name) {
  @exchange_hints_around(name)
  @offline.add(name)
}

pub fn Network.bring_online(edit self, name: Name) {
  if @is_online(name) { return }
  if not @has_missed_nothing(name) {
    @progress.leave_neighbors_behind(@libraries, name, 0)
    @progress.fall_behind(@libraries, name, 0)
  }

  @offline.swap_remove(name)
}

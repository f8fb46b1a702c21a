// A simulated network of libraries. It carries envelopes between neighbors in a random order, loses
// some, and drops those to or from a library that's offline. Books go by van, which reaches any
// library, and never loses or repeats a delivery.
part exchange, van

import random
import ./bloom { Shape }
import ./catalog { Confirmation, Copies }
import ./hints { Hops, max_hops }
import ./library { Envelope, Library, Objection, SearchId }
import ./names { Name }
import ./neighbors { Layer }
import ./search { Search }
import ./titles { Title }

// If every message were lost, an exchange of hints would never end.
pub type LossPercent = Int where 0 <= it <= 99

pub type Network {
  pub readonly shape: Shape,
  pub readonly libraries: Map<Name, Library> = Map(),
  offline: Set<Name> = Set(),
  behind: Behind = Map(),
  in_flight: List<Envelope> = [],
  loss: LossPercent,
  rng: random.Rng,
  // Questions and answers are lost by draws of their own. Otherwise a search's luck would depend on
  // how many hints had been sent, and so on when they were exchanged, or on a repeated line.
  search_rng: random.Rng,
}
  claim every name, library in @libraries {
    library.catalog.owner == name and library.catalog.shape == @shape
  }
  // Links join two libraries, both ways. A library has only heard editions that it was told, and
  // has only acknowledged those that it heard.
  claim every giver: Name, hearer: Name, hops: Hops {
    if side(@libraries, giver, hearer, hops) is some(giving) {
      giver != hearer
        and side(@libraries, hearer, giver, hops) is some(hearing)
        and hearing.heard.is_up_to(giving.told)
        and giving.acknowledged <= hearing.heard.version
    }
  }
  claim every envelope in @in_flight { is_genuine(envelope, @libraries) }
  // In each layer that it isn't behind in, an online library has all that its online neighbors owe.
  claim every giver: Name, hearer: Name, hops: Hops {
    side(@libraries, giver, hearer, hops) is none
      or @offline.has(giver)
      or @offline.has(hearer)
      or depth(@behind, hearer) < hops
      or is_settled(@behind, @libraries, giver, hearer, hops)
  }
  // The copies that a library has out are just those that reading rooms have from it.
  claim every lender: Name, title: Title {
    copies_out(@libraries, lender, title) == copies_borrowed(@libraries, lender, title)
  }

// What one library knows of one layer of its link to another.
spec fn side(libraries: Map<Name, Library>, name: Name, other: Name, hops: Hops) -> Layer? {
  (try libraries.get(name)).side(other, hops)
}

// Whether every library is still there, with its catalog, its loans and its links.
spec fn has_same_layout(now: Map<Name, Library>, before: Map<Name, Library>) -> Bool {
  every name, was in before {
    now.get(name) is some(library)
      and identical(library.catalog, was.catalog)
      and identical(library.loans, was.loans)
      and every other, _ in was.neighbors.by_name { library.neighbors.by_name.has(other) }
  }
}

// Whether hints are an edition that their sender made, or an acknowledgment is of one that it
// heard. That stays true however late they arrive.
spec fn is_genuine(envelope: Envelope, libraries: Map<Name, Library>) -> Bool {
  match envelope.message {
    :hints(hops, edition) => envelope.stops.size == 2
      and side(libraries, envelope.stops[0], envelope.stops[1], hops) is some(giving)
      and edition.is_up_to(giving.told)
    :got_hints(hops, version) => envelope.stops.size == 2
      and side(libraries, envelope.stops[0], envelope.stops[1], hops) is some(hearing)
      and version <= hearing.heard.version
    :question(_, _) | :answer(_, _) => true
  }
}

// Whether the library that a confirmation names really has a free copy of its title.
spec fn is_free(confirmation: Confirmation, libraries: Map<Name, Library>) -> Bool {
  libraries.get(confirmation.holder) is some(holder) and holder.has_free_copy(confirmation.title)
}

spec fn is_on_loan(name: Name, title: Title, libraries: Map<Name, Library>) -> Bool {
  libraries.get(name) is some(holder) and holder.has_all_on_loan(title)
}

// What was true of a copy stays true while catalogs and loans don't change.
proof fn same_copies(now: Map<Name, Library>, before: Map<Name, Library>) {
  require has_same_layout(now, before)
  claim every confirmation: Confirmation {
    if is_free(confirmation, before) { is_free(confirmation, now) }
  }

  claim every name: Name, title: Title {
    if is_on_loan(name, title, before) { is_on_loan(name, title, now) }
  }
}

// Whether a question or an answer belongs to this search, and shows no copy that isn't there.
spec fn is_truthful(
  envelope: Envelope,
  home: Name,
  id: SearchId,
  title: Title,
  libraries: Map<Name, Library>,
) -> Bool {
  match envelope.message {
    :question(asker, asked) => envelope.stops[0] == home and asker == id and asked == title
    :answer(asker, answer) => envelope.stops[envelope.stops.size - 1] == home
      and asker == id
      and (if answer is :held(confirmation) { is_free(confirmation, libraries) })
      and if answer is :on_loan(_) { is_on_loan(envelope.stops[0], title, libraries) }
    :hints(_, _) | :got_hints(_, _) => true
  }
}

spec fn Network.carries_no_false_find(self, home: Name, id: SearchId, title: Title) -> Bool {
  every envelope in @in_flight { is_truthful(envelope, home, id, title, @libraries) }
}

// Whether a reading room has a search for this title with this budget, and no false find for it.
spec fn Network.has_search(self, home: Name, id: SearchId, title: Title, budget: Size) -> Bool {
  @libraries.get(home) is some(library)
    and library.search(id) is some(search)
    and search.home == home
    and search.title == title
    and search.budget == budget
    and (if search.status is :found(_, confirmation) { is_free(confirmation, @libraries) })
    and if search.first_on_loan is some(name) { is_on_loan(name, title, @libraries) }
}

// Whether what has happened since `before` has kept the search that's under way, and brought it no
// false find.
spec fn Network.is_faithful_to(self, before: Network) -> Bool {
  every home: Name, id: SearchId, title: Title, budget: Size {
    if before.carries_no_false_find(home, id, title)
        and before.has_search(home, id, title, budget) {
      @carries_no_false_find(home, id, title) and @has_search(home, id, title, budget)
    }
  }
}

pub fn Network.new(shape: Shape, loss: LossPercent, seed: Int) -> Network {
  Network { shape, loss, rng: random.new(~seed), search_rng: random.new(seed) }
}

pub fn Network.add_library(edit self, name: Name) {
  require not @libraries.has(name)

  @libraries[name] = Library(name, @shape)
}

pub fn Network.link(edit self, first: Name, second: Name) {
  require first != second

  if @libraries[first].neighbors.by_name.has(second) { return }
  first_had_news = @libraries[first].needs_revision(1)
  second_had_news = @libraries[second].needs_revision(1)
  @libraries[first].add_neighbor(second)
  @libraries[second].add_neighbor(first)
  note_news(edit @behind, @libraries, first, first_had_news)
  note_news(edit @behind, @libraries, second, second_had_news)
  fall_behind(edit @behind, @libraries, first, 0)
  fall_behind(edit @behind, @libraries, second, 0)
}

pub fn Network.add_title(edit self, name: Name, title: Title) {
  had_news = @libraries[name].needs_revision(1)
  @libraries[name].add_title(title)
  note_news(edit @behind, @libraries, name, had_news)
}

// Returns the waiting rooms that the library then lends to.
pub fn Network.set_copies(edit self, name: Name, title: Title, copies: Copies) -> List<Name> {
  claim @libraries[name].has_served(result, title, (old @libraries)[name].loans, returned: 0)

  had_news = @libraries[name].needs_revision(1)
  served = @libraries[name].set_copies(title, copies)
  note_news(edit @behind, @libraries, name, had_news)
  deliver_copies(edit @libraries, name, title, served)
  served
}

// Returns the rooms whose waits are canceled, or none if the library doesn't hold the title.
pub fn Network.remove_title(edit self, name: Name, title: Title) -> List<Name>? {
  had_news = @libraries[name].needs_revision(1)
  canceled = @libraries[name].remove_title(title)
  note_news(edit @behind, @libraries, name, had_news)
  canceled
}

pub fn Network.is_online(self, name: Str) -> Bool { not @offline.has(name) }

// The library keeps its catalog and hints, and its neighbors aren't told.
pub fn Network.take_offline(edit self, name: Name) { @offline.add(name) }

pub fn Network.bring_online(edit self, name: Name) {
  if @is_online(name) { return }
  if not @has_missed_nothing(name) {
    leave_neighbors_behind(edit @behind, @libraries, name, 0)
    fall_behind(edit @behind, @libraries, name, 0)
  }

  @offline.swap_remove(name)
}

// Runs a search, which goes as it would after a whole exchange of hints, unless those are paused.
//
// Most books are near, and a search reads no layer past the one that leads it to its book. So it's
// tried with just the first layer up to date. If it has to look further, the try is forgotten, and
// it runs again with one more layer, losing the same messages.
pub fn Network.search(
  edit self,
  home: Name,
  title: Title,
  budget: Size,
  are_hints_paused: Bool = false,
) -> Search {
  claim result.home == home and result.title == title and result.budget == budget
  claim result.status is not :asking(_) and has_same_layout(@libraries, old @libraries)

  // Nobody is sent to a library that has no free copy, or told to wait at one that has.
  claim if result.status is :found(route, _) {
    @libraries.get(route.library) is some(holder)
      and holder.catalog.titles.has(title)
      and holder.has_free_copy(title)
  }

  claim if result.first_on_loan is some(name) { is_on_loan(name, title, @libraries) }

  // Old hints play no part in the search that counts.
  claim are_hints_paused or has_looked_no_further(result, depth(@behind, home))

  if are_hints_paused { return @run_search(home, title, budget) }

  luck = copy @search_rng
  var layers: Depth = 1
  loop {
    invariant has_same_layout(@libraries, old @libraries)

    @catch_up(home, layers)
    ended = @run_search(home, title, budget)
    if has_looked_no_further(ended, depth(@behind, home)) { return ended }

    @search_rng = luck
    layers = depth(@behind, home) + 1
  }
}

// Whether a search would have gone the same way whatever was hinted beyond `hops` hops.
fn has_looked_no_further(ended: Search, hops: Depth) -> Bool {
  hops == max_hops
    or (ended.status is :found(_, _) and ended.trail.all(visit => visit.hinted <= hops))
}

// Runs a search to its end. Its wait for an answer runs out once nothing is left in flight.
fn Network.run_search(edit self, home: Name, title: Title, budget: Size) -> Search {
  require @is_online(home), @in_flight.is_empty()
  claim result.home == home and result.title == title and result.budget == budget
  claim result.status is not :asking(_) and has_same_layout(@libraries, old @libraries)

  // Nobody is sent to a library that has no free copy, or told to wait at one that has.
  claim if result.status is :found(route, _) {
    @libraries.get(route.library) is some(holder)
      and holder.catalog.titles.has(title)
      and holder.has_free_copy(title)
  }

  claim if result.first_on_loan is some(name) { is_on_loan(name, title, @libraries) }

  (id, question) = @libraries[home].begin_search(title, budget)
  prove @has_search(home, id, title, budget)
  @send(question)
  loop {
    invariant has_same_layout(@libraries, old @libraries)
    invariant @carries_no_false_find(home, id, title) and @has_search(home, id, title, budget)

    @deliver_all()
    prove @has_search(home, id, title, budget)
    if @libraries[home].collect(id) is some(ended) { return ended }

    prove @carries_no_false_find(home, id, title) and @has_search(home, id, title, budget)
    @time_out(home, id)
  }
}

fn Network.time_out(edit self, home: Name, id: SearchId) {
  claim has_same_layout(@libraries, old @libraries)
  claim every title: Title, budget: Size {
    if (old self).carries_no_false_find(home, id, title)
        and (old self).has_search(home, id, title, budget) {
      @carries_no_false_find(home, id, title) and @has_search(home, id, title, budget)
    }
  }

  question = @libraries[home].time_out(id)
  proof same_copies(@libraries, old @libraries)
  prove every title: Title, budget: Size {
    if (old self).has_search(home, id, title, budget) { @has_search(home, id, title, budget) }
  }

  prove every title: Title, budget: Size {
    if @has_search(home, id, title, budget) and question is some(next) {
      is_truthful(next, home, id, title, @libraries)
    }
  }

  @send(question)
}

fn Network.send(edit self, take outgoing: Envelope?) {
  proved require if outgoing is some(envelope) { is_genuine(envelope, @libraries) }
  claim identical(@libraries, old @libraries)
  claim identical(@in_flight, old @in_flight)
    or (old outgoing is some(envelope) and identical(@in_flight, old @in_flight + [envelope]))

  envelope = take outgoing else return
  if not @libraries[envelope.sender()].neighbors.by_name.has(envelope.recipient()) {
    panic("a library only sends to its neighbors")
  }

  draw = match envelope.message {
    :hints(_, _) | :got_hints(_, _) => @rng.below(100)
    :question(_, _) | :answer(_, _) => @search_rng.below(100)
  }

  if draw >= @loss { @in_flight.push(envelope) }
}

fn Network.deliver_all(edit self) {
  claim @shape == old @shape and has_same_layout(@libraries, old @libraries)
  claim @is_faithful_to(old self) and @has_lost_no_ground(old self)

  while not @in_flight.is_empty() { @deliver_one() }
}

fn Network.deliver_one(edit self) {
  claim has_same_layout(@libraries, old @libraries)
  claim @is_faithful_to(old self) and @has_lost_no_ground(old self)

  envelope = @in_flight.swap_remove(@rng.below(@in_flight.size))
  recipient: Name = envelope.recipient()
  if not @is_online(recipient) or not @is_online(envelope.sender()) { return }
  spec arrived = envelope
  spec before = old self
  reply = @libraries[recipient].receive(envelope)
  proof same_copies(@libraries, before.libraries)
  prove every home: Name, id: SearchId, title: Title, budget: Size {
    if is_truthful(arrived, home, id, title, before.libraries)
        and before.has_search(home, id, title, budget)
        and reply is some(next) {
      is_truthful(next, home, id, title, @libraries)
    }
  } by {
    cases arrived.is_at_end()
  }

  prove every home: Name, id: SearchId, title: Title, budget: Size {
    if is_truthful(arrived, home, id, title, before.libraries)
        and before.has_search(home, id, title, budget) {
      @has_search(home, id, title, budget)
    }
  } by {
    cases arrived.is_at_end()
  }

  @send(reply)
}

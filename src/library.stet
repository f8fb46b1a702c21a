// The rules that each library follows. A library knows only its own catalog and what it has been
// sent, and it acts by returning envelopes for its neighbors.
part lending, reach

import ./bloom { Shape }
import ./catalog { Catalog, Copies, no_hint_is_erased }
import ./chart { Route, points_to, route_is_a_lead }
import ./hints { Hops, LayerSet, max_hops }
import ./names { Name }
import ./neighbors { Edition, Layer, Neighbors }
import ./queues { Queues }
import ./search { Answer, Search }
import ./titles { Title }

// How many times a question is sent before the library that it's for counts as silent.
pub const tries_per_visit = 3

// Tells a reading room's own searches apart.
pub type SearchId = distinct Int

pub type Message =
  | hints(Hops, Edition)
  | got_hints(Hops, version: Int)
  | question(SearchId, Title)
  | answer(SearchId, Answer)

// A message on its way from the first stop to the last. It's about to reach `stops[hop]`.
pub data Envelope { stops: List<Name>, hop: Int = 1, message: Message } where 1 <= hop < stops.size

pub fn Envelope.sender(self) -> Str { @stops[@hop - 1] }

pub fn Envelope.recipient(self) -> Str { @stops[@hop] }

pub spec fn Envelope.is_at_end(self) -> Bool { @hop == @stops.size - 1 }

// `tries` counts the questions that were sent for the visit that's under way.
type Errand { search: Search, tries: Int = 0 }

pub type Library {
  pub readonly catalog: Catalog,
  pub readonly neighbors: Neighbors = Neighbors(),
  // The layers of its hints whose sources have changed since they were last revised.
  pub readonly unrevised: LayerSet = LayerSet.empty(),
  pub readonly loans: Loans = Loans {},
  errands: Map<SearchId, Errand> = Map(),
  searches_begun: Int = 0,
}
  // No change to the catalog or to what was heard can go by without a revision.
  claim every hops: Hops {
    @unrevised.has(hops) or @neighbors.is_revised(hops, @catalog.filter.bits)
  }
  // An id is never used again, so a late answer can't be taken for another search's.
  claim every id, _ in @errands { Int(id) < @searches_begun }
  // Hints and searches never change the catalog.
  claim every method except [add_title, set_copies, remove_title] {
    identical(@catalog, old @catalog)
  }
  // Nor do they lend a copy or change a list, however their messages are lost, late or repeated.
  claim every method except [
    set_copies,
    remove_title,
    lend_or_queue,
    accept_loan,
    end_loan,
    take_back,
  ] { identical(@loans, old @loans) }
  // No loan leaves a library with more copies out than it owns.
  claim every method {
    every title: Title {
      @loans.copies_out(title) <= max((old @loans).copies_out(title), @catalog.copies(title))
    }
  }
  // Nobody waits while a copy is free, or for a title that isn't held.
  claim every title: Title {
    @loans.waiting.names(title).is_empty() or @has_all_on_loan(title)
  }
  // Until it's collected, a search is never dropped, or given another title, budget or start.
  claim every method except [collect] {
    every id, was in old @errands {
      @errands.get(id) is some(now) and now.search.is_same_request(was.search)
    }
  }
  // Only an answer or a time-out moves a search on.
  claim every method except [receive, time_out] {
    every id, was in old @errands {
      if @errands.get(id) is some(now) { identical(now, was) }
    }
  }

pub fn Library.new(name: Name, shape: Shape) -> Library {
  Library { catalog: Catalog(name, shape) }
}

pub fn Library.name(self) -> Str { @catalog.owner }

pub fn Library.needs_revision(self, hops: Hops) -> Bool { @unrevised.has(hops) }

// A search that began here and hasn't been collected.
pub spec fn Library.search(self, id: SearchId) -> Search? { @errands.get(id)?.search }

pub fn Library.add_neighbor(edit self, name: Str) {
  // A new link starts with no hints, and the other links are left alone.
  claim every other: Name, hops: Hops {
    if other == name and not (old @neighbors).by_name.has(name) {
      @side(other, hops) is some(layer) and layer.is_new()
    } else {
      identical(@side(other, hops), (old self).side(other, hops))
    }
  }

  if @neighbors.by_name.has(name) { return }
  @neighbors.add(name)
  @unrevised = LayerSet.full()
}

pub fn Library.add_title(edit self, title: Title) {
  claim every other: Title {
    @catalog.titles.has(other) == (other == title or (old @catalog).titles.has(other))
  }

  if @catalog.add(title) { @unrevised.add(1) }
}

// Returns the waiting rooms that it then lends to.
pub fn Library.set_copies(edit self, title: Title, copies: Copies) -> List<Name> {
  claim @catalog.copies(title) == copies and @has_served(result, title, old @loans, returned: 0)
  claim identical(@loans.borrowed, old @loans.borrowed)

  if @catalog.set_copies(title, copies) { @unrevised.add(1) }
  @loans.serve_waiting(title, copies)
}

// Returns the rooms whose waits it cancels, or none if the library doesn't hold the title.
pub fn Library.remove_title(edit self, title: Title) -> List<Name>? {
  claim (result is not none) == (old @catalog).titles.has(title)
  claim every other: Title {
    @catalog.titles.has(other) == (other != title and (old @catalog).titles.has(other))
  }

  // The whole list is canceled in order, and the loans go on.
  claim if result is some(canceled) { canceled == (old @loans).waiting.names(title) }
  claim @loans.copies_out(title) == (old @loans).copies_out(title)
  claim @loans.is_same_except(title, old @loans) and identical(@loans.borrowed, old @loans.borrowed)

  :removed(has_filter_changed) = @catalog.remove(title) else return none
  if has_filter_changed { @unrevised.add(1) }
  @loans.waiting.pop_all(title)
}

// Whether an envelope takes a neighbor the latest edition of one layer of its hints.
spec fn Library.is_hints_to(self, name: Name, hops: Hops, envelope: Envelope) -> Bool {
  envelope.stops.size == 2
    and envelope.stops[0] == @catalog.owner
    and envelope.stops[1] == name
    and @neighbors.by_name.get(name) is some(neighbor)
    and envelope.message is :hints(sent, edition)
    and sent == hops
    and identical(edition, neighbor.layer(hops).told)
}

// Sends a neighbor the latest edition of one layer, unless it has acknowledged that.
pub fn Library.share_hints(edit self, neighbor: Name, hops: Hops) -> Envelope? {
  require @neighbors.by_name.has(neighbor)
  claim identical(@catalog, old @catalog) and @neighbors.is_revised(hops, @catalog.filter.bits)
  claim every layer: Hops {
    @needs_revision(layer) == (layer != hops and (old self).needs_revision(layer))
  }

  claim if not (old self).needs_revision(hops) { identical(self, old self) }
  claim every name: Name {
    if (old @neighbors).by_name.get(name) is some(was) {
      @neighbors.by_name.get(name) is some(now) and now.is_revision_of(was, hops)
    } else {
      not @neighbors.by_name.has(name)
    }
  }

  claim if result is some(envelope) {
    @is_hints_to(neighbor, hops, envelope)
  } else {
    @neighbors.by_name[neighbor].layer(hops).is_acknowledged()
  }

  // Whatever was removed before, the hints that are sent match every title that's still held.
  claim if hops == 1 and result is some(envelope) {
    envelope.message is :hints(_, edition) and every title, _ in @catalog.titles {
      bloom.matches(edition.filter, @catalog.shape.pattern(title))
    }
  }

  if @needs_revision(hops) {
    @neighbors.revise(hops, @catalog.filter.bits)
    @unrevised.remove(hops)
  }

  prove every title, _ in @catalog.titles {
    bloom.matches(@catalog.filter.bits, @catalog.shape.pattern(title))
  } by {
    no_hint_is_erased(@catalog, title)
  }

  layer = @neighbors.by_name[neighbor].layer(hops)
  if layer.is_acknowledged() { return none }
  Envelope { stops: [@name(), neighbor], message: :hints(hops, layer.told) }
}

// What this library knows of one layer of its link to a neighbor.
pub spec fn Library.side(self, neighbor: Name, hops: Hops) -> Layer? {
  (try @neighbors.by_name.get(neighbor)).layer(hops)
}

// Whether the links are those of `before`, apart from one layer's newer edition or acknowledgment
// if the envelope brings that. Only a new edition calls for a revision, of the next layer out.
pub spec fn Library.has_noted(self, envelope: Envelope, before: Library) -> Bool {
  opaque

  (every name: Name, hops: Hops {
    if before.side(name, hops) is some(was) {
      @side(name, hops) is some(now)
        and identical(now.told, was.told)
        and (identical(now.heard, was.heard)
          or (envelope.stops[0] == name
            and envelope.message is :hints(sent, edition)
            and sent == hops
            and edition.version > was.heard.version
            and identical(now.heard, edition)))
        and (now.acknowledged == was.acknowledged
          or (envelope.stops[0] == name
            and envelope.message is :got_hints(sent, version)
            and sent == hops
            and version > was.acknowledged
            and now.acknowledged == version))
    } else {
      @side(name, hops) is none
    }
  })
    and every hops: Hops {
      @needs_revision(hops) == before.needs_revision(hops)
        or (envelope.message is :hints(sent, edition)
          and sent == hops - 1
          and before.side(envelope.stops[0], sent) is some(was)
          and edition.version > was.heard.version)
    }
}

// Handles an envelope, and returns the one that it leads to, if any.
pub fn Library.receive(edit self, take envelope: Envelope) -> Envelope? {
  claim identical(@catalog, old @catalog)

  // An envelope for another library is passed on as it came.
  claim if not (old envelope).is_at_end() {
    identical(self, old self)
      and result is some(passed)
      and passed.stops == (old envelope).stops
      and passed.hop == (old envelope).hop + 1
      and identical(passed.message, (old envelope).message)
  }

  // A question is answered from the catalog, loans and hints as they are now, by the way it came.
  claim if (old envelope).is_at_end() and (old envelope).message is :question(id, title) {
    result is some(reply)
      and reply.stops == (old envelope).stops.reversed()
      and reply.hop == 1
      and reply.message is :answer(answered, answer)
      and answered == id
      and @would_answer(title, answer)
  }

  // Hints are kept unless the ones here are as new.
  claim if (old envelope).is_at_end() and (old envelope).message is :hints(hops, edition) {
    (old @neighbors).by_name.get((old envelope).stops[0]) is some(was)
      and @neighbors.by_name.get((old envelope).stops[0]) is some(now)
      and identical(
        now.layer(hops).heard,
        if edition.version > was.layer(hops).heard.version {
          edition
        } else {
          was.layer(hops).heard
        },
      )
  }

  // Nothing else that it knows of its links changes.
  claim @has_noted(old envelope, old self)

  // An answer goes into the trail as it came, under its author's name, or else is ignored.
  claim if (old envelope).is_at_end() and (old envelope).message is :answer(id, answer) {
    if (old @errands).get(id) is some(was) {
      @errands.get(id) is some(now)
        and if was.search.is_waiting_for((old envelope).stops[0], answer) {
          now.search.has_ended_visit(was.search, answer)
            and is_next_question(result, id, now.search)
        } else {
          identical(now, was) and result is none
        }
    } else {
      result is none
    }
  }

  // No other search is touched, and no other message touches any.
  claim every id, was in old @errands {
    ((old envelope).message is :answer(answered, _) and answered == id)
      or identical(@errands.get(id), was)
  }

  Envelope { stops, hop, message } = take envelope
  if hop < stops.size - 1 { return Envelope { stops, hop: hop + 1, message } }

  author = stops[0]
  match message {
    :hints(hops, edition) => {
      // What's heard goes into the next layer out, if there is one.
      if @neighbors.hear(author, hops, edition) and hops < max_hops { @unrevised.add(hops + 1) }

      // A repeat is acknowledged too, since the first acknowledgment may have been lost.
      Envelope { stops: stops.reversed(), message: :got_hints(hops, edition.version) }
    }
    :got_hints(hops, version) => {
      @neighbors.acknowledge(author, hops, version)
      none
    }
    :question(id, title) => {
      Envelope { stops: stops.reversed(), message: :answer(id, @look_up(title)) }
    }
    :answer(id, answer) => {
      edit errand = @errands.get(id) else return none
      errand.end_visit(id, author, answer)
    }
  }
}

// Whether an answer is true to the catalog and the loans and, if no copy is free, to the hints that
// were heard.
pub spec fn Library.would_answer(self, title: Title, answer: Answer) -> Bool {
  match answer {
    :held(confirmation) => @has_free_copy(title)
      and confirmation.holder == @catalog.owner
      and confirmation.title == title
    :on_loan(leads) =>
      @has_all_on_loan(title) and @neighbors.has_leads(@catalog.shape.pattern(title), leads)
    :not_here(leads) =>
      not @catalog.titles.has(title) and @neighbors.has_leads(@catalog.shape.pattern(title), leads)
  }
}

fn Library.look_up(self, title: Title) -> Answer {
  claim (result is :held(_)) == @has_free_copy(title)
  claim @would_answer(title, result)

  match @catalog.confirm(title) {
    some(confirmation) if @has_free_copy(title) => :held(confirmation)
    some(_) => :on_loan(@neighbors.leads(@catalog.shape.pattern(title)))
    none => :not_here(@neighbors.leads(@catalog.shape.pattern(title)))
  }
}

// Whether a search began from this library's catalog, loans and hints.
spec fn Library.gave_own_answer(self, search: Search) -> Bool {
  if @has_free_copy(search.title) {
    search.status is :found(_, _) and search.trail.is_empty()
  } else {
    search.chart.get(search.home) is some(leads)
      and @neighbors.has_leads(@catalog.shape.pattern(search.title), leads)
  }
}

// Whether what's sent is the question for the visit that's under way, or nothing if the search is
// over. So questions only go to the libraries that the budget counts.
spec fn is_next_question(sent: Envelope?, id: SearchId, search: Search) -> Bool {
  :asking(prospect) = search.status else return sent is none
  sent is some(envelope)
    and envelope.stops == prospect.route.via + [prospect.route.library]
    and envelope.stops[0] == search.home
    and envelope.hop == 1
    and envelope.message is :question(asker, title)
    and asker == id
    and title == search.title
}

// Returns the new search's id, and its first question unless it's already over.
pub fn Library.begin_search(edit self, title: Title, budget: Size) -> (SearchId, Envelope?) {
  claim Int(result.0) == old @searches_begun and @searches_begun > old @searches_begun
  claim @errands.get(result.0) is some(errand)
    and errand.search.home == @catalog.owner
    and errand.search.title == title
    and errand.search.budget == budget
    and errand.search.trail.is_empty()
    and errand.search.first_on_loan == (if @has_all_on_loan(title) { @catalog.owner } else { none })
    and @gave_own_answer(errand.search)
    and is_next_question(result.1, result.0, errand.search)

  id = SearchId(@searches_begun)
  @searches_begun += 1

  var errand = Errand { search: Search(@name(), title, budget, @look_up(title)) }
  question = errand.ask(id)
  @errands[id] = errand
  (id, question)
}

// Call this when a search has waited too long. It asks again, or moves on to its next lead.
pub fn Library.time_out(edit self, id: SearchId) -> Envelope? {
  claim if @errands.get(id) is some(errand) {
    is_next_question(result, id, errand.search)
  } else {
    result is none
  }

  // It uses up a try, or after the last one records silence. So it never makes up an answer, and a
  // search can't wait at one library forever.
  claim every other, was in old @errands {
    @errands.get(other) is some(now)
      and if other != id or was.search.status is not :asking(_) {
        identical(now, was)
      } else if was.tries < tries_per_visit {
        identical(now.search, was.search) and now.tries == was.tries + 1
      } else {
        now.search.has_ended_visit(was.search, none)
      }
  }

  edit errand = @errands.get(id) else return none
  :asking(prospect) = errand.search.status else return none
  if errand.tries < tries_per_visit { return errand.ask(id) }
  errand.end_visit(id, prospect.route.library, none)
}

// Hands over a search if it has ended, and forgets it.
pub fn Library.collect(edit self, id: SearchId) -> Search? {
  claim if result is some(ended) { ended.status is not :asking(_) }
  claim if (old @errands).get(id) is some(errand) and errand.search.status is not :asking(_) {
    result is some(ended) and identical(ended, errand.search)
  } else {
    result is none
  }

  // It's the only search that's forgotten.
  claim every other, _ in old @errands { @errands.has(other) == (other != id or result is none) }

  if (try @errands.get(id)).search.status is :asking(_) { return none }
  @errands.swap_remove(id)?.search
}

fn Errand.ask(edit self, id: SearchId) -> Envelope? {
  :asking(prospect) = @search.status else return none
  @tries += 1
  Envelope { stops: prospect.route.stops(), message: :question(id, @search.title) }
}

fn Errand.end_visit(edit self, id: SearchId, library: Name, answer: Answer?) -> Envelope? {
  if not @search.end_visit(library, answer) { return none }
  @tries = 0
  @ask(id)
}

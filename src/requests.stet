// Runs a reading room's search to its end, over the post. The spec functions at the bottom say that
// nothing on the way can bring it a false find.
part of network

// Runs a search, which goes as it would after a whole exchange of hints, unless those are paused.
//
// Most books are near, and a search reads no layer past the one that leads it to its book. So it's
// tried with just the first layer up to date. If it has to look further, the try is forgotten, and
// it runs again with one more layer, losing the same messages.
pub fn Network.search(edit self, home: Name, title: Title, budget: Size) -> Search {
  claim result.home == home and result.title == title and result.budget == budget
  claim result.status is not :asking(_) and keeps_books_and_links(@libraries, old @libraries)

  // Nobody is sent to a library that has no free copy, or told to wait at one that has.
  claim if result.status is :found(route, _) {
    @libraries.get(route.library) is some(holder)
      and holder.catalog.titles.has(title)
      and holder.has_free_copy(title)
  }

  claim if result.first_on_loan is some(name) { is_on_loan(name, title, @libraries) }

  // Old hints play no part in the search that counts.
  claim old @are_hints_paused or has_looked_no_further(result, @progress.layers_up_to_date(home))

  if @are_hints_paused { return @run_search(home, title, budget) }

  luck = copy @search_rng
  var layers: LayerCount = 1
  loop {
    invariant keeps_books_and_links(@libraries, old @libraries)

    @catch_up(home, layers)
    ended = @run_search(home, title, budget)
    if has_looked_no_further(ended, @progress.layers_up_to_date(home)) { return ended }

    @search_rng = luck
    layers = @progress.layers_up_to_date(home) + 1
  }
}

// Whether a search would have gone the same way whatever was hinted beyond `hops` hops.
fn has_looked_no_further(ended: Search, hops: LayerCount) -> Bool {
  hops == max_hops
    or (ended.status is :found(_, _) and ended.trail.all(visit => visit.hinted <= hops))
}

// Runs a search to its end. Its wait for an answer runs out once nothing is left in flight.
fn Network.run_search(edit self, home: Name, title: Title, budget: Size) -> Search {
  require @is_online(home), @in_flight.is_empty()
  claim result.home == home and result.title == title and result.budget == budget
  claim result.status is not :asking(_) and keeps_books_and_links(@libraries, old @libraries)

  // Nobody is sent to a library that has no free copy, or told to wait at one that has.
  claim if result.status is :found(route, _) {
    @libraries.get(route.library) is some(holder)
      and holder.catalog.titles.has(title)
      and holder.has_free_copy(title)
  }

  claim if result.first_on_loan is some(name) { is_on_loan(name, title, @libraries) }

  (id, question) = @libraries[home].begin_search(title, budget)
  prove @has_search(home, id, title, budget)
  @send(question)
  loop {
    invariant keeps_books_and_links(@libraries, old @libraries)
    invariant @carries_no_false_find(home, id, title) and @has_search(home, id, title, budget)

    @deliver_all()
    prove @has_search(home, id, title, budget)
    if @libraries[home].collect(id) is some(ended) { return ended }

    prove @carries_no_false_find(home, id, title) and @has_search(home, id, title, budget)
    @time_out(home, id)
  }
}

fn Network.time_out(edit self, home: Name, id: SearchId) {
  claim keeps_books_and_links(@libraries, old @libraries)
  claim every title: Title, budget: Size {
    if (old self).carries_no_false_find(home, id, title)
        and (old self).has_search(home, id, title, budget) {
      @carries_no_false_find(home, id, title) and @has_search(home, id, title, budget)
    }
  }

  question = @libraries[home].time_out(id)
  proof same_copies(@libraries, old @libraries)
  prove every title: Title, budget: Size {
    if (old self).has_search(home, id, title, budget) { @has_search(home, id, title, budget) }
  }

  prove every title: Title, budget: Size {
    if @has_search(home, id, title, budget) and question is some(next) {
      is_truthful(next, home, id, title, @libraries)
    }
  }

  @send(question)
}

// Whether the library that a confirmation names really has a free copy of its title.
spec fn is_free(confirmation: Confirmation, libraries: Map<Name, Library>) -> Bool {
  libraries.get(confirmation.holder) is some(holder) and holder.has_free_copy(confirmation.title)
}

spec fn is_on_loan(name: Name, title: Title, libraries: Map<Name, Library>) -> Bool {
  libraries.get(name) is some(holder) and holder.has_all_on_loan(title)
}

// What was true of a copy stays true while catalogs and loans don't change.
proof fn same_copies(now: Map<Name, Library>, before: Map<Name, Library>) {
  require keeps_books_and_links(now, before)
  claim every confirmation: Confirmation {
    if is_free(confirmation, before) { is_free(confirmation, now) }
  }

  claim every name: Name, title: Title {
    if is_on_loan(name, title, before) { is_on_loan(name, title, now) }
  }
}

// Whether a question or an answer belongs to this search, and shows no copy that isn't there.
spec fn is_truthful(
  envelope: Envelope,
  home: Name,
  id: SearchId,
  title: Title,
  libraries: Map<Name, Library>,
) -> Bool {
  match envelope.message {
    :question(asker, asked) => envelope.stops[0] == home and asker == id and asked == title
    :answer(asker, answer) => envelope.stops[envelope.stops.size - 1] == home
      and asker == id
      and (if answer is :held(confirmation) { is_free(confirmation, libraries) })
      and if answer is :on_loan(_) { is_on_loan(envelope.stops[0], title, libraries) }
    :hints(_, _) | :got_hints(_, _) => true
  }
}

spec fn Network.carries_no_false_find(self, home: Name, id: SearchId, title: Title) -> Bool {
  every envelope in @in_flight { is_truthful(envelope, home, id, title, @libraries) }
}

// Whether a reading room has a search for this title with this budget, and no false find for it.
spec fn Network.has_search(self, home: Name, id: SearchId, title: Title, budget: Size) -> Bool {
  @libraries.get(home) is some(library)
    and library.search(id) is some(search)
    and search.home == home
    and search.title == title
    and search.budget == budget
    and (if search.status is :found(_, confirmation) { is_free(confirmation, @libraries) })
    and if search.first_on_loan is some(name) { is_on_loan(name, title, @libraries) }
}

// Whether what has happened since `before` has kept the search that's under way, and brought it no
// false find.
spec fn Network.is_faithful_to(self, before: Network) -> Bool {
  every home: Name, id: SearchId, title: Title, budget: Size {
    if before.carries_no_false_find(home, id, title)
        and before.has_search(home, id, title, budget) {
      @carries_no_false_find(home, id, title) and @has_search(home, id, title, budget)
    }
  }
}

// Proofs that follow a title from its holder's catalog, through the hints that each library passes
// on, to a search. They suppose that the hints on its way are current, which `Network.search` and
// `way_is_current` claim, and that its questions were answered. Carrying those is only tested.
part of library

// Whether a library has heard just what `giver` would now tell it in one layer of its hints.
pub spec fn Library.is_current_with(self, giver: Library, hops: Hops) -> Bool {
  not giver.needs_revision(hops)
    and @catalog.shape == giver.catalog.shape
    and @neighbors.by_name.get(giver.catalog.owner) is some(hearing)
    and giver.neighbors.by_name.get(@catalog.owner) is some(telling)
    and identical(hearing.layer(hops).heard, telling.layer(hops).told)
}

// Whether the last library on a way holds the title, and each before it is current with the next,
// in the layer for its distance from the last. The way is one to three hops long, and never turns
// straight back.
pub spec fn is_way_to_copy(way: [Library], title: Title) -> Bool {
  1 <= way.size - 1 <= max_hops
    and way[way.size - 1].catalog.titles.has(title)
    and (every hop in 1..way.size { way[hop - 1].is_current_with(way[hop], way.size - hop) })
    and every hop in 2..way.size { way[hop - 2].catalog.owner != way[hop].catalog.owner }
}

// Whatever else was added or removed anywhere, a title that's held has a hint at its true distance,
// in the direction of its holder.
pub proof fn hint_arrives(way: [Library], title: Title) {
  require is_way_to_copy(way, title)
  decreases way.size
  claim way[0].neighbors.hints_at(
    way[1].catalog.owner,
    way.size - 1,
    way[0].catalog.shape.pattern(title),
  )

  if way.size == 2 {
    no_hint_is_erased(way[1].catalog, title)
  } else {
    hint_arrives(way[1..], title)
  }
}

// Whether a search has this library's true answer, if it has asked it at all.
pub spec fn Library.answered_if_asked(self, search: Search) -> Bool {
  every visit in search.trail {
    if visit.route.library == @catalog.owner {
      visit.answer is some(answer) and @would_answer(search.title, answer)
    }
  }
}

// A search never runs out of leads while there's a way to a free copy, and never settles for a copy
// that's further off. Libraries off the way may be silent, or give any leads at all.
pub proof fn nearest_copy_is_not_missed(search: Search, way: [Library]) {
  require is_way_to_copy(way, search.title), way[way.size - 1].has_free_copy(search.title)
  require every library in way[..way.size - 1] { not library.has_free_copy(search.title) }
  require way[0].catalog.owner == search.home and way[0].gave_own_answer(search)
  require every library in way[1..] {
    library.catalog.owner != search.home and library.answered_if_asked(search)
  }

  claim search.status is not :out_of_leads
  claim if search.status is :found(route, _) { route.via.size <= way.size - 1 }

  spec names = way.map(library => library.catalog.owner)
  spec hops = way.size - 1
  prove every hop in 0..hops {
    if search.chart.has(names[hop]) {
      points_to(search.chart, names[hop], names[hop + 1], hops - hop)
    }
  } by {
    hint_arrives(way[hop..], search.title)
  }

  // The search either has a lead left along the way, or has come to its end.
  if names.find_where(name => not search.chart.has(name)) is some(unvisited) {
    route_is_a_lead(
      search.chart,
      search.home,
      Route { via: names[..unvisited], library: names[unvisited] },
      hops,
    )
  } else {
    prove Route { via: names[..hops], library: names[hops] }.follows_leads(
      search.chart, search.home, hops,
    )
  }
}

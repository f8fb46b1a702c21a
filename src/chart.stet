// What a search has learned so far, and where that says to go next.
import ./hints { Hops, max_hops }
import ./names { Name }
import ./neighbors { Lead }

// The leads of the reading room and of each library that was visited. One that didn't answer has
// none, so no route passes through it.
pub type Chart = Map<Name, List<Lead>>

// The way to a library. `via` starts at the reading room, and has an entry for each hop.
pub data Route { via: List<Name>, library: Name }

pub fn Route.stops(self) -> List<Name> {
  claim result.size == @via.size + 1 and every hop, name in result { name == @stop(hop) }

  @via + [@library]
}

// The library that a route has come to after this many hops.
pub spec fn Route.stop(self, hops: Int) -> Name { @via.get(hops) else @library }

// Whether a route begins at `start`, and each of its hops is a lead that the library before it
// gave, which promises the title no more than `hinted` hops from the start.
pub spec fn Route.follows_leads(self, chart: Chart, start: Name, hinted: Int) -> Bool {
  @stop(0) == start
    and @via.size <= hinted
    and every hop in 0..@via.size { points_to(chart, @stop(hop), @stop(hop + 1), hinted - hop) }
}

// Whether `giver` gave a lead to `neighbor`, which promises the title within the hops that are
// left.
pub spec fn points_to(chart: Chart, giver: Name, neighbor: Name, hops_left: Int) -> Bool {
  chart.get(giver) is some(leads)
    and any lead in leads { lead.neighbor == neighbor and lead.hops <= hops_left }
}

// A library to visit, because the hints along its route put the title `hinted` hops from the
// reading room.
pub data Prospect { route: Route, hinted: Hops }

// Whether the leads from `start` come to a library that hasn't been visited, with each of them
// promising the title within the hops that are left.
pub spec fn has_lead(chart: Chart, start: Name, hops_left: Int) -> Bool {
  decreases max(hops_left, 0)

  leads = chart.get(start) else return true
  hops_left > 0 and any lead in leads {
    lead.hops <= hops_left and has_lead(chart, lead.neighbor, hops_left - 1)
  }
}

// A route along the leads to an unvisited library is a lead that's left. This ties `has_lead` to
// routes, so that it can't overlook one.
pub proof fn route_is_a_lead(chart: Chart, start: Name, route: Route, hinted: Int) {
  require route.follows_leads(chart, start, hinted), not chart.has(route.library)
  decreases route.via.size
  claim has_lead(chart, start, hinted)

  if route.via.size > 0 {
    route_is_a_lead(chart, route.stop(1), Route { ..route, via: route.via[1..] }, hinted - 1)
  }
}

// A visit can only bring leads that carry on from the one that it followed.
pub proof fn charting_adds_no_lead(before: Chart, after: Chart, start: Name, hops_left: Int) {
  require every name, leads in before { after.get(name) == leads }
  decreases max(hops_left, 0)
  claim if has_lead(after, start, hops_left) { has_lead(before, start, hops_left) }

  if hops_left > 0 and before.get(start) is some(leads) {
    prove every lead in leads {
      if has_lead(after, lead.neighbor, hops_left - 1) {
        has_lead(before, lead.neighbor, hops_left - 1)
      }
    } by {
      charting_adds_no_lead(before, after, lead.neighbor, hops_left - 1)
    }
  }
}

// Returns the unvisited library on the nearest promising lead.
//
// This starts from the reading room each time, which is how a search backs out of a false lead. It
// also means that a library which was first reached the long way round has its leads followed once
// a shorter way is known, with no second visit.
pub fn nearest_prospect(chart: Chart, home: Name) -> Prospect? {
  claim if result is none {
    every hops: Hops { not has_lead(chart, home, hops) }
  }

  claim if result is some(prospect) {
    has_lead(chart, home, prospect.hinted)
      and not chart.has(prospect.route.library)
      and prospect.route.via.size <= prospect.hinted
      and every hops in 1..prospect.hinted { not has_lead(chart, home, hops) }
  }

  claim if result is some(prospect) { prospect.route.follows_leads(chart, home, prospect.hinted) }

  var dead_ends = DeadEnds()
  for hinted in 1..=max_hops {
    if follow(chart, home, hinted, edit dead_ends) is some(route) {
      return Prospect { route, hinted }
    }
  }

  none
}

// The libraries that lead nowhere with a given number of hops left. Where most libraries are
// neighbors, many routes come to each one, and this saves looking at its leads every time.
type DeadEnds = Set<(Name, Size)>

spec fn are_dead(chart: Chart, dead_ends: DeadEnds) -> Bool {
  every end in dead_ends { not has_lead(chart, end.0, end.1) }
}

fn follow(chart: Chart, start: Name, hops_left: Size, edit dead_ends: DeadEnds) -> Route? {
  proved require are_dead(chart, dead_ends)
  decreases hops_left
  claim (result is not none) == has_lead(chart, start, hops_left)
  claim if result is some(route) { not chart.has(route.library) and route.via.size <= hops_left }
  claim if result is some(route) { route.follows_leads(chart, start, hops_left) }
  claim are_dead(chart, dead_ends)

  leads = chart.get(start) else return Route { via: [], library: start }
  if hops_left == 0 or dead_ends.has((start, hops_left)) { return none }
  for done, lead in leads {
    invariant every tried in leads[..done] {
      tried.hops > hops_left or not has_lead(chart, tried.neighbor, hops_left - 1)
    }

    if lead.hops > hops_left { continue }
    rest = follow(chart, lead.neighbor, hops_left - 1, edit dead_ends) else continue
    return Route { via: [start] + rest.via, library: rest.library }
  }

  dead_ends.add((start, hops_left))
  none
}

// One search for one title. It stays with the reading room that began it, and asks one library at
// a time, so a lost message can neither lose the search nor make a second copy of its budget.
import ./catalog { Confirmation }
import ./chart {
  Chart, Prospect, Route, charting_adds_no_lead, has_lead, nearest_prospect, route_is_a_lead,
}
import ./hints { Hops }
import ./names { Name }
import ./neighbors { Lead }
import ./titles { Title }

// What a library says once it has checked its catalog. `held` means that a copy is free.
pub type Answer = held(Confirmation) | on_loan(List<Lead>) | not_here(List<Lead>)

// `answer` is none if the library was offline, or the messages were lost.
pub data Visit { route: Route, hinted: Hops, answer: Answer? }

pub type Status = asking(Prospect) | found(Route, Confirmation) | gave_up | out_of_leads

pub type Search {
  pub readonly home: Name,
  pub readonly title: Title,
  pub readonly budget: Size,
  pub readonly trail: List<Visit>,
  pub readonly status: Status,
  pub readonly chart: Chart,
  // The first library that had all its copies on loan, counting the reading room's own shelves
  // first.
  pub readonly first_on_loan: Name?,
}
  // The visit that's under way counts toward the budget too.
  claim @trail.size + (if @status is :asking(_) { 1 } else { 0 }) <= @budget
  // A find is confirmed for this title, by the library that the route ends at.
  claim if @status is :found(route, confirmation) {
    confirmation.title == @title and confirmation.holder == route.library
  }
  claim if @status is :gave_up {
    @trail.size == @budget and any hops: Hops { has_lead(@chart, @home, hops) }
  }
  claim if @status is :out_of_leads {
    every hops: Hops { not has_lead(@chart, @home, hops) }
  }
  // No library is visited twice, and the reading room isn't visited at all.
  claim if @status is :asking(prospect) { not @chart.has(prospect.route.library) }
  claim every later, visit in @trail {
    visit.route.library != @home
      and every earlier in 0..later { @trail[earlier].route.library != visit.route.library }
  }
  // The chart has every lead that a visit gave, and no library but those visited and the home.
  claim every visit in @trail {
    @chart.get(visit.route.library) is some(charted)
      and if visit.answer is some(:on_loan(leads) | :not_here(leads)) {
        charted == leads
      } else {
        charted.is_empty()
      }
  }
  claim @chart.has(@home) and @chart.size == @trail.size + 1
  claim every name, _ in @chart {
    name == @home or any visit in @trail { visit.route.library == name }
  }
  // Every route starts at the reading room and goes along the leads that were given, within the
  // hops that it was hinted at.
  claim every visit in @trail { visit.route.follows_leads(@chart, @home, visit.hinted) }
  claim if @status is :asking(prospect) {
    prospect.route.follows_leads(@chart, @home, prospect.hinted)
  }
  // The nearest hint comes first.
  claim if @status is :asking(prospect) {
    every hops in 1..prospect.hinted { not has_lead(@chart, @home, hops) }
  }
  // The route is no longer than any way to the holder was hinted to be. With old hints, one of
  // those ways may still be shorter than it was hinted, and than the route.
  claim if @status is :found(route, _) {
    every other: Route, hops: Hops {
      if other.library == route.library and other.follows_leads(@chart, @home, hops) {
        route.via.size <= hops
      }
    }
  }
  // No lead is left that's nearer than the holder.
  claim if @status is :found(route, _) {
    every hops in 1..route.via.size { not has_lead(@chart, @home, hops) }
  }
  // A find is the reading room's own, or else it's the last visit's route and answer.
  claim if @status is :found(route, confirmation) {
    if @trail.last() is some(visit) {
      visit.route == route and visit.answer is some(:held(given)) and given == confirmation
    } else {
      route.via.is_empty() and route.library == @home
    }
  }
  // A search ends as found at the first library that has a free copy.
  claim every index, visit in @trail {
    if visit.answer is some(:held(_)) { index == @trail.size - 1 and @status is :found(_, _) }
  }

// Begins a search with the reading room's own answer, which costs no visit.
pub fn Search.new(home: Name, title: Title, budget: Size, own_answer: Answer) -> Search {
  require is_from(own_answer, home, title)
  claim result.home == home and result.title == title and result.budget == budget
  claim result.trail.is_empty()
  claim if own_answer is :on_loan(leads) | :not_here(leads) { result.chart.get(home) == leads }
  claim result.first_on_loan == if own_answer is :on_loan(_) { home } else { none }
  claim (result.status is :found(_, _)) == (own_answer is :held(_))

  var chart = Chart()
  chart[home] = leads_in(own_answer)
  status: Status = match own_answer {
    :held(confirmation) => :found(Route { via: [], library: home }, confirmation)
    :on_loan(_) | :not_here(_) => next_status(chart, home, budget)
  }

  first_on_loan: Name? = if own_answer is :on_loan(_) { home } else { none }
  Search { home, title, budget, trail: [], status, chart, first_on_loan }
}

// Whether this would be the answer to the visit that's under way.
pub spec fn Search.is_waiting_for(self, library: Name, answer: Answer) -> Bool {
  @status is :asking(prospect)
    and prospect.route.library == library
    and if answer is :held(confirmation) {
      confirmation.holder == library and confirmation.title == @title
    }
}

// Whether this is the same request as `was`, begun from the same leads.
pub spec fn Search.is_same_request(self, was: Search) -> Bool {
  @home == was.home
    and @title == was.title
    and @budget == was.budget
    and @chart.get(@home) == was.chart.get(was.home)
}

// Whether the trail is that of `was`, and then the visit that was under way, with this answer.
pub spec fn Search.has_ended_visit(self, was: Search, answer: Answer?) -> Bool {
  was.status is :asking(prospect)
    and @trail == was.trail + [Visit { route: prospect.route, hinted: prospect.hinted, answer }]
    and if was.first_on_loan is none and answer is some(:on_loan(_)) {
      @first_on_loan == prospect.route.library
    } else {
      @first_on_loan == was.first_on_loan
    }
}

// Ends the visit to `library`, and chooses the next. Returns false and changes nothing if that
// isn't the visit that's under way, as when an answer comes late or twice.
pub fn Search.end_visit(edit self, library: Name, answer: Answer?) -> Bool {
  claim @home == old @home and @title == old @title and @budget == old @budget
  claim result
    == (old @status is :asking(prospect)
      and prospect.route.library == library
      and is_from(answer, library, @title))
  claim if result {
    @trail.size == old @trail.size + 1
      and @trail[@trail.size - 1].answer == answer
      and @chart.get(@home) == (old @chart).get(@home)
      and (@status is :found(_, _)) == (answer is some(:held(_)))
  } else {
    identical(self, old self)
  }

  // The trail records the visit that was under way, and its earlier visits stay as they were.
  claim if result and old @status is :asking(prospect) {
    @trail == old @trail + [Visit { route: prospect.route, hinted: prospect.hinted, answer }]
  }

  :asking(Prospect { route, hinted }) = @status else return false
  if route.library != library or not is_from(answer, library, @title) { return false }

  spec before = @chart
  @trail.push(Visit { route, hinted, answer })
  if @first_on_loan is none and answer is some(:on_loan(_)) { @first_on_loan = library }
  @chart[library] = leads_in(answer)
  prove every hops in 1..hinted { not has_lead(@chart, @home, hops) } by {
    charting_adds_no_lead(before, @chart, @home, hops)
  }

  prove every other: Route, hops: Hops {
    if answer is some(:held(_))
        and other.library == library
        and other.follows_leads(@chart, @home, hops) {
      hinted <= hops
    }
  } by {
    prove other.follows_leads(before, @home, hops)
    route_is_a_lead(before, @home, other, hops)
  }

  @status = if answer is some(:held(confirmation)) {
    :found(route, confirmation)
  } else {
    next_status(@chart, @home, @budget - @trail.size)
  }

  true
}

// A visit is wasted unless it's on the way to the holder.
pub fn Search.is_wasted(self, visit: Visit) -> Bool {
  not (@status is :found(route, _) and route.stops().has(visit.route.library))
}

pub fn Search.wasted_visits(self) -> Int { @trail.count(visit => @is_wasted(visit)) }

// Leads are looked at before the budget, so that a search whose last visit also used up its last
// lead doesn't suggest that a larger budget might help.
fn next_status(chart: Chart, home: Name, visits_left: Int) -> Status {
  prospect = nearest_prospect(chart, home) else return :out_of_leads
  if visits_left > 0 { :asking(prospect) } else { :gave_up }
}

// Returns false for a confirmation that's about another library or another title.
fn is_from(answer: Answer?, library: Name, title: Title) -> Bool {
  some(:held(confirmation)) = answer else return true
  confirmation.holder == library and confirmation.title == title
}

fn leads_in(answer: Answer?) -> List<Lead> {
  if answer is some(:on_loan(leads) | :not_here(leads)) { leads } else { [] }
}

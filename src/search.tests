import ./bloom { Shape }
import ./catalog { Catalog }

fn held(holder: Str, title: Str) -> Answer {
  var shelf = Catalog(holder, Shape { bits: 8, hashes: 1 })
  shelf.add(Title(title))
  :held(shelf.confirm(Title(title)) else panic("the title was just added"))
}

fn pointing_to(leads: [(Str, Hops)]) -> Answer {
  :not_here(leads.map(((neighbor, hops)) => Lead { neighbor, hops }))
}

fn search_with_two_leads(budget: Size) -> Search {
  Search("Ashford", Title("Emma"), budget, pointing_to([("Cray", 2), ("Brill", 1)]))
}

test "a book in the reading room's own catalog takes no visit" {
  search = Search("Ashford", Title("Emma"), 0, held("Ashford", "Emma"))
  expect search.status is :found(Route { via: [], library: "Ashford" }, _)
}

test "a search backs out of a false lead or a silent library" {
  var search = search_with_two_leads(3)
  expect search.end_visit("Brill", if each(true, false) { pointing_to([]) } else { none })
  expect search.end_visit("Cray", pointing_to([("Dent", 1)]))
  expect search.end_visit("Dent", held("Dent", "Emma"))
  expect search.status is :found(route, _) and route.stops() == ["Ashford", "Cray", "Dent"]
  expect search.trail.map(visit => search.is_wasted(visit)) == [true, false, false]
}

test "giving up takes a lead that's left over" {
  expect search_with_two_leads(0).status is :gave_up
  expect Search("Ashford", Title("Emma"), 0, pointing_to([])).status is :out_of_leads

  var short = search_with_two_leads(1), exact = search_with_two_leads(2)
  expect short.end_visit("Brill", none) and short.status is :gave_up
  expect exact.end_visit("Brill", none) and exact.end_visit("Cray", pointing_to([]))
  expect exact.status is :out_of_leads and exact.wasted_visits() == 2
}

test "an answer that's late, or about something else, is ignored" {
  var search = search_with_two_leads(5)
  expect search.end_visit("Brill", none)
  expect not search.end_visit("Brill", held("Brill", "Emma"))
  expect not search.end_visit("Cray", held("Brill", "Emma"))
  expect not search.end_visit("Cray", held("Cray", "Ulysses"))
  expect search.trail.size == 1 and search.status is :asking(_)
}

// Reads entries such as "A B2 C1", in which A has a lead of two hops to B, and of one to C.
fn chart_of(entries: [Str]) -> Chart {
  var chart = Chart()
  for entry in entries {
    words = entry.words().list()
    chart[words[0]] = words[1..].map(word => Lead { neighbor: word[..1], hops: word[1] - '0' })
  }

  chart
}

fn next_stops(entries: [Str]) -> Text? {
  nearest_prospect(chart_of(entries), "A")?.route.stops().join("")
}

test "the nearest hint comes first, and the earlier neighbor wins a tie" {
  expect next_stops(["A B3 C2 D2"]) == "AC"
  expect next_stops(["A B3 C2 D2", "C E1"]) == "ACE"
}

test "a lead that recedes waits for nearer ones" {
  expect next_stops(["A B2 C2", "B D2"]) == "AC"
  expect next_stops(["A B2 C2", "B D2", "C"]) == "ABD"
}

test "no lead is followed past three hops, or round a loop" {
  expect next_stops(["A B3", "B C3"]) is none
  expect next_stops(["A B3", "B C2", "C D1", "D E1"]) is none
  expect next_stops(["A B1", "B A1 C1", "C A1 B1"]) is none
}

test "a shorter way to a visited library opens its leads" {
  expect next_stops(["A B3 D3", "B C2", "C E1", "E F1"]) == "AD"
  expect next_stops(["A B3 D3", "B C2", "C E1", "E F1", "D E1"]) == "ADEF"
}

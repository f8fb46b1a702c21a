const roomy = Shape { bits: 1024, hashes: 3 }

// Each link is two letters, which name its libraries.
fn network_of(links: Str, loss: LossPercent = 0) -> Network {
  var network = Network(roomy, loss, 1)
  for link in links.words() {
    for name in [link[..1], link[1..]] {
      if not network.libraries.has(name) { network.add_library(name) }
    }

    network.link(link[..1], link[1..])
  }

  network
}

// Searches for Emma from A, and returns the libraries that were visited and how it ended.
fn Network.trail_to_emma(edit self) -> Text {
  @exchange_hints()
  ended = @search("A", Title("Emma"), 10)
  visited = ended.trail.map(visit => visit.route.library).join("")
  match ended.status {
    :found(route, _) => "{visited} found by {route.stops().join("")}"
    :out_of_leads => "{visited} out of leads"
    :gave_up | :asking(_) => "{visited} unfinished"
  }
}

test "hints reach three hops and no further" {
  var network = network_of("AB BC CD DE")
  network.add_title("E", Title("Emma"))
  expect network.trail_to_emma() == " out of leads"
  network.add_title("D", Title("Emma"))
  expect network.trail_to_emma() == "BCD found by ABCD"
}

test "a search goes round an offline library, and the short way once it's back" {
  var network = network_of("AB BE AC CD DE")
  network.add_title("E", Title("Emma"))
  network.exchange_hints()
  network.take_offline("B")
  expect network.trail_to_emma() == "BCDE found by ACDE"
  network.bring_online("B")
  expect network.trail_to_emma() == "BE found by ABE"
}

test "a library that was offline catches up" {
  var network = network_of("AB BC")
  network.exchange_hints()
  network.take_offline("B")
  network.add_title("C", Title("Emma"))
  expect network.trail_to_emma() == " out of leads"
  network.bring_online("B")
  expect network.trail_to_emma() == "BC found by ABC"
}

test "a removed title's hints die out in a loop, however many messages are lost" {
  var network = network_of("AB BC CA", each(0, 50, 95))
  network.add_title("C", Title("Emma"))
  network.exchange_hints()
  expect network.libraries["A"].neighbors.leads(roomy.pattern(Title("Emma"))).size == 2
  expect network.remove_title("C", Title("Emma"))
  expect network.trail_to_emma() == " out of leads"
}

import ./testing/helpers { FewBits, books, pick, villages }

const roomy = Shape { bits: 1024, hashes: 3 }

// Each link is two letters, which name its libraries.
fn network_of(links: Str, loss: LossPercent = 0) -> Network {
  var network = Network(roomy, loss, 1)
  for link in links.words() {
    for name in [link[..1], link[1..]] {
      if not network.libraries.has(name) { network.add_library(name) }
    }

    network.link(link[..1], link[1..])
  }

  network
}

// Searches for Emma from A, and returns the libraries that were visited and how it ended.
fn Network.trail_to_emma(edit self) -> Text {
  @exchange_hints()
  ended = @search("A", Title("Emma"), 10)
  visited = ended.trail.map(visit => visit.route.library).join("")
  match ended.status {
    :found(route, _) => "{visited} found by {route.stops().join("")}"
    :out_of_leads => "{visited} out of leads"
    :gave_up | :asking(_) => "{visited} unfinished"
  }
}

test "hints reach three hops and no further" {
  var network = network_of("AB BC CD DE")
  network.add_title("E", Title("Emma"))
  expect network.trail_to_emma() == " out of leads"
  network.add_title("D", Title("Emma"))
  expect network.trail_to_emma() == "BCD found by ABCD"
}

test "a search goes round an offline library, and the short way once it's back" {
  var network = network_of("AB BE AC CD DE")
  network.add_title("E", Title("Emma"))
  network.exchange_hints()
  network.take_offline("B")
  expect network.trail_to_emma() == "BCDE found by ACDE"
  network.bring_online("B")
  expect network.trail_to_emma() == "BE found by ABE"
}

test "a library that was offline catches up" {
  var network = network_of("AB BC")
  network.exchange_hints()
  network.take_offline("B")
  network.add_title("C", Title("Emma"))
  expect network.trail_to_emma() == " out of leads"
  network.bring_online("B")
  expect network.trail_to_emma() == "BC found by ABC"
}

test "a library announces what it shelved while it was offline" {
  var network = network_of("AB")
  network.take_offline("B")
  network.add_title("B", Title("Emma"))
  expect network.trail_to_emma() == " out of leads"
  network.bring_online("B")
  expect network.trail_to_emma() == "B found by AB"
}

test "a removed title's hints die out in a loop, however many messages are lost" {
  var network = network_of("AB BC CA", each(0, 50, 95))
  network.add_title("C", Title("Emma"))
  network.exchange_hints()
  expect network.libraries["A"].neighbors.leads(roomy.pattern(Title("Emma"))).size == 2
  expect network.remove_title("C", Title("Emma")) is some([])
  expect network.trail_to_emma() == " out of leads"
}

// A plain model of the county, which sees every catalog and has no filters or messages.
type County {
  links: Set<(Text, Text)> = Set(),
  holdings: Set<(Text, Text)> = Set(),
  closed: Set<Text> = Set(),
}

fn empty_network(bits: FewBits, loss: LossPercent, seed: Int) -> Network {
  var network = Network(Shape { bits, hashes: 2 }, loss, seed)
  for name in villages { network.add_library(name) }
  network
}

// Makes one random change to both the model and the network.
fn County.change(edit self, edit network: Network, edit rng: random.Rng) {
  name = pick(edit rng, villages)
  other = pick(edit rng, villages)
  book = pick(edit rng, books)
  match rng.below(10) {
    0..=1 => if name != other and @links.size < 26 {
      @links.extend([(name, other), (other, name)])
      network.link(name, other)
    }
    2..=3 => {
      @holdings.add((name, book))
      network.add_title(name, Title(book))
    }
    4..=6 => expect (network.remove_title(name, Title(book)) is not none)
      == @holdings.swap_remove((name, book))
    7 => {
      @closed.add(name)

      // `take_offline` would deliver what's in flight first, and this has to cut that off too.
      network.offline.add(name)
    }
    else => {
      @closed.swap_remove(name)
      network.bring_online(name)
    }
  }
}

// Returns how far away the nearest copy is, through open libraries and within three hops.
fn County.distance_to(self, home: Text, book: Text) -> Int? {
  var reached: List<Text> = [home]
  for hops in 0..=3 {
    if reached.any(name => @holdings.has((name, book))) { return hops }
    reached = villages.filter(name => {
      not @closed.has(name) and reached.any(near => @links.has((near, name)))
    })
  }

  none
}

// Returns the books at the end of each walk of `hops` links that starts `from`, `to` and never
// turns straight back.
fn County.books_along(self, from: Text, to: Text, hops: Int) -> List<Text> {
  if hops == 1 { return books.filter(book => @holdings.has((to, book))) }
  villages
    .filter(next => next != from and @links.has((to, next)))
    .flat_map(next => @books_along(to, next, hops - 1))
}

test "a search finds the nearest copy, and a smaller budget only cuts its trail short" (
  bits: FewBits,
  seed: u32,
) {
  var rng = random.new(seed), county = County {}, network = empty_network(bits, 0, seed)
  for _ in 0..20 {
    for _ in 0..6 { county.change(edit network, edit rng) }
    home = pick(edit rng, villages)
    book = pick(edit rng, books)
    if county.closed.has(home) { continue }

    network.exchange_hints()
    full = network.search(home, Title(book), villages.size - 1)
    if county.distance_to(home, book) is some(hops) {
      expect full.status is :found(route, _)
        and route.via.size == hops
        and county.holdings.has((route.library, book))
        and full.wasted_visits() == full.trail.size - hops
    } else {
      expect full.status is :out_of_leads and full.wasted_visits() == full.trail.size
    }

    expect full.trail.map(visit => visit.hinted).is_sorted()
    expect full.trail.all(visit => (visit.answer is none) == county.closed.has(visit.route.library))

    budget = rng.below(full.trail.size + 1)
    limited = network.search(home, Title(book), budget)
    expect limited.trail == full.trail[..budget]
    expect limited.status == if budget < full.trail.size { :gave_up } else { full.status }
  }
}

// A search that's under way, with the libraries that its questions have reached, and those of them
// that held the book at that moment.
type Watched { book: Text, budget: Size, asked: Set<Text> = Set(), holders: Set<Text> = Set() }

// Delivers any one envelope, and sometimes leaves a copy in flight to arrive again later.
fn Network.deliver_watched(
  edit self,
  county: County,
  edit watched: Map<(Text, SearchId), Watched>,
  edit rng: random.Rng,
) {
  if @in_flight.is_empty() { return }
  envelope = @in_flight.swap_remove(rng.below(@in_flight.size))
  name: Text = envelope.recipient()
  if envelope.message is :question(id, _) and envelope.hop == envelope.stops.size - 1 {
    if edit watched.get((envelope.stops[0], id)) is some(watch) {
      watch.asked.add(name)
      expect watch.asked.size <= watch.budget
      if county.holdings.has((name, watch.book)) { watch.holders.add(name) }
    }
  }

  var later = replace(edit @in_flight, [envelope])
  if rng.below(5) == 0 { later.push(envelope) }
  @deliver_one()
  @in_flight.append(later)
}

// Has a library send all that it owes, without waiting for any of it to arrive.
fn Network.share_hints(edit self, name: Text) {
  for neighbor in @libraries[name].neighbors.by_name.keys() {
    for hops in 1..=max_hops { @send(@libraries[name].share_hints(neighbor, hops)) }
  }
}

test "searches, changes and hints all at once, with late, repeated and lost messages" (
  bits: FewBits,
  seed: u32,
) {
  var rng = random.new(seed), county = County {}, network = empty_network(bits, 10, seed)
  var watched = Map<(Text, SearchId), Watched>()
  for _ in 0..60 { county.change(edit network, edit rng) }
  network.exchange_hints()

  for _ in 0..400 {
    name = pick(edit rng, villages)
    match rng.below(20) {
      0..=1 => county.change(edit network, edit rng)
      2..=4 => network.share_hints(name)
      5 => {
        var watch = Watched { book: pick(edit rng, books), budget: rng.below(5) }
        if county.holdings.has((name, watch.book)) { watch.holders.add(name) }
        (id, question) = network.libraries[name].begin_search(Title(watch.book), watch.budget)
        watched[(name, id)] = watch
        network.send(question)
      }
      6 => for (home, id), _ in watched { network.send(network.libraries[home].time_out(id)) }
      else => network.deliver_watched(county, edit watched, edit rng)
    }
  }

  // Every search ends, and a find names a library that had the book when this search asked it.
  for (home, id) in watched.keys() {
    for _ in 0..4 * library.tries_per_visit {
      while not network.in_flight.is_empty() {
        network.deliver_watched(county, edit watched, edit rng)
      }

      network.send(network.libraries[home].time_out(id))
    }

    ended = network.libraries[home].collect(id) else panic("the search never ended")
    if ended.status is :found(route, _) { expect watched[(home, id)].holders.has(route.library) }
  }

  // One exchange then leaves every layer with just the bits that it should have.
  for name in county.closed { network.bring_online(name) }
  network.exchange_hints()
  for (name, neighbor) in county.links {
    link = network.libraries[name].neighbors.by_name[neighbor]
    for hops in 1..=3 {
      patterns = county.books_along(name, neighbor, hops)
        .flat_map(book => network.shape.pattern(Title(book)))
      expect link.layer(hops).heard.filter.list() == Set.of(patterns).keys().sorted()
    }
  }
}

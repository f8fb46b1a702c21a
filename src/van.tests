import ./testing/helpers { pick }

// What a reader of the report would know of Emma: who owns it, who has it from whom, and who waits.
data Loan { lender: Text, room: Text }
type Ledger { owned: Map<Text, Int> = Map(), loans: List<Loan> = [], waits: List<Loan> = [] }

fn Ledger.copies_out(self, name: Text) -> Int { @loans.count(loan => loan.lender == name) }

fn Ledger.has_free_copy(self, name: Text) -> Bool { @copies_out(name) < (@owned.get(name) else 0) }

fn Ledger.note_served(edit self, lender: Text, rooms: [Text]) {
  for room in rooms {
    longest = @waits.find_where(wait => wait.lender == lender) else panic("nobody was waiting")
    expect @has_free_copy(lender) and @waits[longest].room == room
    @loans.push(@waits.remove(longest))
  }
}

fn Ledger.note_booking(edit self, room: Text, booking: Booking) {
  match booking {
    :lent(lender) => {
      expect @has_free_copy(lender)
      @loans.push(Loan { lender, room })
    }
    :waiting(lender, number) => {
      @waits.push(Loan { lender, room })
      expect number == @waits.count(wait => wait.lender == lender)
    }
    :nothing => {}
  }
}

// A pass should be made just when the copy, had it gone back, could have been lent to a newcomer.
fn Ledger.pass(edit self, edit network: Network, from: Text, to: Text) {
  handover = network.pass_copy(from, to, Title("Emma"))
  oldest = @loans.find_where(loan => loan.room == from) else {
    expect handover == :no_loan
    return
  }

  loan = @loans.remove(oldest)
  is_awaited = @waits.any(wait => wait.lender == loan.lender)
  if is_awaited or not @has_free_copy(loan.lender) {
    expect handover == :refused(loan.lender, if is_awaited { :awaited } else { :withdrawn })
    @loans.insert(oldest, loan)
  } else {
    expect handover == :passed(loan.lender)
    @loans.push(Loan { lender: loan.lender, room: to })
  }
}

// Has `name` return its oldest loan, or sometimes changes how many copies an owner has. Before
// either, `name` may try to pass a loan on.
fn Ledger.change(edit self, edit network: Network, name: Text, edit rng: random.Rng) {
  if rng.below(2) == 0 {
    @pass(edit network, name, pick(edit rng, network.libraries.keys().filter(room => room != name)))
  }

  if rng.below(4) == 0 {
    owner = pick(edit rng, @owned.keys())
    @owned[owner] = 1 + rng.below(3)
    @note_served(owner, network.set_copies(owner, Title("Emma"), @owned[owner]))
    return
  }

  oldest = @loans.find_where(loan => loan.room == name)
  if network.return_copy(name, Title("Emma")) is some((lender, served)) {
    expect @loans.remove(oldest else panic("it had no loan")).lender == lender
    @note_served(lender, served)
  } else {
    expect oldest is none
  }
}

fn Ledger.expect_true_of(self, network: Network) {
  for name, library in network.libraries {
    expect library.loans.copies_out(Title("Emma")) == @copies_out(name)
  }

  expect network.open_waits() == @waits.size
  expect not @waits.any(wait => @has_free_copy(wait.lender))
}

fn ring_with_two_copies(loss: LossPercent) -> (Network, Ledger) {
  var network = network_of("AB BC CD DE EA", loss), ledger = Ledger {}
  for owner in ["A", "C"] {
    network.add_title(owner, Title("Emma"))
    ledger.owned[owner] = 1
  }

  network.exchange_hints()
  (network, ledger)
}

test "loans change no search's luck, and lost messages take no copy" (seed: u32) {
  var rng = random.new(seed)
  var (network, ledger) = ring_with_two_copies(40)
  for _ in 0..60 {
    name = pick(edit rng, network.libraries.keys())
    var without_loan = copy network
    if rng.below(2) == 0 {
      budget = rng.below(5)
      (ended, booking) = network.borrow(name, Title("Emma"), budget)
      plain = without_loan.search(name, Title("Emma"), budget)
      expect ended.trail == plain.trail and ended.status == plain.status
      expect (booking is :lent(_)) == (ended.status is :found(_, _))
      ledger.note_booking(name, booking)
    } else {
      ledger.change(edit network, name, edit rng)
    }

    var luck = copy network.search_rng
    expect luck.below(1 << 40) == without_loan.search_rng.below(1 << 40)
    ledger.expect_true_of(network)
  }
}

test "many readers borrow, pass and return at once, with late, repeated and lost messages" (
  seed: u32,
) {
  var rng = random.new(seed), under_way = Set<(Text, SearchId)>()
  var (network, ledger) = ring_with_two_copies(20)
  for _ in 0..600 {
    name = pick(edit rng, network.libraries.keys())
    match rng.below(12) {
      0 => {
        (id, question) = network.libraries[name].begin_search(Title("Emma"), 4)
        under_way.add((name, id))
        network.send(question)
      }
      1..=2 => ledger.change(edit network, name, edit rng)
      3..=4 => if not under_way.is_empty() {
        (home, id) = pick(edit rng, under_way.keys())
        if network.libraries[home].collect(id) is some(ended) {
          under_way.swap_remove((home, id))
          ledger.note_booking(home, network.send_for_copy(ended))
        } else {
          network.send(network.libraries[home].time_out(id))
        }
      }
      5 => if network.in_flight.last() is some(envelope) { network.send(envelope) }
      else => if not network.in_flight.is_empty() { network.deliver_one() }
    }

    ledger.expect_true_of(network)
  }
}

test "of two readers who find the last copy at once, the second to send for it waits" {
  var (network, _) = ring_with_two_copies(0)
  first = network.search("B", Title("Emma"), 1)
  second = network.search("E", Title("Emma"), 1)
  expect network.send_for_copy(second) == :lent("A")
  expect network.send_for_copy(first) == :waiting("A", 1)
}

test "a reader doesn't wait for a copy that came back while the search went on" {
  var (network, _) = ring_with_two_copies(0)
  _ = network.borrow("A", Title("Emma"), 0)
  ended = network.search("E", Title("Emma"), 1)
  _ = network.return_copy("A", Title("Emma"))
  expect ended.status is :gave_up and network.send_for_copy(ended) == :lent("A")
}

test "a copy can be passed on during another reader's search, but not once that reader waits" {
  var (network, _) = ring_with_two_copies(0)
  _ = network.borrow("B", Title("Emma"), 1)
  ended = network.search("E", Title("Emma"), 1)
  expect network.pass_copy("B", "D", Title("Emma")) == :passed("A")
  expect network.send_for_copy(ended) == :waiting("A", 1)
  expect network.pass_copy("D", "B", Title("Emma")) == :refused("A", :awaited)
  expect network.return_copy("D", Title("Emma")) is some(("A", ["E"]))
}

test "a copy isn't passed on while its lender has more out than it owns" {
  var (network, _) = ring_with_two_copies(0)
  _ = network.set_copies("A", Title("Emma"), 2)
  for room in ["B", "E"] { _ = network.borrow(room, Title("Emma"), 1) }
  _ = network.set_copies("A", Title("Emma"), 1)
  expect network.pass_copy("B", "D", Title("Emma")) == :refused("A", :withdrawn)
  _ = network.return_copy("E", Title("Emma"))
  expect network.pass_copy("B", "D", Title("Emma")) == :passed("A")
}

// A plain model of the whole program, which follows README.md and NOTES.md. It has no messages,
// editions or counting filters, and it really does spread hints after each line. The only code that
// it shares with the program works out a title's bits. Keep it so, or one slip could change both.
import unicode
import ../bloom { Shape }
import ../script { Statement }
import ../titles { Title }

// The bits at one, two and three hops.
type Layers = [Set<Int>; 3]

data Loan { lender: Text, room: Text, book: Text }

pub type Model {
  shape: Shape,
  budget: Int,
  // Each link is here in both directions, in the order declared, with what its first library last
  // heard from its second.
  heard: Map<(Text, Text), Layers> = Map(),
  // How many copies each library owns of each book.
  holdings: Map<(Text, Text), Int> = Map(),
  // The loans that haven't been returned, oldest first.
  loans: List<Loan> = [],
  // The loans that readers are waiting for, longest wait first.
  waits: List<Loan> = [],
  returned: Int = 0,
  has_borrow: Bool = false,
  closed: Set<Text> = Set(),
  is_paused: Bool = false,
  pub readonly lines: List<Text> = [],
  outcomes: List<Text> = [],
  visits: Int = 0,
  wasted: Int = 0,
  unanswered: Int = 0,
}

pub fn Model.new(shape: Shape, budget: Int) -> Model { Model { shape, budget } }

fn no_layers() -> Layers { [Set(), Set(), Set()] }

// The book that a title stands for. The model only knows the case of ASCII letters.
fn book_of(title: Str) -> Text {
  spaced = unicode.words(title.replace("\u{200b}", "")).join(" ")
  spaced.replace("‘", "'").replace("’", "'").replace("“", "\"").replace("”", "\"").lower_ascii()
}

pub fn Model.run(edit self, statement: Statement) {
  printed = @lines.size
  match statement {
    :library(_) => {}
    :link(first, second) => for pair in [(first, second), (second, first)] {
      if not @heard.has(pair) { @heard[pair] = no_layers() }
    }
    :book(:add, name, title) => _ = @holdings.get_or_insert((name, book_of(title)), 1)
    :copies(name, copies, title) => {
      @holdings[(name, book_of(title))] = copies
      @serve(name, title)
    }
    :book(:remove, name, title) => {
      @holdings.swap_remove((name, book_of(title)))
      while @end_longest_wait(name, title) is some(wait) {
        @lines.push("{name} cancels {wait.room}'s wait for \"{title}\".")
      }
    }
    :book(:find, name, title) => @request(name, title, is_borrow: false)
    :book(:borrow, name, title) => @request(name, title, is_borrow: true)
    :book(:return_copy, name, title) => @return_copy(name, title)
    :pass(from, to, title) => @pass(from, to, title)
    :offline(name) => @closed.add(name)
    :online(name) => @closed.swap_remove(name)
    :budget(visits) => @budget = visits
    :pause_hints => @is_paused = true
    :resume_hints => @is_paused = false
  }

  if @lines.size > printed { @lines.push("") }
  if not @is_paused { @spread_hints() }
}

// Each layer is made from the one before it, so one pass for each is enough.
fn Model.spread_hints(edit self) {
  for layer in 0..3 {
    for (hearer, giver) in @heard.keys() {
      if @closed.has(hearer) or @closed.has(giver) { continue }
      var bits = Set<Int>()
      if layer == 0 {
        for (holder, book), _ in @holdings {
          if holder == giver { bits.add_all(@bits_of(book)) }
        }
      } else {
        for (near, far), layers in @heard {
          if near == giver and far != hearer { bits.add_all(layers[layer - 1]) }
        }
      }

      @heard[(hearer, giver)][layer] = bits
    }
  }
}

fn Model.bits_of(self, book: Str) -> Set<Int> {
  Set.of(@shape.pattern(Title(book)).map(bit => Int(bit)))
}

// Returns every way to go on from `walk` to an unvisited library, through libraries that answered,
// along hints that put the book no more than `hinted` hops from the walk's start.
fn Model.ways_on(
  self,
  walk: List<Text>,
  book: Str,
  hinted: Int,
  visited: [Text],
) -> List<List<Text>> {
  here = walk[walk.size - 1]
  if not visited.has(here) { return [walk] }
  if @closed.has(here) { return [] }

  hops_left = hinted - (walk.size - 1)
  var ways = List<List<Text>>()
  for (near, far), layers in @heard {
    if near == here and layers[..hops_left].any(bits => bits.has_all(@bits_of(book))) {
      ways.append(@ways_on(walk + [far], book, hinted, visited))
    }
  }

  ways
}

data Call { stops: List<Text>, hinted: Int }

fn Call.library(self) -> Text { @stops[@stops.size - 1] }

fn Model.next_call(self, home: Text, book: Str, calls: [Call]) -> Call? {
  visited = calls.map(call => call.library()) + [home]
  for hinted in 1..=3 {
    if @ways_on([home], book, hinted, visited).first() is some(stops) {
      return Call { stops, hinted }
    }
  }

  none
}

fn Model.free_copies(self, name: Text, book: Text) -> Int {
  out = @loans.count(loan => loan.lender == name and loan.book == book)
  max((@holdings.get((name, book)) else 0) - out, 0)
}

fn Model.request(edit self, home: Text, title: Text, is_borrow: Bool) {
  if is_borrow { @has_borrow = true }
  @lines.push("{home} asks {if is_borrow { "to borrow" } else { "for" }} \"{title}\"")
  if @closed.has(home) {
    @outcomes.push("not searched")
    @lines.push("Not searched: {home} is offline.")
    return
  }

  book = book_of(title)
  var calls = List<Call>(), to_holder = List<Text>()
  if @free_copies(home, book) > 0 { to_holder = [home] }
  while to_holder.is_empty() and calls.size < @budget {
    call = @next_call(home, book, calls) else break
    if not @closed.has(call.library()) and @free_copies(call.library(), book) > 0 {
      to_holder = call.stops
    }

    calls.push(call)
  }

  @print_trail(book, calls, to_holder)
  found = if is_borrow { "Borrowed from" } else { "Found at" }
  (outcome, sentence) = match to_holder.size {
    0 if @next_call(home, book, calls) is none => ("out of leads", "Out of leads.")
    0 => ("gave up", "Gave up: the budget is spent, with a lead still untried.")
    1 => ("found", "{found} {home}, on its own shelves.")
    else => {
      hops = to_holder.size - 1
      ("found", "{found} {to_holder[hops]}, {hops.with_noun("hop")} away.")
    }
  }

  wasted = calls.count(call => not to_holder.has(call.library()))
  unanswered = calls.count(call => @closed.has(call.library()))
  @outcomes.push(outcome)
  @lines.push("{sentence} {tally(calls.size, wasted, unanswered)}")
  @visits += calls.size
  @wasted += wasted
  @unanswered += unanswered

  answered = ([home] + calls.map(call => call.library())).filter(name => not @closed.has(name))
  if to_holder.last() is some(lender) {
    if is_borrow { @loans.push(Loan { lender, room: home, book }) }
  } else if answered.first_where(name => @holdings.has((name, book))) is some(lender) {
    if is_borrow {
      @waits.push(Loan { lender, room: home, book })
      number = @waits.count(wait => wait.lender == lender and wait.book == book)
      @lines.push("Waiting at {lender}, number {number} in line.")
    } else {
      @lines.push("On loan at {lender}.")
    }
  }
}

fn Model.return_copy(edit self, room: Text, title: Text) {
  oldest = @loans.find_where(loan => loan.room == room and loan.book == book_of(title)) else {
    @lines.push("{room} has no loan of \"{title}\".")
    return
  }

  loan = @loans.remove(oldest)
  @returned += 1
  @lines.push("{room} returns \"{title}\" to {loan.lender}.")
  @serve(loan.lender, title)
}

// The old loan ends. The new one has to keep the rules of any loan, or else nothing changes.
fn Model.pass(edit self, from: Text, to: Text, title: Text) {
  book = book_of(title)
  oldest = @loans.find_where(loan => loan.room == from and loan.book == book) else {
    @lines.push("{from} has no loan of \"{title}\".")
    return
  }

  loan = @loans.remove(oldest)
  reason = if @waits.any(wait => wait.lender == loan.lender and wait.book == book) {
    "a reader is waiting for it at {loan.lender}"
  } else if @free_copies(loan.lender, book) == 0 {
    "{loan.lender} has more copies out than it owns"
  } else {
    @returned += 1
    @loans.push(Loan { ..loan, room: to })
    @lines.push("{from} passes \"{title}\" to {to}, on loan from {loan.lender}.")
    return
  }

  @loans.insert(oldest, loan)
  @lines.push("{from} can't pass \"{title}\" to {to}, because {reason}.")
}

fn Model.end_longest_wait(edit self, lender: Text, title: Text) -> Loan? {
  book = book_of(title)
  @waits.remove(try @waits.find_where(wait => wait.lender == lender and wait.book == book))
}

fn Model.serve(edit self, lender: Text, title: Text) {
  for _ in 0..@free_copies(lender, book_of(title)) {
    loan = @end_longest_wait(lender, title) else return
    @loans.push(loan)
    @lines.push("{lender} lends \"{title}\" to {loan.room}, which was waiting.")
  }
}

fn Model.print_trail(edit self, book: Text, calls: [Call], to_holder: [Text]) {
  var standing = List<Text>()
  for index, call in calls {
    // The search backs out a stop at a time, until it's on the way to the next library.
    stood_at = standing.size
    while not call.stops.starts_with(standing) { _ = standing.pop() }
    if standing.size < stood_at { @lines.push("back to {standing[standing.size - 1]}") }
    standing = call.stops

    answer = if @closed.has(call.library()) {
      "no answer"
    } else if to_holder.last() == call.library() {
      "has it"
    } else if @holdings.has((call.library(), book)) {
      "on loan"
    } else {
      "not here"
    }

    mark = if to_holder.has(call.library()) { "" } else { " wasted" }
    way = call.stops.join(" > ")
    @lines.push("{index + 1} {way} hinted at {call.hinted.with_noun("hop")} {answer}{mark}")
  }
}

fn tally(visits: Int, wasted: Int, unanswered: Int) -> Text {
  silent = if unanswered > 0 { " ({unanswered} unanswered)" } else { "" }
  "{visits.with_noun("visit")}, {wasted} wasted{silent}."
}

fn Model.percent_full(self, layer: Int) -> Text {
  if @heard.is_empty() { return "0.0" }
  set = @heard.values().sum(layers => layers[layer].size)
  (100.0 * F64(set) / F64(@heard.size * @shape.bits)).to_fixed(1)
}

// The whole report, though its columns aren't lined up.
pub fn Model.report(self) -> List<Text> {
  var kinds: List<Text> = ["found", "gave up", "out of leads"]
  if @outcomes.has("not searched") { kinds.push("not searched") }
  counts = kinds.map(kind => "{@outcomes.count(outcome => outcome == kind)} {kind}")
  var lines = @lines + [
    "{@outcomes.size.with_noun("request")}: {counts.join(", ")}.",
    tally(@visits, @wasted, @unanswered),
  ]
  if @has_borrow {
    lines.push(
      "Loans: {@loans.size + @returned} made, {@returned} returned, {@waits.size} waiting."
    )
  }

  lines + [
    "Hints of {@shape.bits.with_noun("bit")} are {@percent_full(0)}% full at one hop, "
      + "{@percent_full(1)}% at two and {@percent_full(2)}% at three.",
  ]
}

pub fn Model.libraries_within(self, hops: Int, home: Text) -> Set<Text> {
  var near = Set.of([home])
  for _ in 0..hops {
    near.extend(@heard.keys().filter(link => near.has(link.0)).map(link => link.1))
  }

  near
}

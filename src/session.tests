// These tests compare a session's whole report with a plain model's, on drawn scripts. The model
// follows README.md and NOTES.md. It has no messages, editions or counting filters, and it really
// does spread hints after each line. All that it shares with the program is a title's bits.
import random
import unicode
import ./bloom { Shape }
import ./testing/helpers { FewBits, books, pick, villages, without_padding }

// The bits at one, two and three hops.
type Layers = [Set<Int>; 3]

data Loan { lender: Text, room: Text, book: Text }

type Model {
  shape: Shape,
  budget: Int,
  // Each link is here in both directions, in the order declared, with what its first library last
  // heard from its second.
  heard: Map<(Text, Text), Layers> = Map(),
  // How many copies each library owns of each book.
  holdings: Map<(Text, Text), Int> = Map(),
  // The loans that haven't been returned, oldest first.
  loans: List<Loan> = [],
  // The loans that readers are waiting for, longest wait first.
  waits: List<Loan> = [],
  returned: Int = 0,
  has_borrow: Bool = false,
  closed: Set<Text> = Set(),
  is_paused: Bool = false,
  lines: List<Text> = [],
  outcomes: List<Text> = [],
  visits: Int = 0,
  wasted: Int = 0,
  unanswered: Int = 0,
}

fn no_layers() -> Layers { [Set(), Set(), Set()] }

// The book that a title stands for. The model only knows the case of ASCII letters.
fn book_of(title: Str) -> Text {
  spaced = unicode.words(title.replace("\u{200b}", "")).join(" ")
  spaced.replace("‘", "'").replace("’", "'").replace("“", "\"").replace("”", "\"").lower_ascii()
}

fn Model.run(edit self, statement: Statement) {
  printed = @lines.size
  match statement {
    :library(_) => {}
    :link(first, second) => for pair in [(first, second), (second, first)] {
      if not @heard.has(pair) { @heard[pair] = no_layers() }
    }
    :book(:add, name, title) => _ = @holdings.get_or_insert((name, book_of(title)), 1)
    :copies(name, copies, title) => {
      @holdings[(name, book_of(title))] = copies
      @serve(name, title)
    }
    :book(:remove, name, title) => {
      @holdings.swap_remove((name, book_of(title)))
      while @end_longest_wait(name, title) is some(wait) {
        @lines.push("{name} cancels {wait.room}'s wait for \"{title}\".")
      }
    }
    :book(:find, name, title) => @request(name, title, is_borrow: false)
    :book(:borrow, name, title) => @request(name, title, is_borrow: true)
    :book(:return_copy, name, title) => @return_copy(name, title)
    :pass(from, to, title) => @pass(from, to, title)
    :offline(name) => @closed.add(name)
    :online(name) => @closed.swap_remove(name)
    :budget(visits) => @budget = visits
    :pause_hints => @is_paused = true
    :resume_hints => @is_paused = false
  }

  if @lines.size > printed { @lines.push("") }
  if not @is_paused { @spread_hints() }
}

// Each layer is made from the one before it, so one pass for each is enough.
fn Model.spread_hints(edit self) {
  for layer in 0..3 {
    for (hearer, giver) in @heard.keys() {
      if @closed.has(hearer) or @closed.has(giver) { continue }
      var bits = Set<Int>()
      if layer == 0 {
        for (holder, book), _ in @holdings {
          if holder == giver { bits.add_all(@bits_of(book)) }
        }
      } else {
        for (near, far), layers in @heard {
          if near == giver and far != hearer { bits.add_all(layers[layer - 1]) }
        }
      }

      @heard[(hearer, giver)][layer] = bits
    }
  }
}

fn Model.bits_of(self, book: Str) -> Set<Int> {
  Set.of(@shape.pattern(Title(book)).map(bit => Int(bit)))
}

// Returns every way to go on from `walk` to an unvisited library, through libraries that answered,
// along hints that put the book no more than `hinted` hops from the walk's start.
fn Model.ways_on(
  self,
  walk: List<Text>,
  book: Str,
  hinted: Int,
  visited: [Text],
) -> List<List<Text>> {
  here = walk[walk.size - 1]
  if not visited.has(here) { return [walk] }
  if @closed.has(here) { return [] }

  hops_left = hinted - (walk.size - 1)
  var ways = List<List<Text>>()
  for (near, far), layers in @heard {
    if near == here and layers[..hops_left].any(bits => bits.has_all(@bits_of(book))) {
      ways.append(@ways_on(walk + [far], book, hinted, visited))
    }
  }

  ways
}

data Call { stops: List<Text>, hinted: Int }

fn Call.library(self) -> Text { @stops[@stops.size - 1] }

fn Model.next_call(self, home: Text, book: Str, calls: [Call]) -> Call? {
  visited = calls.map(call => call.library()) + [home]
  for hinted in 1..=3 {
    if @ways_on([home], book, hinted, visited).first() is some(stops) {
      return Call { stops, hinted }
    }
  }

  none
}

fn Model.free_copies(self, name: Text, book: Text) -> Int {
  out = @loans.count(loan => loan.lender == name and loan.book == book)
  max((@holdings.get((name, book)) else 0) - out, 0)
}

fn Model.request(edit self, home: Text, title: Text, is_borrow: Bool) {
  if is_borrow { @has_borrow = true }
  @lines.push("{home} asks {if is_borrow { "to borrow" } else { "for" }} \"{title}\"")
  if @closed.has(home) {
    @outcomes.push("not searched")
    @lines.push("Not searched: {home} is offline.")
    return
  }

  book = book_of(title)
  var calls = List<Call>(), to_holder = List<Text>()
  if @free_copies(home, book) > 0 { to_holder = [home] }
  while to_holder.is_empty() and calls.size < @budget {
    call = @next_call(home, book, calls) else break
    if not @closed.has(call.library()) and @free_copies(call.library(), book) > 0 {
      to_holder = call.stops
    }

    calls.push(call)
  }

  @print_trail(book, calls, to_holder)
  found = if is_borrow { "Borrowed from" } else { "Found at" }
  (outcome, sentence) = match to_holder.size {
    0 if @next_call(home, book, calls) is none => ("out of leads", "Out of leads.")
    0 => ("gave up", "Gave up: the budget is spent, with a lead still untried.")
    1 => ("found", "{found} {home}, on its own shelves.")
    else => {
      hops = to_holder.size - 1
      ("found", "{found} {to_holder[hops]}, {hops.with_noun("hop")} away.")
    }
  }

  wasted = calls.count(call => not to_holder.has(call.library()))
  unanswered = calls.count(call => @closed.has(call.library()))
  @outcomes.push(outcome)
  @lines.push("{sentence} {tally(calls.size, wasted, unanswered)}")
  @visits += calls.size
  @wasted += wasted
  @unanswered += unanswered

  answered = ([home] + calls.map(call => call.library())).filter(name => not @closed.has(name))
  if to_holder.last() is some(lender) {
    if is_borrow { @loans.push(Loan { lender, room: home, book }) }
  } else if answered.first_where(name => @holdings.has((name, book))) is some(lender) {
    if is_borrow {
      @waits.push(Loan { lender, room: home, book })
      number = @waits.count(wait => wait.lender == lender and wait.book == book)
      @lines.push("Waiting at {lender}, number {number} in line.")
    } else {
      @lines.push("On loan at {lender}.")
    }
  }
}

fn Model.return_copy(edit self, room: Text, title: Text) {
  oldest = @loans.find_where(loan => loan.room == room and loan.book == book_of(title)) else {
    @lines.push("{room} has no loan of \"{title}\".")
    return
  }

  loan = @loans.remove(oldest)
  @returned += 1
  @lines.push("{room} returns \"{title}\" to {loan.lender}.")
  @serve(loan.lender, title)
}

// The old loan ends. The new one has to keep the rules of any loan, or else nothing changes.
fn Model.pass(edit self, from: Text, to: Text, title: Text) {
  book = book_of(title)
  oldest = @loans.find_where(loan => loan.room == from and loan.book == book) else {
    @lines.push("{from} has no loan of \"{title}\".")
    return
  }

  loan = @loans.remove(oldest)
  reason = if @waits.any(wait => wait.lender == loan.lender and wait.book == book) {
    "a reader is waiting for it at {loan.lender}"
  } else if @free_copies(loan.lender, book) == 0 {
    "{loan.lender} has more copies out than it owns"
  } else {
    @returned += 1
    @loans.push(Loan { ..loan, room: to })
    @lines.push("{from} passes \"{title}\" to {to}, on loan from {loan.lender}.")
    return
  }

  @loans.insert(oldest, loan)
  @lines.push("{from} can't pass \"{title}\" to {to}, because {reason}.")
}

fn Model.end_longest_wait(edit self, lender: Text, title: Text) -> Loan? {
  book = book_of(title)
  @waits.remove(try @waits.find_where(wait => wait.lender == lender and wait.book == book))
}

fn Model.serve(edit self, lender: Text, title: Text) {
  for _ in 0..@free_copies(lender, book_of(title)) {
    loan = @end_longest_wait(lender, title) else return
    @loans.push(loan)
    @lines.push("{lender} lends \"{title}\" to {loan.room}, which was waiting.")
  }
}

fn Model.print_trail(edit self, book: Text, calls: [Call], to_holder: [Text]) {
  var standing = List<Text>()
  for index, call in calls {
    // The search backs out a stop at a time, until it's on the way to the next library.
    stood_at = standing.size
    while not call.stops.starts_with(standing) { _ = standing.pop() }
    if standing.size < stood_at { @lines.push("back to {standing[standing.size - 1]}") }
    standing = call.stops

    answer = if @closed.has(call.library()) {
      "no answer"
    } else if to_holder.last() == call.library() {
      "has it"
    } else if @holdings.has((call.library(), book)) {
      "on loan"
    } else {
      "not here"
    }

    mark = if to_holder.has(call.library()) { "" } else { " wasted" }
    way = call.stops.join(" > ")
    @lines.push("{index + 1} {way} hinted at {call.hinted.with_noun("hop")} {answer}{mark}")
  }
}

fn tally(visits: Int, wasted: Int, unanswered: Int) -> Text {
  silent = if unanswered > 0 { " ({unanswered} unanswered)" } else { "" }
  "{visits.with_noun("visit")}, {wasted} wasted{silent}."
}

fn Model.percent_full(self, layer: Int) -> Text {
  if @heard.is_empty() { return "0.0" }
  set = @heard.values().sum(layers => layers[layer].size)
  (100.0 * F64(set) / F64(@heard.size * @shape.bits)).to_fixed(1)
}

fn Model.report(self) -> List<Text> {
  var kinds: List<Text> = ["found", "gave up", "out of leads"]
  if @outcomes.has("not searched") { kinds.push("not searched") }
  counts = kinds.map(kind => "{@outcomes.count(outcome => outcome == kind)} {kind}")
  var lines = @lines + [
    "{@outcomes.size.with_noun("request")}: {counts.join(", ")}.",
    tally(@visits, @wasted, @unanswered),
  ]
  if @has_borrow {
    lines.push(
      "Loans: {@loans.size + @returned} made, {@returned} returned, {@waits.size} waiting."
    )
  }

  lines + [
    "Hints of {@shape.bits.with_noun("bit")} are {@percent_full(0)}% full at one hop, "
      + "{@percent_full(1)}% at two and {@percent_full(2)}% at three.",
  ]
}

// A script has few enough libraries and books that its lines often meet. One book has two cases.
const max_libraries = 8
const typed_titles: List<Text> = ["EMMA"] + books[..5]

data SmallShape { bits: FewBits, hashes: Int } where 1 <= hashes <= 3

// Draws a script with no mistakes. Any line that may be repeated often is.
fn draw_script(seed: Int) -> List<Statement> {
  var rng = random.new(seed), statements = List<Statement>()
  var names: List<Text> = [], held = Set<(Text, Text)>(), closed = Set<Text>()
  for _ in 0..120 {
    if names.size < 2 or (names.size < max_libraries and rng.below(4) == 0) {
      statements.push(:library(villages[names.size]))
      names.push(villages[names.size])
      continue
    }

    name = pick(edit rng, names)
    other = pick(edit rng, names)
    title = pick(edit rng, typed_titles)
    match rng.below(24) {
      0..=2 => if name != other { statements.push(:link(name, other)) }
      3..=5 => {
        held.add((name, title.lower_ascii()))
        statements.push(:book(:add, name, title))
      }
      6..=7 => if not held.is_empty() {
        (holder, book) = pick(edit rng, held.keys())
        held.swap_remove((holder, book))
        statements.push(:book(:remove, holder, book))
      }
      8..=9 => {
        closed.add(name)
        statements.push(:offline(name))
      }
      10..=11 => {
        returning = pick(edit rng, closed.keys() + [name])
        closed.swap_remove(returning)
        statements.push(:online(returning))
      }
      12 => statements.push(:budget(rng.below(8)))
      13..=14 => statements.push(:pause_hints)
      15..=16 => statements.push(:resume_hints)
      else => statements.push(:book(:find, name, title))
    }
  }

  statements
}

// Draws a script in which each `find` is followed by a run on a book that's been added.
fn draw_lending_script(seed: Int) -> List<Statement> {
  var rng = random.new(~seed), statements = List<Statement>()
  var names = List<Text>(), added = List<(Text, Text)>()
  for statement in draw_script(seed) {
    statements.push(statement)
    if statement is :library(name) { names.push(name) }
    if statement is :book(:add, name, title) { added.push((name, title)) }
    if statement is not :book(:find, _, _) or added.is_empty() { continue }

    (holder, title) = pick(edit rng, added)
    for _ in 0..rng.below(6) {
      name = pick(edit rng, names + [holder])
      statements.push(match rng.below(10) {
        0 => :book(:find, name, title)
        1 => :copies(holder, 1 + rng.below(3), title)
        2..=4 => :book(:return_copy, name, title)
        else => :book(:borrow, name, title)
      })

      if rng.below(3) == 0 {
        from = pick(edit rng, [name, holder])
        statements.push(:pass(from, pick(edit rng, names.filter(room => room != from)), title))
      }
    }
  }

  statements
}

fn draw_either_script(seed: Int, has_loans: Bool) -> List<Statement> {
  if has_loans { draw_lending_script(seed) } else { draw_script(seed) }
}

fn line_of(statement: Statement) -> Text {
  match statement {
    :library(name) => "library {name}"
    :link(first, second) => "link {first}, {second}"
    :book(:add, name, title) => "add {name}: {title}"
    :copies(name, copies, title) => "copies {name}, {copies}: {title}"
    :book(:remove, name, title) => "remove {name}: {title}"
    :book(:find, name, title) => "find {name}: {title}"
    :book(:borrow, name, title) => "borrow {name}: {title}"
    :book(:return_copy, name, title) => "return {name}: {title}"
    :pass(from, to, title) => "pass {from}, {to}: {title}"
    :offline(name) => "offline {name}"
    :online(name) => "online {name}"
    :budget(visits) => "budget {visits}"
    :pause_hints => "pause hints"
    :resume_hints => "resume hints"
  }
}

fn expect_report_of_model(small: SmallShape, seed: Int, statements: [Statement]) {
  shape = Shape { bits: small.bits, hashes: small.hashes }
  var session = Session(Network(shape, 0, seed), 5), model = Model { shape, budget: 5 }
  for statement in statements {
    session.run_line(line_of(statement))
    model.run(statement)
  }

  expect session.finish().lines().map(without_padding) == model.report().map(without_padding)
}

test "a script's report is what it would be if hints spread after each line" (
  small: SmallShape,
  seed: u32,
) {
  expect_report_of_model(small, seed, draw_either_script(seed, has_loans: each(false, true)))
}

// Gives a title quotes and spaces, and draws one of the ways in which that could be pasted.
fn pasted(title: Str, edit rng: random.Rng) -> Text {
  var typed = pick<Text>(edit rng, ["", "\u{200b} "])
  for char in "\"{title}\" isn't it".chars {
    typed += match char {
      ' ' => pick<Text>(edit rng, [" ", "  ", "\u{a0}", "\u{2009}\u{3000}", " \u{200b} "])
      '\'' => pick<Text>(edit rng, ["'", "‘", "’"])
      '"' => pick<Text>(edit rng, ["\"", "“", "”"])
      else => if rng.below(10) == 0 { "\u{200b}{char}" } else { "{char}" }
    }
  }

  typed + pick<Text>(edit rng, ["", " \u{200b}"])
}

test "all spellings of a title are one book, and each line is reported in its own" (
  small: SmallShape,
  seed: u32,
) {
  var rng = random.new(seed), statements = List<Statement>()
  for statement in draw_lending_script(seed) {
    statements.push(match statement {
      :book(action, name, title) => :book(action, name, pasted(title, edit rng))
      :copies(name, copies, title) => :copies(name, copies, pasted(title, edit rng))
      :pass(from, to, title) => :pass(from, to, pasted(title, edit rng))
      else => statement
    })
  }

  expect_report_of_model(small, seed, statements)
}

// The ways to type one letter with two accents.
const accented: List<Text> = [
  "\u{1ec7}",
  "\u{1eb9}\u{302}",
  "\u{ea}\u{323}",
  "e\u{323}\u{302}",
  "e\u{302}\u{323}",
]

// Returns a script's report, with an accented letter in front of each name. It's spelled as
// `declared` where the library is declared, and as any of `used` on the other lines.
fn report_with_accents(seed: Int, declared: Str, used: [Text]) -> Text {
  var rng = random.new(seed), session = Session(Network(Shape { bits: 16, hashes: 2 }, 0, seed), 5)
  for statement in draw_lending_script(seed) {
    first = pick(edit rng, used)
    second = pick(edit rng, used)
    session.run_line(line_of(match statement {
      :library(name) => :library(declared + name)
      :link(name, other) => :link(first + name, second + other)
      :book(action, name, title) => :book(action, first + name, title)
      :copies(name, copies, title) => :copies(first + name, copies, title)
      :pass(from, to, title) => :pass(first + from, second + to, title)
      :offline(name) => :offline(first + name)
      :online(name) => :online(first + name)
      :budget(_) | :pause_hints | :resume_hints => statement
    }))
  }

  session.finish()
}

test "any line may spell a name's accents its own way, and the report has them as declared" (
  seed: u32,
) {
  declared = accented[Int(seed) % accented.size]
  report = report_with_accents(seed, declared, accented)
  expect report == report_with_accents(seed, declared, [declared])
  expect accented.all(spelling => spelling == declared or not report.contains(spelling))
}

fn report_with_loss(statements: [Statement], seed: Int, is_eager: Bool) -> Text {
  var session = Session(Network(Shape { bits: 16, hashes: 2 }, 40, seed), 5)
  for statement in statements {
    session.run_line(line_of(statement))
    if is_eager { session.network.exchange_hints() }
  }

  session.finish()
}

fn expect_same_when_eager(seed: Int, has_loans: Bool = false) {
  statements = draw_either_script(seed, has_loans)
  expect report_with_loss(statements, seed, false) == report_with_loss(statements, seed, true)
}

fn expect_same_with_repeats(seed: Int, has_loans: Bool = false) {
  statements = draw_either_script(seed, has_loans)

  // A repeat follows the next request, since that's where the next exchange is over.
  var repeated = List<Statement>(), last_change: Statement? = none
  for statement in statements {
    repeated.push(statement)
    match statement {
      :library(_) | :book(:remove, _, _) => last_change = none
      :book(:return_copy, _, _) | :pass(_, _, _) => {}
      :book(:find | :borrow, _, _) => if last_change is some(change) { repeated.push(change) }
      else => last_change = statement
    }
  }

  expect report_with_loss(repeated, seed, false) == report_with_loss(statements, seed, false)
}

test "with lost messages too, putting exchanges off changes no report" (seed: u32) {
  expect_same_when_eager(seed, has_loans: each(false, true))
}

test "with lost messages too, repeating a line changes nothing" (seed: u32) {
  expect_same_with_repeats(seed, has_loans: each(false, true))
}

test "how many hints were sent doesn't decide which of a search's messages are lost" {
  expect_same_when_eager(0)
  expect_same_with_repeats(7)
}

test "a library has no hints to work out again unless its filter or its links have changed" (
  small: SmallShape,
  seed: u32,
) {
  var session = Session(Network(Shape { bits: small.bits, hashes: small.hashes }, 0, seed), 5)
  for statement in draw_lending_script(seed) {
    session.network.exchange_hints()
    before = copy session.network.libraries
    session.run_line(line_of(statement))
    for name, was in before {
      now = session.network.libraries[name]
      if now.catalog.filter.bits == was.catalog.filter.bits
          and now.neighbors.by_name.size == was.neighbors.by_name.size {
        expect now.unrevised == was.unrevised
      }
    }
  }
}

fn Model.libraries_within(self, hops: Int, home: Text) -> Set<Text> {
  var near = Set.of([home])
  for _ in 0..hops {
    near.extend(@heard.keys().filter(link => near.has(link.0)).map(link => link.1))
  }

  near
}

// How far off the request that printed these lines had to look.
fn hops_searched(lines: [Text]) -> Int {
  if not lines.any(line => line.starts_with("Found at") or line.starts_with("Borrowed from")) {
    return 3
  }

  [3, 2].first_where(hops => lines.any(line => line.contains("hinted at {hops}"))) else 1
}

// This is what keeps a script's time in proportion to its length, in whatever order its lines are.
test "no line but a pause makes work for a library that's further off than it has to look" (
  small: SmallShape,
  seed: u32,
) {
  shape = Shape { bits: small.bits, hashes: small.hashes }
  var session = Session(Network(shape, 0, seed), 5), model = Model { shape, budget: 5 }
  for statement in draw_either_script(seed, has_loans: each(false, true)) {
    before = copy session.network.libraries
    printed = model.lines.size
    session.run_line(line_of(statement))
    model.run(statement)

    near: Set<Text> = match statement {
      :pause_hints => continue
      :book(:find | :borrow, home, _) =>
        model.libraries_within(hops_searched(model.lines[printed..]), home)
      :link(first, second) => Set.of([first, second])

      // Its neighbors keep the hints that they have from it, so they have to catch up first.
      :offline(name) => model.libraries_within(4, name)
      else => Set()
    }

    for name, was in before {
      expect near.has(name) or session.network.libraries[name].neighbors == was.neighbors
    }
  }
}

// These tests run drawn scripts, and compare the report with the plain model's or with that of
// another script which should mean the same.
import random
import ./bloom { Shape }
import ./testing/helpers { FewBits, books, pick, villages, without_padding }
import ./testing/model { Model }

// A script has few enough libraries and books that its lines often meet. One book has two cases.
const max_libraries = 8
const typed_titles: List<Text> = ["EMMA"] + books[..5]

data SmallShape { bits: FewBits, hashes: Int } where 1 <= hashes <= 3

// Draws a script with no mistakes. Any line that may be repeated often is.
fn draw_script(seed: Int) -> List<Statement> {
  var rng = random.new(seed), statements = List<Statement>()
  var names: List<Text> = [], held = Set<(Text, Text)>(), closed = Set<Text>()
  for _ in 0..120 {
    if names.size < 2 or (names.size < max_libraries and rng.below(4) == 0) {
      statements.push(:library(villages[names.size]))
      names.push(villages[names.size])
      continue
    }

    name = pick(edit rng, names)
    other = pick(edit rng, names)
    title = pick(edit rng, typed_titles)
    match rng.below(24) {
      0..=2 => if name != other { statements.push(:link(name, other)) }
      3..=5 => {
        held.add((name, title.lower_ascii()))
        statements.push(:book(:add, name, title))
      }
      6..=7 => if not held.is_empty() {
        (holder, book) = pick(edit rng, held.keys())
        held.swap_remove((holder, book))
        statements.push(:book(:remove, holder, book))
      }
      8..=9 => {
        closed.add(name)
        statements.push(:offline(name))
      }
      10..=11 => {
        returning = pick(edit rng, closed.keys() + [name])
        closed.swap_remove(returning)
        statements.push(:online(returning))
      }
      12 => statements.push(:budget(rng.below(8)))
      13..=14 => statements.push(:pause_hints)
      15..=16 => statements.push(:resume_hints)
      else => statements.push(:book(:find, name, title))
    }
  }

  statements
}

// Draws a script in which each `find` is followed by a run on a book that's been added.
fn draw_lending_script(seed: Int) -> List<Statement> {
  var rng = random.new(~seed), statements = List<Statement>()
  var names = List<Text>(), added = List<(Text, Text)>()
  for statement in draw_script(seed) {
    statements.push(statement)
    if statement is :library(name) { names.push(name) }
    if statement is :book(:add, name, title) { added.push((name, title)) }
    if statement is not :book(:find, _, _) or added.is_empty() { continue }

    (holder, title) = pick(edit rng, added)
    for _ in 0..rng.below(6) {
      name = pick(edit rng, names + [holder])
      statements.push(match rng.below(10) {
        0 => :book(:find, name, title)
        1 => :copies(holder, 1 + rng.below(3), title)
        2..=4 => :book(:return_copy, name, title)
        else => :book(:borrow, name, title)
      })

      if rng.below(3) == 0 {
        from = pick(edit rng, [name, holder])
        statements.push(:pass(from, pick(edit rng, names.filter(room => room != from)), title))
      }
    }
  }

  statements
}

fn draw_either_script(seed: Int, has_loans: Bool) -> List<Statement> {
  if has_loans { draw_lending_script(seed) } else { draw_script(seed) }
}

fn line_of(statement: Statement) -> Text {
  match statement {
    :library(name) => "library {name}"
    :link(first, second) => "link {first}, {second}"
    :book(:add, name, title) => "add {name}: {title}"
    :copies(name, copies, title) => "copies {name}, {copies}: {title}"
    :book(:remove, name, title) => "remove {name}: {title}"
    :book(:find, name, title) => "find {name}: {title}"
    :book(:borrow, name, title) => "borrow {name}: {title}"
    :book(:return_copy, name, title) => "return {name}: {title}"
    :pass(from, to, title) => "pass {from}, {to}: {title}"
    :offline(name) => "offline {name}"
    :online(name) => "online {name}"
    :budget(visits) => "budget {visits}"
    :pause_hints => "pause hints"
    :resume_hints => "resume hints"
  }
}

fn expect_report_of_model(small: SmallShape, seed: Int, statements: [Statement]) {
  shape = Shape { bits: small.bits, hashes: small.hashes }
  var session = Session(Network(shape, 0, seed), 5), model = Model(shape, 5)
  for statement in statements {
    session.run_line(line_of(statement))
    model.run(statement)
  }

  expect session.finish().lines().map(without_padding) == model.report().map(without_padding)
}

test "a script's report is what it would be if hints spread after each line" (
  small: SmallShape,
  seed: u32,
) {
  expect_report_of_model(small, seed, draw_either_script(seed, has_loans: each(false, true)))
}

// Gives a title quotes and spaces, and draws one of the ways in which that could be pasted.
fn pasted(title: Str, edit rng: random.Rng) -> Text {
  var typed = pick<Text>(edit rng, ["", "\u{200b} "])
  for char in "\"{title}\" isn't it".chars {
    typed += match char {
      ' ' => pick<Text>(edit rng, [" ", "  ", "\u{a0}", "\u{2009}\u{3000}", " \u{200b} "])
      '\'' => pick<Text>(edit rng, ["'", "‘", "’"])
      '"' => pick<Text>(edit rng, ["\"", "“", "”"])
      else => if rng.below(10) == 0 { "\u{200b}{char}" } else { "{char}" }
    }
  }

  typed + pick<Text>(edit rng, ["", " \u{200b}"])
}

test "all spellings of a title are one book, and each line is reported in its own" (
  small: SmallShape,
  seed: u32,
) {
  var rng = random.new(seed), statements = List<Statement>()
  for statement in draw_lending_script(seed) {
    statements.push(match statement {
      :book(action, name, title) => :book(action, name, pasted(title, edit rng))
      :copies(name, copies, title) => :copies(name, copies, pasted(title, edit rng))
      :pass(from, to, title) => :pass(from, to, pasted(title, edit rng))
      else => statement
    })
  }

  expect_report_of_model(small, seed, statements)
}

// The ways to type one letter with two accents.
const accented: List<Text> = [
  "\u{1ec7}",
  "\u{1eb9}\u{302}",
  "\u{ea}\u{323}",
  "e\u{323}\u{302}",
  "e\u{302}\u{323}",
]

// Returns a script's report, with an accented letter in front of each name. It's spelled as
// `declared` where the library is declared, and as any of `used` on the other lines.
fn report_with_accents(seed: Int, declared: Str, used: [Text]) -> Text {
  var rng = random.new(seed), session = Session(Network(Shape { bits: 16, hashes: 2 }, 0, seed), 5)
  for statement in draw_lending_script(seed) {
    first = pick(edit rng, used)
    second = pick(edit rng, used)
    session.run_line(line_of(match statement {
      :library(name) => :library(declared + name)
      :link(name, other) => :link(first + name, second + other)
      :book(action, name, title) => :book(action, first + name, title)
      :copies(name, copies, title) => :copies(first + name, copies, title)
      :pass(from, to, title) => :pass(first + from, second + to, title)
      :offline(name) => :offline(first + name)
      :online(name) => :online(first + name)
      :budget(_) | :pause_hints | :resume_hints => statement
    }))
  }

  session.finish()
}

test "any line may spell a name's accents its own way, and the report has them as declared" (
  seed: u32,
) {
  declared = accented[Int(seed) % accented.size]
  report = report_with_accents(seed, declared, accented)
  expect report == report_with_accents(seed, declared, [declared])
  expect accented.all(spelling => spelling == declared or not report.contains(spelling))
}

fn report_with_loss(statements: [Statement], seed: Int, is_eager: Bool) -> Text {
  var session = Session(Network(Shape { bits: 16, hashes: 2 }, 40, seed), 5)
  for statement in statements {
    session.run_line(line_of(statement))
    if is_eager { session.network.exchange_hints() }
  }

  session.finish()
}

fn expect_same_when_eager(seed: Int, has_loans: Bool = false) {
  statements = draw_either_script(seed, has_loans)
  expect report_with_loss(statements, seed, false) == report_with_loss(statements, seed, true)
}

fn expect_same_with_repeats(seed: Int, has_loans: Bool = false) {
  statements = draw_either_script(seed, has_loans)

  // A repeat follows the next request, since that's where the next exchange is over.
  var repeated = List<Statement>(), last_change: Statement? = none
  for statement in statements {
    repeated.push(statement)
    match statement {
      :library(_) | :book(:remove, _, _) => last_change = none
      :book(:return_copy, _, _) | :pass(_, _, _) => {}
      :book(:find | :borrow, _, _) => if last_change is some(change) { repeated.push(change) }
      else => last_change = statement
    }
  }

  expect report_with_loss(repeated, seed, false) == report_with_loss(statements, seed, false)
}

test "with lost messages too, putting exchanges off changes no report" (seed: u32) {
  expect_same_when_eager(seed, has_loans: each(false, true))
}

test "with lost messages too, repeating a line changes nothing" (seed: u32) {
  expect_same_with_repeats(seed, has_loans: each(false, true))
}

test "how many hints were sent doesn't decide which of a search's messages are lost" {
  expect_same_when_eager(0)
  expect_same_with_repeats(7)
}

test "a library has no hints to work out again unless its filter or its links have changed" (
  small: SmallShape,
  seed: u32,
) {
  var session = Session(Network(Shape { bits: small.bits, hashes: small.hashes }, 0, seed), 5)
  for statement in draw_lending_script(seed) {
    session.network.exchange_hints()
    before = copy session.network.libraries
    session.run_line(line_of(statement))
    for name, was in before {
      now = session.network.libraries[name]
      if now.catalog.filter.bits == was.catalog.filter.bits
          and now.neighbors.by_name.size == was.neighbors.by_name.size {
        expect now.unrevised == was.unrevised
      }
    }
  }
}

// How far off the request that printed these lines had to look.
fn hops_searched(lines: [Text]) -> Int {
  if not lines.any(line => line.starts_with("Found at") or line.starts_with("Borrowed from")) {
    return 3
  }

  [3, 2].first_where(hops => lines.any(line => line.contains("hinted at {hops}"))) else 1
}

// This is what keeps a script's time in proportion to its length, in whatever order its lines are.
test "no line but a pause makes work for a library that's further off than it has to look" (
  small: SmallShape,
  seed: u32,
) {
  shape = Shape { bits: small.bits, hashes: small.hashes }
  var session = Session(Network(shape, 0, seed), 5), model = Model(shape, 5)
  for statement in draw_either_script(seed, has_loans: each(false, true)) {
    before = copy session.network.libraries
    printed = model.lines.size
    session.run_line(line_of(statement))
    model.run(statement)

    near: Set<Text> = match statement {
      :pause_hints => continue
      :book(:find | :borrow, home, _) =>
        model.libraries_within(hops_searched(model.lines[printed..]), home)
      :link(first, second) => Set.of([first, second])

      // Its neighbors keep the hints that they have from it, so they have to catch up first.
      :offline(name) => model.libraries_within(4, name)
      else => Set()
    }

    for name, was in before {
      expect near.has(name) or session.network.libraries[name].neighbors == was.neighbors
    }
  }
}

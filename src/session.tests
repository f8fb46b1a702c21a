// These tests run drawn scripts, and compare the report with the plain model's or with that of
// another script which should mean the same.
import ./bloom { Shape }
import ./testing/drawn_scripts {
  draw_accented_script, draw_either_script, draw_lending_script, draw_pasted_script, line_of,
}
import ./testing/helpers { FewBits, without_padding }
import ./testing/model { Model }

data SmallShape { bits: FewBits, hashes: Int } where 1 <= hashes <= 3

fn expect_report_of_model(small: SmallShape, seed: Int, statements: [Statement]) {
  shape = Shape { bits: small.bits, hashes: small.hashes }
  var session = Session(Network(shape, 0, seed), 5), model = Model(shape, 5)
  for statement in statements {
    session.run_line(line_of(statement))
    model.run(statement)
  }

  expect session.finish().lines().map(without_padding) == model.report().map(without_padding)
}

test "a script's report is what it would be if hints spread after each line" (
  small: SmallShape,
  seed: u32,
) {
  expect_report_of_model(small, seed, draw_either_script(seed, has_loans: each(false, true)))
}

test "all spellings of a title are one book, and each line is reported in its own" (
  small: SmallShape,
  seed: u32,
) {
  expect_report_of_model(small, seed, draw_pasted_script(seed))
}

// The ways to type one letter with two accents.
const accented: List<Text> = [
  "\u{1ec7}",
  "\u{1eb9}\u{302}",
  "\u{ea}\u{323}",
  "e\u{323}\u{302}",
  "e\u{302}\u{323}",
]

fn report_with_accents(seed: Int, declared: Str, used: [Text]) -> Text {
  var session = Session(Network(Shape { bits: 16, hashes: 2 }, 0, seed), 5)
  for statement in draw_accented_script(seed, declared, used) {
    session.run_line(line_of(statement))
  }

  session.finish()
}

test "any line may spell a name's accents its own way, and the report has them as declared" (
  seed: u32,
) {
  declared = accented[Int(seed) % accented.size]
  report = report_with_accents(seed, declared, accented)
  expect report == report_with_accents(seed, declared, [declared])
  expect accented.all(spelling => spelling == declared or not report.contains(spelling))
}

fn report_with_loss(statements: [Statement], seed: Int, is_eager: Bool) -> Text {
  var session = Session(Network(Shape { bits: 16, hashes: 2 }, 40, seed), 5)
  for statement in statements {
    session.run_line(line_of(statement))
    if is_eager { session.network.exchange_hints() }
  }

  session.finish()
}

fn expect_same_when_eager(seed: Int, has_loans: Bool = false) {
  statements = draw_either_script(seed, has_loans)
  expect report_with_loss(statements, seed, false) == report_with_loss(statements, seed, true)
}

fn expect_same_with_repeats(seed: Int, has_loans: Bool = false) {
  statements = draw_either_script(seed, has_loans)

  // A repeat follows the next request, since that's where the next exchange is over.
  var repeated = List<Statement>(), last_change: Statement? = none
  for statement in statements {
    repeated.push(statement)
    match statement {
      :library(_) | :book(:remove, _, _) => last_change = none
      :book(:return_copy, _, _) | :pass(_, _, _) => {}
      :book(:find | :borrow, _, _) => if last_change is some(change) { repeated.push(change) }
      else => last_change = statement
    }
  }

  expect report_with_loss(repeated, seed, false) == report_with_loss(statements, seed, false)
}

test "with lost messages too, putting exchanges off changes no report" (seed: u32) {
  expect_same_when_eager(seed, has_loans: each(false, true))
}

test "with lost messages too, repeating a line changes nothing" (seed: u32) {
  expect_same_with_repeats(seed, has_loans: each(false, true))
}

test "how many hints were sent doesn't decide which of a search's messages are lost" {
  expect_same_when_eager(0)
  expect_same_with_repeats(7)
}

test "a library has no hints to work out again unless its filter or its links have changed" (
  small: SmallShape,
  seed: u32,
) {
  var session = Session(Network(Shape { bits: small.bits, hashes: small.hashes }, 0, seed), 5)
  for statement in draw_lending_script(seed) {
    session.network.exchange_hints()
    before = copy session.network.libraries
    session.run_line(line_of(statement))
    for name, was in before {
      now = session.network.libraries[name]
      if now.catalog.filter.bits == was.catalog.filter.bits
          and now.neighbors.by_name.size == was.neighbors.by_name.size {
        expect now.unrevised == was.unrevised
      }
    }
  }
}

// How far off the request that printed these lines had to look.
fn hops_searched(lines: [Text]) -> Int {
  if not lines.any(line => line.starts_with("Found at") or line.starts_with("Borrowed from")) {
    return 3
  }

  [3, 2].first_where(hops => lines.any(line => line.contains("hinted at {hops}"))) else 1
}

// This is what keeps a script's time in proportion to its length, in whatever order its lines are.
test "no line but a pause makes work for a library that's further off than it has to look" (
  small: SmallShape,
  seed: u32,
) {
  shape = Shape { bits: small.bits, hashes: small.hashes }
  var session = Session(Network(shape, 0, seed), 5), model = Model(shape, 5)
  for statement in draw_either_script(seed, has_loans: each(false, true)) {
    before = copy session.network.libraries
    printed = model.lines.size
    session.run_line(line_of(statement))
    model.run(statement)

    near: Set<Text> = match statement {
      :pause_hints => continue
      :book(:find | :borrow, home, _) =>
        model.libraries_within(hops_searched(model.lines[printed..]), home)
      :link(first, second) => Set.of([first, second])

      // Its neighbors keep the hints that they have from it, so they have to catch up first.
      :offline(name) => model.libraries_within(4, name)
      else => Set()
    }

    for name, was in before {
      expect near.has(name) or session.network.libraries[name].neighbors == was.neighbors
    }
  }
}

// Draws scripts from a seed, and writes their statements out as lines.
import random
import ../script { Statement }
import ./helpers { books, pick, villages }

// A script has few enough libraries and books that its lines often meet. One book has two cases.
const max_libraries = 8
const typed_titles: List<Text> = ["EMMA"] + books[..5]

// Draws a script with no mistakes. Any line that may be repeated often is.
fn draw_script(seed: Int) -> List<Statement> {
  var rng = random.new(seed), statements = List<Statement>()
  var names: List<Text> = [], held = Set<(Text, Text)>(), closed = Set<Text>()
  for _ in 0..120 {
    if names.size < 2 or (names.size < max_libraries and rng.below(4) == 0) {
      statements.push(:library(villages[names.size]))
      names.push(villages[names.size])
      continue
    }

    name = pick(edit rng, names)
    other = pick(edit rng, names)
    title = pick(edit rng, typed_titles)
    match rng.below(24) {
      0..=2 => if name != other { statements.push(:link(name, other)) }
      3..=5 => {
        held.add((name, title.lower_ascii()))
        statements.push(:book(:add, name, title))
      }
      6..=7 => if not held.is_empty() {
        (holder, book) = pick(edit rng, held.keys())
        held.swap_remove((holder, book))
        statements.push(:book(:remove, holder, book))
      }
      8..=9 => {
        closed.add(name)
        statements.push(:offline(name))
      }
      10..=11 => {
        returning = pick(edit rng, closed.keys() + [name])
        closed.swap_remove(returning)
        statements.push(:online(returning))
      }
      12 => statements.push(:budget(rng.below(8)))
      13..=14 => statements.push(:pause_hints)
      15..=16 => statements.push(:resume_hints)
      else => statements.push(:book(:find, name, title))
    }
  }

  statements
}

// Draws a script in which each `find` is followed by a run on a book that's been added.
pub fn draw_lending_script(seed: Int) -> List<Statement> {
  var rng = random.new(~seed), statements = List<Statement>()
  var names = List<Text>(), added = List<(Text, Text)>()
  for statement in draw_script(seed) {
    statements.push(statement)
    if statement is :library(name) { names.push(name) }
    if statement is :book(:add, name, title) { added.push((name, title)) }
    if statement is not :book(:find, _, _) or added.is_empty() { continue }

    (holder, title) = pick(edit rng, added)
    for _ in 0..rng.below(6) {
      name = pick(edit rng, names + [holder])
      statements.push(match rng.below(10) {
        0 => :book(:find, name, title)
        1 => :copies(holder, 1 + rng.below(3), title)
        2..=4 => :book(:return_copy, name, title)
        else => :book(:borrow, name, title)
      })

      if rng.below(3) == 0 {
        from = pick(edit rng, [name, holder])
        statements.push(:pass(from, pick(edit rng, names.filter(room => room != from)), title))
      }
    }
  }

  statements
}

pub fn draw_either_script(seed: Int, has_loans: Bool) -> List<Statement> {
  if has_loans { draw_lending_script(seed) } else { draw_script(seed) }
}

// Gives a title quotes and spaces, and draws one of the ways in which that could be pasted.
fn pasted(title: Str, edit rng: random.Rng) -> Text {
  var typed = pick<Text>(edit rng, ["", "\u{200b} "])
  for char in "\"{title}\" isn't it".chars {
    typed += match char {
      ' ' => pick<Text>(edit rng, [" ", "  ", "\u{a0}", "\u{2009}\u{3000}", " \u{200b} "])
      '\'' => pick<Text>(edit rng, ["'", "‘", "’"])
      '"' => pick<Text>(edit rng, ["\"", "“", "”"])
      else => if rng.below(10) == 0 { "\u{200b}{char}" } else { "{char}" }
    }
  }

  typed + pick<Text>(edit rng, ["", " \u{200b}"])
}

// Draws a script with loans, in which each line spells its title in its own way.
pub fn draw_pasted_script(seed: Int) -> List<Statement> {
  var rng = random.new(seed), statements = List<Statement>()
  for statement in draw_lending_script(seed) {
    statements.push(match statement {
      :book(action, name, title) => :book(action, name, pasted(title, edit rng))
      :copies(name, copies, title) => :copies(name, copies, pasted(title, edit rng))
      :pass(from, to, title) => :pass(from, to, pasted(title, edit rng))
      else => statement
    })
  }

  statements
}

// Draws a script with loans, and an accented letter in front of each name. It's spelled as
// `declared` where the library is declared, and as any of `used` on the other lines.
pub fn draw_accented_script(seed: Int, declared: Str, used: [Text]) -> List<Statement> {
  var rng = random.new(seed), statements = List<Statement>()
  for statement in draw_lending_script(seed) {
    first = pick(edit rng, used)
    second = pick(edit rng, used)
    statements.push(match statement {
      :library(name) => :library(declared + name)
      :link(name, other) => :link(first + name, second + other)
      :book(action, name, title) => :book(action, first + name, title)
      :copies(name, copies, title) => :copies(first + name, copies, title)
      :pass(from, to, title) => :pass(first + from, second + to, title)
      :offline(name) => :offline(first + name)
      :online(name) => :online(first + name)
      :budget(_) | :pause_hints | :resume_hints => statement
    })
  }

  statements
}

pub fn line_of(statement: Statement) -> Text {
  match statement {
    :library(name) => "library {name}"
    :link(first, second) => "link {first}, {second}"
    :book(:add, name, title) => "add {name}: {title}"
    :copies(name, copies, title) => "copies {name}, {copies}: {title}"
    :book(:remove, name, title) => "remove {name}: {title}"
    :book(:find, name, title) => "find {name}: {title}"
    :book(:borrow, name, title) => "borrow {name}: {title}"
    :book(:return_copy, name, title) => "return {name}: {title}"
    :pass(from, to, title) => "pass {from}, {to}: {title}"
    :offline(name) => "offline {name}"
    :online(name) => "online {name}"
    :budget(visits) => "budget {visits}"
    :pause_hints => "pause hints"
    :resume_hints => "resume hints"
  }
}

// The lines of a script, which describes the libraries and what happens to them.
import unicode
import ./catalog { Copies }
import ./names { Name }
import ./titles

// What a line of the form `KEYWORD NAME: TITLE` does.
pub table Action | keyword: Str {
  add            | "add"
  remove         | "remove"
  find           | "find"
  borrow         | "borrow"
  return_copy    | "return"
}

// Names and titles are kept as they were typed, for the report.
pub type Statement =
  | library(Name)
  | link(Name, Name)
  | book(Action, Name, title: Text)
  | copies(Name, Copies, title: Text)
  | pass(from: Name, to: Name, title: Text)
  | offline(Name)
  | online(Name)
  | budget(Size)
  | pause_hints
  | resume_hints

// Replaces the name of each library that a statement refers to, from left to right. A declaration
// refers to none.
pub fn Statement.replace_names<E>(edit self, replacement: fn(Str) -> Name fails E) {
  match edit self {
    :book(_, name, _) | :copies(name, _, _) | :offline(name) | :online(name) =>
      name = replacement(name)
    :link(first, second) | :pass(first, second, _) => {
      first = replacement(first)
      second = replacement(second)
    }
    :library(_) | :budget(_) | :pause_hints | :resume_hints => {}
  }
}

// What's wrong with a line, in words for whoever wrote it.
pub data Mistake { message: Text }

const line_breaks = ascii_set("\r\n")

// Splits text at each LF, CR or CR LF, and passes on the lines. What follows the last ending is a
// line too, even if it's empty.
pub fn each_line<E>(text: [u8], handle: fn([u8]) fails E) {
  var rest = text
  while rest.find_in(line_breaks) is some(end) {
    handle(rest[..end])
    rest = rest[end..].strip_prefix("\r\n") else rest[end + 1..]
  }

  handle(rest)
}

// Returns none for a blank line or a comment.
pub fn parse(line: [u8]) -> Statement? {
  text = unicode.trim(line.utf8() else fail Mistake { message: "the line isn't UTF-8" })
  if text.is_empty() or text.starts_with("#") { return none }

  keyword = text.words().first() else panic("a line that isn't blank has a word")
  rest = unicode.trim(text[keyword.size..])
  if Action.all.first_where(each => each.keyword == keyword) is some(action) {
    (name, title) = parse_name_and_title(rest) else fail expected("{keyword} NAME: TITLE")
    return :book(action, name, title)
  }

  match keyword {
    "library" => :library(
      parse_name(rest) else fail expected("library NAME, with no comma or colon in the name")
    )
    "link" => {
      (first, second) = parse_two_names(rest) else fail expected("link NAME, NAME")
      :link(first, second)
    }
    "copies" =>
      parse_copies(rest) else fail expected("copies NAME, COUNT: TITLE, with 1 to 1000000 copies")
    "pass" => parse_pass(rest) else fail expected("pass FROM, TO: TITLE")
    "offline" => :offline(parse_name(rest) else fail expected("offline NAME"))
    "online" => :online(parse_name(rest) else fail expected("online NAME"))
    "budget" => :budget(parse_size(rest) else fail expected("budget VISITS, from 0 to 2^56"))
    "pause" => if rest == "hints" { :pause_hints } else { fail expected("pause hints") }
    "resume" => if rest == "hints" { :resume_hints } else { fail expected("resume hints") }
    else => fail expected(
      "library, link, add, copies, remove, find, borrow, return, pass, "
        + "offline, online, budget, pause or resume"
    )
  }
}

fn expected(form: Str) -> Mistake { Mistake { message: "expected {form}" } }

fn parse_name(text: Str) -> Name? {
  name = unicode.trim(text)
  if name.is_empty() or name.has(',') or name.has(':') { none } else { name }
}

fn parse_two_names(text: Str) -> (Name, Name)? {
  (first, second) = text.cut(',')
  (try parse_name(first), try parse_name(try second))
}

// Returns what comes before a title, and the title. Only the first colon separates them, so a title
// may have more.
fn cut_title(text: Str) -> (Str, Str)? {
  (before, rest) = text.cut(':')
  title = unicode.trim(try rest)
  if titles.is_missing(title) { none } else { (before, title) }
}

fn parse_name_and_title(text: Str) -> (Name, Text)? {
  (name, title) = try cut_title(text)
  (try parse_name(name), title)
}

fn parse_copies(text: Str) -> Statement? {
  (name, rest) = text.cut(',')
  (count, title) = try cut_title(try rest)
  copies = try Copies.of(try unicode.trim(count).parse_digits(10))
  :copies(try parse_name(name), copies, title)
}

fn parse_pass(text: Str) -> Statement? {
  (names, title) = try cut_title(text)
  (from, to) = try parse_two_names(names)
  :pass(from, to, title)
}

fn parse_size(text: Str) -> Size? { Size.of(try text.parse_digits(10)) }

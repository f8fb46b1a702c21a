// The titles of books, and which spellings are the same title.
import unicode

// A title in the form that catalogs compare, which is its plain spelling without case.
pub type Title { pub readonly key: Text }

pub Title is Equal

pub fn Title.new(typed: Str) -> Title { Title { key: unicode.name_key(plain_spelling(typed)) } }

// Whether nothing was typed but white space and zero-width spaces.
pub fn is_missing(typed: Str) -> Bool { plain_spelling(typed).is_empty() }

// Takes out the differences that pasting brings: zero-width spaces, the kind and amount of white
// space, and curly quotes.
fn plain_spelling(typed: Str) -> Text {
  var plain = "", needs_space = false
  for char in typed.chars {
    if char == '\u{200b}' { continue }
    if char.is_space() {
      needs_space = not plain.is_empty()
      continue
    }

    if needs_space { plain += " " }
    needs_space = false
    plain.push_char(match char {
      '‘' | '’' => '\''
      '“' | '”' => '"'
      else => char
    })
  }

  plain
}

// The names of libraries, and which spellings are the same name.
import unicode

// The network and the report only know a library by its name as it was declared.
pub type Name = Text

// The names that have been declared.
pub type Names { by_key: Map<Text, Name> = Map() }

pub fn Names.new() -> Names { Names {} }

// Returns false and changes nothing if any spelling of the name was declared before.
pub fn Names.declare(edit self, name: Name) -> Bool {
  key = key_of(name)
  if @by_key.has(key) { return false }
  @by_key[key] = name
  true
}

// Returns a name as it was declared, from any spelling of it.
pub fn Names.look_up(self, typed: Str) -> Name? { @by_key.get(key_of(typed)) }

// How an accent was typed doesn't count in a name, but case and spaces do.
fn key_of(typed: Str) -> Text { unicode.nfc(typed) }

test "a name keeps the spelling that was declared first" {
  var names = Names()
  expect names.declare("Zoe\u{308}") and not names.declare("Zo\u{eb}")
  expect names.look_up("Zo\u{eb}") == "Zoe\u{308}"
  expect names.look_up(each("Zoe", "zo\u{eb}")) is none
}

fn lines_of(text: Str) -> List<Text> {
  var lines = List<Text>()
  each_line(text, line => lines.push(line.utf8_lossy()))
  lines
}

test "a line ends in LF, CR or CR LF" {
  expect lines_of("a\nb\rc\r\nd") == ["a", "b", "c", "d"]
  expect lines_of("a\r\r\nb\n\rc\r") == ["a", "", "b", "", "c", ""]
  expect lines_of("") == [""]
}

test "each kind of line" {
  expect parse("library Little Snoring") == :library("Little Snoring")
  expect parse("  link\tLittle Snoring ,Brill ") == :link("Little Snoring", "Brill")
  expect parse("add Brill: 2001: A Space Odyssey") == :book(:add, "Brill", "2001: A Space Odyssey")
  expect parse("copies Brill,1:Eats, Shoots") == :copies("Brill", 1, "Eats, Shoots")
  expect parse("copies Old Brill , 1000000 : Dune: II")
    == :copies("Old Brill", 1_000_000, "Dune: II")
  expect parse("remove Brill:Eats, Shoots #2") == :book(:remove, "Brill", "Eats, Shoots #2")
  expect parse("find Brill: Emma") == :book(:find, "Brill", "Emma")
  expect parse("borrow Brill: Emma") == :book(:borrow, "Brill", "Emma")
  expect parse("return Brill: Emma") == :book(:return_copy, "Brill", "Emma")
  expect parse("pass Old Brill ,Cray : Dune: I, II") == :pass("Old Brill", "Cray", "Dune: I, II")
  expect parse("offline Brill") == :offline("Brill")
  expect parse("online Brill") == :online("Brill")
  expect parse("budget 0") == :budget(0)
  expect parse("pause hints") == :pause_hints
  expect parse("resume hints") == :resume_hints
  expect parse(each("", " \t", "\u{a0}", "  # find Brill: Emma")) is none
}

test "a malformed line is a mistake" {
  line = each(
    "library",
    "library A, B",
    "library A: B",
    "link A",
    "link A, B, C",
    "add A",
    "add A: ",
    "copies A: Kim",
    "copies A: Kim, 2: Kim",
    "copies A, 2",
    "copies A, 2: ",
    "copies , 2: Kim",
    "copies A, : Kim",
    "copies A, 0: Kim",
    "copies A, +2: Kim",
    "copies A, 1,000: Kim",
    "copies A, 1000001: Kim",
    "copies A, 99999999999999999999: Kim",
    "find : Kim",
    "borrow A",
    "return A:",
    "pass A: Kim",
    "pass A: Kim, B: Kim",
    "pass A, B",
    "pass A, B: ",
    "pass A, : Kim",
    "pass , B: Kim",
    "pass A, B, C: Kim",
    "offline",
    "budget -1",
    "budget 99999999999999999999",
    "pause",
    "pause all",
    "resume",
    "resume all",
    "lend A: Kim",
    "// find A: Kim",
  )
  expect parse(line) fails Mistake { .. }
}

expect parse("link A B") fails Mistake { message: "expected link NAME, NAME" }
expect parse([0xff]) fails Mistake { message: "the line isn't UTF-8" }

test "no line makes the parser panic" (rest: Text) {
  _ = parse(
    each("", "library ", "link ", "add ", "copies ", "copies A, ", "pass ", "pass A, ", "budget ")
      + rest
  ) catch Mistake(_) {
    none
  }
}

// How the command reports a mistake in a script.
import server/scenarios { run_command }
import ../bloom { Shape }
import ../main { expect_mistake, no_library_called, two_libraries, valley, with_tool }
import ../network { Network }
import ../script { Mistake }
import ../session { Session }

test "a mistake is reported with its line, and no report is printed" with scenarios {
  (line, message) = each(
    ("library A", "\"A\" is declared twice"),
    ("link A, A", "\"A\" can't be its own neighbor"),
    ("remove A: Emma", "\"A\" doesn't hold \"Emma\""),
    ("find A", "expected find NAME: TITLE"),
    ("pass A: Emma", "expected pass FROM, TO: TITLE"),
    ("pass A, A: Emma", "\"A\" can't pass a book to itself"),
  )
  expect_mistake("{two_libraries}find A: Emma\n{line}\n", 5, message)
}

test "blank lines and comments count in a mistake's line number" with scenarios {
  message = "expected library NAME, with no comma or colon in the name"
  expect_mistake("\n# the valley\n\nlibrary\nlink", 4, message)
}

test "every line that names a library refuses an unknown one" with scenarios {
  line = each(
    "link A, Z",
    "link Z, A",
    "add Z: Kim",
    "copies Z, 2: Kim",
    "remove Z: Kim",
    "find Z: Kim",
    "borrow Z: Kim",
    "return Z: Kim",
    "pass A, Z: Kim",
    "pass Z, A: Kim",
    "offline Z",
    "online Z",
  )
  expect_mistake(two_libraries + line, 4, no_library_called("Z"), "-")
}

test "only the first mistake is reported, and an unknown name comes before a link to itself"
    with scenarios {
  lines = "library Ashford\nfind Ashford: Emma\nlink Cray, Cray\nlend Ashford: Emma\n"
  expect_mistake(lines, 3, no_library_called("Cray"))
}

test "removing a title twice is a mistake, even while a copy is out" with scenarios {
  lines = """
    library Brill
    add Brill: Emma
    borrow Brill: Emma
    remove Brill: Emma
    remove Brill: EMMA
    """
  expect_mistake(lines, 5, "\"Brill\" doesn't hold \"EMMA\"", "-")
}

test "a bad count is a mistake, and the loans before it aren't reported" with scenarios {
  lines = "library Brill\nadd Brill: Emma\nborrow Brill: Emma\ncopies Brill, 0: Emma\n"
  expect_mistake(lines, 4, "expected copies NAME, COUNT: TITLE, with 1 to 1000000 copies")
}

test "a pass to the same room or an undeclared one is a mistake, with a loan or without"
    with scenarios {
  (lines, line_number, message) = each(
    (
      "add Ashford: Emma\nborrow Ashford: Emma\npass Ashford, Ashford: Emma\n",
      4,
      "\"Ashford\" can't pass a book to itself",
    ),
    ("pass Ashford, Cray: Emma\n", 2, no_library_called("Cray")),
  )
  expect_mistake("library Ashford\n" + lines, line_number, message)
}

test "a title of just zero-width spaces and white space is missing" with scenarios {
  (start, form) = each(
    ("add A", "add NAME: TITLE"),
    ("copies A, 2", "copies NAME, COUNT: TITLE, with 1 to 1000000 copies"),
    ("remove A", "remove NAME: TITLE"),
    ("find A", "find NAME: TITLE"),
    ("borrow A", "borrow NAME: TITLE"),
    ("return A", "return NAME: TITLE"),
    ("pass A, B", "pass FROM, TO: TITLE"),
  )
  title = each("\u{200b}", "\u{200b} \u{200b}")
  expect_mistake("{two_libraries}{start}: {title}", 4, "expected {form}")
}

test "no line of a report or a mistake has a control character from the script" with scenarios {
  with_tool(() => {
    lines = "library A\u{7}\nlibrary B\u{7}\nlink A\u{7}, B\u{7}\nadd B\u{7}: \u{1b}c\nfind A\u{7}: \u{1b}c\n"
    expect run_command("", input: lines).stdout.lines()[..3] == [
      "A\u{fffd} asks for \"\u{fffd}c\"",
      "  1  A\u{fffd} > B\u{fffd}  hinted at 1 hop  has it",
      "  Found at B\u{fffd}, 1 hop away. 1 visit, 0 wasted.",
    ]
  })

  expect_mistake("find \u{1b}c: Emma", 1, no_library_called("\\x1bc"))
}

test "a damaged script gives a report or a mistake" (position: u16, new_byte: u8?) {
  var input = copy valley
  index = Int(position) % input.size
  if new_byte is some(byte) { input[index] = byte } else { input.truncate(index) }

  var session = Session(Network(Shape { bits: 8, hashes: 2 }, 20, position), 4)
  script.each_line(input, line => {
    session.run_line(line) catch Mistake(_) {}
  })

  expect session.finish().contains("request")
}

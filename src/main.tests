// These tests run the real main on a simulated machine.
import random
import server/scenarios { CommandResult, run_command }

const valley: [u8] = embed "../examples/valley.txt"
const valley_report: [u8] = embed "../examples/valley.out"

const two_libraries = "library A\nlibrary B\nlink A, B\n"

const three_in_a_row =
  "library Ashford\nlibrary Brill\nlibrary Cray\nlink Ashford, Brill\nlink Brill, Cray\n"

fn with_tool(scene: fn()) {
  scenarios.run(main, autostart: false, files: [("valley.txt", valley.utf8_lossy())], scene)
}

// Runs a script about two neighbors, A and B, and returns the line that ends each request.
fn outcomes(lines: Str, arguments: Str = "") -> List<Text> {
  result = run_command(arguments, input: two_libraries + lines)
  expect result.exit_code == 0
  result.stdout.lines().filter_map(line => {
    if line.starts_with("  ") and line.ends_with(".") { line.trim() } else { none }
  })
}

fn expect_report(lines: Str, report: Str, arguments: Str = "") {
  with_tool(() => {
    expect run_command(arguments, input: lines) == CommandResult { stdout: report }
  })
}

// Expects the command to print just this mistake, and no report.
fn expect_mistake(lines: Str, line_number: Int, message: Str, arguments: Str = "") {
  with_tool(() => {
    expect run_command(arguments, input: lines)
      == CommandResult { exit_code: 1, stderr: "reading-room: line {line_number}: {message}\n" }
  })
}

fn no_library_called(name: Str) -> Text { "there's no library called \"{name}\" above this line" }

test "the example's report, which without loss is the same for any seed" with scenarios {
  with_tool(() => {
    expect run_command("--bits 64 --seed {each(1, 2)} valley.txt")
      == CommandResult { stdout: valley_report.utf8_lossy() }
  })
}

test "with lost messages, the seed decides the example's totals" with scenarios {
  (seed, totals) = each(
    (1, "1 found, 1 gave up, 3 out of leads.\n12 visits, 10 wasted (4 unanswered).\nHints"),
    (2, "0 found, 1 gave up, 4 out of leads.\n12 visits, 12 wasted (6 unanswered).\nHints"),
    (3, "0 found, 1 gave up, 4 out of leads.\n11 visits, 11 wasted (5 unanswered).\nHints"),
  )
  with_tool(() => {
    expect run_command("--bits 64 --loss 30 --seed {seed} valley.txt").stdout.contains(totals)
  })
}

test "removing a title leaves the hint of one that has the same bits" with scenarios {
  with_tool(() => {
    lines = "add B: Emma\nadd B: Kim\nremove B: Kim\nfind A: EMMA\nfind A: Kim\nremove B: emma\nfind A: Kim"
    expect outcomes(lines, "--bits 1") == [
      "Found at B, 1 hop away. 1 visit, 0 wasted.",
      "Out of leads. 1 visit, 1 wasted.",
      "Out of leads. 0 visits, 0 wasted.",
    ]
  })
}

test "a new book isn't found until hints resume" with scenarios {
  with_tool(() => {
    expect outcomes("pause hints\nadd B: Emma\nfind A: Emma\nresume hints\nfind A: Emma")
      == ["Out of leads. 0 visits, 0 wasted.", "Found at B, 1 hop away. 1 visit, 0 wasted."]
  })
}

test "hints spread before they're paused" with scenarios {
  with_tool(() => {
    expect outcomes("add B: Emma\npause hints\nremove B: Emma\nfind A: Emma")
      == ["Out of leads. 1 visit, 1 wasted."]
  })
}

test "with old hints, a find's distance is its route's, even if there's a shorter way"
    with scenarios {
  // Emma moves from A to its neighbor C. Both of A's leads are echoes of its own copy, and B's wins
  // the tie.
  lines = "library C\nlink A, C\nlink B, C\nadd A: Emma\npause hints\nremove A: Emma\nadd C: Emma\n"
  with_tool(() => {
    expect outcomes(lines + "find A: Emma\nresume hints\nfind A: Emma") == [
      "Found at C, 2 hops away. 2 visits, 0 wasted.",
      "Found at C, 1 hop away. 1 visit, 0 wasted.",
    ]
  })
}

test "a second pause leaves hints paused" with scenarios {
  with_tool(() => {
    expect outcomes("pause hints\npause hints\nadd B: Emma\nfind A: Emma")
      == ["Out of leads. 0 visits, 0 wasted."]
  })
}

test "an offline library's catalog can still change" with scenarios {
  with_tool(() => {
    lines = "add B: Kim\noffline B\nadd B: Emma\nremove B: Kim\nonline B\nfind A: Emma\nfind A: Kim"
    expect outcomes(lines)
      == ["Found at B, 1 hop away. 1 visit, 0 wasted.", "Out of leads. 0 visits, 0 wasted."]
  })
}

test "hints spread before a library goes offline" with scenarios {
  with_tool(() => {
    expect outcomes("add B: Emma\noffline B\nfind A: Emma\nfind B: Emma")
      == ["Out of leads. 1 visit, 1 wasted (1 unanswered).", "Not searched: B is offline."]
  })
}

test "a budget line overrides the option" with scenarios {
  with_tool(() => {
    expect outcomes("add B: Emma\nfind A: Emma\nbudget 1\nfind A: Emma", "--budget 0") == [
      "Gave up: the budget is spent, with a lead still untried. 0 visits, 0 wasted.",
      "Found at B, 1 hop away. 1 visit, 0 wasted.",
    ]
  })
}

test "a search whose messages are lost says that its visit went unanswered" with scenarios {
  with_tool(() => {
    expect outcomes("add B: Emma\nfind A: Emma", "--loss 99")
      == ["Out of leads. 1 visit, 1 wasted (1 unanswered)."]
  })
}

test "the default budget is ten visits" with scenarios {
  // With one bit, each of the eleven neighbors that has a book is a lead.
  var lines = ""
  for number in 1..=11 {
    lines += "library N{number}\nlink A, N{number}\nadd N{number}: Kim\n"
  }

  with_tool(() => {
    expect outcomes(lines + "find A: Emma", "--bits 1")
      == ["Gave up: the budget is spent, with a lead still untried. 10 visits, 10 wasted."]
  })
}

test "--hashes sets how many bits stand for a title" with scenarios {
  // One of the two hints has the title, so each of its bits is 0.1% of the 1,000 in all.
  (option, percent) = each(("--hashes 1", "0.1"), ("--hashes 7", "0.7"), ("", "0.3"))
  with_tool(() => {
    expect run_command("--bits 500 {option}", input: two_libraries + "add B: Emma").stdout
      .ends_with(
        "Hints of 500 bits are {percent}% full at one hop, 0.0% at two and 0.0% at three.\n"
      )
  })
}

test "by default a filter has 8,192 bits, and no message is lost" with scenarios {
  with_tool(() => {
    // Tries hide a small loss from the report, so this looks at the option too.
    expect run_command("--help").stdout.contains("lost on each hop (0 to 99) (0 by default)")

    lines = two_libraries + "add B: Emma\n" + "find A: Emma\n".repeat(100)
    expect run_command("", input: lines).stdout
      .contains("100 visits, 0 wasted.\nHints of 8,192 bits are")
  })
}

test "--seed chooses which messages are lost, and is 1 by default" with scenarios {
  with_tool(() => {
    lines = "add B: Emma\n" + "find A: Emma\n".repeat(40)
    first = outcomes(lines, "--loss 50 --seed 1")
    expect outcomes(lines, "--loss 50") == first
    expect outcomes(lines, "--loss 50 --seed 2") != first
  })
}

test "--loss is the percentage of messages that are lost" with scenarios {
  // A try needs a question and an answer to arrive, so (1 - (1 - loss)^2)^3 of the visits go
  // unanswered: 13.3% and 59.3%. Each range is four standard deviations either way.
  (loss, least, most) = each((30, 90, 176), (60, 530, 655))
  with_tool(() => {
    ends = outcomes("add B: Emma\n" + "find A: Emma\n".repeat(1000), "--loss {loss}")
    expect least <= ends.count(line => line.contains("unanswered")) <= most
  })
}

test "a mistake is reported with its line, and no report is printed" with scenarios {
  (line, message) = each(
    ("library A", "\"A\" is declared twice"),
    ("link A, A", "\"A\" can't be its own neighbor"),
    ("remove A: Emma", "\"A\" doesn't hold \"Emma\""),
    ("find A", "expected find NAME: TITLE"),
    ("pass A: Emma", "expected pass FROM, TO: TITLE"),
    ("pass A, A: Emma", "\"A\" can't pass a book to itself"),
  )
  expect_mistake("{two_libraries}find A: Emma\n{line}\n", 5, message)
}

test "blank lines and comments count in a mistake's line number" with scenarios {
  message = "expected library NAME, with no comma or colon in the name"
  expect_mistake("\n# the valley\n\nlibrary\nlink", 4, message)
}

test "case counts in a library's name" with scenarios {
  with_tool(() => {
    expect run_command("", input: two_libraries + "find a: Emma").exit_code == 1
    expect outcomes("library b\nadd b: Emma\nfind A: Emma") == ["Out of leads. 0 visits, 0 wasted."]
  })
}

test "no line of a report or a mistake has a control character from the script" with scenarios {
  with_tool(() => {
    lines = "library A\u{7}\nlibrary B\u{7}\nlink A\u{7}, B\u{7}\nadd B\u{7}: \u{1b}c\nfind A\u{7}: \u{1b}c\n"
    expect run_command("", input: lines).stdout.lines()[..3] == [
      "A\u{fffd} asks for \"\u{fffd}c\"",
      "  1  A\u{fffd} > B\u{fffd}  hinted at 1 hop  has it",
      "  Found at B\u{fffd}, 1 hop away. 1 visit, 0 wasted.",
    ]
  })

  expect_mistake("find \u{1b}c: Emma", 1, no_library_called("\\x1bc"))
}

test "every line that names a library refuses an unknown one" with scenarios {
  line = each(
    "link A, Z",
    "link Z, A",
    "add Z: Kim",
    "copies Z, 2: Kim",
    "remove Z: Kim",
    "find Z: Kim",
    "borrow Z: Kim",
    "return Z: Kim",
    "pass A, Z: Kim",
    "pass Z, A: Kim",
    "offline Z",
    "online Z",
  )
  expect_mistake(two_libraries + line, 4, no_library_called("Z"), "-")
}

test "a missing file or a bad option exits with 2" with scenarios {
  with_tool(() => {
    expect run_command(
      each(
        "missing",
        "--bits 0",
        "--bits 1048577",
        "--hashes 0",
        "--hashes 33",
        "--loss 100",
        "--loss -1",
        "--budget -1",
      )
    ).exit_code == 2
  })
}

test "a damaged script gives a report or a mistake" (position: u16, new_byte: u8?) {
  var input = copy valley
  index = Int(position) % input.size
  if new_byte is some(byte) { input[index] = byte } else { input.truncate(index) }

  var session = Session(Network(Shape { bits: 8, hashes: 2 }, 20, position), 4)
  for line in input.split('\n') {
    session.run_line(line) catch Mistake(_) {}
  }

  expect session.finish().contains("request")
}

test "a bad count is a mistake, and the loans before it aren't reported" with scenarios {
  lines = "library Brill\nadd Brill: Emma\nborrow Brill: Emma\ncopies Brill, 0: Emma\n"
  expect_mistake(lines, 4, "expected copies NAME, COUNT: TITLE, with 1 to 1000000 copies")
}

test "a search goes on past a copy that's on loan, until it's returned" with scenarios {
  lines = three_in_a_row + """
    add Brill: Emma
    add Brill: Emma
    add Cray: Emma
    borrow Ashford: Emma
    borrow Ashford: emma
    find Ashford: Emma
    return Ashford: EMMA
    find Ashford: Emma
    return Brill: Emma
    """
  report = """
    Ashford asks to borrow "Emma"
      1  Ashford > Brill  hinted at 1 hop  has it
      Borrowed from Brill, 1 hop away. 1 visit, 0 wasted.

    Ashford asks to borrow "emma"
      1  Ashford > Brill         hinted at 1 hop   on loan
      2  Ashford > Brill > Cray  hinted at 2 hops  has it
      Borrowed from Cray, 2 hops away. 2 visits, 0 wasted.

    Ashford asks for "Emma"
      1  Ashford > Brill         hinted at 1 hop   on loan  wasted
      2  Ashford > Brill > Cray  hinted at 2 hops  on loan  wasted
      Out of leads. 2 visits, 2 wasted.
      On loan at Brill.

    Ashford returns "EMMA" to Brill.

    Ashford asks for "Emma"
      1  Ashford > Brill  hinted at 1 hop  has it
      Found at Brill, 1 hop away. 1 visit, 0 wasted.

    Brill has no loan of "Emma".

    4 requests: 3 found, 0 gave up, 1 out of leads.
    6 visits, 2 wasted.
    Loans: 2 made, 1 returned, 0 waiting.
    Hints of 8,192 bits are 0.0% full at one hop, 0.0% at two and 0.0% at three.

    """
  expect_report(lines, report)
}

test "a script with no borrow has no total of loans" with scenarios {
  lines = three_in_a_row + """
    copies Cray, 1000000: Dune: Messiah
    find Ashford: dune: messiah
    return Ashford: Dune: Messiah
    """
  report = """
    Ashford asks for "dune: messiah"
      1  Ashford > Brill         hinted at 2 hops  not here
      2  Ashford > Brill > Cray  hinted at 2 hops  has it
      Found at Cray, 2 hops away. 2 visits, 0 wasted.

    Ashford has no loan of "Dune: Messiah".

    1 request: 1 found, 0 gave up, 0 out of leads.
    2 visits, 0 wasted.
    Hints of 8,192 bits are 0.0% full at one hop, 0.0% at two and 0.0% at three.

    """
  expect_report(lines, report)
}

test "a list is served in order, even where libraries are offline" with scenarios {
  lines = three_in_a_row + """
    add Brill: Emma
    borrow Brill: Emma
    borrow Cray: Emma
    borrow Ashford: Emma
    borrow Brill: Emma
    offline Cray
    offline Brill
    borrow Cray: Emma
    return Brill: Emma
    copies Brill, 4: emma
    online Brill
    find Ashford: Emma
    """
  report = """
    Brill asks to borrow "Emma"
      Borrowed from Brill, on its own shelves. 0 visits, 0 wasted.

    Cray asks to borrow "Emma"
      1  Cray > Brill  hinted at 1 hop  on loan  wasted
      Out of leads. 1 visit, 1 wasted.
      Waiting at Brill, number 1 in line.

    Ashford asks to borrow "Emma"
      1  Ashford > Brill  hinted at 1 hop  on loan  wasted
      Out of leads. 1 visit, 1 wasted.
      Waiting at Brill, number 2 in line.

    Brill asks to borrow "Emma"
      Out of leads. 0 visits, 0 wasted.
      Waiting at Brill, number 3 in line.

    Cray asks to borrow "Emma"
      Not searched: Cray is offline.

    Brill returns "Emma" to Brill.
    Brill lends "Emma" to Cray, which was waiting.

    Brill lends "emma" to Ashford, which was waiting.
    Brill lends "emma" to Brill, which was waiting.

    Ashford asks for "Emma"
      1  Ashford > Brill  hinted at 1 hop  has it
      Found at Brill, 1 hop away. 1 visit, 0 wasted.

    6 requests: 2 found, 0 gave up, 3 out of leads, 1 not searched.
    3 visits, 2 wasted.
    Loans: 4 made, 1 returned, 0 waiting.
    Hints of 8,192 bits are 0.0% full at one hop, 0.0% at two and 0.0% at three.

    """
  expect_report(lines, report)
}

test "a return frees no copy while as many are out as are owned" with scenarios {
  lines = three_in_a_row + """
    copies Brill, 2: Emma
    add Brill: Emma
    borrow Ashford: Emma
    borrow Cray: Emma
    borrow Ashford: Emma
    copies Brill, 1: Emma
    return Cray: Emma
    return Ashford: Emma
    """
  report = """
    Ashford asks to borrow "Emma"
      1  Ashford > Brill  hinted at 1 hop  has it
      Borrowed from Brill, 1 hop away. 1 visit, 0 wasted.

    Cray asks to borrow "Emma"
      1  Cray > Brill  hinted at 1 hop  has it
      Borrowed from Brill, 1 hop away. 1 visit, 0 wasted.

    Ashford asks to borrow "Emma"
      1  Ashford > Brill  hinted at 1 hop  on loan  wasted
      Out of leads. 1 visit, 1 wasted.
      Waiting at Brill, number 1 in line.

    Cray returns "Emma" to Brill.

    Ashford returns "Emma" to Brill.
    Brill lends "Emma" to Ashford, which was waiting.

    3 requests: 2 found, 0 gave up, 1 out of leads.
    3 visits, 1 wasted.
    Loans: 3 made, 2 returned, 0 waiting.
    Hints of 8,192 bits are 0.0% full at one hop, 0.0% at two and 0.0% at three.

    """
  expect_report(lines, report)
}

test "removing a title cancels its list, and its loans outlast it" with scenarios {
  lines = three_in_a_row + """
    add Brill: Emma
    borrow Ashford: Emma
    borrow Cray: Emma
    borrow Ashford: Emma
    pause hints
    remove Brill: EMMA
    borrow Cray: Emma
    add Brill: Emma
    find Cray: Emma
    return Ashford: Emma
    find Cray: Emma
    """
  report = """
    Ashford asks to borrow "Emma"
      1  Ashford > Brill  hinted at 1 hop  has it
      Borrowed from Brill, 1 hop away. 1 visit, 0 wasted.

    Cray asks to borrow "Emma"
      1  Cray > Brill  hinted at 1 hop  on loan  wasted
      Out of leads. 1 visit, 1 wasted.
      Waiting at Brill, number 1 in line.

    Ashford asks to borrow "Emma"
      1  Ashford > Brill  hinted at 1 hop  on loan  wasted
      Out of leads. 1 visit, 1 wasted.
      Waiting at Brill, number 2 in line.

    Brill cancels Cray's wait for "EMMA".
    Brill cancels Ashford's wait for "EMMA".

    Cray asks to borrow "Emma"
      1  Cray > Brill  hinted at 1 hop  not here  wasted
      Out of leads. 1 visit, 1 wasted.

    Cray asks for "Emma"
      1  Cray > Brill  hinted at 1 hop  on loan  wasted
      Out of leads. 1 visit, 1 wasted.
      On loan at Brill.

    Ashford returns "Emma" to Brill.

    Cray asks for "Emma"
      1  Cray > Brill  hinted at 1 hop  has it
      Found at Brill, 1 hop away. 1 visit, 0 wasted.

    6 requests: 2 found, 0 gave up, 4 out of leads.
    6 visits, 4 wasted.
    Loans: 1 made, 1 returned, 0 waiting.
    Hints of 8,192 bits are 0.0% full at one hop, 0.0% at two and 0.0% at three.

    """
  expect_report(lines, report)
}

test "a reading room waits for its own copy first, and returns its oldest loan first"
    with scenarios {
  lines = three_in_a_row + """
    add Ashford: Kim
    add Brill: Kim
    add Cray: Kim
    borrow Ashford: Kim
    borrow Brill: Kim
    budget 1
    borrow Ashford: Kim
    budget 2
    borrow Ashford: Kim
    return Ashford: Kim
    return Ashford: Kim
    """
  report = """
    Ashford asks to borrow "Kim"
      Borrowed from Ashford, on its own shelves. 0 visits, 0 wasted.

    Brill asks to borrow "Kim"
      Borrowed from Brill, on its own shelves. 0 visits, 0 wasted.

    Ashford asks to borrow "Kim"
      1  Ashford > Brill  hinted at 1 hop  on loan  wasted
      Gave up: the budget is spent, with a lead still untried. 1 visit, 1 wasted.
      Waiting at Ashford, number 1 in line.

    Ashford asks to borrow "Kim"
      1  Ashford > Brill         hinted at 1 hop   on loan
      2  Ashford > Brill > Cray  hinted at 2 hops  has it
      Borrowed from Cray, 2 hops away. 2 visits, 0 wasted.

    Ashford returns "Kim" to Ashford.
    Ashford lends "Kim" to Ashford, which was waiting.

    Ashford returns "Kim" to Cray.

    4 requests: 3 found, 1 gave up, 0 out of leads.
    3 visits, 1 wasted.
    Loans: 4 made, 2 returned, 0 waiting.
    Hints of 8,192 bits are 0.0% full at one hop, 0.0% at two and 0.0% at three.

    """
  expect_report(lines, report)
}

test "a visit with no answer takes no copy" with scenarios {
  lines = """
    library Ashford
    library Brill
    link Ashford, Brill
    copies Brill, 2: Emma
    borrow Ashford: Emma
    borrow Ashford: Emma
    borrow Ashford: Emma
    borrow Ashford: Emma
    borrow Ashford: Emma
    borrow Ashford: Emma
    borrow Ashford: Emma
    borrow Ashford: Emma
    """
  report = """
    Ashford asks to borrow "Emma"
      1  Ashford > Brill  hinted at 1 hop  no answer  wasted
      Out of leads. 1 visit, 1 wasted (1 unanswered).

    Ashford asks to borrow "Emma"
      1  Ashford > Brill  hinted at 1 hop  no answer  wasted
      Out of leads. 1 visit, 1 wasted (1 unanswered).

    Ashford asks to borrow "Emma"
      1  Ashford > Brill  hinted at 1 hop  has it
      Borrowed from Brill, 1 hop away. 1 visit, 0 wasted.

    Ashford asks to borrow "Emma"
      1  Ashford > Brill  hinted at 1 hop  no answer  wasted
      Out of leads. 1 visit, 1 wasted (1 unanswered).

    Ashford asks to borrow "Emma"
      1  Ashford > Brill  hinted at 1 hop  has it
      Borrowed from Brill, 1 hop away. 1 visit, 0 wasted.

    Ashford asks to borrow "Emma"
      1  Ashford > Brill  hinted at 1 hop  no answer  wasted
      Out of leads. 1 visit, 1 wasted (1 unanswered).

    Ashford asks to borrow "Emma"
      1  Ashford > Brill  hinted at 1 hop  on loan  wasted
      Out of leads. 1 visit, 1 wasted.
      Waiting at Brill, number 1 in line.

    Ashford asks to borrow "Emma"
      1  Ashford > Brill  hinted at 1 hop  on loan  wasted
      Out of leads. 1 visit, 1 wasted.
      Waiting at Brill, number 2 in line.

    8 requests: 2 found, 0 gave up, 6 out of leads.
    8 visits, 6 wasted (4 unanswered).
    Loans: 2 made, 0 returned, 2 waiting.
    Hints of 8,192 bits are 0.0% full at one hop, 0.0% at two and 0.0% at three.

    """
  expect_report(lines, report, "--loss 50 --seed 4")
}

test "a loan from a list is as old as its lending, and a return ends no wait" with scenarios {
  lines = "add B: Emma\nborrow B: Emma\nborrow A: Emma\nreturn A: Emma\n"
    + "add A: Emma\nborrow A: Emma\nreturn B: Emma\nreturn A: Emma\nreturn A: Emma\n"
  with_tool(() => {
    report = run_command("", input: two_libraries + lines).stdout
    expect report.contains("A has no loan of \"Emma\".")
    expect report.contains("A returns \"Emma\" to A.\n\nA returns \"Emma\" to B.\n")
  })
}

test "a borrow that isn't searched still brings the total of loans" with scenarios {
  with_tool(() => {
    expect run_command("", input: two_libraries + "add A: Emma\noffline A\nborrow A: Emma").stdout
      .contains("\nLoans: 0 made, 0 returned, 0 waiting.\n")
  })
}

test "--help shows every kind of line, and each option with its limits and default" with scenarios {
  help = """
    usage: reading-room [options] [FILE]
    Finds books in nearby libraries by following their hints. Reads a script from FILE, or from
    standard input, with one of these on each line:
    library NAME      add NAME: TITLE             find NAME: TITLE
    link NAME, NAME   copies NAME, COUNT: TITLE   borrow NAME: TITLE
    offline NAME      remove NAME: TITLE          return NAME: TITLE
    online NAME       pause hints                 pass FROM, TO: TITLE
    budget VISITS     resume hints                # a comment
      --budget N  the visits that a search may make, until a budget line (at least 0) (10 by default)
      --bits N    the size of each layer of a hint (1 to 1048576) (8192 by default)
      --hashes N  how many bits stand for a title (1 to 32) (3 by default)
      --loss N    the percentage of messages that are lost on each hop (0 to 99) (0 by default)
      --seed N    chooses which messages are lost (1 by default)
      -h, --help

    """
  with_tool(() => {
    expect run_command("--help") == CommandResult { stdout: help }
  })
}

test "a passed copy stays on loan until its new room returns it to the lender" with scenarios {
  lines = three_in_a_row + """
    add Brill: Emma
    borrow Ashford: Emma
    pass Ashford, Cray: Emma
    find Ashford: Emma
    return Ashford: Emma
    return Cray: Emma
    find Ashford: Emma
    """
  report = """
    Ashford asks to borrow "Emma"
      1  Ashford > Brill  hinted at 1 hop  has it
      Borrowed from Brill, 1 hop away. 1 visit, 0 wasted.

    Ashford passes "Emma" to Cray, on loan from Brill.

    Ashford asks for "Emma"
      1  Ashford > Brill  hinted at 1 hop  on loan  wasted
      Out of leads. 1 visit, 1 wasted.
      On loan at Brill.

    Ashford has no loan of "Emma".

    Cray returns "Emma" to Brill.

    Ashford asks for "Emma"
      1  Ashford > Brill  hinted at 1 hop  has it
      Found at Brill, 1 hop away. 1 visit, 0 wasted.

    3 requests: 2 found, 0 gave up, 1 out of leads.
    3 visits, 1 wasted.
    Loans: 2 made, 2 returned, 0 waiting.
    Hints of 8,192 bits are 0.0% full at one hop, 0.0% at two and 0.0% at three.

    """
  expect_report(lines, report)
}

test "a pass needs no link, and ignores loss, offline libraries and paused hints" with scenarios {
  lines = """
    library Ashford
    library Brill
    library Far Eype
    add Ashford: Dune: Part One, Two
    borrow Ashford: Dune: Part One, Two
    pause hints
    offline Ashford
    offline Far Eype
    pass Ashford, Far Eype: DUNE: PART ONE, TWO
    pass Far Eype, Brill: dune: part one, two
    return Brill: Dune: Part One, Two
    """
  report = """
    Ashford asks to borrow "Dune: Part One, Two"
      Borrowed from Ashford, on its own shelves. 0 visits, 0 wasted.

    Ashford passes "DUNE: PART ONE, TWO" to Far Eype, on loan from Ashford.

    Far Eype passes "dune: part one, two" to Brill, on loan from Ashford.

    Brill returns "Dune: Part One, Two" to Ashford.

    1 request: 1 found, 0 gave up, 0 out of leads.
    0 visits, 0 wasted.
    Loans: 3 made, 3 returned, 0 waiting.
    Hints of 8,192 bits are 0.0% full at one hop, 0.0% at two and 0.0% at three.

    """
  expect_report(lines, report, "--loss 99")
}

test "the oldest loan is passed, and the new one is dated from the pass" with scenarios {
  lines = """
    library Ashford
    library Brill
    library Cray
    library Dent
    link Ashford, Brill
    link Ashford, Dent
    add Brill: Emma
    add Dent: Emma
    borrow Ashford: Emma
    borrow Ashford: Emma
    add Cray: Emma
    borrow Cray: Emma
    pass Ashford, Cray: Emma
    return Cray: Emma
    return Cray: Emma
    return Ashford: Emma
    """
  report = """
    Ashford asks to borrow "Emma"
      1  Ashford > Brill  hinted at 1 hop  has it
      Borrowed from Brill, 1 hop away. 1 visit, 0 wasted.

    Ashford asks to borrow "Emma"
      1  Ashford > Brill  hinted at 1 hop  on loan  wasted
         back to Ashford
      2  Ashford > Dent   hinted at 1 hop  has it
      Borrowed from Dent, 1 hop away. 2 visits, 1 wasted.

    Cray asks to borrow "Emma"
      Borrowed from Cray, on its own shelves. 0 visits, 0 wasted.

    Ashford passes "Emma" to Cray, on loan from Brill.

    Cray returns "Emma" to Cray.

    Cray returns "Emma" to Brill.

    Ashford returns "Emma" to Dent.

    3 requests: 3 found, 0 gave up, 0 out of leads.
    3 visits, 1 wasted.
    Loans: 4 made, 4 returned, 0 waiting.
    Hints of 8,192 bits are 0.0% full at one hop, 0.0% at two and 0.0% at three.

    """
  expect_report(lines, report)
}

test "a copy that's passed to its lender's own reading room is still on loan" with scenarios {
  lines = """
    library Ashford
    library Brill
    link Ashford, Brill
    add Brill: Emma
    borrow Ashford: Emma
    pass Ashford, Brill: Emma
    find Brill: Emma
    return Brill: Emma
    find Brill: Emma
    """
  report = """
    Ashford asks to borrow "Emma"
      1  Ashford > Brill  hinted at 1 hop  has it
      Borrowed from Brill, 1 hop away. 1 visit, 0 wasted.

    Ashford passes "Emma" to Brill, on loan from Brill.

    Brill asks for "Emma"
      Out of leads. 0 visits, 0 wasted.
      On loan at Brill.

    Brill returns "Emma" to Brill.

    Brill asks for "Emma"
      Found at Brill, on its own shelves. 0 visits, 0 wasted.

    3 requests: 2 found, 0 gave up, 1 out of leads.
    1 visit, 0 wasted.
    Loans: 2 made, 2 returned, 0 waiting.
    Hints of 8,192 bits are 0.0% full at one hop, 0.0% at two and 0.0% at three.

    """
  expect_report(lines, report)
}

test "a pass with no loan isn't a mistake, and brings no total of loans" with scenarios {
  lines = """
    library Ashford
    library Brill
    add Ashford: Emma
    pass Ashford, Brill: Emma
    find Ashford: Emma
    """
  report = """
    Ashford has no loan of "Emma".

    Ashford asks for "Emma"
      Found at Ashford, on its own shelves. 0 visits, 0 wasted.

    1 request: 1 found, 0 gave up, 0 out of leads.
    0 visits, 0 wasted.
    Hints of 8,192 bits are 0.0% full at one hop, 0.0% at two and 0.0% at three.

    """
  expect_report(lines, report)
}

test "a loan from a list is returned after one that was made during the wait" with scenarios {
  lines = """
    library Ashford
    library Brill
    library Cray
    link Ashford, Brill
    add Brill: Emma
    borrow Brill: Emma
    borrow Ashford: Emma
    link Ashford, Cray
    add Cray: Emma
    borrow Ashford: Emma
    return Brill: Emma
    return Ashford: Emma
    return Ashford: Emma
    """
  report = """
    Brill asks to borrow "Emma"
      Borrowed from Brill, on its own shelves. 0 visits, 0 wasted.

    Ashford asks to borrow "Emma"
      1  Ashford > Brill  hinted at 1 hop  on loan  wasted
      Out of leads. 1 visit, 1 wasted.
      Waiting at Brill, number 1 in line.

    Ashford asks to borrow "Emma"
      1  Ashford > Brill  hinted at 1 hop  on loan  wasted
         back to Ashford
      2  Ashford > Cray   hinted at 1 hop  has it
      Borrowed from Cray, 1 hop away. 2 visits, 1 wasted.

    Brill returns "Emma" to Brill.
    Brill lends "Emma" to Ashford, which was waiting.

    Ashford returns "Emma" to Cray.

    Ashford returns "Emma" to Brill.

    3 requests: 2 found, 0 gave up, 1 out of leads.
    3 visits, 2 wasted.
    Loans: 3 made, 3 returned, 0 waiting.
    Hints of 8,192 bits are 0.0% full at one hop, 0.0% at two and 0.0% at three.

    """
  expect_report(lines, report)
}

test "a pass to the same room or an undeclared one is a mistake, with a loan or without"
    with scenarios {
  (lines, line_number, message) = each(
    (
      "add Ashford: Emma\nborrow Ashford: Emma\npass Ashford, Ashford: Emma\n",
      4,
      "\"Ashford\" can't pass a book to itself",
    ),
    ("pass Ashford, Cray: Emma\n", 2, no_library_called("Cray")),
  )
  expect_mistake("library Ashford\n" + lines, line_number, message)
}

// Lends B's Emma to A, and runs more lines about A, B and C. Returns the sentences about loans that
// they print outside requests, and the total of loans.
fn after_a_loan(lines: Str) -> List<Text> {
  setting = two_libraries + "library C\nlink B, C\nadd B: Emma\nborrow A: Emma\n"
  result = run_command("", input: setting + lines)
  expect result.exit_code == 0
  result.stdout.lines().filter_map(line => {
    if line.starts_with("Loans:") or (line.has('"') and line.ends_with(".")) { line } else { none }
  })
}

test "a pass doesn't jump the line, even to the room that's first in it" with scenarios {
  to = each("B", "C")
  with_tool(() => {
    expect after_a_loan("borrow C: Emma\npass A, {to}: emma\nreturn A: Emma\npass C, A: Emma") == [
      "A can't pass \"emma\" to {to}, because a reader is waiting for it at B.",
      "A returns \"Emma\" to B.",
      "B lends \"Emma\" to C, which was waiting.",
      "C passes \"Emma\" to A, on loan from B.",
      "Loans: 3 made, 2 returned, 0 waiting.",
    ]
  })
}

test "a wait at another library, or for another title, stops no pass and isn't ended by one"
    with scenarios {
  waits = "add C: Emma\nborrow C: Emma\nborrow C: Emma\nadd B: Kim\nborrow A: Kim\nborrow C: Kim\n"
  with_tool(() => {
    expect after_a_loan(waits + "pass A, C: Emma")
      == ["A passes \"Emma\" to C, on loan from B.", "Loans: 4 made, 1 returned, 2 waiting."]
  })
}

test "if the oldest loan can't be passed, a later one isn't passed in its place" with scenarios {
  lines = "borrow C: Emma\nadd A: Emma\nborrow A: Emma\npass A, C: Emma\nreturn A: Emma\n"
  with_tool(() => {
    expect after_a_loan(lines + "pass A, C: Emma") == [
      "A can't pass \"Emma\" to C, because a reader is waiting for it at B.",
      "A returns \"Emma\" to B.",
      "B lends \"Emma\" to C, which was waiting.",
      "A passes \"Emma\" to C, on loan from A.",
      "Loans: 4 made, 2 returned, 0 waiting.",
    ]
  })
}

test "a removed title isn't passed on until it's added again" with scenarios {
  with_tool(() => {
    expect after_a_loan("remove B: Emma\npass A, C: Emma\nadd B: Emma\npass A, C: Emma") == [
      "A can't pass \"Emma\" to C, because B has more copies out than it owns.",
      "A passes \"Emma\" to C, on loan from B.",
      "Loans: 2 made, 1 returned, 0 waiting.",
    ]
  })
}

test "spellings of a title share its copies, loans, list and hints" with scenarios {
  lines = three_in_a_row + """
    add Brill: Howard’s End
    add Brill: Howard's End
    borrow Ashford: Howard's  End
    borrow Cray: HOWARD‘S\u{a0}END
    return Ashford: howard’s end
    pass Cray, Ashford: Howard's End
    remove Brill: Howard's End
    find Ashford: Howard’s End
    """
  report = """
    Ashford asks to borrow "Howard's  End"
      1  Ashford > Brill  hinted at 1 hop  has it
      Borrowed from Brill, 1 hop away. 1 visit, 0 wasted.

    Cray asks to borrow "HOWARD‘S\u{a0}END"
      1  Cray > Brill  hinted at 1 hop  on loan  wasted
      Out of leads. 1 visit, 1 wasted.
      Waiting at Brill, number 1 in line.

    Ashford returns "howard’s end" to Brill.
    Brill lends "howard’s end" to Cray, which was waiting.

    Cray passes "Howard's End" to Ashford, on loan from Brill.

    Ashford asks for "Howard’s End"
      Out of leads. 0 visits, 0 wasted.

    3 requests: 1 found, 0 gave up, 2 out of leads.
    2 visits, 1 wasted.
    Loans: 3 made, 2 returned, 0 waiting.
    Hints of 64 bits are 0.0% full at one hop, 0.0% at two and 0.0% at three.

    """
  expect_report(lines, report, "--bits 64")
}

test "spaces and the shape of quotes don't hide a book, but other marks count" with scenarios {
  lines = three_in_a_row + """
    add Brill: Kim \u{200b}
    add Brill: “A” Is \u{200b} for\u{9}Alibi
    add Brill: Howard’s End
    add Brill: Emma # new
    find Ashford: Kim
    find Ashford: "A" Is for Alibi
    find Ashford: Howards End
    find Ashford: Emma
    """
  report = """
    Ashford asks for "Kim"
      1  Ashford > Brill  hinted at 1 hop  has it
      Found at Brill, 1 hop away. 1 visit, 0 wasted.

    Ashford asks for ""A" Is for Alibi"
      1  Ashford > Brill  hinted at 1 hop  has it
      Found at Brill, 1 hop away. 1 visit, 0 wasted.

    Ashford asks for "Howards End"
      Out of leads. 0 visits, 0 wasted.

    Ashford asks for "Emma"
      Out of leads. 0 visits, 0 wasted.

    4 requests: 2 found, 0 gave up, 2 out of leads.
    2 visits, 0 wasted.
    Hints of 8,192 bits are 0.1% full at one hop, 0.0% at two and 0.0% at three.

    """
  expect_report(lines, report)
}

test "a title of just zero-width spaces and white space is missing" with scenarios {
  (start, form) = each(
    ("add A", "add NAME: TITLE"),
    ("copies A, 2", "copies NAME, COUNT: TITLE, with 1 to 1000000 copies"),
    ("remove A", "remove NAME: TITLE"),
    ("find A", "find NAME: TITLE"),
    ("borrow A", "borrow NAME: TITLE"),
    ("return A", "return NAME: TITLE"),
    ("pass A, B", "pass FROM, TO: TITLE"),
  )
  title = each("\u{200b}", "\u{200b} \u{200b}")
  expect_mistake("{two_libraries}{start}: {title}", 4, "expected {form}")
}

test "a carriage return ends a line, alone or before a line feed" with scenarios {
  lines = "# Saved with carriage returns\rlibrary Ashford\rlibrary Brill\r\nlink Ashford, Brill\nadd Brill: Emma\radd Brill: Kim\r\rfind Ashford: Emma\rfind Ashford: Kim\r"
  report = """
    Ashford asks for "Emma"
      1  Ashford > Brill  hinted at 1 hop  has it
      Found at Brill, 1 hop away. 1 visit, 0 wasted.

    Ashford asks for "Kim"
      1  Ashford > Brill  hinted at 1 hop  has it
      Found at Brill, 1 hop away. 1 visit, 0 wasted.

    2 requests: 2 found, 0 gave up, 0 out of leads.
    2 visits, 0 wasted.
    Hints of 8,192 bits are 0.0% full at one hop, 0.0% at two and 0.0% at three.

    """
  expect_report(lines, report)
}

test "a mistake's line number counts every kind of ending" with scenarios {
  lines = "# A comment\rlibrary Ashford\r\n\rfind Brill: Emma\r"
  expect_mistake(lines, 4, no_library_called("Brill"))
}

// Ends each line in one of the three ways.
fn with_mixed_endings(lines: [Str], seed: Int) -> Text {
  var rng = random.new(seed), text = ""
  endings: List<Text> = ["\r", "\r\n", "\n"]
  for line in lines {
    text += line

    // A line feed can't end a blank line after a carriage return, since those two are one ending.
    text += endings[rng.below(if text.ends_with("\r") { 2 } else { 3 })]
  }

  text
}

test "however a script's lines end, it has the same report or the same mistake" (seed: u32)
    with scenarios {
  set_time_limit(120s)
  script = valley.utf8_lossy() + each("", "\n\n\nfind Nowhere: Emma\n")
  with_tool(() => {
    expect run_command("", input: with_mixed_endings(script.lines(), seed))
      == run_command("", input: script)
  })
}

test "a name is the same however its accent was typed, and is printed as declared" with scenarios {
  lines = """
    library Ashford
    library St Zo\u{eb}
    link Ashford, St Zoe\u{308}
    add St Zoe\u{308}: Emma
    borrow Ashford: Emma
    pass Ashford, St Zoe\u{308}: Emma
    return St Zo\u{eb}: Emma
    offline St Zoe\u{308}
    find Ashford: Emma
    find St Zoe\u{308}: Emma
    """
  report = """
    Ashford asks to borrow "Emma"
      1  Ashford > St Zo\u{eb}  hinted at 1 hop  has it
      Borrowed from St Zo\u{eb}, 1 hop away. 1 visit, 0 wasted.

    Ashford passes "Emma" to St Zo\u{eb}, on loan from St Zo\u{eb}.

    St Zo\u{eb} returns "Emma" to St Zo\u{eb}.

    Ashford asks for "Emma"
      1  Ashford > St Zo\u{eb}  hinted at 1 hop  no answer  wasted
      Out of leads. 1 visit, 1 wasted (1 unanswered).

    St Zo\u{eb} asks for "Emma"
      Not searched: St Zo\u{eb} is offline.

    3 requests: 1 found, 0 gave up, 1 out of leads, 1 not searched.
    2 visits, 1 wasted (1 unanswered).
    Loans: 2 made, 2 returned, 0 waiting.
    Hints of 8,192 bits are 0.0% full at one hop, 0.0% at two and 0.0% at three.

    """
  expect_report(lines, report)
}

test "two spellings of a name can't be declared, linked or passed between" with scenarios {
  (line, message) = each(
    ("library Zo\u{eb}", "\"Zo\u{eb}\" is declared twice"),
    ("link Zo\u{eb}, Zoe\u{308}", "\"Zoe\u{308}\" can't be its own neighbor"),
    ("pass Zo\u{eb}, Zoe\u{308}: Emma", "\"Zoe\u{308}\" can't pass a book to itself"),
    ("remove Zo\u{eb}: Emma", "\"Zoe\u{308}\" doesn't hold \"Emma\""),
  )
  expect_mistake("library Zoe\u{308}\n{line}\n", 2, message)
}

test "accents, case, spaces and quotes still tell names apart" with scenarios {
  other = each("St Zoe's", "St zoë's", "St  Zoë's", "St\u{a0}Zoë's", "St Zoë’s", "St Zo\u{200b}ë's")
  with_tool(() => {
    expect run_command("", input: "library St Zoë's\nlibrary {other}\n").exit_code == 0
  })
}

test "a new count of copies keeps a title's hint, and a new title gets one" with scenarios {
  lines = three_in_a_row + """
    find Ashford: Emma
    copies Cray, 1: Emma
    borrow Ashford: Emma
    copies Cray, 1: Emma
    borrow Brill: Emma
    copies Cray, 3: Emma
    find Ashford: Emma
    remove Cray: Emma
    find Ashford: Emma
    copies Cray, 3: Emma
    borrow Ashford: Emma
    """
  report = """
    Ashford asks for "Emma"
      Out of leads. 0 visits, 0 wasted.

    Ashford asks to borrow "Emma"
      1  Ashford > Brill         hinted at 2 hops  not here
      2  Ashford > Brill > Cray  hinted at 2 hops  has it
      Borrowed from Cray, 2 hops away. 2 visits, 0 wasted.

    Brill asks to borrow "Emma"
      1  Brill > Cray  hinted at 1 hop  on loan  wasted
      Out of leads. 1 visit, 1 wasted.
      Waiting at Cray, number 1 in line.

    Cray lends "Emma" to Brill, which was waiting.

    Ashford asks for "Emma"
      1  Ashford > Brill         hinted at 2 hops  not here
      2  Ashford > Brill > Cray  hinted at 2 hops  has it
      Found at Cray, 2 hops away. 2 visits, 0 wasted.

    Ashford asks for "Emma"
      Out of leads. 0 visits, 0 wasted.

    Ashford asks to borrow "Emma"
      1  Ashford > Brill         hinted at 2 hops  not here
      2  Ashford > Brill > Cray  hinted at 2 hops  has it
      Borrowed from Cray, 2 hops away. 2 visits, 0 wasted.

    6 requests: 3 found, 0 gave up, 3 out of leads.
    7 visits, 1 wasted.
    Loans: 3 made, 0 returned, 0 waiting.
    Hints of 64 bits are 1.2% full at one hop, 1.2% at two and 0.0% at three.

    """
  expect_report(lines, report, "--bits 64")
}

test "each request sees the hints that the lines above it left" with scenarios {
  lines = """
    library Ashford
    library Brill
    library Cray
    library Dent
    link Ashford, Brill
    link Brill, Cray
    link Cray, Dent
    find Ashford: Emma
    add Dent: Emma
    find Ashford: Emma
    add Cray: Emma
    find Ashford: Emma
    remove Cray: Emma
    pause hints
    remove Dent: Emma
    add Brill: Kim
    find Ashford: Emma
    find Ashford: Kim
    resume hints
    find Ashford: Emma
    add Dent: Dune
    offline Cray
    find Ashford: Dune
    add Dent: Ulysses
    find Ashford: Ulysses
    online Cray
    find Ashford: Ulysses
    """
  report = """
    Ashford asks for "Emma"
      Out of leads. 0 visits, 0 wasted.

    Ashford asks for "Emma"
      1  Ashford > Brill                hinted at 3 hops  not here
      2  Ashford > Brill > Cray         hinted at 3 hops  not here
      3  Ashford > Brill > Cray > Dent  hinted at 3 hops  has it
      Found at Dent, 3 hops away. 3 visits, 0 wasted.

    Ashford asks for "Emma"
      1  Ashford > Brill         hinted at 2 hops  not here
      2  Ashford > Brill > Cray  hinted at 2 hops  has it
      Found at Cray, 2 hops away. 2 visits, 0 wasted.

    Ashford asks for "Emma"
      1  Ashford > Brill                hinted at 3 hops  not here  wasted
      2  Ashford > Brill > Cray         hinted at 3 hops  not here  wasted
      3  Ashford > Brill > Cray > Dent  hinted at 3 hops  not here  wasted
      Out of leads. 3 visits, 3 wasted.

    Ashford asks for "Kim"
      Out of leads. 0 visits, 0 wasted.

    Ashford asks for "Emma"
      Out of leads. 0 visits, 0 wasted.

    Ashford asks for "Dune"
      1  Ashford > Brill         hinted at 3 hops  not here   wasted
      2  Ashford > Brill > Cray  hinted at 3 hops  no answer  wasted
      Out of leads. 2 visits, 2 wasted (1 unanswered).

    Ashford asks for "Ulysses"
      Out of leads. 0 visits, 0 wasted.

    Ashford asks for "Ulysses"
      1  Ashford > Brill                hinted at 3 hops  not here
      2  Ashford > Brill > Cray         hinted at 3 hops  not here
      3  Ashford > Brill > Cray > Dent  hinted at 3 hops  has it
      Found at Dent, 3 hops away. 3 visits, 0 wasted.

    9 requests: 3 found, 0 gave up, 6 out of leads.
    13 visits, 5 wasted (1 unanswered).
    Hints of 64 bits are 3.1% full at one hop, 2.3% at two and 1.6% at three.

    """
  expect_report(lines, report, "--bits 64")
}

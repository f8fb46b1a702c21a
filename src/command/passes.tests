// Passing a loan on to another room, and when that is refused.
import server/scenarios { run_command }
import ../main { expect_report, three_in_a_row, two_libraries, with_tool }

// Lends B's Emma to A, and runs more lines about A, B and C. Returns the sentences about loans that
// they print outside requests, and the total of loans.
fn after_a_loan(lines: Str) -> List<Text> {
  setting = two_libraries + "library C\nlink B, C\nadd B: Emma\nborrow A: Emma\n"
  result = run_command("", input: setting + lines)
  expect result.exit_code == 0
  result.stdout.lines().filter_map(line => {
    if line.starts_with("Loans:") or (line.has('"') and line.ends_with(".")) { line } else { none }
  })
}

test "a passed copy stays on loan until its new room returns it to the lender" with scenarios {
  lines = three_in_a_row + """
    add Brill: Emma
    borrow Ashford: Emma
    pass Ashford, Cray: Emma
    find Ashford: Emma
    return Ashford: Emma
    return Cray: Emma
    find Ashford: Emma
    """
  report = """
    Ashford asks to borrow "Emma"
      1  Ashford > Brill  hinted at 1 hop  has it
      Borrowed from Brill, 1 hop away. 1 visit, 0 wasted.

    Ashford passes "Emma" to Cray, on loan from Brill.

    Ashford asks for "Emma"
      1  Ashford > Brill  hinted at 1 hop  on loan  wasted
      Out of leads. 1 visit, 1 wasted.
      On loan at Brill.

    Ashford has no loan of "Emma".

    Cray returns "Emma" to Brill.

    Ashford asks for "Emma"
      1  Ashford > Brill  hinted at 1 hop  has it
      Found at Brill, 1 hop away. 1 visit, 0 wasted.

    3 requests: 2 found, 0 gave up, 1 out of leads.
    3 visits, 1 wasted.
    Loans: 2 made, 2 returned, 0 waiting.
    Hints of 8,192 bits are 0.0% full at one hop, 0.0% at two and 0.0% at three.

    """
  expect_report(lines, report)
}

test "a pass needs no link, and ignores loss, offline libraries and paused hints" with scenarios {
  lines = """
    library Ashford
    library Brill
    library Far Eype
    add Ashford: Dune: Part One, Two
    borrow Ashford: Dune: Part One, Two
    pause hints
    offline Ashford
    offline Far Eype
    pass Ashford, Far Eype: DUNE: PART ONE, TWO
    pass Far Eype, Brill: dune: part one, two
    return Brill: Dune: Part One, Two
    """
  report = """
    Ashford asks to borrow "Dune: Part One, Two"
      Borrowed from Ashford, on its own shelves. 0 visits, 0 wasted.

    Ashford passes "DUNE: PART ONE, TWO" to Far Eype, on loan from Ashford.

    Far Eype passes "dune: part one, two" to Brill, on loan from Ashford.

    Brill returns "Dune: Part One, Two" to Ashford.

    1 request: 1 found, 0 gave up, 0 out of leads.
    0 visits, 0 wasted.
    Loans: 3 made, 3 returned, 0 waiting.
    Hints of 8,192 bits are 0.0% full at one hop, 0.0% at two and 0.0% at three.

    """
  expect_report(lines, report, "--loss 99")
}

test "the oldest loan is passed, and the new one is dated from the pass" with scenarios {
  lines = """
    library Ashford
    library Brill
    library Cray
    library Dent
    link Ashford, Brill
    link Ashford, Dent
    add Brill: Emma
    add Dent: Emma
    borrow Ashford: Emma
    borrow Ashford: Emma
    add Cray: Emma
    borrow Cray: Emma
    pass Ashford, Cray: Emma
    return Cray: Emma
    return Cray: Emma
    return Ashford: Emma
    """
  report = """
    Ashford asks to borrow "Emma"
      1  Ashford > Brill  hinted at 1 hop  has it
      Borrowed from Brill, 1 hop away. 1 visit, 0 wasted.

    Ashford asks to borrow "Emma"
      1  Ashford > Brill  hinted at 1 hop  on loan  wasted
         back to Ashford
      2  Ashford > Dent   hinted at 1 hop  has it
      Borrowed from Dent, 1 hop away. 2 visits, 1 wasted.

    Cray asks to borrow "Emma"
      Borrowed from Cray, on its own shelves. 0 visits, 0 wasted.

    Ashford passes "Emma" to Cray, on loan from Brill.

    Cray returns "Emma" to Cray.

    Cray returns "Emma" to Brill.

    Ashford returns "Emma" to Dent.

    3 requests: 3 found, 0 gave up, 0 out of leads.
    3 visits, 1 wasted.
    Loans: 4 made, 4 returned, 0 waiting.
    Hints of 8,192 bits are 0.0% full at one hop, 0.0% at two and 0.0% at three.

    """
  expect_report(lines, report)
}

test "a copy that's passed to its lender's own reading room is still on loan" with scenarios {
  lines = """
    library Ashford
    library Brill
    link Ashford, Brill
    add Brill: Emma
    borrow Ashford: Emma
    pass Ashford, Brill: Emma
    find Brill: Emma
    return Brill: Emma
    find Brill: Emma
    """
  report = """
    Ashford asks to borrow "Emma"
      1  Ashford > Brill  hinted at 1 hop  has it
      Borrowed from Brill, 1 hop away. 1 visit, 0 wasted.

    Ashford passes "Emma" to Brill, on loan from Brill.

    Brill asks for "Emma"
      Out of leads. 0 visits, 0 wasted.
      On loan at Brill.

    Brill returns "Emma" to Brill.

    Brill asks for "Emma"
      Found at Brill, on its own shelves. 0 visits, 0 wasted.

    3 requests: 2 found, 0 gave up, 1 out of leads.
    1 visit, 0 wasted.
    Loans: 2 made, 2 returned, 0 waiting.
    Hints of 8,192 bits are 0.0% full at one hop, 0.0% at two and 0.0% at three.

    """
  expect_report(lines, report)
}

test "a pass with no loan isn't a mistake, and brings no total of loans" with scenarios {
  lines = """
    library Ashford
    library Brill
    add Ashford: Emma
    pass Ashford, Brill: Emma
    find Ashford: Emma
    """
  report = """
    Ashford has no loan of "Emma".

    Ashford asks for "Emma"
      Found at Ashford, on its own shelves. 0 visits, 0 wasted.

    1 request: 1 found, 0 gave up, 0 out of leads.
    0 visits, 0 wasted.
    Hints of 8,192 bits are 0.0% full at one hop, 0.0% at two and 0.0% at three.

    """
  expect_report(lines, report)
}

test "a pass doesn't jump the line, even to the room that's first in it" with scenarios {
  to = each("B", "C")
  with_tool(() => {
    expect after_a_loan("borrow C: Emma\npass A, {to}: emma\nreturn A: Emma\npass C, A: Emma") == [
      "A can't pass \"emma\" to {to}, because a reader is waiting for it at B.",
      "A returns \"Emma\" to B.",
      "B lends \"Emma\" to C, which was waiting.",
      "C passes \"Emma\" to A, on loan from B.",
      "Loans: 3 made, 2 returned, 0 waiting.",
    ]
  })
}

test "a wait at another library, or for another title, stops no pass and isn't ended by one"
    with scenarios {
  waits = "add C: Emma\nborrow C: Emma\nborrow C: Emma\nadd B: Kim\nborrow A: Kim\nborrow C: Kim\n"
  with_tool(() => {
    expect after_a_loan(waits + "pass A, C: Emma")
      == ["A passes \"Emma\" to C, on loan from B.", "Loans: 4 made, 1 returned, 2 waiting."]
  })
}

test "if the oldest loan can't be passed, a later one isn't passed in its place" with scenarios {
  lines = "borrow C: Emma\nadd A: Emma\nborrow A: Emma\npass A, C: Emma\nreturn A: Emma\n"
  with_tool(() => {
    expect after_a_loan(lines + "pass A, C: Emma") == [
      "A can't pass \"Emma\" to C, because a reader is waiting for it at B.",
      "A returns \"Emma\" to B.",
      "B lends \"Emma\" to C, which was waiting.",
      "A passes \"Emma\" to C, on loan from A.",
      "Loans: 4 made, 2 returned, 0 waiting.",
    ]
  })
}

test "a removed title isn't passed on until it's added again" with scenarios {
  with_tool(() => {
    expect after_a_loan("remove B: Emma\npass A, C: Emma\nadd B: Emma\npass A, C: Emma") == [
      "A can't pass \"Emma\" to C, because B has more copies out than it owns.",
      "A passes \"Emma\" to C, on loan from B.",
      "Loans: 2 made, 1 returned, 0 waiting.",
    ]
  })
}

test "if a pass is refused for both reasons, the waiting reader is the one given" with scenarios {
  lines = three_in_a_row + """
    copies Brill, 2: Emma
    borrow Ashford: Emma
    borrow Ashford: Emma
    copies Brill, 1: Emma
    pass Ashford, Cray: Emma
    borrow Cray: Emma
    pass Ashford, Cray: Emma
    return Ashford: Emma
    return Ashford: Emma
    pass Cray, Ashford: Emma
    """
  report = """
    Ashford asks to borrow "Emma"
      1  Ashford > Brill  hinted at 1 hop  has it
      Borrowed from Brill, 1 hop away. 1 visit, 0 wasted.

    Ashford asks to borrow "Emma"
      1  Ashford > Brill  hinted at 1 hop  has it
      Borrowed from Brill, 1 hop away. 1 visit, 0 wasted.

    Ashford can't pass "Emma" to Cray, because Brill has more copies out than it owns.

    Cray asks to borrow "Emma"
      1  Cray > Brill  hinted at 1 hop  on loan  wasted
      Out of leads. 1 visit, 1 wasted.
      Waiting at Brill, number 1 in line.

    Ashford can't pass "Emma" to Cray, because a reader is waiting for it at Brill.

    Ashford returns "Emma" to Brill.

    Ashford returns "Emma" to Brill.
    Brill lends "Emma" to Cray, which was waiting.

    Cray passes "Emma" to Ashford, on loan from Brill.

    3 requests: 2 found, 0 gave up, 1 out of leads.
    3 visits, 1 wasted.
    Loans: 4 made, 3 returned, 0 waiting.
    Hints of 8,192 bits are 0.0% full at one hop, 0.0% at two and 0.0% at three.

    """
  expect_report(lines, report)
}

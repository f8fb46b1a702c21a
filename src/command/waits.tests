// Waiting lists: who joins one, and how it is served or canceled.
import server/scenarios { run_command }
import ../main { expect_report, three_in_a_row, two_libraries, with_tool }

test "a list is served in order, even where libraries are offline" with scenarios {
  lines = three_in_a_row + """
    add Brill: Emma
    borrow Brill: Emma
    borrow Cray: Emma
    borrow Ashford: Emma
    borrow Brill: Emma
    offline Cray
    offline Brill
    borrow Cray: Emma
    return Brill: Emma
    copies Brill, 4: emma
    online Brill
    find Ashford: Emma
    """
  report = """
    Brill asks to borrow "Emma"
      Borrowed from Brill, on its own shelves. 0 visits, 0 wasted.

    Cray asks to borrow "Emma"
      1  Cray > Brill  hinted at 1 hop  on loan  wasted
      Out of leads. 1 visit, 1 wasted.
      Waiting at Brill, number 1 in line.

    Ashford asks to borrow "Emma"
      1  Ashford > Brill  hinted at 1 hop  on loan  wasted
      Out of leads. 1 visit, 1 wasted.
      Waiting at Brill, number 2 in line.

    Brill asks to borrow "Emma"
      Out of leads. 0 visits, 0 wasted.
      Waiting at Brill, number 3 in line.

    Cray asks to borrow "Emma"
      Not searched: Cray is offline.

    Brill returns "Emma" to Brill.
    Brill lends "Emma" to Cray, which was waiting.

    Brill lends "emma" to Ashford, which was waiting.
    Brill lends "emma" to Brill, which was waiting.

    Ashford asks for "Emma"
      1  Ashford > Brill  hinted at 1 hop  has it
      Found at Brill, 1 hop away. 1 visit, 0 wasted.

    6 requests: 2 found, 0 gave up, 3 out of leads, 1 not searched.
    3 visits, 2 wasted.
    Loans: 4 made, 1 returned, 0 waiting.
    Hints of 8,192 bits are 0.0% full at one hop, 0.0% at two and 0.0% at three.

    """
  expect_report(lines, report)
}

test "a return frees no copy while as many are out as are owned" with scenarios {
  lines = three_in_a_row + """
    copies Brill, 2: Emma
    add Brill: Emma
    borrow Ashford: Emma
    borrow Cray: Emma
    borrow Ashford: Emma
    copies Brill, 1: Emma
    return Cray: Emma
    return Ashford: Emma
    """
  report = """
    Ashford asks to borrow "Emma"
      1  Ashford > Brill  hinted at 1 hop  has it
      Borrowed from Brill, 1 hop away. 1 visit, 0 wasted.

    Cray asks to borrow "Emma"
      1  Cray > Brill  hinted at 1 hop  has it
      Borrowed from Brill, 1 hop away. 1 visit, 0 wasted.

    Ashford asks to borrow "Emma"
      1  Ashford > Brill  hinted at 1 hop  on loan  wasted
      Out of leads. 1 visit, 1 wasted.
      Waiting at Brill, number 1 in line.

    Cray returns "Emma" to Brill.

    Ashford returns "Emma" to Brill.
    Brill lends "Emma" to Ashford, which was waiting.

    3 requests: 2 found, 0 gave up, 1 out of leads.
    3 visits, 1 wasted.
    Loans: 3 made, 2 returned, 0 waiting.
    Hints of 8,192 bits are 0.0% full at one hop, 0.0% at two and 0.0% at three.

    """
  expect_report(lines, report)
}

test "removing a title cancels its list, and its loans outlast it" with scenarios {
  lines = three_in_a_row + """
    add Brill: Emma
    borrow Ashford: Emma
    borrow Cray: Emma
    borrow Ashford: Emma
    pause hints
    remove Brill: EMMA
    borrow Cray: Emma
    add Brill: Emma
    find Cray: Emma
    return Ashford: Emma
    find Cray: Emma
    """
  report = """
    Ashford asks to borrow "Emma"
      1  Ashford > Brill  hinted at 1 hop  has it
      Borrowed from Brill, 1 hop away. 1 visit, 0 wasted.

    Cray asks to borrow "Emma"
      1  Cray > Brill  hinted at 1 hop  on loan  wasted
      Out of leads. 1 visit, 1 wasted.
      Waiting at Brill, number 1 in line.

    Ashford asks to borrow "Emma"
      1  Ashford > Brill  hinted at 1 hop  on loan  wasted
      Out of leads. 1 visit, 1 wasted.
      Waiting at Brill, number 2 in line.

    Brill cancels Cray's wait for "EMMA".
    Brill cancels Ashford's wait for "EMMA".

    Cray asks to borrow "Emma"
      1  Cray > Brill  hinted at 1 hop  not here  wasted
      Out of leads. 1 visit, 1 wasted.

    Cray asks for "Emma"
      1  Cray > Brill  hinted at 1 hop  on loan  wasted
      Out of leads. 1 visit, 1 wasted.
      On loan at Brill.

    Ashford returns "Emma" to Brill.

    Cray asks for "Emma"
      1  Cray > Brill  hinted at 1 hop  has it
      Found at Brill, 1 hop away. 1 visit, 0 wasted.

    6 requests: 2 found, 0 gave up, 4 out of leads.
    6 visits, 4 wasted.
    Loans: 1 made, 1 returned, 0 waiting.
    Hints of 8,192 bits are 0.0% full at one hop, 0.0% at two and 0.0% at three.

    """
  expect_report(lines, report)
}

test "a reading room waits for its own copy first, and returns its oldest loan first"
    with scenarios {
  lines = three_in_a_row + """
    add Ashford: Kim
    add Brill: Kim
    add Cray: Kim
    borrow Ashford: Kim
    borrow Brill: Kim
    budget 1
    borrow Ashford: Kim
    budget 2
    borrow Ashford: Kim
    return Ashford: Kim
    return Ashford: Kim
    """
  report = """
    Ashford asks to borrow "Kim"
      Borrowed from Ashford, on its own shelves. 0 visits, 0 wasted.

    Brill asks to borrow "Kim"
      Borrowed from Brill, on its own shelves. 0 visits, 0 wasted.

    Ashford asks to borrow "Kim"
      1  Ashford > Brill  hinted at 1 hop  on loan  wasted
      Gave up: the budget is spent, with a lead still untried. 1 visit, 1 wasted.
      Waiting at Ashford, number 1 in line.

    Ashford asks to borrow "Kim"
      1  Ashford > Brill         hinted at 1 hop   on loan
      2  Ashford > Brill > Cray  hinted at 2 hops  has it
      Borrowed from Cray, 2 hops away. 2 visits, 0 wasted.

    Ashford returns "Kim" to Ashford.
    Ashford lends "Kim" to Ashford, which was waiting.

    Ashford returns "Kim" to Cray.

    4 requests: 3 found, 1 gave up, 0 out of leads.
    3 visits, 1 wasted.
    Loans: 4 made, 2 returned, 0 waiting.
    Hints of 8,192 bits are 0.0% full at one hop, 0.0% at two and 0.0% at three.

    """
  expect_report(lines, report)
}

test "a loan from a list is as old as its lending, and a return ends no wait" with scenarios {
  lines = "add B: Emma\nborrow B: Emma\nborrow A: Emma\nreturn A: Emma\n"
    + "add A: Emma\nborrow A: Emma\nreturn B: Emma\nreturn A: Emma\nreturn A: Emma\n"
  with_tool(() => {
    report = run_command("", input: two_libraries + lines).stdout
    expect report.contains("A has no loan of \"Emma\".")
    expect report.contains("A returns \"Emma\" to A.\n\nA returns \"Emma\" to B.\n")
  })
}

test "a loan from a list is returned after one that was made during the wait" with scenarios {
  lines = """
    library Ashford
    library Brill
    library Cray
    link Ashford, Brill
    add Brill: Emma
    borrow Brill: Emma
    borrow Ashford: Emma
    link Ashford, Cray
    add Cray: Emma
    borrow Ashford: Emma
    return Brill: Emma
    return Ashford: Emma
    return Ashford: Emma
    """
  report = """
    Brill asks to borrow "Emma"
      Borrowed from Brill, on its own shelves. 0 visits, 0 wasted.

    Ashford asks to borrow "Emma"
      1  Ashford > Brill  hinted at 1 hop  on loan  wasted
      Out of leads. 1 visit, 1 wasted.
      Waiting at Brill, number 1 in line.

    Ashford asks to borrow "Emma"
      1  Ashford > Brill  hinted at 1 hop  on loan  wasted
         back to Ashford
      2  Ashford > Cray   hinted at 1 hop  has it
      Borrowed from Cray, 1 hop away. 2 visits, 1 wasted.

    Brill returns "Emma" to Brill.
    Brill lends "Emma" to Ashford, which was waiting.

    Ashford returns "Emma" to Cray.

    Ashford returns "Emma" to Brill.

    3 requests: 2 found, 0 gave up, 1 out of leads.
    3 visits, 2 wasted.
    Loans: 3 made, 3 returned, 0 waiting.
    Hints of 8,192 bits are 0.0% full at one hop, 0.0% at two and 0.0% at three.

    """
  expect_report(lines, report)
}

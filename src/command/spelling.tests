// Which spellings are the same title, or the same name.
import server/scenarios { run_command }
import ../main { expect_mistake, expect_report, outcomes, three_in_a_row, two_libraries, with_tool }

test "spellings of a title share its copies, loans, list and hints" with scenarios {
  lines = three_in_a_row + """
    add Brill: Howard’s End
    add Brill: Howard's End
    borrow Ashford: Howard's  End
    borrow Cray: HOWARD‘S\u{a0}END
    return Ashford: howard’s end
    pass Cray, Ashford: Howard's End
    remove Brill: Howard's End
    find Ashford: Howard’s End
    """
  report = """
    Ashford asks to borrow "Howard's  End"
      1  Ashford > Brill  hinted at 1 hop  has it
      Borrowed from Brill, 1 hop away. 1 visit, 0 wasted.

    Cray asks to borrow "HOWARD‘S\u{a0}END"
      1  Cray > Brill  hinted at 1 hop  on loan  wasted
      Out of leads. 1 visit, 1 wasted.
      Waiting at Brill, number 1 in line.

    Ashford returns "howard’s end" to Brill.
    Brill lends "howard’s end" to Cray, which was waiting.

    Cray passes "Howard's End" to Ashford, on loan from Brill.

    Ashford asks for "Howard’s End"
      Out of leads. 0 visits, 0 wasted.

    3 requests: 1 found, 0 gave up, 2 out of leads.
    2 visits, 1 wasted.
    Loans: 3 made, 2 returned, 0 waiting.
    Hints of 64 bits are 0.0% full at one hop, 0.0% at two and 0.0% at three.

    """
  expect_report(lines, report, "--bits 64")
}

test "spaces and the shape of quotes don't hide a book, but other marks count" with scenarios {
  lines = three_in_a_row + """
    add Brill: Kim \u{200b}
    add Brill: “A” Is \u{200b} for\u{9}Alibi
    add Brill: Howard’s End
    add Brill: Emma # new
    find Ashford: Kim
    find Ashford: "A" Is for Alibi
    find Ashford: Howards End
    find Ashford: Emma
    """
  report = """
    Ashford asks for "Kim"
      1  Ashford > Brill  hinted at 1 hop  has it
      Found at Brill, 1 hop away. 1 visit, 0 wasted.

    Ashford asks for ""A" Is for Alibi"
      1  Ashford > Brill  hinted at 1 hop  has it
      Found at Brill, 1 hop away. 1 visit, 0 wasted.

    Ashford asks for "Howards End"
      Out of leads. 0 visits, 0 wasted.

    Ashford asks for "Emma"
      Out of leads. 0 visits, 0 wasted.

    4 requests: 2 found, 0 gave up, 2 out of leads.
    2 visits, 0 wasted.
    Hints of 8,192 bits are 0.1% full at one hop, 0.0% at two and 0.0% at three.

    """
  expect_report(lines, report)
}

test "a name is the same however its accent was typed, and is printed as declared" with scenarios {
  lines = """
    library Ashford
    library St Zo\u{eb}
    link Ashford, St Zoe\u{308}
    add St Zoe\u{308}: Emma
    borrow Ashford: Emma
    pass Ashford, St Zoe\u{308}: Emma
    return St Zo\u{eb}: Emma
    offline St Zoe\u{308}
    find Ashford: Emma
    find St Zoe\u{308}: Emma
    """
  report = """
    Ashford asks to borrow "Emma"
      1  Ashford > St Zo\u{eb}  hinted at 1 hop  has it
      Borrowed from St Zo\u{eb}, 1 hop away. 1 visit, 0 wasted.

    Ashford passes "Emma" to St Zo\u{eb}, on loan from St Zo\u{eb}.

    St Zo\u{eb} returns "Emma" to St Zo\u{eb}.

    Ashford asks for "Emma"
      1  Ashford > St Zo\u{eb}  hinted at 1 hop  no answer  wasted
      Out of leads. 1 visit, 1 wasted (1 unanswered).

    St Zo\u{eb} asks for "Emma"
      Not searched: St Zo\u{eb} is offline.

    3 requests: 1 found, 0 gave up, 1 out of leads, 1 not searched.
    2 visits, 1 wasted (1 unanswered).
    Loans: 2 made, 2 returned, 0 waiting.
    Hints of 8,192 bits are 0.0% full at one hop, 0.0% at two and 0.0% at three.

    """
  expect_report(lines, report)
}

test "two spellings of a name can't be declared, linked or passed between" with scenarios {
  (line, message) = each(
    ("library Zo\u{eb}", "\"Zo\u{eb}\" is declared twice"),
    ("link Zo\u{eb}, Zoe\u{308}", "\"Zoe\u{308}\" can't be its own neighbor"),
    ("pass Zo\u{eb}, Zoe\u{308}: Emma", "\"Zoe\u{308}\" can't pass a book to itself"),
    ("remove Zo\u{eb}: Emma", "\"Zoe\u{308}\" doesn't hold \"Emma\""),
  )
  expect_mistake("library Zoe\u{308}\n{line}\n", 2, message)
}

test "case counts in a library's name" with scenarios {
  with_tool(() => {
    expect run_command("", input: two_libraries + "find a: Emma").exit_code == 1
    expect outcomes("library b\nadd b: Emma\nfind A: Emma") == ["Out of leads. 0 visits, 0 wasted."]
  })
}

test "accents, case, spaces and quotes still tell names apart" with scenarios {
  other = each("St Zoe's", "St zoë's", "St  Zoë's", "St\u{a0}Zoë's", "St Zoë’s", "St Zo\u{200b}ë's")
  with_tool(() => {
    expect run_command("", input: "library St Zoë's\nlibrary {other}\n").exit_code == 0
  })
}

// Each option, with its default and its limits.
import server/scenarios { CommandResult, run_command, write_file }
import ../main { outcomes, two_libraries, with_tool }

test "--help shows every kind of line, and each option with its limits and default" with scenarios {
  help = """
    usage: reading-room [options] [FILE]
    Finds books in nearby libraries by following their hints. Reads a script from FILE, or from
    standard input, with one of these on each line:
    library NAME      add NAME: TITLE             find NAME: TITLE
    link NAME, NAME   copies NAME, COUNT: TITLE   borrow NAME: TITLE
    offline NAME      remove NAME: TITLE          return NAME: TITLE
    online NAME       pause hints                 pass FROM, TO: TITLE
    budget VISITS     resume hints                # a comment
      --budget N  the visits that a search may make, until a budget line (at least 0) (10 by default)
      --bits N    the size of each layer of a hint (1 to 1048576) (8192 by default)
      --hashes N  how many bits stand for a title (1 to 32) (3 by default)
      --loss N    the percentage of messages that are lost on each hop (0 to 99) (0 by default)
      --seed N    chooses which messages are lost (1 by default)
      -h, --help

    """
  with_tool(() => {
    expect run_command("--help") == CommandResult { stdout: help }
  })
}

test "a missing file or a bad option exits with 2" with scenarios {
  with_tool(() => {
    expect run_command(
      each(
        "missing",
        "--bits 0",
        "--bits 1048577",
        "--hashes 0",
        "--hashes 33",
        "--loss 100",
        "--loss -1",
        "--budget -1",
      )
    ).exit_code == 2
  })
}

test "the default budget is ten visits" with scenarios {
  // With one bit, each of the eleven neighbors that has a book is a lead.
  var lines = ""
  for number in 1..=11 {
    lines += "library N{number}\nlink A, N{number}\nadd N{number}: Kim\n"
  }

  with_tool(() => {
    expect outcomes(lines + "find A: Emma", "--bits 1")
      == ["Gave up: the budget is spent, with a lead still untried. 10 visits, 10 wasted."]
  })
}

test "a budget line overrides the option" with scenarios {
  with_tool(() => {
    expect outcomes("add B: Emma\nfind A: Emma\nbudget 1\nfind A: Emma", "--budget 0") == [
      "Gave up: the budget is spent, with a lead still untried. 0 visits, 0 wasted.",
      "Found at B, 1 hop away. 1 visit, 0 wasted.",
    ]
  })
}

test "by default a filter has 8,192 bits, and no message is lost" with scenarios {
  with_tool(() => {
    // Tries hide a small loss from the report, so this looks at the option too.
    expect run_command("--help").stdout.contains("lost on each hop (0 to 99) (0 by default)")

    lines = two_libraries + "add B: Emma\n" + "find A: Emma\n".repeat(100)
    expect run_command("", input: lines).stdout
      .contains("100 visits, 0 wasted.\nHints of 8,192 bits are")
  })
}

test "--hashes sets how many bits stand for a title" with scenarios {
  // One of the two hints has the title, so each of its bits is 0.1% of the 1,000 in all.
  (option, percent) = each(("--hashes 1", "0.1"), ("--hashes 7", "0.7"), ("", "0.3"))
  with_tool(() => {
    expect run_command("--bits 500 {option}", input: two_libraries + "add B: Emma").stdout
      .ends_with(
        "Hints of 500 bits are {percent}% full at one hop, 0.0% at two and 0.0% at three.\n"
      )
  })
}

test "--loss is the percentage of messages that are lost" with scenarios {
  // A try needs a question and an answer to arrive, so (1 - (1 - loss)^2)^3 of the visits go
  // unanswered: 13.3% and 59.3%. Each range is four standard deviations either way.
  (loss, least, most) = each((30, 90, 176), (60, 530, 655))
  with_tool(() => {
    ends = outcomes("add B: Emma\n" + "find A: Emma\n".repeat(1000), "--loss {loss}")
    expect least <= ends.count(line => line.contains("unanswered")) <= most
  })
}

test "--seed chooses which messages are lost, and is 1 by default" with scenarios {
  with_tool(() => {
    lines = "add B: Emma\n" + "find A: Emma\n".repeat(40)
    first = outcomes(lines, "--loss 50 --seed 1")
    expect outcomes(lines, "--loss 50") == first
    expect outcomes(lines, "--loss 50 --seed 2") != first
  })
}

test "the options apply to a script in a file" with scenarios {
  lines = """
    library Ashford
    library Brill
    library Cray
    link Ashford, Cray
    link Ashford, Brill
    add Cray: Kim
    add Brill: Kim
    add Brill: Emma
    remove Brill: Kim
    find Ashford: Emma
    budget 2
    find Ashford: Emma
    find Ashford: Dune
    budget 0
    find Ashford: Emma
    find Brill: Emma
    """
  report = """
    Ashford asks for "Emma"
      1  Ashford > Cray  hinted at 1 hop  not here  wasted
      Gave up: the budget is spent, with a lead still untried. 1 visit, 1 wasted.

    Ashford asks for "Emma"
      1  Ashford > Cray   hinted at 1 hop  not here  wasted
         back to Ashford
      2  Ashford > Brill  hinted at 1 hop  has it
      Found at Brill, 1 hop away. 2 visits, 1 wasted.

    Ashford asks for "Dune"
      1  Ashford > Cray   hinted at 1 hop  not here  wasted
         back to Ashford
      2  Ashford > Brill  hinted at 1 hop  not here  wasted
      Out of leads. 2 visits, 2 wasted.

    Ashford asks for "Emma"
      Gave up: the budget is spent, with a lead still untried. 0 visits, 0 wasted.

    Brill asks for "Emma"
      Found at Brill, on its own shelves. 0 visits, 0 wasted.

    5 requests: 2 found, 2 gave up, 1 out of leads.
    5 visits, 4 wasted.
    Hints of 1 bit are 50.0% full at one hop, 50.0% at two and 0.0% at three.

    """
  with_tool(() => {
    write_file("county/script.txt", lines)
    expect run_command("--bits 1 --hashes 1 --budget 1 county/script.txt")
      == CommandResult { stdout: report }
  })
}

// The three ways in which a line of a script may end.
import random
import server/scenarios { run_command }
import ../main { expect_mistake, expect_report, no_library_called, valley, with_tool }

// Ends each line in one of the three ways.
fn with_mixed_endings(lines: [Str], seed: Int) -> Text {
  var rng = random.new(seed), text = ""
  endings: List<Text> = ["\r", "\r\n", "\n"]
  for line in lines {
    text += line

    // A line feed can't end a blank line after a carriage return, since those two are one ending.
    text += endings[rng.below(if text.ends_with("\r") { 2 } else { 3 })]
  }

  text
}

test "a carriage return ends a line, alone or before a line feed" with scenarios {
  lines = "# Saved with carriage returns\rlibrary Ashford\rlibrary Brill\r\nlink Ashford, Brill\nadd Brill: Emma\radd Brill: Kim\r\rfind Ashford: Emma\rfind Ashford: Kim\r"
  report = """
    Ashford asks for "Emma"
      1  Ashford > Brill  hinted at 1 hop  has it
      Found at Brill, 1 hop away. 1 visit, 0 wasted.

    Ashford asks for "Kim"
      1  Ashford > Brill  hinted at 1 hop  has it
      Found at Brill, 1 hop away. 1 visit, 0 wasted.

    2 requests: 2 found, 0 gave up, 0 out of leads.
    2 visits, 0 wasted.
    Hints of 8,192 bits are 0.0% full at one hop, 0.0% at two and 0.0% at three.

    """
  expect_report(lines, report)
}

test "a mistake's line number counts every kind of ending" with scenarios {
  lines = "# A comment\rlibrary Ashford\r\n\rfind Brill: Emma\r"
  expect_mistake(lines, 4, no_library_called("Brill"))
}

test "however a script's lines end, it has the same report or the same mistake" (seed: u32)
    with scenarios {
  set_time_limit(120s)
  script = valley.utf8_lossy() + each("", "\n\n\nfind Nowhere: Emma\n")
  with_tool(() => {
    expect run_command("", input: with_mixed_endings(script.lines(), seed))
      == run_command("", input: script)
  })
}

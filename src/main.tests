// These tests run the real main on a simulated machine.
import server/scenarios { CommandResult, run_command }

const valley: [u8] = embed "../examples/valley.txt"
const valley_report: [u8] = embed "../examples/valley.out"

const two_libraries = "library A\nlibrary B\nlink A, B\n"

fn with_tool(scene: fn()) {
  scenarios.run(main, autostart: false, files: [("valley.txt", valley.utf8_lossy())], scene)
}

// Runs a script about two neighbors, A and B, and returns the line that ends each request.
fn outcomes(lines: Str, arguments: Str = "") -> List<Text> {
  result = run_command(arguments, input: two_libraries + lines)
  expect result.exit_code == 0
  result.stdout.lines().filter_map(line => {
    if line.starts_with("  ") and line.ends_with(".") { line.trim() } else { none }
  })
}

test "the example's report, which without loss is the same for any seed" with scenarios {
  with_tool(() => {
    expect run_command("--bits 64 --seed {each(1, 2)} valley.txt")
      == CommandResult { stdout: valley_report.utf8_lossy() }
  })
}

test "removing a title leaves the hint of one that has the same bits" with scenarios {
  with_tool(() => {
    lines = "add B: Emma\nadd B: Kim\nremove B: Kim\nfind A: EMMA\nfind A: Kim\nremove B: emma\nfind A: Kim"
    expect outcomes(lines, "--bits 1") == [
      "Found at B, 1 hop away. 1 visit, 0 wasted.",
      "Out of leads. 1 visit, 1 wasted.",
      "Out of leads. 0 visits, 0 wasted.",
    ]
  })
}

test "a new book isn't found until hints resume" with scenarios {
  with_tool(() => {
    expect outcomes("pause hints\nadd B: Emma\nfind A: Emma\nresume hints\nfind A: Emma")
      == ["Out of leads. 0 visits, 0 wasted.", "Found at B, 1 hop away. 1 visit, 0 wasted."]
  })
}

test "hints spread before they're paused" with scenarios {
  with_tool(() => {
    expect outcomes("add B: Emma\npause hints\nremove B: Emma\nfind A: Emma")
      == ["Out of leads. 1 visit, 1 wasted."]
  })
}

test "hints spread before a library goes offline" with scenarios {
  with_tool(() => {
    expect outcomes("add B: Emma\noffline B\nfind A: Emma\nfind B: Emma")
      == ["Out of leads. 1 visit, 1 wasted (1 unanswered).", "Not searched: B is offline."]
  })
}

test "a budget line overrides the option" with scenarios {
  with_tool(() => {
    expect outcomes("add B: Emma\nfind A: Emma\nbudget 1\nfind A: Emma", "--budget 0") == [
      "Gave up: the budget is spent, with a lead still untried. 0 visits, 0 wasted.",
      "Found at B, 1 hop away. 1 visit, 0 wasted.",
    ]
  })
}

test "a search whose messages are lost says that its visit went unanswered" with scenarios {
  with_tool(() => {
    expect outcomes("add B: Emma\nfind A: Emma", "--loss 99")
      == ["Out of leads. 1 visit, 1 wasted (1 unanswered)."]
  })
}

test "a mistake is reported with its line, and no report is printed" with scenarios {
  (line, message) = each(
    ("library A", "\"A\" is declared twice"),
    ("link A, A", "\"A\" can't be its own neighbor"),
    ("remove A: Emma", "\"A\" doesn't hold \"Emma\""),
    ("find A", "expected find NAME: TITLE"),
  )
  with_tool(() => {
    expect run_command("", input: "{two_libraries}find A: Emma\n{line}\n")
      == CommandResult { exit_code: 1, stderr: "reading-room: line 5: {message}\n" }
  })
}

test "every line that names a library refuses an unknown one" with scenarios {
  line = each(
    "link A, Z",
    "link Z, A",
    "add Z: Kim",
    "remove Z: Kim",
    "find Z: Kim",
    "offline Z",
    "online Z",
  )
  with_tool(() => {
    expect run_command("-", input: two_libraries + line) == CommandResult {
      exit_code: 1,
      stderr: "reading-room: line 4: there's no library called \"Z\" above this line\n",
    }
  })
}

test "a missing file or a bad option exits with 2" with scenarios {
  with_tool(() => {
    expect run_command(
      each("missing", "--bits 0", "--hashes 0", "--loss 100", "--budget -1")
    ).exit_code == 2
  })
}

test "a damaged script gives a report or a mistake" (position: u16, new_byte: u8?) {
  var input = copy valley
  index = Int(position) % input.size
  if new_byte is some(byte) { input[index] = byte } else { input.truncate(index) }

  var session = Session(Network(Shape { bits: 8, hashes: 2 }, 20, position), 4)
  for line in input.split('\n') {
    session.run_line(line) catch Mistake(_) {}
  }

  expect session.finish().contains("request")
}

// Helpers that run the real main on a simulated machine, and the tests of the examples. The rest
// of the command's tests are in command/, with a file for each subject.
import server/scenarios { CommandResult, run_command }

pub const valley: [u8] = embed "../examples/valley.txt"
const valley_report: [u8] = embed "../examples/valley.out"
const villages: [u8] = embed "../examples/villages.txt"
const readme: [u8] = embed "../README.md"

pub const two_libraries = "library A\nlibrary B\nlink A, B\n"

pub const three_in_a_row =
  "library Ashford\nlibrary Brill\nlibrary Cray\nlink Ashford, Brill\nlink Brill, Cray\n"

pub fn with_tool(scene: fn()) {
  scenarios.run(main, autostart: false, files: [("valley.txt", valley.utf8_lossy())], scene)
}

// Runs a script about two neighbors, A and B, and returns the line that ends each request.
pub fn outcomes(lines: Str, arguments: Str = "") -> List<Text> {
  result = run_command(arguments, input: two_libraries + lines)
  expect result.exit_code == 0
  result.stdout.lines().filter_map(line => {
    if line.starts_with("  ") and line.ends_with(".") { line.trim() } else { none }
  })
}

pub fn expect_report(lines: Str, report: Str, arguments: Str = "") {
  with_tool(() => {
    expect run_command(arguments, input: lines) == CommandResult { stdout: report }
  })
}

// Expects the command to print just this mistake, and no report.
pub fn expect_mistake(lines: Str, line_number: Int, message: Str, arguments: Str = "") {
  with_tool(() => {
    expect run_command(arguments, input: lines)
      == CommandResult { exit_code: 1, stderr: "reading-room: line {line_number}: {message}\n" }
  })
}

pub fn no_library_called(name: Str) -> Text {
  "there's no library called \"{name}\" above this line"
}

// Indents text as README.md does, with a blank line on each side.
fn as_block(text: Str) -> Text {
  lines = text.lines().map(line => if line.is_empty() { "" } else { "    {line}" })
  "\n\n{lines.join("\n")}\n\n"
}

test "README.md shows its first script and that script's whole report" with scenarios {
  with_tool(() => {
    result = run_command("", input: villages.utf8_lossy())
    expect result.exit_code == 0
    expect readme.contains(as_block(villages.utf8_lossy()))
    expect readme.contains(as_block(result.stdout))
  })
}

test "the valley's report, which without loss is the same for any seed" with scenarios {
  with_tool(() => {
    expect run_command("--bits 64 --seed {each(1, 2)} valley.txt")
      == CommandResult { stdout: valley_report.utf8_lossy() }
  })
}

test "with lost messages, the seed decides the valley's totals" with scenarios {
  (seed, totals) = each(
    (1, "1 found, 1 gave up, 3 out of leads.\n12 visits, 10 wasted (4 unanswered).\nHints"),
    (2, "0 found, 1 gave up, 4 out of leads.\n12 visits, 12 wasted (6 unanswered).\nHints"),
    (3, "0 found, 1 gave up, 4 out of leads.\n11 visits, 11 wasted (5 unanswered).\nHints"),
  )
  with_tool(() => {
    expect run_command("--bits 64 --loss 30 --seed {seed} valley.txt").stdout.contains(totals)
  })
}

// The command, which runs a script of libraries, catalogs and requests, and prints the report.
import cli
import io
import system
import ./bloom { BitCount, HashCount, Shape }
import ./network { LossPercent, Network }
import ./script { Mistake }
import ./session { Session }

// Finds books in nearby libraries by following their hints. Reads a script from FILE, or from
// standard input, with one of these on each line:
//   library NAME      add NAME: TITLE             find NAME: TITLE
//   link NAME, NAME   copies NAME, COUNT: TITLE   borrow NAME: TITLE
//   offline NAME      remove NAME: TITLE          return NAME: TITLE
//   online NAME       pause hints                 pass FROM, TO: TITLE
//   budget VISITS     resume hints                # a comment
data Options {
  file: cli.FileOrDash?,
  budget: Size = 10,      // the visits that a search may make, until a budget line
  bits: BitCount = 8192,  // the size of each layer of a hint
  hashes: HashCount = 3,  // how many bits stand for a title
  loss: LossPercent = 0,  // the percentage of messages that are lost on each hop
  seed: Int = 1,          // chooses which messages are lost
}

Options is cli.Cli { file as "FILE" }

fn report_error(exit_code: u8, message: Str) -> u8 {
  io.report(exit_code, "reading-room: {system.unquoted_line(message)}")
}

fn main() -> u8 {
  options = cli.read<Options>("reading-room") catch e { return cli.report(e) }
  shape = Shape { bits: options.bits, hashes: options.hashes }
  var session = Session(Network(shape, options.loss, options.seed), options.budget)

  // The reader gives the script a piece at a time, so that it's never all in memory.
  var line_number = 0
  io.reader_or_stdin(options.file?.path()).each_line(piece => {
    script.each_line(piece, line => {
      line_number += 1
      session.run_line(line)
    })
  }) catch e {
    return match e {
      Mistake(mistake) => report_error(1, "line {line_number}: {mistake.message}")
      io.Error(reason) => report_error(2, "{reason}")
    }
  }

  // Nothing is printed before this, so a script with a mistake gives no partial report.
  report = session.finish()
  io.with_stdout(add => add(report)) catch e {
    return report_error(3, "the output is incomplete: {e}")
  }

  0
}

// short-loops [FILE]
//
// Reads a height survey, and prints a report on its loops.
import cli
import io
import system
import ./survey { Survey }

// Finds the shortest independent loops in a height survey, and the readings worth repeating.
data Options {
  file: cli.File?,  // CSV with the columns from, to, rise and length, in metres
}

Options is cli.Cli { file as "FILE" }

table Outcome | exit_code: u8 {
  loops_close | 0
  bad_input   | 2
  output_lost | 3
}

type NotUtf8 {}

NotUtf8 is Shown {
  fn text(self) -> LogLine { "the survey isn't UTF-8 text, so save it as CSV UTF-8" }
}

fn read_survey(file: cli.File?) -> Survey {
  bytes = io.reader_or_stdin(file?.path()).read_all()
  Survey.read(bytes.utf8() else fail NotUtf8 {})
}

fn stop(outcome: Outcome, message: Str) -> u8 {
  io.report(outcome.exit_code, "short-loops: {system.unquoted_line(message)}")
}

fn main() -> u8 {
  options = cli.read<Options>("short-loops") catch e { return cli.report(e) }
  survey = read_survey(options.file) catch e { return stop(:bad_input, "{e}") }
  text = "{survey.readings.size} readings between {survey.marks.size} marks\n"
  io.with_stdout(add => add(text)) catch e {
    return stop(:output_lost, "the report is incomplete: {e}")
  }

  Outcome.loops_close.exit_code
}

// short-loops [--tolerance MM] [--benchmarks FILE] [--set-aside LINES] [FILE]
//
// Reads a height survey, and prints a report on its loops.
import cli
import error
import io
import system
import ./aside
import ./assembly
import ./closures { Tolerance }
import ./comparison { Comparison }
import ./field_book { FieldBook }
import ./report { Report }
import ./survey { Survey }

// Finds the shortest independent loops in a height survey, and the readings worth repeating.
data Options {
  file: cli.File?,            // CSV with the columns from, to, rise and length, in metres
  tolerance: Tolerance = 12,  // allow each loop MM times the square root of its length in km
  benchmarks: cli.File?,      // CSV with the columns mark and height, in metres
  set_aside: List<Text>,      // leave out the readings on these lines, such as 13,27
}

Options is cli.Cli {
  file as "FILE",
  tolerance as "--tolerance MM",
  benchmarks as "--benchmarks FILE",
  set_aside as "--set-aside LINES"
}

// The library keeps just an option's last value. Its `reject_repeats` would cover --tolerance too,
// and with a List, the help would say that this one can be repeated.
fn is_repeated(option: Str) -> Bool {
  var count = 0
  for word in Env.args() {
    if word == "--" { break }
    if word.cut('=').0 == option { count += 1 }
  }

  count > 1
}

table Outcome     | exit_code: u8 {
  no_suspects     | 0
  suspects        | 1
  bad_input       | 2
  output_lost     | 3
  old_loops_wrong | 4
}

fn read_survey(file: cli.File?, benchmarks_file: cli.File?, aside_lists: [Text]) -> Survey {
  claim if succeeds { result.is_tied == (benchmarks_file is not none) }

  // No reading is on a line that was given, and just those lines are listed as set aside.
  claim if succeeds {
    any aside.parse_lines(lists) returned asked {
      lists == aside_lists
        and (every reading in result.readings { not asked.has(reading.line) })
        and every line: Size {
          asked.has(line) == result.set_aside.any(row => row.line == line)
        }
    }
  }

  lines = aside.parse_lines(aside_lists)
  bytes = io.reader_or_stdin(file?.path()).read_all()
  text = bytes.utf8() else fail error.other("the survey isn't UTF-8 text, so save it as CSV UTF-8")
  var book = FieldBook.read(text)
  if benchmarks_file is some(known) {
    known_text = io.read_text(known.path())  // If this fails, its own message names the file.
    book.read_benchmarks(known_text) catch e {
      path: Text = known.text()
      fail error.other("{path}: {system.unquoted_line("{e}")}")
    }
  }

  assembly.survey_of(book, lines)
}

fn stop(outcome: Outcome, message: Str) -> u8 {
  io.report(outcome.exit_code, "short-loops: {system.unquoted_line(message)}")
}

fn main() -> u8 {
  // The report is about the survey that was read, at the tolerance that was asked for.
  claim before Report.of(compared, tolerance) {
    (any read_survey(_, _, _) returned survey { compared.survey == survey })
      and any cli.read<Options>(_, _, _, _, _) returned options { options.tolerance == tolerance }
  }

  // The rows that are set aside are those that were asked for.
  claim before read_survey(_, _, lists) {
    any cli.read<Options>(_, _, _, _, _) returned options { options.set_aside == lists }
  }

  // Unless it exits with 3, it prints just that report, and exits with 1 just if a short loop
  // fails.
  claim every Report.of(compared, tolerance) returned findings {
    result == 3
      or (io.printed() == findings.text.bytes
        and result == if closures.any_misses(compared.short, tolerance) { 1 } else { 0 })
  }

  claim if result == 3 { io.with_stdout failed }

  // Nothing is passed, or printed, without being checked.
  claim if read_survey failed { result == 2 and io.with_stdout never called }
  claim if Comparison.of failed { result == 4 and io.with_stdout never called }
  claim if result <= 1 { cli.read<Options> failed or Report.of returned _ }

  options = cli.read<Options>("short-loops") catch e { return cli.report(e) }
  if is_repeated("--benchmarks") {
    return stop(:bad_input, "--benchmarks can be given only once, so put them all in one file")
  }

  survey = read_survey(options.file, options.benchmarks, options.set_aside) catch e {
    return stop(:bad_input, "{e}")
  }

  compared = Comparison.of(survey) catch fault {
    return stop(:old_loops_wrong, "the C module's loops are wrong: {fault.message}")
  }

  findings = Report.of(compared, options.tolerance)
  io.with_stdout(add => add(findings.text)) catch e {
    return stop(:output_lost, "the report is incomplete: {e}")
  }

  outcome: Outcome = if findings.has_suspects { :suspects } else { :no_suspects }
  outcome.exit_code
}

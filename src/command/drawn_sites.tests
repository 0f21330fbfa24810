// Runs the command on drawn sites, and reads each whole report back against its files.
import random
import server/scenarios { run_command, write_file }
import ../closures { Tolerance }
import ../main { setting_aside, with_tool }
import ../read_back
import ../site_files { File }
import ../sites { Known, pick }
import ../survey { Height }

fn expect_read_back(
  file: File,
  tolerance: Tolerance,
  known: List<Known>? = none,
  aside: [Int] = [],
) {
  with_tool(() => {
    var options = "--tolerance {tolerance}"
    if not aside.is_empty() { options.add(" {setting_aside(aside)}") }
    if known is some(benchmarks) {
      write_file("known.csv", site_files.benchmarks(benchmarks))
      options.add(" --benchmarks known.csv")
    }

    run = run_command(options, input: file.text)
    expect run.stderr == ""
    expect run.exit_code
      == read_back.expect_true_report(run.stdout, file.rows_by_line, tolerance, known, aside)
  })
}

test "a drawn site's report reads back against its file" (seed: u64) with scenarios {
  set_time_limit(120s)
  var rng = random.new(seed)
  mark_count = rng.below(41)
  var rows = sites.draw(edit rng, mark_count)
  sites.spoil(edit rng, edit rows)
  sites.paste(edit rng, edit rows)
  file = site_files.write(edit rng, rows)
  expect_read_back(file, pick<Tolerance>(edit rng, [0, 4.5, 12, 12, 12, 30]))
}

test "a drawn site's report reads back against its benchmarks" (seed: u64) with scenarios {
  set_time_limit(120s)
  var rng = random.new(seed)
  mark_count = rng.below(31)
  var rows = sites.draw(edit rng, mark_count)
  var known = sites.draw_known(edit rng, rows)
  if rng.below(4) > 0 { sites.spoil(edit rng, edit rows) }
  if rng.below(4) == 0 { sites.paste(edit rng, edit rows) }
  while not known.is_empty() and rng.below(3) == 0 {
    at = rng.below(known.size)
    known[at].height += Height.units(rng.between(-10_000, 10_000))
  }

  // The loosest tolerance lets the blunders through, and so gives large corrections.
  file = site_files.write(edit rng, rows)
  expect_read_back(file, pick<Tolerance>(edit rng, [0, 12, 12, 30, 10_000]), known)
}

test "a drawn site's report reads back with rows set aside" (seed: u64) with scenarios {
  set_time_limit(120s)
  var rng = random.new(seed)
  mark_count = rng.below(16)
  var rows = sites.draw(edit rng, mark_count)
  known = sites.draw_known(edit rng, rows)
  sites.spoil(edit rng, edit rows)
  sites.paste(edit rng, edit rows)
  file = site_files.write(edit rng, rows)
  lines = sites.choose_lines(edit rng, file.rows_by_line)
  expect_read_back(file, pick<Tolerance>(edit rng, [12, 10_000]), known, lines)
}

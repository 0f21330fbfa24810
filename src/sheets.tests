// Drawn files of both kinds, with quotes and ditto marks in any of their columns.
import random
import ./samples
import ./spellings
import ./survey { Survey }

const closed_notes: List<Text> = ["", "Soto", "20", `""`, `""""`, `"5"" pipe"`, `"wet, cold; 2|3"`]
const open_notes: List<Text> = [`"`, `"`, `"`, "\"windy\nlow sun\""]

data DrawnFile {
  text: Text,
  filled_lines: List<Int>,  // those below the header that aren't blank
  first_open: Int?,         // the first line with a ditto mark, or with half of a note
}

// `cells` gives the named columns of the row that starts on a line.
fn draw_file(edit rng: random.Rng, names: [Text], cells: fn(Int) -> List<Text>) -> DrawnFile {
  separator = [",", ";", "\t", "|"][rng.below(4)]
  is_dittoed = List.filled_by(1 + rng.below(4), _ => rng.below(3) > 0)
  var order = List.filled_by(names.size + is_dittoed.size, at => at)
  if rng.below(2) == 0 { rng.shuffle(edit order) }

  header = names + is_dittoed.map(_ => copy "note")
  var text = order.map(at => header[at]).join(separator) + "\n", first_open: Int? = none
  for _ in 0..rng.below(6) {
    if rng.below(8) == 0 { text.add("\n") }
    line = text.count("\n") + 1
    has_dittos = rng.below(2) == 0
    var row = cells(line)
    for dittoed in is_dittoed {
      notes = if has_dittos and dittoed { open_notes } else { closed_notes }
      row.push(notes[rng.below(notes.size)])
    }

    if row.any(cell => open_notes.has(cell)) { first_open = first_open else line }
    text.add(order.map(at => row[at]).join(separator) + "\n")
  }

  lines = text.lines()
  DrawnFile {
    text: if rng.below(2) == 0 { text.replace("\n", "\r\n") } else { copy text },
    filled_lines: List
      .filled_by(lines.size, at => at + 1)
      .filter(line => line > 1 and not lines[line - 1].is_empty()),
    first_open,
  }
}

// Two such quotes on one line may close each other, and then the row has some other fault.
fn DrawnFile.expect_refusal(self, message: Str) {
  expect @first_open is some(line)
    and (message.contains("line {line}, so remove any ditto marks")
      or message.contains("on line {line}"))
}

test "every line of a survey is read as itself, unless an open quote gets it refused" (seed: u64) {
  var rng = random.new(seed)
  for _ in 0..20 {
    names: List<Text> = ["from", "to", "rise", "length"]
    file = draw_file(edit rng, names, line => ["F{line}", "T{line}", "{line}", "{line}"])
    survey = Survey.read(file.text) catch e {
      file.expect_refusal("{e}")
      continue
    }

    expect survey.readings.map(reading => Int(reading.line)) == file.filled_lines
    for reading in survey.readings {
      line = reading.line
      expect survey.marks[reading.from] == "F{line}" and survey.marks[reading.to] == "T{line}"
      expect reading.rise.to_int(:down) == line and reading.length.to_int(:down) == line
    }
  }
}

test "so is every line of a file of benchmarks" (seed: u64) {
  var rng = random.new(seed)
  for _ in 0..20 {
    file = draw_file(edit rng, ["mark", "height"], line => ["M{line}", "{line}"])
    tied = samples.read_files("from,to,rise,length\nM2,M4,1,80", file.text) catch e {
      file.expect_refusal("{e}")
      continue
    }

    used = tied.benchmarks.map(benchmark => (Int(benchmark.line), tied.marks[benchmark.mark]))
    listed = tied.absent.map(missing => (Int(missing.line), missing.name))
    expect (used + listed).sorted() == file.filled_lines.map(line => (line, "M{line}"))
    expect tied.benchmarks.all(benchmark => benchmark.height.to_int(:down) == benchmark.line)
  }
}

fn quoted(cell: Str) -> Text { "\"{cell.replace(`"`, `""`)}\"" }

test "in either file, a name is read just if it has a visible letter or digit" (seed: u64) {
  var rng = random.new(seed)
  columns = ["from", "to", "mark"]
  for column in columns {
    var name = spellings.draw_signs(edit rng)
    note = quoted(name)
    is_named = rng.below(2) == 0
    if is_named {
      name.push_char(spellings.draw_letter_or_digit(edit rng))
      if rng.below(2) == 0 { name.add(spellings.draw_signs(edit rng)) }
    }

    cells = columns.map(other => if other == column { quoted(name) } else { copy other })
    survey = "from,to,rise,length,note\nA,B,1,80,{note}\n{cells[0]},{cells[1]},1,80,"
    known = "mark,height,note\nA,1,{note}\n{cells[2]},1,"
    tied = samples.read_files(survey, known) catch e {
      expect not is_named and "{e}" == "{column}: must have a visible letter or digit, on line 3"
      continue
    }

    expect is_named and tied.marks.size == 4 and tied.absent.size == 1
  }
}

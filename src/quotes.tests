// A stray quote or a ditto mark gets either file refused, and never hides a row.
import random
import server/scenarios { run_command, write_file }
import ./main { refused, with_tool }
import ./samples { read_files, refusal }
import ./site_files
import ./sites
import ./survey { Reading }

const header = "from,to,rise,length\n"

const closed_notes: List<Text> = ["", "Soto", "20", `""`, `""""`, `"5"" pipe"`, `"wet, cold; 2|3"`]
const open_notes: List<Text> = [`"`, `"`, `"`, "\"windy\nlow sun\""]

fn open_quote(line: Int) -> Text {
  advice = "so remove any ditto marks, and keep each cell on one line"
  "a quote is still open at the end of line {line}, {advice}"
}

data DrawnFile {
  text: Text,
  filled_lines: List<Int>,  // those below the header that aren't blank
  first_open: Int?,         // the first line with a ditto mark, or with half of a note
}

// `cells` gives the named columns of the row that starts on a line.
fn draw_file(edit rng: random.Rng, names: [Text], cells: fn(Int) -> List<Text>) -> DrawnFile {
  separator = [",", ";", "\t", "|"][rng.below(4)]
  is_dittoed = List.filled_by(1 + rng.below(4), _ => rng.below(3) > 0)
  var order = List.filled_by(names.size + is_dittoed.size, at => at)
  if rng.below(2) == 0 { rng.shuffle(edit order) }

  headings = names + is_dittoed.map(_ => copy "note")
  var text = order.map(at => headings[at]).join(separator) + "\n", first_open: Int? = none
  for _ in 0..rng.below(6) {
    if rng.below(8) == 0 { text.add("\n") }
    line = text.count("\n") + 1
    has_dittos = rng.below(2) == 0
    var row = cells(line)
    for dittoed in is_dittoed {
      notes = if has_dittos and dittoed { open_notes } else { closed_notes }
      row.push(notes[rng.below(notes.size)])
    }

    if row.any(cell => open_notes.has(cell)) { first_open = first_open else line }
    text.add(order.map(at => row[at]).join(separator) + "\n")
  }

  lines = text.lines()
  DrawnFile {
    text: if rng.below(2) == 0 { text.replace("\n", "\r\n") } else { copy text },
    filled_lines: List
      .filled_by(lines.size, at => at + 1)
      .filter(line => line > 1 and not lines[line - 1].is_empty()),
    first_open,
  }
}

// Two such quotes on one line may close each other, and then the row has some other fault.
fn DrawnFile.expect_refusal(self, message: Str) {
  expect @first_open is some(line)
    and (message.contains("line {line}, so remove any ditto marks")
      or message.contains("on line {line}"))
}

test "two ditto marks can't turn a reading into part of a note" {
  lines = ["from,to,rise,length,note", "A,B,1,100,windy", `B,C,1,100,"`, `A,C,2.05,50,"`]
  expect refusal(lines.join("\n")) == open_quote(3)
}

test "two ditto marks can't give one reading's marks another's rise" {
  lines = ["from,to,note,rise,length", `A,B,",1,100`, `B,C,",2,50`, "B,A,,-1,100"]
  expect refusal(lines.join("\n")) == open_quote(2)
}

test "a stray quote can't make a reading part of the header" {
  text = each(
    "from,to,rise,length,\"note\nA,\",1,100,windy",
    "from,to,rise,length,\"a\nnote\"\nA,B,1,100,windy",
    "\"from,to,rise,length\nA,B,1,100",
  )
  expect refusal(text.replace(",", each(",", ";", "\t", "|"))) == open_quote(1)
}

test "a note is read only if its quotes close on its own line" {
  text = "from,to,rise,length,note,temp,hPa,setups\nA,B,1,80,\"windy,\nlow sun\",20,1013,4"
  expect refusal(text) == open_quote(2)
  expect read_files(text.replace("windy,\n", "windy, ")) == read_files("{header}A,B,1,80")
}

test "a quote is open at the end of the last line too, but an earlier fault comes first" {
  rows = "from,to,rise,length,note\nA,B,1,80,\nB,C,1,80,\"{each("", "\n", "\r\n")}"
  expect refusal(rows) == open_quote(3)
  expect refusal(rows.replace("A,B,1,80", "A,B,1,0")).ends_with("on line 2")
}

test "two ditto marks can't turn a benchmark into part of a note" {
  known = "mark,height,source\nA,1,IGM\nBM1,2,\"\nBM2,3,\""
  expect refusal("{header}BM1,A,1,100\nA,BM2,1,100", known) == open_quote(3)
}

test "ditto marks in three columns can't lose a reading" with scenarios {
  with_tool(() => {
    expect run_command("", input: """
      from,to,rise,length,date,observer,level
      A,B,1.000,100,2027-01-05,Soto,NA2
      B,C,1.000,100,",","
      C,A,-2.050,100,",","

      """)
      == refused(open_quote(3))
  })
}

test "ditto marks beside a note of two lines can't give a mark another's rise" with scenarios {
  with_tool(() => {
    write_file("known.csv", "mark,height\nBM1,100\n")
    write_file(
      "site.csv",
      """
        from,to,observer,note,rise,length
        BM1,A,Soto,,1.000,100
        A,B,",,2.000,100
        A,C,","windy
        low sun",5.000,100

        """,
    )
    expect run_command("--benchmarks known.csv site.csv") == refused(open_quote(3))
  })
}

test "ditto marks beside a note of two lines can't lose a benchmark" with scenarios {
  with_tool(() => {
    write_file("site.csv", "{header}BM1,A,1,100\nA,BM2,1,100\nBM2,BM3,1,100\n")
    write_file(
      "known.csv",
      """
        mark,height,note,source
        BM1,100,,IGM
        BM2,102,"bolt in
        the wall","
        BM3,103.1,,"

        """,
    )
    expect run_command("--benchmarks known.csv site.csv")
      == refused("\"known.csv\": {open_quote(3)}")
  })
}

test "a note of two lines is refused, even with no ditto mark" with scenarios {
  lines = [
    "from;to;rise;length;note",
    `A;B;1,0;100;"cold; clear"`,
    "",
    `B;C;1,0;110;"windy`,
    `low sun"`,
    "C;A;-2,0;120;",
    "",
  ]
  with_tool(() => {
    expect run_command("", input: lines.join("\r\n")) == refused(open_quote(4))
  })
}

test "a ditto mark that a spreadsheet saved isn't a mark" with scenarios {
  rows = ["A,B,1.000,100", `"""",C,2.050,100`, "B,C,1.000,100", ""]
  with_tool(() => {
    expect run_command("", input: header + rows.join("\n"))
      == refused("from: must have a visible letter or digit, on line 3")
  })
}

test "the first stray quote gets a file refused, and with none each line is a reading or a copy" (
  seed: u64,
) {
  var rng = random.new(seed)
  var rows = sites.draw(edit rng, 6)
  sites.paste(edit rng, edit rows)
  var lines: List<List<Text>> = [["from", "to", "rise", "length", "note"]]
  for row in rows { lines.push(site_files.cells(row) + ["windy"]) }

  var order = [0, 1, 2, 3, 4]
  rng.shuffle(edit order)

  // Quotes that pair up in one column leave the right number of cells, so they're the worst.
  usual = rng.below(5)
  has_strays = rng.below(4) > 0
  for edit line in lines {
    if not has_strays or rng.below(3) > 0 { continue }
    edit cell = line[if rng.below(8) == 0 { rng.below(5) } else { usual }]
    cell = match rng.below(4) {
      0 => "\"{cell}"
      1 => "{cell}\""
      else => "\""
    }
  }

  text = lines.map(line => order.map(at => line[at]).join(",")).join("\n")
  if text.lines().find_where(line => line.has('"')) is some(first) {
    message = refusal(text)
    expect message == open_quote(first + 1)
      or message.starts_with("an unquoted cell contains a quote, on line {first + 1} ")
    return
  }

  survey = read_files(text)
  copies = survey.copies.map(copied => {
    :used(original) = copied.original else panic("nothing is set aside")
    Reading { ..survey.readings[original], line: copied.line }
  })

  found = (survey.readings + copies).sorted_by(reading => reading.line)
  expect found.map(reading => (Int(reading.line), reading.rise, reading.length.units))
    == List.filled_by(rows.size, at => (at + 2, rows[at].rise, rows[at].length.units))
}

test "every line of a survey is read as itself, unless an open quote gets it refused" (seed: u64) {
  var rng = random.new(seed)
  for _ in 0..20 {
    names: List<Text> = ["from", "to", "rise", "length"]
    file = draw_file(edit rng, names, line => ["F{line}", "T{line}", "{line}", "{line}"])
    survey = read_files(file.text) catch e {
      file.expect_refusal("{e}")
      continue
    }

    expect survey.readings.map(reading => Int(reading.line)) == file.filled_lines
    for reading in survey.readings {
      line = reading.line
      expect survey.marks[reading.from] == "F{line}" and survey.marks[reading.to] == "T{line}"
      expect reading.rise.to_int(:down) == line and reading.length.to_int(:down) == line
    }
  }
}

test "every benchmark is read as itself, unless an open quote gets its file refused" (seed: u64) {
  var rng = random.new(seed)
  for _ in 0..20 {
    file = draw_file(edit rng, ["mark", "height"], line => ["M{line}", "{line}"])
    tied = read_files("from,to,rise,length\nM2,M4,1,80", file.text) catch e {
      file.expect_refusal("{e}")
      continue
    }

    used = tied.benchmarks.map(benchmark => (Int(benchmark.line), tied.marks[benchmark.mark]))
    listed = tied.absent.map(missing => (Int(missing.line), missing.name))
    expect (used + listed).sorted() == file.filled_lines.map(line => (line, "M{line}"))
    expect tied.benchmarks.all(benchmark => benchmark.height.to_int(:down) == benchmark.line)
  }
}

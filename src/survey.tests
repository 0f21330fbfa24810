import random
import ./site_files
import ./sites
import ./spellings

const header = "from,to,rise,length\n"

fn refusal(text: Str, aside: [Size] = []) -> Text {
  _ = Survey.read(text, Set.of(aside)) catch e { return "{e}" }
  "accepted"
}

test "marks are numbered as they appear, and readings keep their lines" {
  survey = Survey.read("{header}BM1,Peñón,1.23456,80\n\n,,,\nA, BM1 ,-0.5,12.125\n")
  expect survey.marks == ["BM1", "Peñón", "A"]
  expect survey.readings == [
    Reading { line: 2, from: 0, to: 1, rise: 1.23456, length: 80 },
    Reading { line: 5, from: 2, to: 0, rise: -0.5, length: 12.125 },
  ]
}

test "a Chilean spreadsheet's file reads the same" {
  chilean = Survey.read("\u{feff}Length;From;To;Rise;Nota\r\n80,5;A;B;-1,250;con viento, sol\r\n")
  expect chilean == Survey.read("{header}A,B,-1.25,80.5")
}

test "decimal commas and notes don't hide the semicolons" {
  lines = [
    "From;length;to;note on sky, sun, wind, rain, dust, or heat;RISE",
    "M4;1045,542;M5;dry, calm;12,54322",
    "",
    "M1;463,057;M2;dry, calm;14,75894",
    "M0;475,337;M6;dry, calm;33,14045",
    "M0;979,991;M4;dry, calm;-5,99313",
    "M7;371,266;M1;dry, calm;-15,83064",
    "M5;510,902;M1;dry, calm;-11,65542",
    `M0;284,153;M1;"windy, low sun";-5,10602`,
    "M2;598,303;M0;dry, calm;-9,65305",
    `M1;242,301;M0;"windy, low sun";5,04411`,
  ]
  text = lines.join("\r\n")
  expect csv.guess_separator(text) != ';'
  survey = Survey.read(text)
  expect survey.readings.map(reading => reading.line) == [2, 4, 5, 6, 7, 8, 9, 10, 11]
}

test "tabs and bars separate cells too" {
  plain = "{header}A,B,-1.25,80.5"
  expect Survey.read(plain.replace(",", each("\t", "|"))) == Survey.read(plain)
}

test "a blank row is skipped, however many cells it has and wherever it is" {
  blank = each(" ", "\t", ",", ",,,", ",,,,,")
  survey = Survey.read("{blank}\n{header}{blank}\nA,B,1,80\n{blank}")
  expect survey.readings == [Reading { line: 4, from: 0, to: 1, rise: 1, length: 80 }]
}

test "other columns may share a name, but a column that's read may not" {
  expect Survey.read("from;nota;to;{each("nota", "Nota")};rise;length\nA;clavo;B;;1;80")
    == Survey.read("{header}A,B,1,80")
  expect refusal("from,to,rise,length,{each("rise", "Rise ")}\nA,B,1,80,2")
    == "two columns have the same name, on line 1"
}

test "however a site's file is laid out, just its readings are read" (seed: u64) {
  var rng = random.new(seed)
  mark_count = rng.below(12)
  var rows = sites.draw(edit rng, mark_count)
  sites.paste(edit rng, edit rows)
  file = site_files.write(edit rng, rows)

  survey = Survey.read(file.text)
  used = sites.without_copies(file.rows_by_line)
  expect survey.readings.map(reading => Int(reading.line)) == used.keys()
  expect used.values() == survey.readings.map(reading => sites.Row {
    from: survey.marks[reading.from],
    to: survey.marks[reading.to],
    rise: reading.rise,
    length: reading.length,
  })
}

data FirstUse { name: spellings.Name, text: Text, line: Int }

test "however names are spelled, each is one mark, or the first clash is refused" (seed: u64) {
  var rng = random.new(seed)
  names = spellings.draw(edit rng)
  var text = copy header, firsts = List<FirstUse>(), ends = List<Size>(), clashes = List<LogLine>()
  for line in 2..10 {
    for _ in ["from", "to"] {
      name = names[rng.below(names.size)]
      spelled = name.spell(edit rng)
      text.add("{spelled},")
      at = firsts.find_where(first => first.name.is_like(name)) else firsts.size
      if at == firsts.size { firsts.push(FirstUse { name, text: spelled, line }) }
      ends.push(at)

      first = firsts[at]
      if first.name.capitals != name.capitals {
        clashes.push("the names {first.text} on line {first.line} and {spelled} on line {line}")
      }
    }

    text.add("{line},80\n")
  }

  if clashes.first() is some(clash) {
    expect refusal(text) == "{clash} differ only in capitals"
  } else {
    survey = Survey.read(text)
    expect survey.marks == firsts.map(first => first.text)
    expect survey.readings.flat_map(reading => [reading.from, reading.to]) == ends
  }
}

test "capitals clash even where they don't pair off with small letters" {
  (small, capital) = each(
    ("οδος", "ΟΔΟΣ"),
    ("Straße", "STRASSE"),
    ("Işık", "IŞIK"),
    ("ipek", "İPEK"),
    ("ipek", "I\u{307}PEK"),
  )
  expect refusal("{header}{small},{capital},1,80").ends_with("differ only in capitals")
  expect refusal("{header}{capital},{small},1,80").ends_with("differ only in capitals")
}

test "names that differ in any other way are two marks" {
  (one, other) = each(
    ("Pena", "Peña"),
    ("PENA", "Peña"),
    ("BM1", "BM 1"),
    ("BM\u{200b}1", "BM\u{a0}1"),
    ("BM 1", "BM  1"),
    ("BM1", "\u{412}\u{41c}1"),
    ("A2", "A²"),
    ("kır", "kir"),
    ("KIR", "KİR"),
  )
  expect Survey.read("{header}{one},{other},1,80").marks == [one, other]
}

fn open_quote(line: Int) -> Text {
  advice = "so remove any ditto marks, and keep each cell on one line"
  "a quote is still open at the end of line {line}, {advice}"
}

test "two ditto marks can't turn a reading into part of a note" {
  lines = ["from,to,rise,length,note", "A,B,1,100,windy", `B,C,1,100,"`, `A,C,2.05,50,"`]
  expect refusal(lines.join("\n")) == open_quote(3)
}

test "two ditto marks can't give one reading's marks another's rise" {
  lines = ["from,to,note,rise,length", `A,B,",1,100`, `B,C,",2,50`, "B,A,,-1,100"]
  expect refusal(lines.join("\n")) == open_quote(2)
}

test "a stray quote can't make a reading part of the header" {
  text = each(
    "from,to,rise,length,\"note\nA,\",1,100,windy",
    "from,to,rise,length,\"a\nnote\"\nA,B,1,100,windy",
    "\"from,to,rise,length\nA,B,1,100",
  )
  expect refusal(text.replace(",", each(",", ";", "\t", "|"))) == open_quote(1)
}

test "a note is read only if its quotes close on its own line" {
  text = "from,to,rise,length,note,temp,hPa,setups\nA,B,1,80,\"windy,\nlow sun\",20,1013,4"
  expect refusal(text) == open_quote(2)
  expect Survey.read(text.replace("windy,\n", "windy, ")) == Survey.read("{header}A,B,1,80")
}

test "a quote is open at the end of the last line too, but an earlier fault comes first" {
  rows = "from,to,rise,length,note\nA,B,1,80,\nB,C,1,80,\"{each("", "\n", "\r\n")}"
  expect refusal(rows) == open_quote(3)
  expect refusal(rows.replace("A,B,1,80", "A,B,1,0")).ends_with("on line 2")
}

test "the first stray quote gets a file refused, and with none each line is a reading or a copy" (
  seed: u64,
) {
  var rng = random.new(seed)
  var rows = sites.draw(edit rng, 6)
  sites.paste(edit rng, edit rows)
  var lines: List<List<Text>> = [["from", "to", "rise", "length", "note"]]
  for row in rows { lines.push(site_files.cells(row) + ["windy"]) }

  var order = [0, 1, 2, 3, 4]
  rng.shuffle(edit order)

  // Quotes that pair up in one column leave the right number of cells, so they're the worst.
  usual = rng.below(5)
  has_strays = rng.below(4) > 0
  for edit line in lines {
    if not has_strays or rng.below(3) > 0 { continue }
    edit cell = line[if rng.below(8) == 0 { rng.below(5) } else { usual }]
    cell = match rng.below(4) {
      0 => "\"{cell}"
      1 => "{cell}\""
      else => "\""
    }
  }

  text = lines.map(line => order.map(at => line[at]).join(",")).join("\n")
  if text.lines().find_where(line => line.has('"')) is some(first) {
    message = refusal(text)
    expect message == open_quote(first + 1)
      or message.starts_with("an unquoted cell contains a quote, on line {first + 1} ")
    return
  }

  survey = Survey.read(text)
  copies = survey.copies.map(copied => {
    :used(original) = copied.original else panic("nothing is set aside")
    Reading { ..survey.readings[original], line: copied.line }
  })

  found = (survey.readings + copies).sorted_by(reading => reading.line)
  expect found.map(reading => (Int(reading.line), reading.rise, reading.length.units))
    == List.filled_by(rows.size, at => (at + 2, rows[at].rise, rows[at].length.units))
}

test "a point between semicolons is refused, since 1.500 may mean 1500" {
  expect refusal("from;to;rise;length\nA;B;1,2;1.500")
    == "length: has a point, but its decimal mark should be a comma, on line 2"
}

test "a decimal comma between commas is refused" {
  expect refusal("{header}A,B,1,25,80")
    == "a row has a different number of cells than the header, on line 2"
}

test "a file needs every column, but may have no readings" {
  expect refusal("") == "the header has no column named from"
  expect refusal("from,to,rise\n") == "the header has no column named length"
  expect Survey.read(header).readings.is_empty()
}

test "a bad cell is refused with its line, and never rounded" {
  not_a_rise = "rise: must be a number with at most 5 decimal places"
  not_a_length = "length: must be above 0 and at most 1000000 m"
  (row, message) = each(
    (" ,B,1,80", "from: can't be blank"),
    ("A,B,up,80", not_a_rise),
    ("A,B,0.000001,80", not_a_rise),
    ("A,B,100000.00001,80", "rise: must be from -100000 to 100000 m"),
    ("A,B,1,0", not_a_length),
    ("A,B,1,1000000.001", not_a_length),
  )
  expect refusal("{header}{row}") == "{message}, on line 2"
}

test "a row that's set aside isn't a reading, and brings no marks" {
  survey = Survey.read("{header}GATE,B,1,80\nA,B,2,90", aside: Set.of([2]))
  expect survey.marks == ["A", "B"]
  expect survey.readings == [Reading { line: 3, from: 0, to: 1, rise: 2, length: 90 }]
  expect survey.set_aside == [AsideRow { line: 2, from: "GATE", to: "B", rise: 1, length: 80 }]
}

test "only a reading's line can be set aside, and the lowest that isn't one is given" {
  // Lines 3 and 5 are blank, and line 6 is a copy.
  text = "from,to,rise,length,note\nA,B,1,80,\n\nB,C,1,80,\"windy, low sun\"\n,,\nA,B,1,80,\n"
  line: Size = each(0, 1, 3, 5, 6, 7)
  expect refusal(text, aside: [99, 2, line])
    == "line {line} isn't a reading, so it can't be set aside"
  expect refusal(text, aside: [4, 2]) == "accepted"
}

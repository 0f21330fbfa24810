import random
import ./samples { refusal }
import ./site_files
import ./sites

const header = "from,to,rise,length\n"

test "marks are numbered as they appear, and readings keep their lines" {
  survey = Survey.read("{header}BM1,Peñón,1.23456,80\n\n,,,\nA, BM1 ,-0.5,12.125\n")
  expect survey.marks == ["BM1", "Peñón", "A"]
  expect survey.readings == [
    Reading { line: 2, from: 0, to: 1, rise: 1.23456, length: 80 },
    Reading { line: 5, from: 2, to: 0, rise: -0.5, length: 12.125 },
  ]
}

test "a Chilean spreadsheet's file reads the same" {
  chilean = Survey.read("\u{feff}Length;From;To;Rise;Nota\r\n80,5;A;B;-1,250;con viento, sol\r\n")
  expect chilean == Survey.read("{header}A,B,-1.25,80.5")
}

test "decimal commas and notes don't hide the semicolons" {
  lines = [
    "From;length;to;note on sky, sun, wind, rain, dust, or heat;RISE",
    "M4;1045,542;M5;dry, calm;12,54322",
    "",
    "M1;463,057;M2;dry, calm;14,75894",
    "M0;475,337;M6;dry, calm;33,14045",
    "M0;979,991;M4;dry, calm;-5,99313",
    "M7;371,266;M1;dry, calm;-15,83064",
    "M5;510,902;M1;dry, calm;-11,65542",
    `M0;284,153;M1;"windy, low sun";-5,10602`,
    "M2;598,303;M0;dry, calm;-9,65305",
    `M1;242,301;M0;"windy, low sun";5,04411`,
  ]
  text = lines.join("\r\n")
  expect csv.guess_separator(text) != ';'
  survey = Survey.read(text)
  expect survey.readings.map(reading => reading.line) == [2, 4, 5, 6, 7, 8, 9, 10, 11]
}

test "tabs and bars separate cells too" {
  plain = "{header}A,B,-1.25,80.5"
  expect Survey.read(plain.replace(",", each("\t", "|"))) == Survey.read(plain)
}

test "a blank row is skipped, however many cells it has and wherever it is" {
  blank = each(" ", "\t", ",", ",,,", ",,,,,")
  survey = Survey.read("{blank}\n{header}{blank}\nA,B,1,80\n{blank}")
  expect survey.readings == [Reading { line: 4, from: 0, to: 1, rise: 1, length: 80 }]
}

test "other columns may share a name, but a column that's read may not" {
  expect Survey.read("from;nota;to;{each("nota", "Nota")};rise;length\nA;clavo;B;;1;80")
    == Survey.read("{header}A,B,1,80")
  expect refusal("from,to,rise,length,{each("rise", "Rise ")}\nA,B,1,80,2")
    == "two columns have the same name, on line 1"
}

test "however a site's file is laid out, just its readings are read" (seed: u64) {
  var rng = random.new(seed)
  mark_count = rng.below(12)
  var rows = sites.draw(edit rng, mark_count)
  sites.paste(edit rng, edit rows)
  file = site_files.write(edit rng, rows)

  survey = Survey.read(file.text)
  used = sites.without_copies(file.rows_by_line)
  expect survey.readings.map(reading => Int(reading.line)) == used.keys()
  expect used.values() == survey.readings.map(reading => sites.Row {
    from: survey.marks[reading.from],
    to: survey.marks[reading.to],
    rise: reading.rise,
    length: reading.length,
  })
}

test "a point between semicolons is refused, since 1.500 may mean 1500" {
  expect refusal("from;to;rise;length\nA;B;1,2;1.500")
    == "length: has a point, but its decimal mark should be a comma, on line 2"
}

test "a decimal comma between commas is refused" {
  expect refusal("{header}A,B,1,25,80")
    == "a row has a different number of cells than the header, on line 2"
}

test "a file needs every column, but may have no readings" {
  expect refusal("") == "the header has no column named from"
  expect refusal("from,to,rise\n") == "the header has no column named length"
  expect Survey.read(header).readings.is_empty()
}

test "a bad cell is refused with its line, and never rounded" {
  not_a_rise = "rise: must be a number with at most 5 decimal places"
  not_a_length = "length: must be above 0 and at most 1000000 m"
  (row, message) = each(
    (" ,B,1,80", "from: can't be blank"),
    ("A,B,up,80", not_a_rise),
    ("A,B,0.000001,80", not_a_rise),
    ("A,B,100000.00001,80", "rise: must be from -100000 to 100000 m"),
    ("A,B,1,0", not_a_length),
    ("A,B,1,1000000.001", not_a_length),
  )
  expect refusal("{header}{row}") == "{message}, on line 2"
}

test "a row that's set aside isn't a reading, and brings no marks" {
  survey = Survey.read("{header}GATE,B,1,80\nA,B,2,90", aside: Set.of([2]))
  expect survey.marks == ["A", "B"]
  expect survey.readings == [Reading { line: 3, from: 0, to: 1, rise: 2, length: 90 }]
  expect survey.set_aside == [AsideRow { line: 2, from: "GATE", to: "B", rise: 1, length: 80 }]
}

test "only a reading's line can be set aside, and the lowest that isn't one is given" {
  // Lines 3 and 5 are blank, and line 6 is a copy.
  text = "from,to,rise,length,note\nA,B,1,80,\n\nB,C,1,80,\"windy, low sun\"\n,,\nA,B,1,80,\n"
  line: Size = each(0, 1, 3, 5, 6, 7)
  expect refusal(text, aside: [99, 2, line])
    == "line {line} isn't a reading, so it can't be set aside"
  expect refusal(text, aside: [4, 2]) == "accepted"
}

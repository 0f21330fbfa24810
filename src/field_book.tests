import random
import ./samples { read_files, refusal }
import ./site_files
import ./sites
import ./survey { Reading }

const header = "from,to,rise,length\n"

test "a Chilean spreadsheet's file reads the same" {
  chilean = read_files("\u{feff}Length;From;To;Rise;Nota\r\n80,5;A;B;-1,250;con viento, sol\r\n")
  expect chilean == read_files("{header}A,B,-1.25,80.5")
}

test "decimal commas and notes don't hide the semicolons" {
  lines = [
    "From;length;to;note on sky, sun, wind, rain, dust, or heat;RISE",
    "M4;1045,542;M5;dry, calm;12,54322",
    "",
    "M1;463,057;M2;dry, calm;14,75894",
    "M0;475,337;M6;dry, calm;33,14045",
    "M0;979,991;M4;dry, calm;-5,99313",
    "M7;371,266;M1;dry, calm;-15,83064",
    "M5;510,902;M1;dry, calm;-11,65542",
    `M0;284,153;M1;"windy, low sun";-5,10602`,
    "M2;598,303;M0;dry, calm;-9,65305",
    `M1;242,301;M0;"windy, low sun";5,04411`,
  ]
  text = lines.join("\r\n")
  expect csv.guess_separator(text) != ';'
  survey = read_files(text)
  expect survey.readings.map(reading => reading.line) == [2, 4, 5, 6, 7, 8, 9, 10, 11]
}

test "tabs and bars separate cells too" {
  plain = "{header}A,B,-1.25,80.5"
  expect read_files(plain.replace(",", each("\t", "|"))) == read_files(plain)
}

test "a blank row is skipped, however many cells it has and wherever it is" {
  blank = each(" ", "\t", ",", ",,,", ",,,,,")
  survey = read_files("{blank}\n{header}{blank}\nA,B,1,80\n{blank}")
  expect survey.readings == [Reading { line: 4, from: 0, to: 1, rise: 1, length: 80 }]
}

test "other columns may share a name, but a column that's read may not" {
  expect read_files("from;nota;to;{each("nota", "Nota")};rise;length\nA;clavo;B;;1;80")
    == read_files("{header}A,B,1,80")
  expect refusal("from,to,rise,length,{each("rise", "Rise ")}\nA,B,1,80,2")
    == "two columns have the same name, on line 1"
}

test "however a site's file is laid out, just its readings are read" (seed: u64) {
  var rng = random.new(seed)
  mark_count = rng.below(12)
  var rows = sites.draw(edit rng, mark_count)
  sites.paste(edit rng, edit rows)
  file = site_files.write(edit rng, rows)

  survey = read_files(file.text)
  used = sites.without_copies(file.rows_by_line)
  expect survey.readings.map(reading => Int(reading.line)) == used.keys()
  expect used.values() == survey.readings.map(reading => sites.Row {
    from: survey.marks[reading.from],
    to: survey.marks[reading.to],
    rise: reading.rise,
    length: reading.length,
  })
}

test "a point between semicolons is refused, since 1.500 may mean 1500" {
  expect refusal("from;to;rise;length\nA;B;1,2;1.500")
    == "length: has a point, but its decimal mark should be a comma, on line 2"
}

test "a decimal comma between commas is refused" {
  expect refusal("{header}A,B,1,25,80")
    == "a row has a different number of cells than the header, on line 2"
}

test "a file needs every column, but may have no readings" {
  expect refusal("") == "the header has no column named from"
  expect refusal("from,to,rise\n") == "the header has no column named length"
  expect read_files(header).readings.is_empty()
}

test "a bad cell is refused with its line, and never rounded" {
  not_a_rise = "rise: must be a number with at most 5 decimal places"
  not_a_length = "length: must be above 0 and at most 1000000 m"
  (row, message) = each(
    (" ,B,1,80", "from: can't be blank"),
    ("A,B,up,80", not_a_rise),
    ("A,B,0.000001,80", not_a_rise),
    ("A,B,100000.00001,80", "rise: must be from -100000 to 100000 m"),
    ("A,B,1,0", not_a_length),
    ("A,B,1,1000000.001", not_a_length),
  )
  expect refusal("{header}{row}") == "{message}, on line 2"
}

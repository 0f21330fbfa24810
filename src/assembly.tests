import ./samples { read_files, refusal }

const header = "from,to,rise,length\n"

test "marks are numbered as they appear, and readings keep their lines" {
  survey = read_files("{header}BM1,Peñón,1.23456,80\n\n,,,\nA, BM1 ,-0.5,12.125\n")
  expect survey.marks == ["BM1", "Peñón", "A"]
  expect survey.readings == [
    Reading { line: 2, from: 0, to: 1, rise: 1.23456, length: 80 },
    Reading { line: 5, from: 2, to: 0, rise: -0.5, length: 12.125 },
  ]
}

test "a row that's set aside isn't a reading, and brings no marks" {
  survey = read_files("{header}GATE,B,1,80\nA,B,2,90", aside: [2])
  expect survey.marks == ["A", "B"]
  expect survey.readings == [Reading { line: 3, from: 0, to: 1, rise: 2, length: 90 }]
  expect survey.set_aside == [AsideRow { line: 2, from: "GATE", to: "B", rise: 1, length: 80 }]
}

test "only a reading's line can be set aside, and the lowest that isn't one is given" {
  // Lines 3 and 5 are blank, and line 6 is a copy.
  text = "from,to,rise,length,note\nA,B,1,80,\n\nB,C,1,80,\"windy, low sun\"\n,,\nA,B,1,80,\n"
  line: Size = each(0, 1, 3, 5, 6, 7)
  expect refusal(text, aside: [99, 2, line])
    == "line {line} isn't a reading, so it can't be set aside"
  expect refusal(text, aside: [4, 2]) == "accepted"
}

// Which names are read, and which of them are one mark.
import random
import ./samples { read_files, refusal }
import ./spellings

const header = "from,to,rise,length\n"

data FirstUse { name: spellings.Name, text: Text, line: Int }

fn quoted(cell: Str) -> Text { "\"{cell.replace(`"`, `""`)}\"" }

test "capitals clash even where they don't pair off with small letters" {
  (small, capital) = each(
    ("οδος", "ΟΔΟΣ"),
    ("Straße", "STRASSE"),
    ("Işık", "IŞIK"),
    ("ipek", "İPEK"),
    ("ipek", "I\u{307}PEK"),
  )
  expect refusal("{header}{small},{capital},1,80").ends_with("differ only in capitals")
  expect refusal("{header}{capital},{small},1,80").ends_with("differ only in capitals")
}

test "names that differ in any other way are two marks" {
  (one, other) = each(
    ("Pena", "Peña"),
    ("PENA", "Peña"),
    ("BM1", "BM 1"),
    ("BM\u{200b}1", "BM\u{a0}1"),
    ("BM 1", "BM  1"),
    ("BM1", "\u{412}\u{41c}1"),
    ("A2", "A²"),
    ("kır", "kir"),
    ("KIR", "KİR"),
  )
  expect read_files("{header}{one},{other},1,80").marks == [one, other]
}

test "however names are spelled, each is one mark, or the first clash is refused" (seed: u64) {
  var rng = random.new(seed)
  names = spellings.draw(edit rng)
  var text = copy header, firsts = List<FirstUse>(), ends = List<Size>(), clashes = List<LogLine>()
  for line in 2..10 {
    for _ in ["from", "to"] {
      name = names[rng.below(names.size)]
      spelled = name.spell(edit rng)
      text.add("{spelled},")
      at = firsts.find_where(first => first.name.is_like(name)) else firsts.size
      if at == firsts.size { firsts.push(FirstUse { name, text: spelled, line }) }
      ends.push(at)

      first = firsts[at]
      if first.name.capitals != name.capitals {
        clashes.push("the names {first.text} on line {first.line} and {spelled} on line {line}")
      }
    }

    text.add("{line},80\n")
  }

  if clashes.first() is some(clash) {
    expect refusal(text) == "{clash} differ only in capitals"
  } else {
    survey = read_files(text)
    expect survey.marks == firsts.map(first => first.text)
    expect survey.readings.flat_map(reading => [reading.from, reading.to]) == ends
  }
}

test "in either file, a name is read just if it has a visible letter or digit" (seed: u64) {
  var rng = random.new(seed)
  columns = ["from", "to", "mark"]
  for column in columns {
    var name = spellings.draw_signs(edit rng)
    note = quoted(name)
    is_named = rng.below(2) == 0
    if is_named {
      name.push_char(spellings.draw_letter_or_digit(edit rng))
      if rng.below(2) == 0 { name.add(spellings.draw_signs(edit rng)) }
    }

    cells = columns.map(other => if other == column { quoted(name) } else { copy other })
    survey = "from,to,rise,length,note\nA,B,1,80,{note}\n{cells[0]},{cells[1]},1,80,"
    known = "mark,height,note\nA,1,{note}\n{cells[2]},1,"
    tied = read_files(survey, known) catch e {
      expect not is_named and "{e}" == "{column}: must have a visible letter or digit, on line 3"
      continue
    }

    expect is_named and tied.marks.size == 4 and tied.absent.size == 1
  }
}

// The rows that --set-aside names.
import ./marks
import ./survey { AsideRow, Survey }

pub data NotALineNumber { text: Text }

NotALineNumber is Shown {
  fn text(self) -> LogLine {
    "--set-aside: {@text} isn't a line number. Give them with commas between, as in 13,27"
  }
}

// The numbers in all of these lists. Each has to be written as the report would print it.
pub fn parse_lines(lists: [Text]) -> Set<Size> {
  var lines = Set<Size>()
  for list in lists {
    for text in list.split(',') {
      lines.add(parse_line(text) else fail NotALineNumber { text })
    }
  }

  lines
}

fn parse_line(text: Str) -> Size? {
  line = try Size.of(try text.to_int())
  if "{line}" == text { line } else { none }
}

// A row that's set aside may spell a mark in another way than the rows that are left, or than the
// benchmarks' file. This gives it their spelling, so that no mark is printed as two.
pub fn respell(take survey: Survey) -> Survey {
  // Nothing else changes.
  claim result == Survey { ..old survey, set_aside: result.set_aside }
  claim result.set_aside.size == old survey.set_aside.size and every at, row in result.set_aside {
    row == AsideRow { ..old survey.set_aside[at], from: row.from, to: row.to }
  }

  names = survey.marks + survey.absent.map(missing => missing.name)
  var spellings = Map.of(names, name => (marks.key(name), name))
  var set_aside = survey.set_aside
  for edit row in set_aside {
    row.from = spellings.get_or_insert(marks.key(row.from), row.from)
    row.to = spellings.get_or_insert(marks.key(row.to), row.to)
  }

  Survey { ..survey, set_aside }
}

// The lines that --set-aside names.

pub data NotALineNumber { text: Text }

NotALineNumber is Shown {
  fn text(self) -> LogLine {
    "--set-aside: {@text} isn't a line number. Give them with commas between, as in 13,27"
  }
}

// The numbers in all of these lists. Each has to be written as the report would print it.
pub fn parse_lines(lists: [Text]) -> Set<Size> {
  var lines = Set<Size>()
  for list in lists {
    for text in list.split(',') {
      lines.add(parse_line(text) else fail NotALineNumber { text })
    }
  }

  lines
}

fn parse_line(text: Str) -> Size? {
  line = try Size.of(try text.to_int())
  if "{line}" == text { line } else { none }
}

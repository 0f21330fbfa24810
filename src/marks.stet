// Tells which mark a name stands for. One that's taken for a new mark would break its loops.
import unicode

type Filled = Text where not it.is_empty(), "can't be blank"

// Anything less is likely a ditto mark, or a dash for one.
pub type MarkName = Filled where has_letter_or_digit(it), "must have a visible letter or digit"

// A few letters are invisible, such as the Hangul filler.
fn has_letter_or_digit(name: Str) -> Bool {
  name.chars.any(
    char => not unicode.is_default_ignorable(char)
      and (unicode.is_letter(char)
        or unicode.category(char) is :decimal_number | :letter_number | :other_number)
  )
}

// Two names are one mark just when they have the same key. Invisible characters are dropped first,
// since one may stand between a letter and its accent, or keep a space from the end of the name.
pub fn key(name: Str) -> Text {
  var visible = ""
  for char in name.chars {
    if unicode.is_default_ignorable(char) { continue }
    visible.push_char(if char.is_space() { ' ' } else { char })
  }

  unicode.nfc(visible.trim())
}

// Names that have this in common, but not their keys, differ only in capitals.
pub fn caseless_key(name: Str) -> Text { unicode.name_key(key(name)) }

// Marks are numbered in the order that they first appear, and keep that spelling.
pub type Marks {
  pub readonly names: List<Text> = [],
  first_lines: List<Size> = [],
  by_key: Map<Text, Size> = Map(),
  by_letters: Map<(Casing, Text), Size> = Map(),
}
  claim every at, name in @names { @by_key.get(key(name)) == at }
  claim every plain, at in @by_key { at < @names.size and key(@names[at]) == plain }
  claim every at, name in @names { @by_letters.get((:usual, caseless_key(name))) == at }

pub data CapitalsClash { first: Text, first_line: Size, second: Text, second_line: Size }

CapitalsClash is Shown {
  fn text(self) -> LogLine {
    first: LogLine = "the names {@first} on line {@first_line}"
    "{first} and {@second} on line {@second_line} differ only in capitals"
  }
}

pub fn Marks.new() -> Marks { Marks {} }

// Adds the mark if it's new. A name in other capitals may be a slip or another mark, so it fails.
pub fn Marks.number(edit self, name: Str, line: Size) -> Size {
  claim if succeeds { result < @names.size and key(@names[result]) == key(name) }

  plain = key(name)
  if @by_key.get(plain) is some(known) { return known }

  usual = (Casing.usual, caseless_key(name))
  turkish = (Casing.turkish, unicode.name_key(plain.replace("I", "ı").replace("İ", "i")))
  if (@by_letters.get(usual) else @by_letters.get(turkish)) is some(other) {
    fail CapitalsClash {
      first: @names[other],
      first_line: @first_lines[other],
      second: name,
      second_line: line,
    }
  }

  number = @names.size
  @names.push(name)
  @first_lines.push(line)
  @by_key[plain] = number
  @by_letters[usual] = number
  @by_letters[turkish] = number
  number
}

// Most alphabets pair I with i. Turkish pairs it with ı, and İ with i.
type Casing = usual | turkish

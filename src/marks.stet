// Tells which mark a name stands for. One that's taken for a new mark would break its loops.
import unicode

type Filled = Text where not it.is_empty(), "can't be blank"

// Anything less is likely a ditto mark, or a dash for one.
pub type MarkName = Filled where has_letter_or_digit(it), "must have a visible letter or digit"

// A few letters are invisible, such as the Hangul filler.
fn has_letter_or_digit(name: Str) -> Bool {
  name.chars.any(
    char => not unicode.is_default_ignorable(char)
      and (unicode.is_letter(char)
        or unicode.category(char) is :decimal_number | :letter_number | :other_number)
  )
}

// Two names are one mark just when they have the same key. Invisible characters are dropped first,
// since one may stand between a letter and its accent, or keep a space from the end of the name.
pub fn key(name: Str) -> Text {
  var visible = ""
  for char in name.chars {
    if unicode.is_default_ignorable(char) { continue }
    visible.push_char(if char.is_space() { ' ' } else { char })
  }

  unicode.nfc(visible.trim())
}

// Names that have this in common, but not their keys, differ only in capitals.
pub spec fn caseless_key(name: Str) -> Text { unicode.name_key(key(name)) }

// A name as one row spells it. All the names of one mark have the same id.
pub data Name { id: Size, spelling: Text }

pub type File = survey | benchmarks

// A name, and where it's written.
pub data Mention { name: Text, file: File, line: Size }

pub data CapitalsClash { first: Mention, second: Mention }

CapitalsClash is Shown {
  fn text(self) -> LogLine {
    var first: LogLine = "the names {@first.name} on line {@first.line}"
    if @first.file != @second.file { first = "{first} of the survey" }
    "{first} and {@second.name} on line {@second.line} differ only in capitals"
  }
}

// Where each mark is first mentioned, by its id. No two of them differ only in capitals.
pub type Mentions {
  pub readonly firsts: List<Mention> = [],
  by_key: Map<Text, Size> = Map(),
  by_letters: Map<(Casing, Text), Size> = Map(),
}
  claim every id, first in @firsts { @by_key.get(key(first.name)) == id }
  claim every plain, id in @by_key { id < @firsts.size and key(@firsts[id].name) == plain }
  claim every id, first in @firsts { @by_letters.get((:usual, caseless_key(first.name))) == id }

pub fn Mentions.new() -> Mentions { Mentions {} }

pub spec fn Mentions.has(self, name: Name) -> Bool {
  name.id < @firsts.size and key(@firsts[name.id].name) == key(name.spelling)
}

// A name in other capitals may be a slip or another mark, so it fails.
pub fn Mentions.add(edit self, take spelling: Text, file: File, line: Size) -> Name {
  claim if succeeds { result.spelling == old spelling and @has(result) }
  claim @firsts.size >= old @firsts.size and every id, first in old @firsts { @firsts[id] == first }

  plain = key(spelling)
  if @by_key.get(plain) is some(id) { return Name { id, spelling } }

  mention = Mention { name: spelling, file, line }
  usual = (Casing.usual, unicode.name_key(plain))
  turkish = (Casing.turkish, unicode.name_key(plain.replace("I", "ı").replace("İ", "i")))
  if (@by_letters.get(usual) else @by_letters.get(turkish)) is some(other) {
    fail CapitalsClash { first: @firsts[other], second: mention }
  }

  id = @firsts.size
  @firsts.push(mention)
  @by_key[plain] = id
  @by_letters[usual] = id
  @by_letters[turkish] = id
  Name { id, spelling }
}

// Most alphabets pair I with i. Turkish pairs it with ı, and İ with i.
type Casing = usual | turkish

// Marks are numbered in the order that they're first added, and keep that spelling.
pub type Marks { pub readonly names: List<Name> = [], by_id: Map<Size, Size> = Map() }
  claim every number, name in @names { @by_id.get(name.id) == number }
  claim every id, number in @by_id { number < @names.size and @names[number].id == id }

pub fn Marks.new() -> Marks { Marks {} }

pub fn Marks.add(edit self, name: Name) {
  claim @names == old @names or @names == old @names + [name]

  if @by_id.has(name.id) { return }
  @by_id[name.id] = @names.size
  @names.push(name)
}

pub fn Marks.number(self, name: Name) -> Size {
  claim result < @names.size and @names[result].id == name.id

  @by_id.get(name.id) else panic("a name is added before it's looked up")
}

pub fn Marks.spelling(self, name: Name) -> Text { @names[@number(name)].spelling }

// Mark names as people type them, in several alphabets, and a model of when two are the same. The
// letters are written out here, so that the model shares no Unicode table with the program.
import random

// Each way that a letter may be stored, in lower case and as a capital.
data Letter { small: List<Text>, capital: List<Text> }

const letters: List<Letter> = [
  Letter { small: ["a"], capital: ["A"] },
  Letter { small: ["n"], capital: ["N"] },
  Letter { small: ["i"], capital: ["I"] },
  Letter { small: ["\u{ed}", "i\u{301}"], capital: ["\u{cd}", "I\u{301}"] },
  Letter { small: ["\u{f1}", "n\u{303}"], capital: ["\u{d1}", "N\u{303}"] },
  // Å may be stored as the ångström sign, and the two accents of ậ in either order.
  Letter { small: ["\u{e5}", "a\u{30a}"], capital: ["\u{c5}", "A\u{30a}", "\u{212b}"] },
  Letter {
    small: ["\u{1ead}", "\u{e2}\u{323}", "a\u{323}\u{302}", "a\u{302}\u{323}"],
    capital: ["\u{1eac}", "\u{c2}\u{323}", "A\u{323}\u{302}", "A\u{302}\u{323}"],
  },
  // The capital of ǰ has no character of its own.
  Letter { small: ["\u{1f0}", "j\u{30c}"], capital: ["J\u{30c}"] },
  // Greek ά, Cyrillic й and a letter of Deseret, which takes four bytes.
  Letter { small: ["\u{3ac}", "\u{1f71}", "α\u{301}"], capital: ["\u{386}", "\u{391}\u{301}"] },
  Letter { small: ["\u{439}", "и\u{306}"], capital: ["\u{419}", "И\u{306}"] },
  Letter { small: ["\u{10428}"], capital: ["\u{10400}"] },
]

// Unicode's White_Space, apart from the two that end a line.
const spaces = " \t\u{b}\u{c}\u{85}\u{a0}\u{1680}\u{2000}\u{2007}\u{200a}\u{2028}\u{2029}\u{202f}\u{205f}\u{3000}"

// Some of its default ignorables. The zero-width ones are dropped from the ends of a cell.
const zero_width = "\u{200b}\u{200c}\u{200d}\u{2060}\u{feff}"

const unseen =
  "\u{ad}\u{34f}\u{61c}\u{180e}\u{200e}\u{200f}\u{202c}\u{2066}\u{3164}\u{fe0f}\u{e0001}"

// `gap` is how many spaces come between the letters.
pub data Name { letters: List<Size>, gap: Size = 0, capitals: List<Bool> }

pub fn Name.is_like(self, other: Name) -> Bool { @letters == other.letters and @gap == other.gap }

// A few short names, so that some have the same letters.
pub fn draw(edit rng: random.Rng) -> List<Name> {
  var names = List<Name>()
  for _ in 0..1 + rng.below(6) {
    size = 1 + rng.below(2)
    var name = Name { letters: [], capitals: [] }
    for _ in 0..size { name.letters.push(rng.below(letters.size)) }
    if not names.is_empty() and rng.below(4) == 0 {
      name.letters = names[rng.below(names.size)].letters
    }

    if name.letters.size > 1 { name.gap = rng.below(3) }
    for _ in name.letters { name.capitals.push(rng.below(2) == 0) }
    names.push(name)
  }

  names
}

// Stores each letter and space in any of its ways, with invisible characters anywhere among them.
pub fn Name.spell(self, edit rng: random.Rng) -> Text {
  var plain = ""
  for at, letter in @letters {
    if at > 0 {
      for _ in 0..@gap { plain.push_char(one_of(edit rng, spaces)) }
    }

    ways = if @capitals[at] { letters[letter].capital } else { letters[letter].small }
    plain.add(ways[rng.below(ways.size)])
  }

  var text = ""
  for char in plain.chars {
    if not text.is_empty() and rng.below(6) == 0 {
      text.push_char(one_of(edit rng, zero_width + unseen))
    }

    text.push_char(char)
  }

  (space, end) = (one_of(edit rng, spaces), one_of(edit rng, unseen))
  match rng.below(12) {
    0 => "{end}{text}"
    1 => "{text}{end}"
    2 => "{end}{space}{text}"
    3 => "{text}{space}{end}"
    else => text
  }
}

fn one_of(edit rng: random.Rng, choices: Str) -> Char {
  choices.char_list()[rng.below(choices.char_count())]
}

// Ditto marks and dashes of several kinds, other signs, a lone accent and letters that don't show.
const signs = "\"'”“„\u{2033}\u{3003}»´`-–—_=.?*#/+°$↑✓📍\u{301}\u{115f}\u{3164}\u{ffa0}"

// Latin, Greek, Cyrillic, Hebrew, Chinese and Deseret letters, and digits of several kinds.
const letters_and_digits = "xÑΩжא山\u{10400}7٣७７①Ⅳ"

// A cell that isn't blank, though it has no visible letter or digit.
pub fn draw_signs(edit rng: random.Rng) -> Text {
  var text = "{one_of(edit rng, signs + unseen)}"
  while rng.below(2) == 0 {
    char = one_of(edit rng, signs + unseen + zero_width + spaces)
    text = if rng.below(2) == 0 { "{char}{text}" } else { "{text}{char}" }
  }

  text
}

pub fn draw_letter_or_digit(edit rng: random.Rng) -> Char { one_of(edit rng, letters_and_digits) }

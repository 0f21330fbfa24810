// Mark names as people type them, in several alphabets, and a model of when two are the same. The
// letters are written out here, so that the model shares no Unicode table with the program.
import random

// Each way that a letter may be stored, in lower case and as a capital.
data Letter { small: List<Text>, capital: List<Text> }

const letters: List<Letter> = [
  Letter { small: ["a"], capital: ["A"] },
  Letter { small: ["n"], capital: ["N"] },
  Letter { small: ["i"], capital: ["I"] },
  Letter { small: ["\u{ed}", "i\u{301}"], capital: ["\u{cd}", "I\u{301}"] },
  Letter { small: ["\u{f1}", "n\u{303}"], capital: ["\u{d1}", "N\u{303}"] },
  // Å may be stored as the ångström sign, and the two accents of ậ in either order.
  Letter { small: ["\u{e5}", "a\u{30a}"], capital: ["\u{c5}", "A\u{30a}", "\u{212b}"] },
  Letter {
    small: ["\u{1ead}", "\u{e2}\u{323}", "a\u{323}\u{302}", "a\u{302}\u{323}"],
    capital: ["\u{1eac}", "\u{c2}\u{323}", "A\u{323}\u{302}", "A\u{302}\u{323}"],
  },
  // The capital of ǰ has no character of its own.
  Letter { small: ["\u{1f0}", "j\u{30c}"], capital: ["J\u{30c}"] },
  // Greek ά, Cyrillic й and a letter of Deseret, which takes four bytes.
  Letter { small: ["\u{3ac}", "\u{1f71}", "α\u{301}"], capital: ["\u{386}", "\u{391}\u{301}"] },
  Letter { small: ["\u{439}", "и\u{306}"], capital: ["\u{419}", "И\u{306}"] },
  Letter { small: ["\u{10428}"], capital: ["\u{10400}"] },
]

pub data Name { letters: List<Size>, capitals: List<Bool> }

// A few short names, so that some have the same letters.
pub fn draw(edit rng: random.Rng) -> List<Name> {
  var names = List<Name>()
  for _ in 0..1 + rng.below(6) {
    size = 1 + rng.below(2)
    var name = Name { letters: [], capitals: [] }
    for _ in 0..size { name.letters.push(rng.below(letters.size)) }
    if not names.is_empty() and rng.below(4) == 0 {
      name.letters = names[rng.below(names.size)].letters
    }

    for _ in name.letters { name.capitals.push(rng.below(2) == 0) }
    names.push(name)
  }

  names
}

// Stores each letter in any of its ways.
pub fn Name.spell(self, edit rng: random.Rng) -> Text {
  var text = ""
  for at, letter in @letters {
    ways = if @capitals[at] { letters[letter].capital } else { letters[letter].small }
    text.add(ways[rng.below(ways.size)])
  }

  text
}

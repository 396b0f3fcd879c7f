// Which names are the same. A second record of one pumpkin would hide a shared ancestor.
import unicode

fn key_with(surname: Str) -> Text {
  Details { weight: 1500, grower_name: surname, year: 2026 }.name_key()
}

// A surname is made of these, and each row has the ways that one gets typed or pasted.
table Letter | spellings: List<Text> {
  a          | ["a", "A", "\u{ff41}"]
  accented_a | ["\u{e1}", "\u{c1}", "a\u{301}", "a\u{200b}\u{301}"]
  b          | ["b", "B"]
  i          | ["i", "I", "\u{131}", "\u{130}", "I\u{307}", "i\u{307}"]
  accented_i | ["\u{ed}", "\u{cd}", "\u{131}\u{301}", "\u{130}\u{301}"]
  z          | ["z", "Z"]
  dotted_z   | ["\u{17c}", "\u{17b}", "z\u{307}"]
  five       | ["5", "\u{ff15}"]
}

// Any of these may stand before or after a letter.
const uncounted: List<Text> = [
  "", "\u{200b}", "\u{ad}", "\u{200e}", "\u{feff}", "\u{0}",                     // invisible
  " ", "  ", "\u{a0}", "\t", " \u{200b} ", "\u{202f}",                           // spaces
  "'", "\u{2019}", "\u{2018}", "\u{2bc}", "\u{2bb}", "`", "\u{b4}", "\u{ff07}",  // apostrophes
  "\u{2032}", "\u{2b9}",                                                         // primes
  "-", "\u{2010}", "\u{2011}", "\u{2013}", "\u{2212}",                           // hyphens
  ".", ". ", "\u{ff0e}",                                                         // periods
]

// A letter, with a choice of its spelling and of what's before and after it.
type Typed = List<(Letter, u8, u8, u8)> where 1 <= it.size <= 4

fn surname_of(typed: Typed) -> Text {
  var surname = ""
  for (letter, spelling, before, after) in typed {
    surname.add(uncounted[Int(before) % uncounted.size])
    surname.add(letter.spellings[Int(spelling) % letter.spellings.size])
    surname.add(uncounted[Int(after) % uncounted.size])
  }

  surname
}

test "names are the same exactly when they have the same letters" (first: Typed, second: Typed) {
  plain: Typed = first.map(it => (it.0, u8(0), u8(0), u8(0)))
  expect key_with(surname_of(first)) == key_with(surname_of(plain))
  expect (key_with(surname_of(first)) == key_with(surname_of(second)))
    == (first.map(it => it.0) == second.map(it => it.0))
}

test "a weight and a year count in full, and don't run into the grower's name" {
  var keys = Set<Text>()
  weights: List<Weight> = [15, 150, 150.5, 1505]
  for weight in weights {
    for grower_name in ["x", "5x", ".5 x", "0 x", "x 2015", "."] {
      for year in [2015, 2016] { keys.add(Details { weight, grower_name, year }.name_key()) }
    }
  }

  // Only "5x" and ".5 x" are the same.
  expect keys.size == 4 * 5 * 2
}

test "no space, dash, invisible character or change of case in all of Unicode makes a new name" {
  for code in 0..=0x10ffff {
    c = Char.of(code) else continue
    if c.is_space() or unicode.is_default_ignorable(c) or unicode.category(c) is :dash_punctuation {
      expect key_with("{c}Al{c}der{c}") == key_with("Alder")
    } else if unicode.is_upper(c) or unicode.is_lower(c) {
      for other_case in [unicode.upper("{c}"), unicode.lower("{c}")] {
        expect key_with(other_case) == key_with("{c}")
      }
    }
  }
}

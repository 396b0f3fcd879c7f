// Which names are the same. A second record of one pumpkin would hide a shared ancestor.
import unicode

fn key_with(surname: Str) -> Text {
  Details { weight: 1500, grower_name: surname, year: 2026 }.name_key()
}

// A surname is made of these, and each row has the ways that one gets typed or pasted.
table Sign   | spellings: List<Text> {
  a          | ["a", "A", "\u{ff41}"]
  accented_a | ["\u{e1}", "\u{c1}", "a\u{301}", "a\u{200b}\u{301}"]
  b          | ["b", "B"]
  apostrophe | ["'", "\u{2019}", "\u{2018}", "\u{2bc}", "`", "\u{b4}"]
  hyphen     | ["-", "\u{2010}", "\u{2011}", "\u{2013}"]
  next_word  | [" b", "  B", "\u{a0}b", "\tb", " \u{200b} b", "\u{202f}b"]
}

const unseen: List<Text> = ["", "", "\u{200b}", "\u{ad}", "\u{200e}", "\u{feff}", "\u{0}"]

// A sign, with a choice of its spelling and of what's hidden after it.
type Typed = List<(Sign, u8, u8)> where 1 <= it.size <= 7

fn surname_of(typed: Typed) -> Text {
  var surname = "x"
  for (sign, spelling, hidden) in typed {
    surname.add(sign.spellings[Int(spelling) % sign.spellings.size])
    surname.add(unseen[Int(hidden) % unseen.size])
  }

  surname
}

test "names are the same exactly when they read the same" (first: Typed, second: Typed) {
  plain: Typed = first.map(it => (it.0, u8(0), u8(0)))
  expect key_with(surname_of(first)) == key_with(surname_of(plain))
  expect (key_with(surname_of(first)) == key_with(surname_of(second)))
    == (first.map(it => it.0) == second.map(it => it.0))
}

test "no space, dash or invisible character in all of Unicode makes a new name" {
  for code in 0..=0x10ffff {
    c = Char.of(code) else continue
    if c.is_space() {
      expect key_with("{c}van{c}Dam{c}") == key_with("van Dam")
    } else if unicode.is_default_ignorable(c) {
      expect key_with("{c}Al{c}der{c}") == key_with("Alder")
    } else if unicode.category(c) is :dash_punctuation {
      expect key_with("Al{c}der") == key_with("Al-der")
    }
  }
}

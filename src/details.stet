// What a grower writes down about a pumpkin. A form shows the message that follows each `where`.
import unicode

pub type Pounds = Decimal(1)
pub type Weight = Pounds where 1 <= it <= 9_999, "Enter a weight from 1 to 9,999 pounds."
pub type Year = Int where 1900 <= it <= 9999, "Enter a year in full, such as 2026."
pub type Note = Text where it.char_count() <= 1_000, "Keep this to 1,000 characters."
pub type Color = orange | salmon | cream | green

pub type GrowerName = Text
  where not it.is_blank() and it.char_count() <= 40, "Enter a name of up to 40 characters."

pub data Details {
  weight: Weight,
  grower_name: GrowerName,
  year: Year,
  color: Color = :orange,
  notes: Note = "",
  // The ids of the pumpkins whose seeds produced the mother plant and the pollen plant, if known.
  mother: Text? = none,
  pollinator: Text? = none,
}

pub fn Details.parents(self) -> (Text?, Text?) {
  // If this left one out, neither the rules nor the mutations would see that parent change.
  claim result.0 == @mother and result.1 == @pollinator

  (@mother, @pollinator)
}

// Growers know a pumpkin by its weight, its grower and its year, as in "1810.5 Stevens 2010".
pub fn Details.name(self) -> Text {
  pounds = "{@weight}"
  grower = unicode.trim(@grower_name).words().list().join(" ")
  "{pounds.strip_suffix(".0") else pounds} {grower} {@year}"
}

// Two records with the same key are taken to be the same pumpkin.
pub fn Details.name_key(self) -> Text { key_of_name(@name()) }

// Names that read the same have the same key, whichever keyboard or web page they came from.
pub fn key_of_name(name: Str) -> Text {
  var plain = ""
  for c in name.chars {
    if as_read(c) is some(seen) { plain.push_char(seen) }
  }

  unicode.name_key(unicode.nfkc(plain).words().list().join(" "))
}

// Returns none for a character that can't be seen.
fn as_read(c: Char) -> Char? {
  if c.is_space() { return ' ' }
  if c is '\u{2018}' | '\u{2019}' | '\u{2bc}' | '`' | '\u{b4}' { return '\'' }
  match unicode.category(c) {
    :dash_punctuation => '-'
    :control => none
    else => if unicode.is_default_ignorable(c) { none } else { c }
  }
}

test "a name has a fraction of a pound only if there is one, and no stray spaces" {
  whole = Details { weight: 2000, grower_name: " van  Dam ", year: 2025 }
  expect whole.name() == "2000 van Dam 2025"
  expect Details { ..whole, weight: 1810.5 }.name() == "1810.5 van Dam 2025"
}

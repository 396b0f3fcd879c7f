// What a grower writes down about a pumpkin. A form shows the message that follows each `where`.
import unicode

pub type Pounds = Decimal(1)
pub type Weight = Pounds where 1 <= it <= 9_999, "Enter a weight from 1 to 9,999 pounds."
pub type Year = Int where 1900 <= it <= 9999, "Enter a year in full, such as 2026."
pub type Note = Text where it.char_count() <= 1_000, "Keep this to 1,000 characters."
pub type Color = orange | salmon | cream | green

// Whether a cross within one pumpkin's seeds was of one plant with itself, or of two plants.
pub type Mark = selfed | sibbed

pub type GrowerName = Text
  where not it.is_blank() and it.char_count() <= 40, "Enter a name of up to 40 characters."

pub data Details {
  weight: Weight,
  grower_name: GrowerName,
  year: Year,
  color: Color = :orange,
  notes: Note = "",
  // The ids of the pumpkins whose seeds produced the mother plant and the pollen plant, if known.
  mother: Text? = none,
  pollinator: Text? = none,
  // This only counts if those are the same pumpkin, so read it with `mark()`.
  if_same_parent: Mark = :selfed,
}

pub fn Details.mark(self) -> Mark? {
  claim result
    == if @mother is not none and @mother == @pollinator { some(@if_same_parent) } else { none }

  if @mother is none or @mother != @pollinator { return none }
  @if_same_parent
}

// A form still sends its answer once it has stopped asking. If that were saved, it would come back
// with the question.
pub fn Details.without_stray_mark(self) -> Details {
  Details { ..self, if_same_parent: @mark() else :selfed }
}

pub fn Details.parents(self) -> (Text?, Text?, Mark) {
  // If this left a part out, neither the rules nor the mutations would see that part change.
  claim result.0 == @mother and result.1 == @pollinator and result.2 == @if_same_parent

  (@mother, @pollinator, @if_same_parent)
}

// Growers know a pumpkin by its weight, its grower and its year, as in "1810.5 Stevens 2010".
pub fn Details.name(self) -> Text {
  pounds = "{@weight}"
  grower = unicode.trim(@grower_name).words().list().join(" ")
  "{pounds.strip_suffix(".0") else pounds} {grower} {@year}"
}

// Two records with the same key are taken to be the same pumpkin.
pub fn Details.name_key(self) -> Text { key_of_name(@name()) }

// Only the letters of the grower's name count, while a weight keeps its decimal point.
pub fn key_of_name(name: Str) -> Text {
  plain = plain_spelling(name)
  words = plain.words().list()
  [weight, .., year] = words else return plain
  "{weight} {letters_of(words[1..words.size - 1].join(""))} {year}"
}

// Names that read the same have the same plain spelling, whichever keyboard or web page they came
// from.
pub fn plain_spelling(name: Str) -> Text {
  var plain = ""
  for c in name.chars {
    if as_read(c) is some(seen) { plain.push_char(seen) }
  }

  unicode.name_key(unicode.nfkc(plain).words().list().join(" "))
}

// Returns none for a character that can't be seen.
fn as_read(c: Char) -> Char? {
  if c.is_space() { return ' ' }
  if c is '\u{2018}' | '\u{2019}' | '\u{2bb}' | '\u{2bc}' | '`' | '\u{b4}' { return '\'' }
  if c is '\u{2032}' | '\u{2b9}' { return '\'' }  // a prime
  if c is '\u{2212}' { return '-' }               // a minus sign
  match unicode.category(c) {
    :dash_punctuation => '-'
    :control => none
    else => if unicode.is_default_ignorable(c) { none } else { c }
  }
}

const dot_above = '\u{307}'

// Turkish pairs i with İ and ı with I, and other languages pair i with I, so all four are one
// letter. In a plain spelling, İ is an i with a dot above.
fn letters_of(plain: Str) -> Text {
  var letters = "", is_on_i = false
  for c in unicode.nfd(plain).chars {
    if as_read(c) is some('\'' | '-' | '.') or (c == dot_above and is_on_i) { continue }
    if unicode.mark_category(c) is none { is_on_i = c is 'i' | 'ı' }
    letters.push_char(if c is 'ı' { 'i' } else { c })
  }

  letters
}

test "a name has a fraction of a pound only if there is one, and no stray spaces" {
  whole = Details { weight: 2000, grower_name: " van  Dam ", year: 2025 }
  expect whole.name() == "2000 van Dam 2025"
  expect Details { ..whole, weight: 1810.5 }.name() == "1810.5 van Dam 2025"
}

// Which names count as the same. A second record of one pumpkin would hide a shared ancestor.
//
// There are two keys. The spelling key only tells twins apart, and the matching key ignores more:
//
//     as it's shown    1500 O’Brien 2015    1500 O BRIEN 2015
//     spelling_key     1500 o'brien 2015    1500 o brien 2015
//     matching_key     1500 obrien 2015     1500 obrien 2015
import unicode
import ./state { Pumpkin, Pumpkins }

// Two names with the same matching key are taken for one pumpkin. The grower's name is loosened
// apart from the rest, so that a weight keeps its decimal point.
pub fn matching_key(name: Str) -> Text {
  spelling = spelling_key(name)
  words = spelling.words().list()
  [weight, .., year] = words else return spelling
  "{weight} {loosened(words[1..words.size - 1].join(""))} {year}"
}

// Names that read the same have the same spelling key, whatever their case, and whichever keyboard
// or web page they came from.
fn spelling_key(name: Str) -> Text {
  // This comes before NFKC, which would turn the apostrophe ´ into a space and an accent.
  var plain = ""
  for c in name.chars {
    if plain_char(c) is some(seen) { plain.push_char(seen) }
  }

  unicode.name_key(unicode.nfkc(plain).words().list().join(" "))
}

// Gives each kind of space, apostrophe and dash as the one in ASCII. Returns none for a character
// that can't be seen.
fn plain_char(c: Char) -> Char? {
  if c.is_space() { return ' ' }
  if c is '\u{2018}' | '\u{2019}' | '\u{2bb}' | '\u{2bc}' | '`' | '\u{b4}' { return '\'' }
  if c is '\u{2032}' | '\u{2b9}' { return '\'' }  // a prime
  if c is '\u{2212}' { return '-' }               // a minus sign
  match unicode.category(c) {
    :dash_punctuation => '-'
    :control => none
    else => if unicode.is_default_ignorable(c) { none } else { c }
  }
}

const dot_above = '\u{307}'

// Drops the apostrophes, hyphens and periods from part of a spelling key, and leaves one kind of i.
// Everything else still counts, including other accents, digits and commas.
//
// Turkish pairs i with İ and ı with I, and other languages pair i with I, so all four are one
// letter. In a spelling key, İ is an i with a dot above.
fn loosened(spelling: Str) -> Text {
  var kept = "", is_on_i = false
  for c in unicode.nfd(spelling).chars {
    if is_separator(c) or (c == dot_above and is_on_i) { continue }
    if unicode.mark_category(c) is none { is_on_i = c is 'i' | 'ı' }
    kept.push_char(if c is 'ı' { 'i' } else { c })
  }

  kept
}

// `spelling_key` has used `plain_char` already, but NFKC then makes new apostrophes and dashes. It
// turns a double prime into two primes, for one.
fn is_separator(c: Char) -> Bool { plain_char(c) is some('\'' | '-' | '.') }

// ## Finding pumpkins by name
// A name leads to one pumpkin at most, except for twins. Those have the same matching key, and were
// saved by an earlier release that took their names to be different.

// The pumpkins that have this name, in any form. A twin that's spelled this way comes first.
pub fn pumpkins_called(pumpkins: Pumpkins, name: Str) -> List<(Text, Pumpkin)> {
  var found = matches(pumpkins, name)
  spelling = spelling_key(name)
  found.sort_by(((_, pumpkin)) => spelling_key(pumpkin.details.name()) != spelling)
  found
}

// The other pumpkin that keeps the one with this id from being given this name, if there is one.
// A pumpkin that keeps its name isn't being given one, so a twin can still be corrected.
pub fn taken_by(pumpkins: Pumpkins, id: Str, name: Str) -> Pumpkin? {
  if pumpkins.get(id)?.details.name() == name { return none }
  (_, other) = try matches(pumpkins, name).first_where(((other_id, _)) => other_id != id)
  other
}

fn matches(pumpkins: Pumpkins, name: Str) -> List<(Text, Pumpkin)> {
  pumpkins.all_with_key(it => it.name, matching_key(name)).to_list()
}

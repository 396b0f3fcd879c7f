// What a grower writes down about a pumpkin. A form shows the message that follows each `where`.
import unicode

pub type Pounds = Decimal(1)
pub type Weight = Pounds where 1 <= it <= 9_999, "Enter a weight from 1 to 9,999 pounds."
pub type Year = Int where 1900 <= it <= 9999, "Enter a year in full, such as 2026."
pub type Note = Text where it.char_count() <= 1_000, "Keep this to 1,000 characters."
pub type Color = orange | salmon | cream | green

// Whether a cross within one pumpkin's seeds was of one plant with itself, or of two plants.
pub type Mark = selfed | sibbed

pub type GrowerName = Text
  where not it.is_blank() and it.char_count() <= 40, "Enter a name of up to 40 characters."

pub data Details {
  weight: Weight,
  grower_name: GrowerName,
  year: Year,
  color: Color = :orange,
  notes: Note = "",
  // The ids of the pumpkins whose seeds produced the mother plant and the pollen plant, if known.
  mother: Text? = none,
  pollinator: Text? = none,
  // This only counts if those are the same pumpkin, so read it with `mark()`.
  if_same_parent: Mark = :selfed,
}

pub fn Details.mark(self) -> Mark? {
  claim result
    == if @mother is not none and @mother == @pollinator { some(@if_same_parent) } else { none }

  if @mother is none or @mother != @pollinator { return none }
  @if_same_parent
}

// A form still sends its answer once it has stopped asking. If that were saved, it would come back
// with the question.
pub fn Details.without_stray_mark(self) -> Details {
  Details { ..self, if_same_parent: @mark() else :selfed }
}

pub fn Details.parents(self) -> (Text?, Text?, Mark) {
  // If this left a part out, neither the rules nor the mutations would see that part change.
  claim result.0 == @mother and result.1 == @pollinator and result.2 == @if_same_parent

  (@mother, @pollinator, @if_same_parent)
}

// Growers know a pumpkin by its weight, its grower and its year, as in "1810.5 Stevens 2010".
// names.stet says which names count as the same.
pub fn Details.name(self) -> Text {
  pounds = "{@weight}"
  grower = unicode.trim(@grower_name).words().list().join(" ")
  "{pounds.strip_suffix(".0") else pounds} {grower} {@year}"
}

test "a name has a fraction of a pound only if there is one, and no stray spaces" {
  whole = Details { weight: 2000, grower_name: " van  Dam ", year: 2025 }
  expect whole.name() == "2000 van Dam 2025"
  expect Details { ..whole, weight: 1810.5 }.name() == "1810.5 van Dam 2025"
}

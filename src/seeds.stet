// Offers of seeds and requests for them, as they're saved.
import json { Json }
import ./details { Note }

pub type SeedCount = Int where 1 <= it <= 2_000, "Enter a number of seeds from 1 to 2,000."
pub type Address = Text where it.char_count() <= 300, "Keep the address to 300 characters."

// What the grower chooses. `offered` includes the seeds that have been granted, and `most_each` is
// the most that one request may ask for.
pub data Terms {
  offered: SeedCount,
  most_each: SeedCount = 3,
  note: Note = "",
  is_paused: Bool = false,
}

// An offer is shelved when its pumpkin leaves its grower. Nobody is shown it then, and it's kept so
// that what was granted still counts when a new grower opens it.
pub data Offer { terms: Terms, granted: Size = 0, is_shelved: Bool = false }

pub fn unless_shelved(offer: Offer?) -> Offer? {
  if offer?.is_shelved == true { none } else { offer }
}

pub fn Offer.left(self) -> Int { @terms.offered - @granted }
pub fn Offer.most_to_ask(self) -> Int { min(@terms.most_each, @left()) }

// A request is closed by its asker, once it's granted and before it's marked as mailed.
pub type Status = waiting | granted | mailed | declined | withdrawn | closed
pub Status is Json

// How many requests for one offer a member may withdraw. Each stays in the grower's mailbox.
pub const most_withdrawn = 10

pub data Request {
  pumpkin_id: Text,
  grower_id: Text,
  asker_id: Text,
  wanted: SeedCount,
  message: Note,
  asked_at: Moment,
  status: Status = :waiting,
  granted: Size = 0,
} where granted <= wanted and (granted > 0) == (status is :granted | :mailed | :closed)

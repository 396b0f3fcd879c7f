// Who may see and do what. Queries and mutations get their rows from these functions, and don't
// test the user themselves.
import calls
import server/backend { User }
import ./seeds { Offer }
import ./state { Pumpkin, State }

pub fn own_pumpkins(db: State, user: User) -> List<(Text, Pumpkin)> {
  db.pumpkins.all_with_key(it => it.grower, user.id).to_list()
}

// Every member may see every pumpkin.
pub fn all_pumpkins(db: State, _user: User) -> List<(Text, Pumpkin)> { db.pumpkins.all().to_list() }

pub fn pumpkin(db: State, _user: User, id: Str) -> Pumpkin {
  db.pumpkins.get(id)
    else fail calls.not_found("That pumpkin isn't here. It may have been deleted.")
}

pub fn may_edit(user: User, saved: Pumpkin) -> Bool { saved.grower_id == user.id }

pub fn pumpkin_to_edit(db: State, user: User, id: Str) -> Pumpkin {
  saved = pumpkin(db, user, id)
  if not may_edit(user, saved) {
    fail calls.forbidden("Only its grower can change this pumpkin.")
  }

  saved
}

pub fn is_grower(user: User, saved: Pumpkin) -> Bool { saved.grower_id == user.id }

// Returns none if the user grew the pumpkin, but hasn't offered its seeds.
pub fn own_offer(db: State, user: User, id: Str) -> Offer? {
  if not is_grower(user, pumpkin(db, user, id)) {
    fail calls.forbidden("Only its grower can offer or grant this pumpkin's seeds.")
  }

  db.offers.get(id)
}

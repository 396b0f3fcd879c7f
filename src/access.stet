// Who may see and do what. Queries and mutations get their rows from these functions, and don't
// test the user themselves.
import calls
import server/backend { Staff, User }
import server/private_rows { Private }
import server/store
import ./roles { Role }
import ./seeds { Address, Offer, Request }
import ./state { Keeper, Plan, Pumpkin, State }

// ## Pumpkins and offers

pub fn own_pumpkins(db: State, user: User) -> List<(Text, Pumpkin)> {
  db.pumpkins.all_with_key(it => it.grower, user.id).to_list()
}

// Every member may see every pumpkin.
pub fn all_pumpkins(db: State, _user: User) -> List<(Text, Pumpkin)> { db.pumpkins.all().to_list() }

pub fn pumpkin(db: State, _user: User, id: Str) -> Pumpkin {
  db.pumpkins.get(id)
    else fail calls.not_found("That pumpkin isn't here. It may have been deleted.")
}

pub fn may_edit(user: User, saved: Pumpkin) -> Bool { saved.is_kept_by(user.id) }

pub fn pumpkin_to_edit(db: State, user: User, id: Str) -> Pumpkin {
  claim succeeds
    == (db.pumpkins.row(id)?.keeper is some(:grower(keeper) | :recorder(keeper))
      and keeper == user.id)
  claim if succeeds { db.pumpkins.row(id) == result }

  saved = pumpkin(db, user, id)
  if not may_edit(user, saved) {
    fail calls.forbidden("Only its grower can change this pumpkin.")
  }

  saved
}

pub fn is_grower(user: User, saved: Pumpkin) -> Bool { saved.is_grown_by(user.id) }

pub fn check_may_change_parents(user: User, saved: Pumpkin) {
  if not is_grower(user, saved) {
    fail calls.forbidden("Only its grower can change a pumpkin's parents.")
  }
}

pub fn pumpkin_to_give_up(db: State, user: User, id: Str) -> Pumpkin {
  claim succeeds == (db.pumpkins.row(id)?.keeper == Keeper.grower(user.id))
  claim if succeeds { db.pumpkins.row(id) == result }

  saved = pumpkin(db, user, id)
  if not is_grower(user, saved) {
    fail calls.forbidden("Only its grower can give up a pumpkin.")
  }

  saved
}

pub fn may_hand_over(user: User, saved: Pumpkin) -> Bool {
  user.role >= Role.staff.rank() and saved.keeper is :recorder(_)
}

pub fn pumpkin_to_hand_over(db: State, _staff: Staff, id: Str) -> Pumpkin {
  saved = db.pumpkins.get(id) else fail calls.not_found("That pumpkin has been deleted.")
  if saved.keeper is :grower(_) {
    fail calls.forbidden("This pumpkin already belongs to its grower.")
  }

  saved
}

pub fn may_take_over(db: State, user: User, saved: Pumpkin) -> Bool {
  user.role >= Role.staff.rank() and db.has_keeper_left(saved)
}

pub fn pumpkin_to_take_over(db: State, _staff: Staff, id: Str) -> Pumpkin {
  claim succeeds
    == (db.pumpkins.row(id)?.keeper is some(:grower(keeper) | :recorder(keeper))
      and db.disabled.row(keeper) is not none)
  claim if succeeds { db.pumpkins.row(id) == result }

  saved = db.pumpkins.get(id) else fail calls.not_found("That pumpkin has been deleted.")
  if not db.has_keeper_left(saved) {
    fail calls.forbidden(
      "A pumpkin can only be taken over while its grower or recorder is disabled."
    )
  }

  saved
}

// Returns none if the user grew the pumpkin, but hasn't offered its seeds.
pub fn own_offer(db: State, user: User, id: Str) -> Offer? {
  if not is_grower(user, pumpkin(db, user, id)) {
    fail calls.forbidden("Only its grower can offer or grant this pumpkin's seeds.")
  }

  db.offers.get(id)
}

// ## Requests
// A request is between its asker and the member who received it, even once the pumpkin has changed
// hands. Anyone else is told that there's no such thing.

pub fn requests_to(db: State, user: User) -> List<(Text, Request)> {
  claim every (id, request) in result {
    db.requests.row(id) == request and request.grower_id == user.id
  }

  claim every id: Text {
    if db.requests.row(id)?.grower_id == user.id { result.map(row => row.0).has(id) }
  }

  claim result.strictly_sorted((a, b) => a.0 < b.0)

  db.requests.all_with_key(it => it.grower, user.id).to_list()
}

pub fn requests_from(db: State, user: User) -> List<(Text, Request)> {
  claim every (id, request) in result {
    db.requests.row(id) == request and request.asker_id == user.id
  }

  claim every id: Text {
    if db.requests.row(id)?.asker_id == user.id { result.map(row => row.0).has(id) }
  }

  claim result.strictly_sorted((a, b) => a.0 < b.0)

  db.requests.all_with_key(it => it.asker, user.id).to_list()
}

pub fn request_to_answer(db: State, user: User, id: Str) -> Request {
  claim succeeds == (db.requests.row(id)?.grower_id == user.id)
  claim if succeeds { db.requests.row(id) == result }

  if db.requests.get(id) is some(request) and request.grower_id == user.id { return request }
  fail calls.not_found("There's no such request for your seeds.")
}

pub fn own_request(db: State, user: User, id: Str) -> Request {
  claim succeeds == (db.requests.row(id)?.asker_id == user.id)
  claim if succeeds { db.requests.row(id) == result }

  if db.requests.get(id) is some(request) and request.asker_id == user.id { return request }
  fail calls.not_found("You've made no such request.")
}

pub fn is_waiting_for(db: State, user: User, pumpkin_id: Str) -> Bool {
  claim result == any id: Text {
    db.requests.row(id) is some(it)
      and it.asker_id == user.id
      and it.pumpkin_id == pumpkin_id
      and it.status is :waiting
  }

  db.requests.find(it => it.waiting, (user.id, pumpkin_id)) is not none
}

pub fn withdrawn_count(db: State, user: User, pumpkin_id: Str) -> Int {
  requests_from(db, user)
    .count(((_, it)) => it.pumpkin_id == pumpkin_id and it.status is :withdrawn)
}

// ## Private rows
// main.stet claims that only `own` and `address_to_mail_to` can look inside one.

pub fn own<T: Copy + Owned>(user: User, stored: Private<T>?) -> T? {
  claim if result is not none { stored?.owner == user.id }

  row = try stored
  row.read(private_rows.read_as(user.id))
}

pub fn own_plan(db: State, user: User) -> Plan {
  claim result == (saved_by(db.plans, user.id) else [])

  own(user, db.plans.get(user.id)) else []
}

pub fn own_address(db: State, user: User) -> Address {
  claim result == (saved_by(db.addresses, user.id) else "")

  own(user, db.addresses.get(user.id)) else ""
}

pub fn address_to_mail_to(db: State, user: User, request_id: Str) -> Address? {
  claim if result is not none {
    db.requests.row(request_id) is some(row)
      and row.grower_id == user.id
      and row.status is :granted
      and db.disabled.row(row.asker_id) is none
  }

  // What that grower gets is the address that the asker has saved, and nobody else's.
  claim if db.requests.row(request_id) is some(row)
      and row.grower_id == user.id
      and row.status is :granted
      and db.disabled.row(row.asker_id) is none {
    result == saved_by(db.addresses, row.asker_id)
  }

  request = try db.requests.get(request_id)
  if request.grower_id != user.id or request.status is not :granted { return none }
  if db.disabled.has(request.asker_id) { return none }
  stored = try db.addresses.get(request.asker_id)
  stored.read(private_rows.read_as(request.asker_id))
}

spec fn saved_by<T: store.Row + Copy + Owned>(
  rows: store.Table<Text, Private<T>>,
  owner: Text,
) -> T? {
  stored = rows.row(owner) else return none
  stored.read(private_rows.read_as(owner))
}

// The three ways that a pumpkin gets a new keeper. The page calls them through non_members.stet.
import calls { Seen }
import server/backend { Staff, Tx, User }
import ./access
import ./offers
import ./pumpkins
import ./requests
import ./seeds { Request }
import ./state { Pumpkin, State }

// Staff give a non-member's pumpkin to its grower, who has joined.
pub fn hand_over(
  staff: Staff,
  edit db: State,
  edit tx: Tx,
  id: Text,
  name: Seen<Text>,
  grower_id: Text,
) {
  saved = access.pumpkin_to_hand_over(db, staff, id)
  name.check_unchanged(saved.details.name())
  if not (tx.members.get(grower_id) is some(member)
      and not member.invited
      and not member.disabled) {
    fail calls.invalid("Choose a member who can sign in.", field: "grower_id")
  }

  pumpkins.save(edit db, id, Pumpkin { ..saved, keeper: :grower(grower_id) }, tx.now)
}

// A grower undoes their own false claim, and it becomes a non-member's pumpkin.
pub fn give_up(user: User, edit db: State, edit tx: Tx, id: Text, name: Seen<Text>) {
  saved = access.pumpkin_to_give_up(db, user, id)
  name.check_unchanged(saved.details.name())
  become_recorder(edit db, edit tx, id, saved)
}

// Staff do the same for a pumpkin whose keeper is disabled.
pub fn take_over(staff: Staff, edit db: State, edit tx: Tx, id: Text, name: Seen<Text>) {
  saved = access.pumpkin_to_take_over(db, staff, id)
  name.check_unchanged(saved.details.name())
  become_recorder(edit db, edit tx, id, saved)
}

fn become_recorder(edit db: State, edit tx: Tx, id: Str, saved: Pumpkin) {
  if saved.keeper is :grower(_) {
    decline_all_waiting(edit db, edit tx, id)
    offers.shelve(edit db, id)
  }

  pumpkins.save(edit db, id, Pumpkin { ..saved, keeper: :recorder(tx.user_id) }, tx.now)
}

fn decline_all_waiting(edit db: State, edit tx: Tx, pumpkin_id: Str) {
  ids = db.requests.all_with_key(it => it.pumpkin, pumpkin_id).keys()
  for done, id in ids {
    invariant every other: Text {
      was = (old db.requests).row(other)
      db.requests.row(other)
        == if ids[..done].has(other) { declined_if_waiting(was, pumpkin_id) } else { was }
    }

    if db.requests.get(id) is some(request) and request.status is :waiting {
      requests.turn_down(edit db, edit tx, id, request)
    }
  }
}

spec fn declined_if_waiting(row: Request?, pumpkin_id: Str) -> Request? {
  request = try row
  if request.pumpkin_id != pumpkin_id or request.status is not :waiting { return request }
  Request { ..request, status: :declined }
}

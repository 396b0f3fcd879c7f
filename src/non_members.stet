// Pumpkins whose growers aren't members. They're recorded so that family trees can go back through
// them, and staff hand one over if its grower joins. A false claim is undone by making it one.
import calls { Seen }
import server/backend { Staff, Tx, User }
import ./access
import ./details { Details }
import ./offers
import ./pumpkins
import ./requests
import ./state { Pumpkin, State }

export mutation record(user: User, edit db: State, edit tx: Tx, details: Details) -> Text {
  pumpkins.add(edit db, edit tx, Pumpkin { keeper: :recorder(user.id), details })
}

export mutation hand_over(
  staff: Staff,
  edit db: State,
  edit tx: Tx,
  id: Text,
  name: Seen<Text>,
  grower_id: Text,
) {
  saved = access.pumpkin_to_hand_over(db, staff, id)
  name.check_unchanged(saved.details.name())
  if not (tx.members.get(grower_id) is some(member)
      and not member.invited
      and not member.disabled) {
    fail calls.invalid("Choose a member who can sign in.", field: "grower_id")
  }

  pumpkins.save(edit db, id, Pumpkin { ..saved, keeper: :grower(grower_id) }, tx.now)
}

export mutation give_up(user: User, edit db: State, edit tx: Tx, id: Text, name: Seen<Text>) {
  saved = access.pumpkin_to_give_up(db, user, id)
  name.check_unchanged(saved.details.name())
  become_recorder(edit db, edit tx, id, saved)
}

export mutation take_over(staff: Staff, edit db: State, edit tx: Tx, id: Text, name: Seen<Text>) {
  saved = access.pumpkin_to_take_over(db, staff, id)
  name.check_unchanged(saved.details.name())
  become_recorder(edit db, edit tx, id, saved)
}

fn become_recorder(edit db: State, edit tx: Tx, id: Str, saved: Pumpkin) {
  if saved.keeper is :grower(_) {
    requests.decline_all_waiting(edit db, edit tx, id)
    offers.shelve(edit db, id)
  }

  pumpkins.save(edit db, id, Pumpkin { ..saved, keeper: :recorder(tx.user_id) }, tx.now)
}

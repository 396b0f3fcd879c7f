// Pumpkins whose growers aren't members. They're recorded so that family trees can go back through
// them.
import calls { Seen }
import server/backend { Staff, Tx, User }
import ./changing_hands
import ./details { Details }
import ./pumpkins
import ./state { Pumpkin, State }

export mutation record(user: User, edit db: State, edit tx: Tx, details: Details) -> Text {
  pumpkins.add(edit db, edit tx, Pumpkin { keeper: :recorder(user.id), details })
}

// ## The addresses of changing_hands.stet
// A call's address is made from its file's name, so moving these would break pages that are open.

export mutation hand_over(
  staff: Staff,
  edit db: State,
  edit tx: Tx,
  id: Text,
  name: Seen<Text>,
  grower_id: Text,
) {
  changing_hands.hand_over(staff, edit db, edit tx, id, name, grower_id)
}

export mutation give_up(user: User, edit db: State, edit tx: Tx, id: Text, name: Seen<Text>) {
  changing_hands.give_up(user, edit db, edit tx, id, name)
}

export mutation take_over(staff: Staff, edit db: State, edit tx: Tx, id: Text, name: Seen<Text>) {
  changing_hands.take_over(staff, edit db, edit tx, id, name)
}

// Who may change what. `State.rules` asks each of these after every change.
import server/saved_state { Tx }
import ./roles { Role }
import ./state { State }

pub fn only_own_name(before: State, after: State, tx: Tx) -> Bool {
  tx.role >= Role.staff.rank()
    or after.names.all_changes(before.names, (id, _, _) => id == tx.user_id)
}

pub fn only_own_pumpkins(before: State, after: State, tx: Tx) -> Bool {
  after.pumpkins.all_changes(before.pumpkins, (_, was, now) => {
    (was is none or was?.grower_id == tx.user_id) and (now is none or now?.grower_id == tx.user_id)
  })
}

pub fn only_own_offers(before: State, after: State, tx: Tx) -> Bool {
  after.offers.all_changes(before.offers, (id, _, _) => grew(before, tx.user_id, id))
}

fn grew(db: State, user_id: Str, pumpkin_id: Str) -> Bool {
  db.pumpkins.get(pumpkin_id)?.grower_id == user_id
}

// Who may change what. `State.rules` asks each of these after every change.
import server/private_rows { Private }
import server/saved_state { Tx }
import server/store
import ./names
import ./roles { Role }
import ./seeds { Offer, Request, most_withdrawn }
import ./state { Pumpkin, State }

pub fn only_own_name(before: State, after: State, tx: Tx) -> Bool {
  tx.role >= Role.staff.rank()
    or after.names.all_changes(before.names, (id, _, _) => id == tx.user_id)
}

pub fn only_staff_disable(before: State, after: State, tx: Tx) -> Bool {
  after.disabled.all_changes(before.disabled, (_, _, _) => tx.role >= Role.staff.rank())
}

// For a table that has a private row for each user.
pub fn only_own_row<T: store.Row + Copy + Owned + Equal>(
  before: store.Table<Text, Private<T>>,
  after: store.Table<Text, Private<T>>,
  tx: Tx,
) -> Bool {
  after.all_changes(before, (id, _, now) => id == tx.user_id and (now is none or now?.owner == id))
}

pub fn only_own_pumpkins(before: State, after: State, tx: Tx) -> Bool {
  after.pumpkins.all_changes(before.pumpkins, (_, was, now) => {
    earlier = was else return now is some(added) and added.is_kept_by(tx.user_id)
    if now is some(later) and later.keeper != earlier.keeper {
      return may_change_hands(before, tx, earlier, later)
    }

    earlier.is_kept_by(tx.user_id)
  })
}

fn may_change_hands(db: State, tx: Tx, was: Pumpkin, now: Pumpkin) -> Bool {
  is_staff = tx.role >= Role.staff.rank()
  was.details == now.details and match now.keeper {
    :grower(_) => is_staff and was.keeper is :recorder(_)
    :recorder(id) =>
      id == tx.user_id and (was.is_grown_by(id) or (is_staff and db.has_keeper_left(was)))
  }
}

// These two say what no change of hands may do, apart from the list above, in case that's loosened.
pub fn growers_keep_pumpkins(before: State, after: State, tx: Tx) -> Bool {
  after.pumpkins.all_changes(before.pumpkins, (_, was, now) => {
    some(:grower(id)) = was?.keeper else return true
    now?.keeper == was?.keeper or id == tx.user_id or before.disabled.has(id)
  })
}

pub fn trees_outlast_keepers(before: State, after: State) -> Bool {
  same_hands = after.pumpkins.all_changes(before.pumpkins, (_, was, now) => {
    was is none or now is none or was?.keeper == now?.keeper
  })

  same_hands
    or after.pumpkins.all_changes(before.pumpkins, (_, was, now) => was?.details == now?.details)
}

// Otherwise people could ask for seeds that nobody can grant, or wait on someone who can't answer.
pub fn nothing_left_open(before: State, after: State) -> Bool {
  after.pumpkins.all_changes(before.pumpkins, (id, _, _) => {
    if not loses_grower(before, after, id) { return true }
    after.offers.get(id)?.is_shelved != false and not is_anyone_waiting(after, id)
  })
}

fn is_anyone_waiting(db: State, pumpkin_id: Str) -> Bool {
  claim result == any id: Text {
    db.requests.row(id) is some(it) and it.pumpkin_id == pumpkin_id and it.status is :waiting
  }

  db.requests
    .all_with_key(it => it.pumpkin, pumpkin_id)
    .to_list()
    .any(((_, it)) => it.status is :waiting)
}

fn loses_grower(before: State, after: State, pumpkin_id: Str) -> Bool {
  before.pumpkins.get(pumpkin_id)?.keeper is some(:grower(_))
    and after.pumpkins.get(pumpkin_id)?.keeper is some(:recorder(_))
}

// A name is new if it's shown differently, and is free if no other has its matching key. So a twin
// that an earlier release saved can keep its name. If the key said what's new, a twin could also be
// given another form of the name that it shares.
pub fn only_free_names(before: State, after: State) -> Bool {
  after.pumpkins.all_new_values(
    before.pumpkins,
    pumpkin => pumpkin.details.name(),
    name => after.pumpkins.count_by(it => it.name, names.matching_key(name)) == 1,
  )
}

pub fn only_grower_changes_parents(before: State, after: State, tx: Tx) -> Bool {
  after.pumpkins.all_changes(before.pumpkins, (_, was, now) => {
    (some(earlier), some(later)) = (was, now) else return true
    earlier.details.parents() == later.details.parents() or earlier.is_grown_by(tx.user_id)
  })
}

pub fn only_own_offers(before: State, after: State, tx: Tx) -> Bool {
  after.offers.all_changes(before.offers, (id, was, now) => {
    if grew(before, tx.user_id, id) { return true }

    // Anyone else can only delete an offer with its pumpkin, or shelve it as they take that over.
    later = now else return not after.pumpkins.has(id)
    loses_grower(before, after, id)
      and was is some(earlier)
      and later == Offer { ..earlier, is_shelved: true }
  })
}

pub fn only_proper_steps(before: State, after: State, tx: Tx) -> Bool {
  after.requests.all_changes(before.requests, (_, was, now) => {
    request = now else return false
    match was {
      some(earlier) => is_proper_step(before, after, tx.user_id, earlier, request)
      none => request.status is :waiting
        and request.asker_id == tx.user_id
        and grew(before, request.grower_id, request.pumpkin_id)
    }
  })
}

fn is_proper_step(before: State, after: State, user_id: Str, was: Request, now: Request) -> Bool {
  if what_was_asked(was) != what_was_asked(now) { return false }
  match (was.status, now.status) {
    (:waiting, :withdrawn) => user_id == was.asker_id
    (:waiting, :granted) => user_id == was.grower_id and grew(before, user_id, was.pumpkin_id)
    (:waiting, :declined) => user_id == was.grower_id or loses_grower(before, after, was.pumpkin_id)
    (:granted, :mailed) => user_id == was.grower_id and now.granted == was.granted
    (:granted, :closed) => user_id == was.asker_id and now.granted == was.granted
    else => false
  }
}

fn what_was_asked(request: Request) -> Request {
  Request { ..request, status: :waiting, granted: 0 }
}

// No step above takes a grant back. This says so apart from them, in case one is added or loosened.
pub fn grants_stand(before: State, after: State) -> Bool {
  after.requests.all_changes(before.requests, (_, was, now) => {
    earlier = was else return true
    earlier.granted == 0 or (now?.granted == earlier.granted and now?.asker_id == earlier.asker_id)
  })
}

pub fn no_grants_to_leavers(before: State, after: State) -> Bool {
  after.requests.all_changes(before.requests, (_, was, now) => {
    request = now else return true
    request.granted <= (was?.granted else 0) or not after.disabled.has(request.asker_id)
  })
}

// A grower has a say in how many requests they answer, but none in how many of the rest there are.
pub fn few_unanswered(before: State, after: State) -> Bool {
  after.requests.all_new_values(
    before.requests,
    request => (request.asker_id, request.pumpkin_id),
    pair => after.requests.count_by(it => it.unanswered, pair) <= most_withdrawn,
  )
}

fn grew(db: State, user_id: Str, pumpkin_id: Str) -> Bool {
  db.pumpkins.get(pumpkin_id) is some(pumpkin) and pumpkin.is_grown_by(user_id)
}

// Recording pumpkins.
import calls
import time
import server/backend { Tx, User }
import ./access
import ./details { Details }
import ./state { Pumpkin, State }

export query mine(user: User, db: State) -> List<Text> {
  access.own_pumpkins(db, user).map(((_, pumpkin)) => pumpkin.details.name())
}

export mutation record(user: User, edit db: State, edit tx: Tx, details: Details) -> Text {
  id = tx.new_id()
  check_year(details, tx.now)
  check_name(db, id, details)
  db.pumpkins.insert(id, Pumpkin { grower_id: user.id, details })
  id
}

fn check_year(details: Details, now: Moment) {
  // The first time zone to reach a new year is 14 hours ahead of UTC.
  if details.year > time.date(now + 14h).year {
    fail calls.invalid("It isn't {details.year} yet.", field: "year")
  }
}

fn check_name(db: State, id: Str, details: Details) {
  (other_id, other) = db.pumpkins.find(it => it.name, details.name_key()) else return
  if other_id != id {
    fail calls.invalid("{other.details.name()} has already been recorded.")
  }
}

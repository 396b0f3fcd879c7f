// Recording, correcting and deleting pumpkins.
import calls { Edit, Seen }
import time
import server/backend { Tx, User }
import ./access
import ./details { Details }
import ./lineage
import ./names
import ./offers { Stock }
import ./state { Pumpkin, State }
import ./summary { Summary }

pub data OwnPumpkin { pumpkin: Summary, stock: Stock? }

export query mine(user: User, db: State) -> List<OwnPumpkin> {
  summary.newest_first(db, access.own_pumpkins(db, user))
    .map(pumpkin => OwnPumpkin { pumpkin, stock: offers.stock_of(db, pumpkin.id) })
}

export query to_edit(user: User, db: State, id: Text) -> Details {
  access.pumpkin_to_edit(db, user, id).details
}

export mutation record(user: User, edit db: State, edit tx: Tx, details: Details) -> Text {
  add(edit db, edit tx, Pumpkin { keeper: :grower(user.id), details })
}

export mutation update(
  user: User,
  edit db: State,
  edit tx: Tx,
  id: Text,
  change: Edit<Details>,
) -> Details {
  saved = access.pumpkin_to_edit(db, user, id)
  details = change.over(saved.details).without_stray_mark()
  if details.parents() != saved.details.parents() { access.check_may_change_parents(user, saved) }
  save(edit db, id, Pumpkin { ..saved, details }, tx.now)
  details
}

export mutation delete(user: User, edit db: State, id: Text, seen: Seen<Details>) {
  saved = access.pumpkin_to_edit(db, user, id)
  seen.check_unchanged(saved.details)
  if db.pumpkins.count_by(it => it.parent, id) > 0 {
    fail calls.invalid("This pumpkin is another's parent, so it can't be deleted.")
  }

  remove_offer(edit db, id)
  db.pumpkins.remove(id)
}

fn remove_offer(edit db: State, id: Str) {
  offer = db.offers.get(id) else return
  if offer.granted > 0 or db.requests.count_by(it => it.pumpkin, id) > 0 {
    advice = if offer.is_shelved { "" } else { " You can pause the offer." }
    fail calls.invalid(
      "Someone has asked for this pumpkin's seeds, so it can't be deleted.{advice}"
    )
  }

  db.offers.remove(id)
}

pub fn add(edit db: State, edit tx: Tx, pumpkin: Pumpkin) -> Text {
  id = tx.new_id()
  if db.pumpkins.has(id) { panic("a new id is never in use") }
  save(edit db, id, Pumpkin { ..pumpkin, details: pumpkin.details.without_stray_mark() }, tx.now)
  id
}

pub fn save(edit db: State, id: Str, pumpkin: Pumpkin, now: Moment) {
  // No pumpkin would be its own ancestor if all were refused, so this says when one is accepted.
  claim if check_year(pumpkin.details, now) returns _
      and check_name(old db, id, pumpkin.details) returns _
      and could_be_parent(old db, id, pumpkin.details.mother, pumpkin.details.year)
      and could_be_parent(old db, id, pumpkin.details.pollinator, pumpkin.details.year) {
    db.pumpkins.row(id) == pumpkin
      and db.pumpkins.differs_only_at(old db.pumpkins, id)
      and fails == lineage.is_ancestor(db.pumpkins, id, id)
  }

  check_year(pumpkin.details, now)
  check_name(db, id, pumpkin.details)
  check_parent(db, id, pumpkin.details.mother, pumpkin.details.year, "mother")
  check_parent(db, id, pumpkin.details.pollinator, pumpkin.details.year, "pollinator")
  db.pumpkins.put(id, pumpkin)

  // Failing undoes the whole mutation, including the line above.
  if lineage.is_own_ancestor(db.pumpkins, id) {
    name = pumpkin.details.name()
    fail calls.invalid("That would make {name} its own ancestor. Check its parents.")
  }
}

// A parent that's already from a later year isn't this change's doing.
spec fn could_be_parent(db: State, child_id: Text, parent_id: Text?, year: Int) -> Bool {
  id = parent_id else return true
  parent = db.pumpkins.row(id) else return false
  parent.details.year <= year
    or (lineage.is_parent(db.pumpkins, id, child_id)
      and db.pumpkins.row(child_id) is some(child)
      and child.details.year < parent.details.year)
}

fn check_parent(db: State, child_id: Str, parent_id: Text?, year: Int, field: Str) {
  id = parent_id else return
  parent =
    db.pumpkins.get(id) else fail calls.invalid("That parent has been deleted.", field: field)

  // The parent's keeper may have changed its year since, and only they can put that right.
  if db.pumpkins.get(child_id)?.details is some(saved)
      and (saved.mother == id or saved.pollinator == id)
      and parent.details.year > saved.year {
    return
  }

  if parent.details.year > year {
    fail calls.invalid("{parent.details.name()} had no seeds yet in {year}.", field: field)
  }
}

fn check_year(details: Details, now: Moment) {
  // The first time zone to reach a new year is 14 hours ahead of UTC.
  if details.year > time.date(now + 14h).year {
    fail calls.invalid("It isn't {details.year} yet.", field: "year")
  }
}

fn check_name(db: State, id: Str, details: Details) {
  other = names.taken_by(db.pumpkins, id, details.name()) else return
  advice = if other.keeper is :recorder(_) {
    " If you grew it, staff can hand it to you."
  } else {
    ""
  }

  fail calls.invalid("{other.details.name()} has already been recorded.{advice}")
}

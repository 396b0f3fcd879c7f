// A grower's answers to one request: granting it, declining it, and marking its seeds as mailed.
//
// What was asked for never changes, and a request never returns to waiting. So these decisions need
// only its id: if it's still waiting, it's as the person saw it.
part of requests

export mutation grant(user: User, edit db: State, edit tx: Tx, id: Text, seeds: SeedCount) {
  claim if succeeds {
    db.requests.row(id) is some(row)
      and row.status is :granted
      and row.granted == seeds
      and seeds <= row.wanted
  }

  request = access.request_to_answer(db, user, id)
  offer = access.own_offer(db, user, request.pumpkin_id) else panic("a request has an offer")
  check_grant(db, offer, request, seeds)
  db.requests.put(id, Request { ..request, status: :granted, granted: seeds })
  db.offers.put(request.pumpkin_id, Offer { ..offer, granted: offer.granted + seeds })
  request_mail.announce(edit tx, id, :granted)
}

// The store's rules would all hold if every grant were refused, so this says when one is accepted.
fn check_grant(db: State, offer: Offer, request: Request, seeds: SeedCount) {
  claim succeeds
    == (request.status is :waiting
      and db.disabled.row(request.asker_id) is none
      and seeds <= request.wanted
      and offer.granted + seeds <= offer.terms.offered)

  check_status(request, :waiting)
  if db.disabled.has(request.asker_id) { fail calls.invalid("This member has left.") }
  if seeds > request.wanted {
    fail calls.invalid("They only asked for {request.wanted}.", field: "seeds")
  }

  if offer.left() == 0 {
    fail calls.invalid("Your seeds have run out. Offer more, or decline this request.")
  }

  if seeds > offer.left() {
    fail calls.invalid("You have only {offer.left()} left.", field: "seeds")
  }
}

export mutation decline(user: User, edit db: State, edit tx: Tx, id: Text) {
  request = access.request_to_answer(db, user, id)
  check_status(request, :waiting)
  turn_down(edit db, edit tx, id, request)
}

// This doesn't check who is asking, since a change of hands declines requests too.
pub fn turn_down(edit db: State, edit tx: Tx, id: Str, request: Request) {
  db.requests.put(id, Request { ..request, status: :declined })
  request_mail.announce(edit tx, id, :declined)
}

export mutation mark_mailed(user: User, edit db: State, edit tx: Tx, id: Text) {
  request = access.request_to_answer(db, user, id)
  check_status(request, :granted)
  db.requests.put(id, Request { ..request, status: :mailed })
  request_mail.announce(edit tx, id, :mailed)
}

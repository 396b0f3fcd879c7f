// What an asker does: asking for seeds, and withdrawing or closing the request.
part of requests

export mutation ask(
  user: User,
  edit db: State,
  edit tx: Tx,
  pumpkin_id: Text,
  wanted: SeedCount,
  message: Note,
  address: Address,
) -> Text {
  // The grower hears of every request, unless it takes the place of one that was withdrawn.
  claim if succeeds and request_mail.announce(_, result, :waiting) never called {
    follows_a_withdrawal(old db, user, pumpkin_id, old tx.now)
  }

  // Nobody can send a grower a second email in a day without an answer in between.
  claim request_mail.announce.calls.size <= 1
  claim if request_mail.announce called {
    is_first_or_after_answer(old db, user, pumpkin_id, old tx.now)
  }

  pumpkin = access.pumpkin(db, user, pumpkin_id)
  if reason_not_to_ask(db, user, pumpkin_id) is some(reason) { fail calls.invalid(reason) }
  offer = db.offers.get(pumpkin_id) else panic("that would be a reason not to ask")
  if wanted > offer.most_to_ask() {
    fail calls.invalid("You can ask for up to {offer.most_to_ask()}.", field: "wanted")
  }

  if address.is_blank() {
    fail calls.invalid("Say where the seeds should be mailed.", field: "address")
  }

  :grower(grower_id) = pumpkin.keeper else panic("only a grower can make an offer")
  addresses.save(edit db, user, address)
  id = tx.new_id()
  if is_email_due(db, user, grower_id, pumpkin_id, tx.now) {
    request_mail.announce(edit tx, id, :waiting)
  }

  db.requests.insert(id, Request {
    pumpkin_id,
    grower_id,
    asker_id: user.id,
    wanted,
    message,
    asked_at: tx.now,
  })

  id
}

// The page asks this too, so that it only offers what would be allowed.
pub fn reason_not_to_ask(db: State, user: User, pumpkin_id: Str) -> Text? {
  offer = unless_shelved(db.offers.get(pumpkin_id)) else return "These seeds aren't on offer."
  if access.is_grower(user, access.pumpkin(db, user, pumpkin_id)) {
    return "These are your own seeds."
  }

  if access.is_waiting_for(db, user, pumpkin_id) {
    return "You've asked for these, and are waiting for an answer."
  }

  withdrawn = access.withdrawn_count(db, user, pumpkin_id)
  if withdrawn >= most_withdrawn {
    return "You've withdrawn {withdrawn} requests for these seeds, so you can't ask again."
  }

  if offer.left() == 0 { return "These seeds have run out." }
  if db.has_grower_left(pumpkin_id) { return "The grower has left the exchange." }
  if offer.terms.is_paused { return "The grower has paused this offer." }
  none
}

export mutation withdraw(user: User, edit db: State, id: Text) {
  request = access.own_request(db, user, id)
  check_status(request, :waiting)
  db.requests.put(id, Request { ..request, status: :withdrawn })
}

export mutation close(user: User, edit db: State, id: Text) {
  request = access.own_request(db, user, id)
  check_status(request, :granted)
  db.requests.put(id, Request { ..request, status: :closed })
}

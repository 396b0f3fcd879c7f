// Asking for seeds, and answering those who ask.
import calls
import server/backend { Tx, User }
import ./access
import ./addresses
import ./details { Note }
import ./request_mail
import ./seeds { Address, Offer, Request, SeedCount, Status, most_withdrawn, unless_shelved }
import ./state { Keeper, State }

export mutation ask(
  user: User,
  edit db: State,
  edit tx: Tx,
  pumpkin_id: Text,
  wanted: SeedCount,
  message: Note,
  address: Address,
) -> Text {
  // The grower hears of every request, unless it takes the place of one that was withdrawn.
  claim if succeeds and request_mail.announce(_, result, :waiting) never called {
    any id: Text {
      asked_today(old db, user, pumpkin_id, old tx.now, id) == Status.withdrawn
        and every later: Text {
          if id < later {
            asked_today(old db, user, pumpkin_id, old tx.now, later) is none
          }
        }
    }
  }

  // Nobody can send a grower a second email in a day without an answer in between.
  claim request_mail.announce.calls.size <= 1
  claim if request_mail.announce called {
    every id: Text {
      if asked_today(old db, user, pumpkin_id, old tx.now, id) is not none {
        any later: Text {
          id <= later
            and asked_today(old db, user, pumpkin_id, old tx.now, later)
              is some(:granted | :mailed | :closed | :declined)
        }
      }
    }
  }

  pumpkin = access.pumpkin(db, user, pumpkin_id)
  if reason_not_to_ask(db, user, pumpkin_id) is some(reason) { fail calls.invalid(reason) }
  offer = db.offers.get(pumpkin_id) else panic("that would be a reason not to ask")
  if wanted > offer.most_to_ask() {
    fail calls.invalid("You can ask for up to {offer.most_to_ask()}.", field: "wanted")
  }

  if address.is_blank() {
    fail calls.invalid("Say where the seeds should be mailed.", field: "address")
  }

  :grower(grower_id) = pumpkin.keeper else panic("only a grower can make an offer")
  addresses.save(edit db, user, address)
  id = tx.new_id()
  previous = latest_today(db, user, grower_id, pumpkin_id, tx.now)
  if previous is not some((_, Request { status: :withdrawn, .. })) {
    request_mail.announce(edit tx, id, :waiting)
  }

  db.requests.insert(id, Request {
    pumpkin_id,
    grower_id,
    asker_id: user.id,
    wanted,
    message,
    asked_at: tx.now,
  })

  id
}

// The user's latest request to this grower for these seeds, if they made one in the last 24 hours.
fn latest_today(
  db: State,
  user: User,
  grower_id: Text,
  pumpkin_id: Text,
  now: Moment,
) -> (Text, Request)? {
  proved require db.pumpkins.row(pumpkin_id)?.keeper == Keeper.grower(grower_id)
  claim if result is some((id, it)) { asked_today(db, user, pumpkin_id, now, id) == it.status }
  claim every id: Text {
    asked_today(db, user, pumpkin_id, now, id) is none or (result is some((last, _)) and id <= last)
  }

  access.requests_from(db, user).last_where(((_, it)) => {
    it.grower_id == grower_id and it.pumpkin_id == pumpkin_id and it.asked_at > now - 24h
  })
}

// A request's status, if the user made it in the last 24 hours, for these seeds and to their
// present grower. Later requests have greater ids.
spec fn asked_today(db: State, user: User, pumpkin_id: Text, now: Moment, id: Text) -> Status? {
  request = try db.requests.row(id)
  is_alike = request.asker_id == user.id
    and request.pumpkin_id == pumpkin_id
    and db.pumpkins.row(pumpkin_id)?.keeper == Keeper.grower(request.grower_id)
  if is_alike and request.asked_at > now - 24h { request.status } else { none }
}

// The page asks this too, so that it only offers what would be allowed.
pub fn reason_not_to_ask(db: State, user: User, pumpkin_id: Str) -> Text? {
  offer = unless_shelved(db.offers.get(pumpkin_id)) else return "These seeds aren't on offer."
  if access.is_grower(user, access.pumpkin(db, user, pumpkin_id)) {
    return "These are your own seeds."
  }

  if access.is_waiting_for(db, user, pumpkin_id) {
    return "You've asked for these, and are waiting for an answer."
  }

  withdrawn = access.withdrawn_count(db, user, pumpkin_id)
  if withdrawn >= most_withdrawn {
    return "You've withdrawn {withdrawn} requests for these seeds, so you can't ask again."
  }

  if offer.left() == 0 { return "These seeds have run out." }
  if db.has_grower_left(pumpkin_id) { return "The grower has left the exchange." }
  if offer.terms.is_paused { return "The grower has paused this offer." }
  none
}

// What was asked for never changes, and a request never returns to waiting. So these decisions need
// only its id: if it's still waiting, it's as the person saw it.
export mutation grant(user: User, edit db: State, edit tx: Tx, id: Text, seeds: SeedCount) {
  claim if succeeds {
    db.requests.row(id) is some(row)
      and row.status is :granted
      and row.granted == seeds
      and seeds <= row.wanted
  }

  request = access.request_to_answer(db, user, id)
  offer = access.own_offer(db, user, request.pumpkin_id) else panic("a request has an offer")
  check_grant(db, offer, request, seeds)
  db.requests.put(id, Request { ..request, status: :granted, granted: seeds })
  db.offers.put(request.pumpkin_id, Offer { ..offer, granted: offer.granted + seeds })
  request_mail.announce(edit tx, id, :granted)
}

// The store's rules would all hold if every grant were refused, so this says when one is accepted.
fn check_grant(db: State, offer: Offer, request: Request, seeds: SeedCount) {
  claim succeeds
    == (request.status is :waiting
      and db.disabled.row(request.asker_id) is none
      and seeds <= request.wanted
      and offer.granted + seeds <= offer.terms.offered)

  check_status(request, :waiting)
  if db.disabled.has(request.asker_id) { fail calls.invalid("This member has left.") }
  if seeds > request.wanted {
    fail calls.invalid("They only asked for {request.wanted}.", field: "seeds")
  }

  if offer.left() == 0 {
    fail calls.invalid("Your seeds have run out. Offer more, or decline this request.")
  }

  if seeds > offer.left() {
    fail calls.invalid("You have only {offer.left()} left.", field: "seeds")
  }
}

// What one "Grant all" did, and how many of the grower's requests are waiting after it.
pub data Tally { requests: Int, seeds: Int, still_waiting: Int }

// `listed` has the ids of the requests that the grower saw. This goes through their own requests,
// oldest first, so that list can't add anyone else's, repeat one or choose the order.
export mutation grant_all(user: User, edit db: State, edit tx: Tx, listed: List<Text>) -> Tally {
  claim if succeeds { only_grants_listed(old db, db, user, listed) }
  claim if succeeds {
    every id in listed { not is_grantable(db, user, db.requests.row(id)) }
  }

  claim if succeeds { nobody_jumps_the_queue(old db, db, user, listed) }
  claim if succeeds {
    result.seeds == db.requests.sum_change(old db.requests, it => it.granted)
      and result.requests == db.requests.sum_change(old db.requests, it => Int(it.granted > 0))
  }

  claim if succeeds {
    result.requests + result.still_waiting
      == access.requests_to(old db, user).count(((_, it)) => it.status is :waiting)
  }

  seen = Set.of(listed)
  var tally = Tally { requests: 0, seeds: 0, still_waiting: 0 }
  received = access.requests_to(db, user)
  prove every j in 0..received.size {
    every i in 0..j { received[i].0 < received[j].0 }
  }

  for done, (id, request) in received {
    invariant identical(db.pumpkins, old db.pumpkins) and identical(db.disabled, old db.disabled)
    invariant every at in done..received.size { db.requests.row(received[at].0) == received[at].1 }
    invariant only_grants_listed(old db, db, user, listed)
    invariant every (earlier, _) in received[..done] {
      if listed.has(earlier) { not is_grantable(db, user, db.requests.row(earlier)) }
    }

    invariant nobody_jumps_the_queue(old db, db, user, listed)
    invariant tally.seeds == db.requests.sum_change(old db.requests, it => it.granted)
    invariant tally.requests == db.requests.sum_change(old db.requests, it => Int(it.granted > 0))
    invariant tally.requests + tally.still_waiting
      == received[..done].count(((_, it)) => it.status is :waiting)

    if request.status is not :waiting { continue }
    if seen.has(id) and try_to_grant(user, edit db, edit tx, id, request.wanted) {
      tally.requests += 1
      tally.seeds += request.wanted
    } else {
      tally.still_waiting += 1
    }
  }

  tally
}

// `grant` refuses before it changes anything, so there's nothing to undo.
fn try_to_grant(user: User, edit db: State, edit tx: Tx, id: Text, seeds: SeedCount) -> Bool {
  proved require db.requests.row(id)?.wanted == seeds
  claim if succeeds {
    result == is_grantable(old db, user, (old db.requests).row(id))
  }

  claim if succeeds and not result { identical(db, old db) }
  claim if succeeds and result {
    (old db.requests).row(id) is some(was)
      and (old db.offers).row(was.pumpkin_id) is some(offer)
      and db.requests.row(id) == Request { ..was, status: :granted, granted: seeds }
      and db.offers.row(was.pumpkin_id) == Offer { ..offer, granted: offer.granted + seeds }
      and db.requests.differs_only_at(old db.requests, id)
      and db.offers.differs_only_at(old db.offers, was.pumpkin_id)
      and identical(db, State { ..old db, requests: db.requests, offers: db.offers })
  }

  grant(user, edit db, edit tx, id, seeds) catch calls.CallError(_) { return false }
  true
}

// Whether each request that has changed was listed, was waiting for this user, and got just what it
// asked for.
spec fn only_grants_listed(before: State, after: State, user: User, listed: [Text]) -> Bool {
  every id: Text {
    after.requests.row(id) == before.requests.row(id)
      or (listed.has(id)
        and before.requests.row(id) is some(was)
        and was.grower_id == user.id
        and was.status is :waiting
        and after.requests.row(id) == Request { ..was, status: :granted, granted: was.wanted })
  }
}

// Whether the user could grant this request in full, if there were enough seeds.
spec fn is_eligible(db: State, user: User, request: Request) -> Bool {
  request.grower_id == user.id
    and request.status is :waiting
    and db.disabled.row(request.asker_id) is none
    and db.pumpkins.row(request.pumpkin_id)?.keeper == Keeper.grower(user.id)
}

spec fn is_grantable(db: State, user: User, row: Request?) -> Bool {
  request = row else return false
  offer = db.offers.row(request.pumpkin_id) else return false
  is_eligible(db, user, request) and offer.granted + request.wanted <= offer.terms.offered
}

// Whether nobody is left waiting for seeds that went to a later request for as many or more. Later
// requests have greater ids.
spec fn nobody_jumps_the_queue(before: State, after: State, user: User, listed: [Text]) -> Bool {
  every id in listed {
    every later_id: Text {
      if id < later_id
          and after.requests.row(id) is some(passed)
          and is_eligible(after, user, passed)
          and after.requests.row(later_id) is some(later)
          and before.requests.row(later_id) != later
          and later.pumpkin_id == passed.pumpkin_id {
        later.granted < passed.wanted
      }
    }
  }
}

export mutation decline(user: User, edit db: State, edit tx: Tx, id: Text) {
  request = access.request_to_answer(db, user, id)
  check_status(request, :waiting)
  turn_down(edit db, edit tx, id, request)
}

// This doesn't check who is asking, since a change of hands declines requests too.
pub fn turn_down(edit db: State, edit tx: Tx, id: Str, request: Request) {
  db.requests.put(id, Request { ..request, status: :declined })
  request_mail.announce(edit tx, id, :declined)
}

export mutation mark_mailed(user: User, edit db: State, edit tx: Tx, id: Text) {
  request = access.request_to_answer(db, user, id)
  check_status(request, :granted)
  db.requests.put(id, Request { ..request, status: :mailed })
  request_mail.announce(edit tx, id, :mailed)
}

export mutation withdraw(user: User, edit db: State, id: Text) {
  request = access.own_request(db, user, id)
  check_status(request, :waiting)
  db.requests.put(id, Request { ..request, status: :withdrawn })
}

export mutation close(user: User, edit db: State, id: Text) {
  request = access.own_request(db, user, id)
  check_status(request, :granted)
  db.requests.put(id, Request { ..request, status: :closed })
}

fn check_status(request: Request, needed: Status) {
  if request.status != needed { fail calls.invalid(explain(request.status)) }
}

table explain(status: Status) -> Str {
  :waiting   => "That request hasn't been granted yet."
  :granted   => "That request has already been granted."
  :mailed    => "Those seeds have already been mailed."
  :declined  => "That request has been declined."
  :withdrawn => "That request has been withdrawn."
  :closed    => "That request has been closed."
}

// "Grant all", which makes an ordinary grant of each request that was listed.
part of requests

// What one "Grant all" did, and how many of the grower's requests are waiting after it.
pub data Tally { requests: Int, seeds: Int, still_waiting: Int }

// `listed` has the ids of the requests that the grower saw. This goes through their own requests,
// oldest first, so that list can't add anyone else's, repeat one or choose the order.
export mutation grant_all(user: User, edit db: State, edit tx: Tx, listed: List<Text>) -> Tally {
  claim if succeeds { only_grants_listed(old db, db, user, listed) }
  claim if succeeds {
    every id in listed { not is_grantable(db, user, db.requests.row(id)) }
  }

  claim if succeeds { nobody_jumps_the_queue(old db, db, user, listed) }
  claim if succeeds {
    result.seeds == db.requests.sum_change(old db.requests, it => it.granted)
      and result.requests == db.requests.sum_change(old db.requests, it => Int(it.granted > 0))
  }

  claim if succeeds {
    result.requests + result.still_waiting
      == access.requests_to(old db, user).count(((_, it)) => it.status is :waiting)
  }

  seen = Set.of(listed)
  var tally = Tally { requests: 0, seeds: 0, still_waiting: 0 }
  received = access.requests_to(db, user)
  prove every j in 0..received.size {
    every i in 0..j { received[i].0 < received[j].0 }
  }

  for done, (id, request) in received {
    invariant identical(db.pumpkins, old db.pumpkins) and identical(db.disabled, old db.disabled)
    invariant every at in done..received.size { db.requests.row(received[at].0) == received[at].1 }
    invariant only_grants_listed(old db, db, user, listed)
    invariant every (earlier, _) in received[..done] {
      if listed.has(earlier) { not is_grantable(db, user, db.requests.row(earlier)) }
    }

    invariant nobody_jumps_the_queue(old db, db, user, listed)
    invariant tally.seeds == db.requests.sum_change(old db.requests, it => it.granted)
    invariant tally.requests == db.requests.sum_change(old db.requests, it => Int(it.granted > 0))
    invariant tally.requests + tally.still_waiting
      == received[..done].count(((_, it)) => it.status is :waiting)

    if request.status is not :waiting { continue }
    if seen.has(id) and try_to_grant(user, edit db, edit tx, id, request.wanted) {
      tally.requests += 1
      tally.seeds += request.wanted
    } else {
      tally.still_waiting += 1
    }
  }

  tally
}

// `grant` refuses before it changes anything, so there's nothing to undo.
fn try_to_grant(user: User, edit db: State, edit tx: Tx, id: Text, seeds: SeedCount) -> Bool {
  proved require db.requests.row(id)?.wanted == seeds
  claim if succeeds {
    result == is_grantable(old db, user, (old db.requests).row(id))
  }

  claim if succeeds and not result { identical(db, old db) }
  claim if succeeds and result {
    (old db.requests).row(id) is some(was)
      and (old db.offers).row(was.pumpkin_id) is some(offer)
      and db.requests.row(id) == Request { ..was, status: :granted, granted: seeds }
      and db.offers.row(was.pumpkin_id) == Offer { ..offer, granted: offer.granted + seeds }
      and db.requests.differs_only_at(old db.requests, id)
      and db.offers.differs_only_at(old db.offers, was.pumpkin_id)
      and identical(db, State { ..old db, requests: db.requests, offers: db.offers })
  }

  grant(user, edit db, edit tx, id, seeds) catch calls.CallError(_) { return false }
  true
}

// ## What the claims above mean

// Whether each request that has changed was listed, was waiting for this user, and got just what it
// asked for.
spec fn only_grants_listed(before: State, after: State, user: User, listed: [Text]) -> Bool {
  every id: Text {
    after.requests.row(id) == before.requests.row(id)
      or (listed.has(id)
        and before.requests.row(id) is some(was)
        and was.grower_id == user.id
        and was.status is :waiting
        and after.requests.row(id) == Request { ..was, status: :granted, granted: was.wanted })
  }
}

// Whether the user could grant this request in full, if there were enough seeds.
spec fn is_eligible(db: State, user: User, request: Request) -> Bool {
  request.grower_id == user.id
    and request.status is :waiting
    and db.disabled.row(request.asker_id) is none
    and db.pumpkins.row(request.pumpkin_id)?.keeper == Keeper.grower(user.id)
}

spec fn is_grantable(db: State, user: User, row: Request?) -> Bool {
  request = row else return false
  offer = db.offers.row(request.pumpkin_id) else return false
  is_eligible(db, user, request) and offer.granted + request.wanted <= offer.terms.offered
}

// Whether nobody is left waiting for seeds that went to a later request for as many or more. Later
// requests have greater ids.
spec fn nobody_jumps_the_queue(before: State, after: State, user: User, listed: [Text]) -> Bool {
  every id in listed {
    every later_id: Text {
      if id < later_id
          and after.requests.row(id) is some(passed)
          and is_eligible(after, user, passed)
          and after.requests.row(later_id) is some(later)
          and before.requests.row(later_id) != later
          and later.pumpkin_id == passed.pumpkin_id {
        later.granted < passed.wanted
      }
    }
  }
}

// Offering a pumpkin's spare seeds. An offer has its pumpkin's id.
import calls { Edit }
import server/backend { User }
import ./access
import ./requests
import ./seeds { Offer, Terms, unless_shelved }
import ./state { State }
import ./summary { Summary }

pub data Stock { terms: Terms, granted: Int, left: Int }

pub fn stock_of(db: State, id: Str) -> Stock? {
  offer = try unless_shelved(db.offers.get(id))
  Stock { terms: offer.terms, granted: offer.granted, left: offer.left() }
}

// Whether a pumpkin's offer is taking requests.
pub spec fn is_open(db: State, id: Text) -> Bool {
  (some(offer), some(pumpkin)) = (db.offers.row(id), db.pumpkins.row(id)) else return false
  has_left = pumpkin.keeper is :grower(grower_id) and db.disabled.row(grower_id) is not none
  offer.granted < offer.terms.offered
    and not offer.terms.is_paused
    and not offer.is_shelved
    and not has_left
}

// Whether these are all the open offers, each once, and nothing else.
pub spec fn are_the_open_offers(db: State, ids: [Text]) -> Bool {
  (every id: Text { ids.has(id) == is_open(db, id) }) and every j in 0..ids.size {
    every i in 0..j { ids[i] != ids[j] }
  }
}

pub fn available(db: State) -> List<(Summary, Stock)> {
  claim are_the_open_offers(db, result.map(((pumpkin, _)) => pumpkin.id))
  claim every (pumpkin, stock) in result {
    db.offers.row(pumpkin.id) is some(offer) and stock.left == offer.terms.offered - offer.granted
  }

  db.offers.all().keys().filter_map(id => {
    stock = try stock_of(db, id)
    if stock.left <= 0 or stock.terms.is_paused or db.has_grower_left(id) { return none }
    some((try summary.find(db, id), stock))
  })
}

// A pumpkin's seeds, and what the user may do about them. If its offer is shelved, there's no
// `stock`, but some may have been `granted`.
pub data Packet { stock: Stock?, granted: Int, may_offer: Bool, reason_not_to_ask: Text? }

export query packet(user: User, db: State, id: Text) -> Packet { packet_of(db, user, id) }

pub fn packet_of(db: State, user: User, id: Str) -> Packet {
  pumpkin = access.pumpkin(db, user, id)
  Packet {
    stock: stock_of(db, id),
    granted: db.offers.get(id)?.granted else 0,
    may_offer: access.is_grower(user, pumpkin),
    reason_not_to_ask: requests.reason_not_to_ask(db, user, id),
  }
}

export mutation start(user: User, edit db: State, id: Text, terms: Terms) {
  earlier = access.own_offer(db, user, id)
  if unless_shelved(earlier) is not none {
    fail calls.invalid("You're already offering these seeds. Change that offer instead.")
  }

  granted = earlier?.granted else 0
  if terms.offered < granted {
    fail calls.invalid(
      "An earlier offer granted {granted}, so offer at least that many.",
      field: "offered",
    )
  }

  db.offers.put(id, Offer { terms, granted })
}

export mutation update(user: User, edit db: State, id: Text, change: Edit<Terms>) -> Terms {
  saved = unless_shelved(access.own_offer(db, user, id))
    else fail calls.not_found("You haven't offered these seeds.")
  terms = change.over(saved.terms)
  if terms.offered < saved.granted {
    fail calls.invalid(
      "You've already granted {saved.granted}, so offer at least that many.",
      field: "offered",
    )
  }

  db.offers.put(id, Offer { ..saved, terms })
  terms
}

pub fn shelve(edit db: State, id: Str) {
  _ = db.offers.update(id, offer => { offer.is_shelved = true })
}

// The requests that a member has received and sent.
import server/backend { User }
import ./access
import ./account
import ./seeds { Request, Status }
import ./state { State }
import ./summary { Summary }

// `grower` is the member who was asked, who may since have lost the pumpkin. `address` is where to
// mail the seeds, for as long as the user may know it.
pub data Letter {
  key id: Text,
  pumpkin: Summary,
  asker: Text,
  grower: Text,
  wanted: Int,
  message: Text,
  asked_at: Moment,
  status: Status,
  granted: Int,
  seeds_left: Int,
  has_asker_left: Bool,  // It's only said of a request that's waiting or granted.
  address: Text?,
}

// The oldest come first, so that a grower can answer in turn.
export query received(user: User, db: State) -> List<Letter> {
  claim succeeds and every id: Text {
    result.map(it => it.id).has(id) == (db.requests.row(id)?.grower_id == user.id)
  }

  claim succeeds and every it in result { is_faithful(db, user, it) }

  access.requests_to(db, user).map(((id, request)) => letter(db, user, id, request))
}

export query sent(user: User, db: State) -> List<Letter> {
  claim succeeds and every id: Text {
    result.map(it => it.id).has(id) == (db.requests.row(id)?.asker_id == user.id)
  }

  claim succeeds and every it in result { is_faithful(db, user, it) }

  access.requests_from(db, user).reversed().map(((id, request)) => letter(db, user, id, request))
}

// How many requests the user has yet to answer or to mail.
export query to_do_count(user: User, db: State) -> Int {
  access.requests_to(db, user).count(((_, request)) => request.status is :waiting | :granted)
}

// An offer's own count won't do, since it includes what any earlier grower granted.
export query seeds_given(user: User, db: State) -> Int {
  access.requests_to(db, user).sum(((_, request)) => request.granted)
}

fn letter(db: State, user: User, id: Str, request: Request) -> Letter {
  offer = db.offers.get(request.pumpkin_id) else panic("a request has an offer")
  Letter {
    id,
    pumpkin: summary.find(db, request.pumpkin_id) else panic("an offer has a pumpkin"),
    asker: account.name_of(db, request.asker_id),
    grower: account.name_of(db, request.grower_id),
    wanted: request.wanted,
    message: request.message,
    asked_at: request.asked_at,
    status: request.status,
    granted: request.granted,
    seeds_left: offer.left(),
    has_asker_left: request.status is :waiting | :granted and db.disabled.has(request.asker_id),
    address: access.address_to_mail_to(db, user, id),
  }
}

// Whether all that's private in a letter comes from the request that it's about.
spec fn is_faithful(db: State, user: User, shown: Letter) -> Bool {
  db.requests.row(shown.id) is some(request)
    and shown.pumpkin.id == request.pumpkin_id
    and shown.asker == (db.names.row(request.asker_id) else "")
    and shown.grower == (db.names.row(request.grower_id) else "")
    and shown.wanted == request.wanted
    and shown.message == request.message
    and shown.asked_at == request.asked_at
    and shown.status == request.status
    and shown.granted == request.granted
    and shown.address == access.address_to_mail_to(db, user, shown.id)
}

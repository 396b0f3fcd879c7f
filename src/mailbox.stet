// The requests that a member has received and sent.
import server/backend { User }
import ./access
import ./account
import ./seeds { Request, Status }
import ./state { State }
import ./summary { Summary }

// `address` is where to mail the seeds, for as long as the user may know it.
pub data Letter {
  key id: Text,
  pumpkin: Summary,
  asker: Text,
  wanted: Int,
  message: Text,
  asked_at: Moment,
  status: Status,
  granted: Int,
  seeds_left: Int,
  address: Text?,
}

// The oldest come first, so that a grower can answer in turn.
export query received(user: User, db: State) -> List<Letter> {
  access.requests_to(db, user).map(((id, request)) => letter(db, user, id, request))
}

export query sent(user: User, db: State) -> List<Letter> {
  access.requests_from(db, user).reversed().map(((id, request)) => letter(db, user, id, request))
}

// How many requests the user has yet to answer or to mail.
export query to_do_count(user: User, db: State) -> Int {
  access.requests_to(db, user).count(((_, request)) => request.status is :waiting | :granted)
}

fn letter(db: State, user: User, id: Str, request: Request) -> Letter {
  offer = db.offers.get(request.pumpkin_id) else panic("a request has an offer")
  Letter {
    id,
    pumpkin: summary.find(db, request.pumpkin_id) else panic("an offer has a pumpkin"),
    asker: account.name_of(db, request.asker_id),
    wanted: request.wanted,
    message: request.message,
    asked_at: request.asked_at,
    status: request.status,
    granted: request.granted,
    seeds_left: offer.left(),
    address: access.address_to_mail_to(db, user, id),
  }
}

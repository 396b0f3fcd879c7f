// When a grower is emailed about a request. request_mail.stet writes and sends the email.
part of requests

// Each request is emailed, unless the one before it was made in the last 24 hours and withdrawn.
// Otherwise a member could flood a grower's mail by asking and withdrawing.
fn is_email_due(db: State, user: User, grower_id: Text, pumpkin_id: Text, now: Moment) -> Bool {
  proved require db.pumpkins.row(pumpkin_id)?.keeper == Keeper.grower(grower_id)

  (_, previous) = latest_in_24_hours(db, user, grower_id, pumpkin_id, now) else return true
  previous.status is not :withdrawn
}

// The user's latest request to this grower for these seeds, if they made one in the last 24 hours.
fn latest_in_24_hours(
  db: State,
  user: User,
  grower_id: Text,
  pumpkin_id: Text,
  now: Moment,
) -> (Text, Request)? {
  proved require db.pumpkins.row(pumpkin_id)?.keeper == Keeper.grower(grower_id)
  claim if result is some((id, it)) { recent_status(db, user, pumpkin_id, now, id) == it.status }
  claim every id: Text {
    recent_status(db, user, pumpkin_id, now, id) is none
      or (result is some((last, _)) and id <= last)
  }

  access.requests_from(db, user).last_where(((_, it)) => {
    it.grower_id == grower_id and it.pumpkin_id == pumpkin_id and it.asked_at > now - 24h
  })
}

// ## What the claims on `ask` mean

// A request's status, if it's recent. That means that the user made it in the last 24 hours, for
// these seeds and to their present grower. Later requests have greater ids.
spec fn recent_status(db: State, user: User, pumpkin_id: Text, now: Moment, id: Text) -> Status? {
  request = try db.requests.row(id)
  is_alike = request.asker_id == user.id
    and request.pumpkin_id == pumpkin_id
    and db.pumpkins.row(pumpkin_id)?.keeper == Keeper.grower(request.grower_id)
  if is_alike and request.asked_at > now - 24h { request.status } else { none }
}

// Whether the last of the recent requests was withdrawn.
spec fn follows_a_withdrawal(db: State, user: User, pumpkin_id: Text, now: Moment) -> Bool {
  any id: Text {
    recent_status(db, user, pumpkin_id, now, id) == Status.withdrawn and every later: Text {
      if id < later { recent_status(db, user, pumpkin_id, now, later) is none }
    }
  }
}

// Whether each recent request has been answered, or has a later one that has.
spec fn is_first_or_after_answer(db: State, user: User, pumpkin_id: Text, now: Moment) -> Bool {
  every id: Text {
    if recent_status(db, user, pumpkin_id, now, id) is not none {
      any later: Text {
        id <= later
          and recent_status(db, user, pumpkin_id, now, later)
            is some(:granted | :mailed | :closed | :declined)
      }
    }
  }
}

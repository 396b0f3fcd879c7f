// When a grower is emailed about a request. request_mail.stet writes and sends the email.
part of requests

// The user's latest request to this grower for these seeds, if they made one in the last 24 hours.
fn latest_today(
  db: State,
  user: User,
  grower_id: Text,
  pumpkin_id: Text,
  now: Moment,
) -> (Text, Request)? {
  proved require db.pumpkins.row(pumpkin_id)?.keeper == Keeper.grower(grower_id)
  claim if result is some((id, it)) { asked_today(db, user, pumpkin_id, now, id) == it.status }
  claim every id: Text {
    asked_today(db, user, pumpkin_id, now, id) is none or (result is some((last, _)) and id <= last)
  }

  access.requests_from(db, user).last_where(((_, it)) => {
    it.grower_id == grower_id and it.pumpkin_id == pumpkin_id and it.asked_at > now - 24h
  })
}

// A request's status, if the user made it in the last 24 hours, for these seeds and to their
// present grower. Later requests have greater ids.
spec fn asked_today(db: State, user: User, pumpkin_id: Text, now: Moment, id: Text) -> Status? {
  request = try db.requests.row(id)
  is_alike = request.asker_id == user.id
    and request.pumpkin_id == pumpkin_id
    and db.pumpkins.row(pumpkin_id)?.keeper == Keeper.grower(request.grower_id)
  if is_alike and request.asked_at > now - 24h { request.status } else { none }
}

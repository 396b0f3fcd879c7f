// Requests for seeds. Each job has a file in requests/. Those are parts of this module, so that
// every call's address begins with /_calls/requests.
part requests/answering, requests/asking, requests/emailing_growers, requests/grant_all

import calls
import server/backend { Tx, User }
import ./access
import ./addresses
import ./details { Note }
import ./request_mail
import ./seeds { Address, Offer, Request, SeedCount, Status, most_withdrawn, unless_shelved }
import ./state { Keeper, State }

fn check_status(request: Request, needed: Status) {
  if request.status != needed { fail calls.invalid(explain(request.status)) }
}

table explain(status: Status) -> Str {
  :waiting   => "That request hasn't been granted yet."
  :granted   => "That request has already been granted."
  :mailed    => "Those seeds have already been mailed."
  :declined  => "That request has been declined."
  :withdrawn => "That request has been withdrawn."
  :closed    => "That request has been closed."
}

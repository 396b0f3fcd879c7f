// Proves that what a member is sent doesn't depend on other people's requests, addresses or plans.
// Nothing calls this code.
import calls { CallError }
import error
import extra/data_table { ServerPage }
import server/backend { User }
import ./access
import ./account
import ./addresses
import ./crosses { Order, Ranking }
import ./details { Details }
import ./mailbox { Letter }
import ./offers { Packet }
import ./plans { Listing }
import ./pumpkins { OwnPumpkin }
import ./registry { Profile }
import ./requests
import ./seeds { Request }
import ./state { State }
import ./summary { Summary }

// Every query that takes the State, with its arguments. Add a case for each new one.
pub type Query =
  | my_name
  | my_address
  | ranking(mate_id: Text, order: Order, page: Int, chosen: Text?)
  | received
  | sent
  | to_do_count
  | seeds_given
  | packet(id: Text)
  | my_plan
  | offers_against_plan
  | my_pumpkins
  | to_edit(id: Text)
  | profile(id: Text)
  | list(data_table.Query)
  | suggest(typed: Text)

type Reply =
  | text(Text)
  | ranking(Ranking)
  | letters(List<Letter>)
  | count(Int)
  | packet(Packet)
  | summaries(List<Summary>)
  | listings(List<Listing>)
  | own_pumpkins(List<OwnPumpkin>)
  | details(Details)
  | profile(Profile)
  | page(ServerPage<Summary>)
  | refusal(CallError)
  | error(error.Error)

fn answer(user: User, db: State, query: Query) -> Reply {
  match query {
    :my_name => :text(account.my_name(user, db))
    :my_address => :text(addresses.mine(user, db))
    :ranking(mate_id, order, page, chosen) =>
      :ranking(crosses.ranking(user, db, mate_id, order, page, chosen))
    :received => :letters(mailbox.received(user, db))
    :sent => :letters(mailbox.sent(user, db))
    :to_do_count => :count(mailbox.to_do_count(user, db))
    :seeds_given => :count(mailbox.seeds_given(user, db))
    :packet(id) => :packet(offers.packet(user, db, id))
    :my_plan => :summaries(plans.mine(user, db))
    :offers_against_plan => :listings(plans.offers_against(user, db))
    :my_pumpkins => :own_pumpkins(pumpkins.mine(user, db))
    :to_edit(id) => :details(pumpkins.to_edit(user, db, id))
    :profile(id) => :profile(registry.profile(user, db, id))
    :list(wanted) => :page(registry.list(user, db, wanted))
    :suggest(typed) => :summaries(registry.suggest(user, db, typed))
  }
}

// A refusal can give a secret away too.
fn reply_to(user: User, db: State, query: Query) -> Reply fails nothing {
  answer(user, db, query) catch failure {
    match failure {
      CallError(refusal) => :refusal(refusal)
      error.Error(cause) => :error(cause)
    }
  }
}

spec fn is_party_to(user: User, request: Request?) -> Bool {
  request?.asker_id == user.id or request?.grower_id == user.id
}

// Whether two States differ only in what's kept from the user. This calls nothing in access.stet,
// or a mistake there would change the rule along with the code.
spec fn differ_only_in_secrets(user: User, first: State, second: State) -> Bool {
  same_public_rows = identical(second, State {
    ..first,
    requests: second.requests,
    addresses: second.addresses,
    plans: second.plans,
  })

  same_own_rows = identical(first.plans.row(user.id), second.plans.row(user.id))
    and identical(first.addresses.row(user.id), second.addresses.row(user.id))

  same_own_requests = every id: Text {
    if is_party_to(user, first.requests.row(id)) or is_party_to(user, second.requests.row(id)) {
      identical(first.requests.row(id), second.requests.row(id))
    }
  }

  same_addresses_to_mail_to = every id: Text {
    if first.requests.row(id) is some(it)
        and it.grower_id == user.id
        and it.status is :granted
        and first.disabled.row(it.asker_id) is none {
      identical(first.addresses.row(it.asker_id), second.addresses.row(it.asker_id))
    }
  }

  same_public_rows and same_own_rows and same_own_requests and same_addresses_to_mail_to
}

pub proof fn secrets_change_no_reply(user: User, first: State, second: State, query: Query) {
  require differ_only_in_secrets(user, first, second)
  claim if reply_to(user, first, query) returns one
      and reply_to(user, second, query) returns other {
    identical(one, other)
  } by {
    cases query
  }

  same_rankings(user, first, second, query)
  same_reasons_not_to_ask(user, first, second)
  access_gives_same_rows(user, first, second)
}

proof fn access_gives_same_rows(user: User, first: State, second: State) {
  require differ_only_in_secrets(user, first, second)
  claim identical(access.requests_to(first, user), access.requests_to(second, user))
  claim identical(access.requests_from(first, user), access.requests_from(second, user))
  claim identical(access.own_plan(first, user), access.own_plan(second, user))
  claim every id: Text {
    access.is_waiting_for(first, user, id) == access.is_waiting_for(second, user, id)
  }

  claim every id: Text {
    access.withdrawn_count(first, user, id) == access.withdrawn_count(second, user, id)
  }

  claim every id: Text {
    access.address_to_mail_to(first, user, id) == access.address_to_mail_to(second, user, id)
  }

  same_members_sorted(
    access.requests_to(first, user),
    access.requests_to(second, user),
    (a, b) => a.0 < b.0,
  )
  same_members_sorted(
    access.requests_from(first, user),
    access.requests_from(second, user),
    (a, b) => a.0 < b.0,
  )
}

proof fn same_reasons_not_to_ask(user: User, first: State, second: State) {
  require differ_only_in_secrets(user, first, second)
  claim every id: Text {
    if requests.reason_not_to_ask(first, user, id) returns one
        and requests.reason_not_to_ask(second, user, id) returns other {
      identical(one, other)
    }
  }

  access_gives_same_rows(user, first, second)
}

// The ranking reads the most, so it's proved apart from the other queries.
proof fn same_rankings(user: User, first: State, second: State, query: Query) {
  require differ_only_in_secrets(user, first, second)
  claim if query is :ranking(_, _, _, _)
      and reply_to(user, first, query) returns one
      and reply_to(user, second, query) returns other {
    identical(one, other)
  }

  same_reasons_not_to_ask(user, first, second)
}

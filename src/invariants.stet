// How the saved rows agree with one another. `State.invariants` asks each of these.
import ./lineage
import ./state { Pumpkins, State }

// A new loop would have to pass through a row that has changed.
pub fn has_no_loop(before: Pumpkins, after: Pumpkins) -> Bool {
  after.all_changes(before, (id, _, now) => now is none or not lineage.is_own_ancestor(after, id))
}

pub fn parents_exist(before: Pumpkins, after: Pumpkins) -> Bool {
  after.all_changes(before, (id, _, now) => {
    pumpkin = now else return after.count_by(it => it.parent, id) == 0
    exists_if_known(after, pumpkin.details.mother)
      and exists_if_known(after, pumpkin.details.pollinator)
  })
}

fn exists_if_known(pumpkins: Pumpkins, parent: Text?) -> Bool {
  id = parent else return true
  pumpkins.has(id)
}

pub fn offers_have_pumpkins(before: State, after: State) -> Bool {
  State { pumpkins, offers, .. } = after
  offers.all_changes(before.offers, (id, _, now) => now is none or pumpkins.has(id))
    and pumpkins.all_changes(before.pumpkins, (id, _, now) => now is not none or not offers.has(id))
}

pub fn grants_add_up(before: State, after: State) -> Bool {
  after.requests.totals_match(
    before.requests,
    key: request => request.pumpkin_id,
    amount: request => request.granted,
    totals: after.offers,
    totals_before: before.offers,
    total: offer => offer.granted,
  )
}

pub fn grants_are_within_offers(before: State, after: State) -> Bool {
  after.offers.all_new_values(
    before.offers,
    offer => (offer.granted, offer.terms.offered),
    ((granted, offered)) => granted <= offered,
  )
}

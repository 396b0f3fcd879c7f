// The pumpkins whose seeds a grower plans to grow, and how each offer is related to those.
import calls
import fields
import server/backend { User }
import server/private_rows { Private }
import ./access
import ./kinship
import ./offers
import ./state { Plan, State, most_planned }
import ./summary { Summary }

// A pumpkin that has been deleted is left out.
export query mine(user: User, db: State) -> List<Summary> {
  access.own_plan(db, user).filter_map(id => summary.find(db, id))
}

export mutation add(user: User, edit db: State, id: Text) {
  _ = access.pumpkin(db, user, id)
  var ids = mine(user, db).map(pumpkin => pumpkin.id)
  if not ids.has(id) { ids.push(id) }
  save(edit db, user, ids)
}

export mutation remove(user: User, edit db: State, id: Text) {
  save(edit db, user, access.own_plan(db, user).filter(planned => planned != id))
}

fn save(edit db: State, user: User, ids: List<Text>) {
  plan = Plan.of(ids)
    else fail calls.invalid("A plan holds up to {most_planned} pumpkins. Remove one first.")
  db.plans.put(user.id, Private(user.id, plan))
}

// A planned pumpkin that shares at least one ancestor with an offer.
pub data Relative { key id: Text, name: Text, shared_count: Int }
pub Relative is fields.Fields

// `relatives` begins with the one that shares the most.
pub data Listing { pumpkin: Summary, seeds_left: Int, relatives: List<Relative>, most_shared: Int }
pub Listing is fields.Fields

export query offers_against(user: User, db: State) -> List<Listing> {
  planned = mine(user, db).map(pumpkin => (pumpkin, kinship.tree_of(db.pumpkins, pumpkin.id)))
  offers.available(db).map(((pumpkin, stock)) => {
    relatives = relatives_among(planned, kinship.tree_of(db.pumpkins, pumpkin.id))
    most_shared = relatives.first()?.shared_count else 0
    Listing { pumpkin, seeds_left: stock.left, relatives, most_shared }
  })
}

fn relatives_among(planned: [(Summary, List<Text?>)], offered_tree: [Text?]) -> List<Relative> {
  planned
    .map(((pumpkin, tree)) => Relative {
      id: pumpkin.id,
      name: pumpkin.name,
      shared_count: kinship.shared(tree, offered_tree).size,
    })
    .filter(relative => relative.shared_count > 0)
    .sorted_by(relative => -relative.shared_count)
}

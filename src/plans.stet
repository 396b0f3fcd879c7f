// The pumpkins whose seeds a grower plans to grow, and how each offer is related to those.
import calls
import fields
import server/backend { User }
import server/private_rows { Private }
import ../share/figures { Figure }
import ./access
import ./inbreeding { Pedigree }
import ./kinship
import ./offers
import ./state { Plan, State, most_planned }
import ./summary { Summary }

// A pumpkin that has been deleted is left out.
export query mine(user: User, db: State) -> List<Summary> {
  claim succeeds and every id: Text {
    result.map(it => it.id).has(id)
      == (access.own_plan(db, user).has(id) and db.pumpkins.row(id) is not none)
  }

  summary.find_all(db, access.own_plan(db, user))
}

export mutation add(user: User, edit db: State, id: Text) {
  _ = access.pumpkin(db, user, id)
  var ids = mine(user, db).map(pumpkin => pumpkin.id)
  if not ids.has(id) { ids.push(id) }
  save(edit db, user, ids)
}

export mutation remove(user: User, edit db: State, id: Text) {
  save(edit db, user, access.own_plan(db, user).filter(planned => planned != id))
}

fn save(edit db: State, user: User, ids: List<Text>) {
  plan = Plan.of(ids)
    else fail calls.invalid("A plan holds up to {most_planned} pumpkins. Remove one first.")
  db.plans.put(user.id, Private(user.id, plan))
}

// A planned pumpkin that shares at least one ancestor with an offer.
pub data Relative { key id: Text, name: Text, shared_count: Int, inbreeding: Figure }
pub Relative is fields.Fields

// `relatives` begins with the one that shares the most.
pub data Listing {
  pumpkin: Summary,
  seeds_left: Int,
  relatives: List<Relative>,
  most_shared: Int,
  highest_inbreeding: Figure,
}

pub Listing is fields.Fields

export query offers_against(user: User, db: State) -> List<Listing> {
  claim succeeds and offers.are_the_open_offers(db, result.map(it => it.pumpkin.id))
  claim succeeds and every it in result {
    are_the_relatives(db, access.own_plan(db, user), it.pumpkin.id, it.relatives)
  }

  claim succeeds and every it in result {
    it.most_shared == (it.relatives.first()?.shared_count else 0)
  }

  claim succeeds and every it in result { have_true_figures(db, it.pumpkin.id, it.relatives) }
  claim succeeds and every it in result { is_highest(it.highest_inbreeding, it.relatives) }

  listings_for(db, mine(user, db))
}

fn listings_for(db: State, plan: [Summary]) -> List<Listing> {
  spec ids = plan.map(it => it.id)
  claim offers.are_the_open_offers(db, result.map(it => it.pumpkin.id))
  claim every it in result {
    it.most_shared == (it.relatives.first()?.shared_count else 0)
  }

  claim every it in result { are_the_relatives(db, ids, it.pumpkin.id, it.relatives) }
  claim every it in result { have_true_figures(db, it.pumpkin.id, it.relatives) }
  claim every it in result { is_highest(it.highest_inbreeding, it.relatives) }

  planned = plan.map(pumpkin => (pumpkin, inbreeding.pedigree_of(db.pumpkins, pumpkin.id)))
  prove planned.map(((pumpkin, _)) => pumpkin.id) == ids
  offers.available(db).map(((pumpkin, stock)) => {
    relatives = relatives_among(db, planned, pumpkin.id)
    most_shared = relatives.first()?.shared_count else 0
    highest_inbreeding = relatives.map(it => it.inbreeding).max() else 0
    Listing { pumpkin, seeds_left: stock.left, relatives, most_shared, highest_inbreeding }
  })
}

// Whether these are just the planned pumpkins that share an ancestor with the offered one, each
// with the count that the ranking would give it, and the greatest first.
spec fn are_the_relatives(
  db: State,
  plan: [Text],
  offered_id: Text,
  relatives: [Relative],
) -> Bool {
  are_true = every it in relatives {
    plan.has(it.id)
      and it.shared_count > 0
      and it.shared_count == kinship.shared_by(db.pumpkins, it.id, offered_id).size
  }

  are_all = every id in plan {
    if db.pumpkins.row(id) is not none and kinship.shared_by(db.pumpkins, id, offered_id).size > 0 {
      any it in relatives { it.id == id }
    }
  }

  are_true
    and are_all
    and every i in 1..relatives.size { relatives[i - 1].shared_count >= relatives[i].shared_count }
}

spec fn have_true_figures(db: State, offered_id: Text, relatives: [Relative]) -> Bool {
  every it in relatives {
    it.inbreeding == inbreeding.figure_of(db.pumpkins, it.id, offered_id)
  }
}

spec fn is_highest(figure: Figure, relatives: [Relative]) -> Bool {
  (every it in relatives { it.inbreeding <= figure })
    and (figure == 0 or any it in relatives { it.inbreeding == figure })
}

fn relatives_among(db: State, planned: [(Summary, Pedigree)], offered_id: Text) -> List<Relative> {
  proved require every (pumpkin, pedigree) in planned {
    pedigree == inbreeding.pedigree_of(db.pumpkins, pumpkin.id)
  }

  claim are_the_relatives(db, planned.map(((pumpkin, _)) => pumpkin.id), offered_id, result)
  claim have_true_figures(db, offered_id, result)

  offered = inbreeding.pedigree_of(db.pumpkins, offered_id)
  planned
    .filter_map(((pumpkin, pedigree)) => as_relative(pumpkin, pedigree, offered))
    .sorted_by(relative => -relative.shared_count)
}

fn as_relative(pumpkin: Summary, pedigree: Pedigree, offered: Pedigree) -> Relative? {
  shared_count = kinship.shared(pedigree.tree, offered.tree).size
  if shared_count == 0 { return none }
  figure = inbreeding.of_cross(pedigree, offered)
  Relative { id: pumpkin.id, name: pumpkin.name, shared_count, inbreeding: figure }
}

// Ranks the offers against a pumpkin that a grower hopes to cross with, which is called the mate.
import server/backend { User }
import ./access
import ./kinship { Kinship }
import ./offers { Packet }
import ./state { State }
import ./summary { Summary }

pub type Order = closest | farthest

pub data Candidate { pumpkin: Summary, kinship: Kinship, seeds_left: Int }

// One pumpkin beside the mate. `shared` has the ids that are in both trees.
pub data Comparison {
  pumpkin: Summary,
  tree: List<Summary?>,
  kinship: Kinship,
  shared: List<Text>,
  packet: Packet,
}

// One page of candidates, of which the first has the rank `first_rank`.
pub data Ranking {
  mate: Summary,
  mate_tree: List<Summary?>,
  candidates: List<Candidate>,
  first_rank: Int,
  page: Size,
  page_count: Size,
  comparison: Comparison?,
}

const page_size = 10

// The mate is compared with `chosen`, even if its seeds have just run out, or else with the page's
// first candidate. If `chosen` is a candidate, its page is the one that's sent.
export query ranking(
  user: User,
  db: State,
  mate_id: Text,
  order: Order,
  page: Int,
  chosen: Text?,
) -> Ranking {
  mate = access.pumpkin(db, user, mate_id)
  mate_tree = kinship.tree_of(db.pumpkins, mate_id)
  ranked = rank(candidates_for(db, mate_tree), order)

  page_count = max(1, ranked.size.ceil_div(page_size))
  chosen_place = ranked.find_where(it => chosen == it.pumpkin.id)
  shown_page = chosen_place.map(place => place / page_size + 1) else page.clamp(1, page_count)
  start = (shown_page - 1) * page_size
  candidates = ranked[start..min(start + page_size, ranked.size)]
  compared = summary.find(db, chosen) else candidates.first()?.pumpkin
  Ranking {
    mate: summary.summarize(db, mate_id, mate),
    mate_tree: mate_tree.map(id => summary.find(db, id)),
    candidates,
    first_rank: start + 1,
    page: shown_page,
    page_count,
    comparison: compared.map(pumpkin => compare(db, user, mate_tree, pumpkin)),
  }
}

fn candidates_for(db: State, mate_tree: [Text?]) -> List<Candidate> {
  offers.available(db).map(((pumpkin, stock)) => Candidate {
    pumpkin,
    kinship: kinship.between(mate_tree, kinship.tree_of(db.pumpkins, pumpkin.id)),
    seeds_left: stock.left,
  })
}

fn rank(candidates: [Candidate], order: Order) -> List<Candidate> {
  claim is_permutation(result, candidates)
  claim every i in 1..result.size {
    match order {
      :closest => result[i - 1].kinship.shared_count >= result[i].kinship.shared_count
      :farthest => result[i - 1].kinship.shared_count <= result[i].kinship.shared_count
    }
  }

  match order {
    :closest => candidates.sorted_by(
      it => (-it.kinship.shared_count, it.kinship.steps, -it.pumpkin.weight.units)
    )
    :farthest => candidates.sorted_by(
      it => (it.kinship.shared_count, -it.kinship.steps, -it.pumpkin.weight.units)
    )
  }
}

fn compare(db: State, user: User, mate_tree: [Text?], pumpkin: Summary) -> Comparison {
  tree = kinship.tree_of(db.pumpkins, pumpkin.id)
  Comparison {
    pumpkin,
    tree: tree.map(id => summary.find(db, id)),
    kinship: kinship.between(mate_tree, tree),
    shared: kinship.shared(mate_tree, tree),
    packet: offers.packet_of(db, user, pumpkin.id),
  }
}

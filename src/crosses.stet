// Ranks the offers against a pumpkin that a grower hopes to cross with, which is called the mate.
import server/backend { User }
import ../share/figures { Figure }
import ./access
import ./inbreeding { Pedigree }
import ./kinship { Kinship }
import ./offers { Packet }
import ./state { State }
import ./summary { Summary }

pub type Order = closest | farthest | most_inbred | least_inbred

pub data Candidate {
  pumpkin: Summary,
  kinship: Kinship,
  inbreeding: Figure,
  places_known: Size,
  seeds_left: Int,
}

// One pumpkin beside the mate. `shared` has the ids that are in both trees.
pub data Comparison {
  pumpkin: Summary,
  tree: List<Summary?>,
  kinship: Kinship,
  inbreeding: Figure,
  shared: List<Text>,
  packet: Packet,
}

// One page of candidates, of which the first has the rank `first_rank`.
pub data Ranking {
  mate: Summary,
  mate_tree: List<Summary?>,
  order: Order,
  candidates: List<Candidate>,
  first_rank: Int,
  page: Size,
  page_count: Size,
  comparison: Comparison?,
}

const page_size = 10

// The mate is compared with `chosen`, even if its seeds have just run out, or else with the page's
// first candidate. If `chosen` is a candidate, its page is the one that's sent.
export query ranking(
  user: User,
  db: State,
  mate_id: Text,
  order: Order,
  page: Int,
  chosen: Text?,
) -> Ranking {
  claim succeeds == (db.pumpkins.row(mate_id) is not none)

  // The pages cut the whole ranking into tens, and any of them can be asked for.
  claim if succeeds { is_page_of(result, ranked_offers(db, mate_id, order)) }
  claim if succeeds and chosen is none and 1 <= page <= result.page_count { result.page == page }

  claim if succeeds {
    result.mate.id == mate_id and shows_tree(db, result.mate_tree, mate_id)
  }

  claim if succeeds and result.comparison is some(it) { is_true_comparison(db, mate_id, it) }
  spec is_chosen = chosen is some(id) and db.pumpkins.row(id) is not none
  claim if succeeds {
    result.comparison?.pumpkin.id
      == if is_chosen { chosen } else { result.candidates.first()?.pumpkin.id }
  }

  mate = access.pumpkin(db, user, mate_id)
  mate_pedigree = inbreeding.pedigree_of(db.pumpkins, mate_id)
  ranked = ranked_offers(db, mate_id, order)

  page_count = max(1, ranked.size.ceil_div(page_size))
  chosen_place = ranked.find_where(it => chosen == it.pumpkin.id)
  shown_page = chosen_place.map(place => place / page_size + 1) else page.clamp(1, page_count)
  start = (shown_page - 1) * page_size
  candidates = ranked[start..min(start + page_size, ranked.size)]
  compared = summary.find(db, chosen) else candidates.first()?.pumpkin
  Ranking {
    mate: summary.summarize(db, mate_id, mate),
    mate_tree: summary.of_tree(db, mate_pedigree.tree),
    order,
    candidates,
    first_rank: start + 1,
    page: shown_page,
    page_count,
    comparison: compared.map(pumpkin => compare(db, user, mate_pedigree, pumpkin)),
  }
}

spec fn is_page_of(reply: Ranking, ranked: [Candidate]) -> Bool {
  start = (reply.page - 1) * 10
  1 <= reply.page <= reply.page_count
    and start <= ranked.size <= reply.page_count * 10
    and reply.first_rank == start + 1
    and reply.candidates == ranked[start..min(start + 10, ranked.size)]
}

spec fn shows_tree(db: State, shown: [Summary?], id: Text) -> Bool {
  tree = kinship.tree_of(db.pumpkins, id)
  shown.size == tree.size and every place, ancestor in tree {
    shown[place]?.id
      == if ancestor is some(known) and db.pumpkins.row(known) is not none {
        ancestor
      } else {
        none
      }
  }
}

spec fn is_true_comparison(db: State, mate_id: Text, comparison: Comparison) -> Bool {
  comparison.shared == kinship.shared_by(db.pumpkins, mate_id, comparison.pumpkin.id)
    and comparison.kinship.shared_count == comparison.shared.size
    and comparison.inbreeding == inbreeding.figure_of(db.pumpkins, mate_id, comparison.pumpkin.id)
    and shows_tree(db, comparison.tree, comparison.pumpkin.id)
}

fn ranked_offers(db: State, mate_id: Text, order: Order) -> List<Candidate> {
  claim offers.are_the_open_offers(db, result.map(it => it.pumpkin.id))
  claim every it in result {
    it.kinship.shared_count == kinship.shared_by(db.pumpkins, mate_id, it.pumpkin.id).size
  }

  claim every it in result {
    it.inbreeding == inbreeding.figure_of(db.pumpkins, mate_id, it.pumpkin.id)
      and it.places_known
        == kinship.tree_of(db.pumpkins, it.pumpkin.id)[1..].count(place => place is not none)
  }

  claim is_in_order(result, order)

  candidates = candidates_for(db, inbreeding.pedigree_of(db.pumpkins, mate_id))
  ranked = rank(candidates, order)
  prove candidates.map(it => it.pumpkin.id)
    == offers.available(db).map(((pumpkin, _)) => pumpkin.id)
  proof permutation_map(ranked, candidates, it => it.pumpkin.id)
  ranked
}

spec fn is_in_order(ranked: [Candidate], order: Order) -> Bool {
  every i in 1..ranked.size {
    match order {
      :closest => ranked[i - 1].kinship.shared_count >= ranked[i].kinship.shared_count
      :farthest => ranked[i - 1].kinship.shared_count <= ranked[i].kinship.shared_count
      :most_inbred =>
        ranked[i - 1].inbreeding >= ranked[i].inbreeding and settles_tie(ranked[i - 1], ranked[i])
      :least_inbred =>
        ranked[i - 1].inbreeding <= ranked[i].inbreeding and settles_tie(ranked[i - 1], ranked[i])
    }
  }
}

spec fn settles_tie(above: Candidate, below: Candidate) -> Bool {
  above.inbreeding != below.inbreeding
    or above.places_known > below.places_known
    or (above.places_known == below.places_known and above.pumpkin.weight >= below.pumpkin.weight)
}

fn candidates_for(db: State, mate: Pedigree) -> List<Candidate> {
  offers.available(db).map(((pumpkin, stock)) => candidate(db, mate, pumpkin, stock.left))
}

fn candidate(db: State, mate: Pedigree, pumpkin: Summary, seeds_left: Int) -> Candidate {
  offered = inbreeding.pedigree_of(db.pumpkins, pumpkin.id)
  Candidate {
    pumpkin,
    kinship: kinship.between(mate.tree, offered.tree),
    inbreeding: inbreeding.of_cross(mate, offered),
    places_known: kinship.places_known(offered.tree),
    seeds_left,
  }
}

fn rank(candidates: [Candidate], order: Order) -> List<Candidate> {
  claim is_permutation(result, candidates)
  claim is_in_order(result, order)

  match order {
    :closest => candidates.sorted_by(
      it => (-it.kinship.shared_count, it.kinship.steps, -it.pumpkin.weight.units)
    )
    :farthest => candidates.sorted_by(
      it => (it.kinship.shared_count, -it.kinship.steps, -it.pumpkin.weight.units)
    )
    :most_inbred =>
      candidates.sorted_by(it => (-it.inbreeding, -it.places_known, -it.pumpkin.weight.units))
    :least_inbred =>
      candidates.sorted_by(it => (it.inbreeding, -it.places_known, -it.pumpkin.weight.units))
  }
}

fn compare(db: State, user: User, mate: Pedigree, pumpkin: Summary) -> Comparison {
  offered = inbreeding.pedigree_of(db.pumpkins, pumpkin.id)
  Comparison {
    pumpkin,
    tree: summary.of_tree(db, offered.tree),
    kinship: kinship.between(mate.tree, offered.tree),
    inbreeding: inbreeding.of_cross(mate, offered),
    shared: kinship.shared(mate.tree, offered.tree),
    packet: offers.packet_of(db, user, pumpkin.id),
  }
}

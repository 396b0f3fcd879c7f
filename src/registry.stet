// Looking up anyone's pumpkins.
import text_search
import extra/data_table { Query, ServerPage }
import server/backend { User }
import ../share/figures { Figure }
import ./access
import ./inbreeding
import ./kinship
import ./names
import ./state { Pumpkin, Pumpkins, State }
import ./summary { Summary }

// `tree` is in the order of `kinship.tree_of`. `inbreeding` is none if either parent is unknown.
pub data Profile {
  pumpkin: Summary,
  notes: Text,
  tree: List<Summary?>,
  inbreeding: Figure?,
  offspring: List<Summary>,
  may_edit: Bool,
  may_change_parents: Bool,
  may_give_up: Bool,
  may_take_over: Bool,
  may_hand_over: Bool,
}

export query profile(user: User, db: State, id: Text) -> Profile {
  claim if succeeds {
    db.pumpkins.row(id) is some(row)
      and inbreeding.is_own_figure(db.pumpkins, row.details, result.inbreeding)
  }

  saved = access.pumpkin(db, user, id)
  offspring = db.pumpkins.all_with_key(it => it.parent, id).to_list()
  Profile {
    pumpkin: summary.summarize(db, id, saved),
    notes: saved.details.notes,
    tree: summary.of_tree(db, kinship.tree_of(db.pumpkins, id)),
    inbreeding: inbreeding.of_pumpkin(db.pumpkins, saved.details),
    offspring: summary.newest_first(db, offspring),
    may_edit: access.may_edit(user, saved),
    may_change_parents: access.is_grower(user, saved),
    may_give_up: access.is_grower(user, saved),
    may_take_over: access.may_take_over(db, user, saved),
    may_hand_over: access.may_hand_over(user, saved),
  }
}

export query list(user: User, db: State, query: Query) -> ServerPage<Summary> {
  var found = search(db, user, query.search)
  order = query.order("-weight")
  found.sort_by(((_, pumpkin)) => pumpkin.details.weight.units)
  if order.field == "year" { found.sort_by(((_, pumpkin)) => pumpkin.details.year) }
  if order.is_descending { found.reverse() }
  page = query.page_of(found)
  rows = page.rows.map(((id, pumpkin)) => summary.summarize(db, id, pumpkin))
  ServerPage { rows, total: page.total, query: page.query }
}

const suggestion_count = 20

// No name is this long, and the limit keeps a huge search from tying up the server.
const most_typed_bytes = 200

export query suggest(user: User, db: State, typed: Text) -> List<Summary> {
  best_matches(db.pumpkins, typed, search(db, user, typed))
    .map(((id, pumpkin)) => summary.summarize(db, id, pumpkin))
}

// The pumpkin with just the name that was typed, and then the heaviest of the others.
fn best_matches(pumpkins: Pumpkins, typed: Str, found: [(Text, Pumpkin)]) -> List<(Text, Pumpkin)> {
  named = names.pumpkins_called(pumpkins, typed.first_bytes(most_typed_bytes))
  var others = found.filter(((id, _)) => not named.any(row => row.0 == id))
  others.sort_by(((_, pumpkin)) => -pumpkin.details.weight.units)
  var best = named + others
  best.truncate(suggestion_count)
  best
}

fn search(db: State, user: User, typed: Str) -> List<(Text, Pumpkin)> {
  words = typed.first_bytes(most_typed_bytes).words().list()
  access.all_pumpkins(db, user).filter(((_, pumpkin)) => {
    name = pumpkin.details.name()
    words.all(word => text_search.contains(name, word))
  })
}

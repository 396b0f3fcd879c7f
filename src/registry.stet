// Looking up anyone's pumpkins.
import server/backend { User }
import ./access
import ./kinship
import ./state { State }
import ./summary { Summary }

// `tree` is in the order of `kinship.tree_of`.
pub data Profile {
  pumpkin: Summary,
  notes: Text,
  tree: List<Summary?>,
  offspring: List<Summary>,
  may_edit: Bool,
}

export query profile(user: User, db: State, id: Text) -> Profile {
  saved = access.pumpkin(db, user, id)
  offspring = db.pumpkins.all_with_key(it => it.parent, id).to_list()
  Profile {
    pumpkin: summary.summarize(db, id, saved),
    notes: saved.details.notes,
    tree: kinship.tree_of(db.pumpkins, id).map(it => summary.find(db, it)),
    offspring: summary.newest_first(db, offspring),
    may_edit: access.may_edit(user, saved),
  }
}

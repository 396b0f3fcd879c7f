// Who may see and do what. Queries and mutations get their rows from these functions, and don't
// test the user themselves.
import server/backend { User }
import ./state { Pumpkin, State }

pub fn own_pumpkins(db: State, user: User) -> List<(Text, Pumpkin)> {
  db.pumpkins.all_with_key(it => it.grower, user.id).to_list()
}

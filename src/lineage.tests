import server/store
import ./details { Details }
import ./state { Pumpkin }

// Each row has a pumpkin's id, its mother's and its pollinator's.
fn family(rows: [(Text, Text?, Text?)]) -> Pumpkins {
  var pumpkins: Pumpkins = store.Table()
  for (id, mother, pollinator) in rows {
    details = Details { weight: 1000, grower_name: id, year: 2026, mother, pollinator }
    pumpkins.insert(id, Pumpkin { keeper: :grower("ann"), details })
  }

  pumpkins
}

test "meeting an ancestor on both sides isn't a loop" {
  pumpkins = family([("a", none, none), ("selfed", "a", "a"), ("backcross", "selfed", "a")])
  expect not is_own_ancestor(pumpkins, each("a", "selfed", "backcross", "unrecorded"))
}

test "only the pumpkins in a loop are their own ancestors" {
  pumpkins =
    family([("above", none, none), ("a", "b", "above"), ("b", none, "a"), ("below", "a", "b")])
  expect pumpkins.all().keys().filter(id => is_own_ancestor(pumpkins, id)) == ["a", "b"]
}

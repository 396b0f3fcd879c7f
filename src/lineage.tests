import ./fixtures { pumpkin_table }

test "meeting an ancestor on both sides isn't a loop" {
  pumpkins = pumpkin_table([("a", none, none), ("selfed", "a", "a"), ("backcross", "selfed", "a")])
  expect not is_own_ancestor(pumpkins, each("a", "selfed", "backcross", "unrecorded"))
}

test "only the pumpkins in a loop are their own ancestors" {
  pumpkins = pumpkin_table([
    ("above", none, none), ("a", "b", "above"), ("b", none, "a"), ("below", "a", "b"),
  ])
  expect pumpkins.all().keys().filter(id => is_own_ancestor(pumpkins, id)) == ["a", "b"]
}

import ./fixtures { pumpkin_table }

fn one_of_each_relation() -> Pumpkins {
  pumpkin_table([
    ("a", none, none),
    ("b", none, none),
    ("c", none, none),
    ("ab", "a", "b"),
    ("ba", "b", "a"),
    ("ac", "a", "c"),
    ("a open", "a", none),
    ("a open too", "a", none),
    ("ac open", "ac", none),
    ("selfed", "ab", "ab"),
    ("twice", "selfed", "selfed"),
    ("thrice", "twice", "twice"),
  ])
}

test "each relation is named, with its shared ancestors counted once and the steps between" {
  cases: List<(Text, Text, Relation, Int, Int)> = [
    ("a", "b", :unrelated, 0, 0),
    ("twice", "twice", :same, 5, 0),
    ("ab", "a", :parent, 1, 1),
    ("selfed", "b", :grandparent, 1, 2),
    ("twice", "a", :great_grandparent, 1, 3),
    ("thrice", "a", :unrelated, 0, 0),  // That's the fourth generation.
    ("ab", "selfed", :offspring, 3, 1),
    ("b", "twice", :descendant, 1, 3),
    ("ab", "ba", :sibling, 2, 2),
    ("ab", "ac", :half_sibling, 1, 2),
    ("a open", "a open too", :half_sibling, 1, 2),  // Two unknown parents aren't the same one.
    ("selfed", "ba", :aunt, 2, 3),
    ("ba", "selfed", :niece, 2, 3),
    ("selfed", "ac open", :cousin, 1, 4),
    ("twice", "ac open", :distant, 1, 5),
  ]

  pumpkins = one_of_each_relation()
  for (mate, offered, expected, shared_count, steps) in cases {
    found = between(tree_of(pumpkins, mate), tree_of(pumpkins, offered))
    expect found == Kinship { shared_count, steps, relation: expected }
  }
}

fn is_within(pumpkins: Pumpkins, from: Text?, ancestor: Str, generations: Int) -> Bool {
  id = from else return false
  if id == ancestor { return true }
  details = pumpkins.get(id)?.details else never
  generations > 0
    and (is_within(pumpkins, details.mother, ancestor, generations - 1)
      or is_within(pumpkins, details.pollinator, ancestor, generations - 1))
}

test "the count agrees with asking about each pumpkin in turn" (
  crosses: List<(u8?, u8?)>,
  choice: u8,
) {
  var rows: List<(Text, Text?, Text?)> = [("0", none, none)]
  for (mother, pollinator) in crosses {
    count = rows.size
    rows.push(
      ("{count}", mother.map(n => "{Int(n) % count}"), pollinator.map(n => "{Int(n) % count}"))
    )
  }

  pumpkins = pumpkin_table(rows)
  (first, second) = ("{crosses.size}", "{Int(choice) % pumpkins.size()}")
  expected = pumpkins.all()
    .keys()
    .count(id => is_within(pumpkins, first, id, 3) and is_within(pumpkins, second, id, 3))
  expect between(tree_of(pumpkins, first), tree_of(pumpkins, second)).shared_count == expected
  expect between(tree_of(pumpkins, second), tree_of(pumpkins, first)).shared_count == expected
}

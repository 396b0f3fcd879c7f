// Family trees, and how closely two of them are related.
import ./state { Pumpkins }

// The ids of a pumpkin and three generations of its ancestors, with none for any that's unknown.
// The pumpkin is in place 0, and the one in place n has its mother in 2n + 1 and its pollinator in
// 2n + 2.
pub fn tree_of(pumpkins: Pumpkins, id: Str) -> List<Text?> {
  claim result.size == 1 + 2 + 4 + 8 and result[0] == id
  claim every place in 0..7 {
    (result[2 * place + 1], result[2 * place + 2]) == parents_of(pumpkins, result[place])
  }

  var tree: List<Text?> = [some(Text(id))]
  for place in 0..7 {
    (mother, pollinator) = parents_of(pumpkins, tree[place])
    tree.push(mother)
    tree.push(pollinator)
  }

  tree
}

// How many of the 14 places behind a tree's own pumpkin are filled.
pub fn places_known(tree: [Text?]) -> Size { tree[1..].count(it => it is not none) }

fn parents_of(pumpkins: Pumpkins, child: Text?) -> (Text?, Text?) {
  claim if child is some(id) and pumpkins.row(id) is some(row) {
    result.0 == row.details.mother and result.1 == row.details.pollinator
  } else {
    result.0 is none and result.1 is none
  }

  id = child else return (none, none)
  details = pumpkins.get(id)?.details else return (none, none)
  (details.mother, details.pollinator)
}

// The pumpkins that are in both trees, nearest to the first tree's own pumpkin first.
pub fn shared(first: [Text?], second: [Text?]) -> List<Text> {
  claim every id: Text {
    result.has(id) == (first.has(some(id)) and second.has(some(id)))
  }

  // A shared ancestor counts once, however often it appears.
  claim every j in 0..result.size {
    every i in 0..j { result[i] != result[j] }
  }

  var ids = List<Text>()
  for ancestor in first {
    if ancestor is some(id) and second.has(ancestor) and not ids.has(id) { ids.push(id) }
  }

  ids
}

// The ancestors that two saved pumpkins share. Each count that's sent is claimed to be of these.
pub spec fn shared_by(pumpkins: Pumpkins, first_id: Text, second_id: Text) -> List<Text> {
  shared(tree_of(pumpkins, first_id), tree_of(pumpkins, second_id))
}

// What an offered pumpkin is to the one that it would be crossed with, which is its mate.
pub type Relation =
  | same
  | parent
  | grandparent
  | great_grandparent
  | offspring
  | descendant
  | sibling
  | half_sibling
  | aunt
  | niece
  | cousin
  | distant
  | unrelated

// `steps` counts the generations up from one pumpkin to the nearest shared ancestor, and down to
// the other. It's 0 if there's none.
pub data Kinship { shared_count: Size, steps: Int, relation: Relation }

pub fn between(mate: [Text?], offered: [Text?]) -> Kinship {
  claim result.shared_count == shared(mate, offered).size

  ids = shared(mate, offered)
  paths = ids.map(id => (generation_of(mate, id), generation_of(offered, id)))

  // Of two paths that are as long, a direct line of descent says more.
  (up, down) = paths.min_by(path => (path.0 + path.1, min(path.0, path.1)))
    else return Kinship { shared_count: 0, steps: 0, relation: :unrelated }

  Kinship {
    shared_count: ids.size,
    steps: up + down,
    relation: relation(up, down, have_same_parents(mate, offered)),
  }
}

fn generation_of(tree: [Text?], id: Text) -> Int {
  match tree.find(some(id)) else panic("a shared ancestor is in both trees") {
    0 => 0
    1..=2 => 1
    3..=6 => 2
    else => 3
  }
}

// A cross and its reverse have the same parents.
fn have_same_parents(first: [Text?], second: [Text?]) -> Bool {
  if first[1] is none or first[2] is none { return false }
  first[1..3] == second[1..3] or (first[1] == second[2] and first[2] == second[1])
}

// `up` is how far back the nearest shared ancestor is in the mate's tree, and `down` in the
// other's.
table relation(up: Int, down: Int, has_same_parents: Bool) -> Relation {
  0 | 0 | _     => :same
  1 | 0 | _     => :parent
  2 | 0 | _     => :grandparent
  3 | 0 | _     => :great_grandparent
  0 | 1 | _     => :offspring
  0 | _ | _     => :descendant
  1 | 1 | true  => :sibling
  1 | 1 | false => :half_sibling
  2 | 1 | _     => :aunt
  1 | 2 | _     => :niece
  2 | 2 | _     => :cousin
  _ | _ | _     => :distant
}

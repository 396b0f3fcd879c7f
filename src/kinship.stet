// Family trees, and how closely two of them are related.
import ./state { Pumpkins }

// The ids of a pumpkin and three generations of its ancestors, with none for any that's unknown.
// The pumpkin is in place 0, and the one in place n has its mother in 2n + 1 and its pollinator in
// 2n + 2.
pub fn tree_of(pumpkins: Pumpkins, id: Str) -> List<Text?> {
  claim result.size == 1 + 2 + 4 + 8 and result[0] == id
  claim every place in 0..7 {
    (result[2 * place + 1], result[2 * place + 2]) == parents_of(pumpkins, result[place])
  }

  var tree: List<Text?> = [some(Text(id))]
  for place in 0..7 {
    (mother, pollinator) = parents_of(pumpkins, tree[place])
    tree.push(mother)
    tree.push(pollinator)
  }

  tree
}

fn parents_of(pumpkins: Pumpkins, child: Text?) -> (Text?, Text?) {
  claim if child is some(id) and pumpkins.row(id) is some(row) {
    result.0 == row.details.mother and result.1 == row.details.pollinator
  } else {
    result.0 is none and result.1 is none
  }

  if child is some(id) and pumpkins.get(id) is some(pumpkin) { return pumpkin.details.parents() }
  (none, none)
}

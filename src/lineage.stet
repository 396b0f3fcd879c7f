// The search that keeps a pumpkin from becoming its own ancestor.
import ./state { Pumpkins }

pub fn is_own_ancestor(pumpkins: Pumpkins, id: Str) -> Bool { ancestors(pumpkins, id).has(id) }

// This goes back through every generation. It looks at each ancestor once, so it ends even if
// there's a loop, and stays quick in a line that has been crossed with itself for years.
fn ancestors(pumpkins: Pumpkins, id: Str) -> Set<Text> {
  claim has_parents(pumpkins, id, result, [])
  claim every ancestor in result { has_parents(pumpkins, ancestor, result, []) }

  var found = Set<Text>(), waiting = List<Text>()
  add_parents(pumpkins, id, edit waiting)
  while not waiting.is_empty() {
    invariant has_parents(pumpkins, id, found, waiting)
    invariant every ancestor in found { has_parents(pumpkins, ancestor, found, waiting) }

    next = waiting.pop() else break
    if found.add(next) { add_parents(pumpkins, next, edit waiting) }
  }

  found
}

fn add_parents(pumpkins: Pumpkins, id: Str, edit ids: List<Text>) {
  pumpkin = pumpkins.get(id) else return
  if pumpkin.details.mother is some(mother) { ids.push(mother) }
  if pumpkin.details.pollinator is some(pollinator) { ids.push(pollinator) }
}

spec fn is_parent(pumpkins: Pumpkins, parent: Str, child: Str) -> Bool {
  pumpkins.row(child) is some(row)
    and (row.details.mother == parent or row.details.pollinator == parent)
}

spec fn has_parents(pumpkins: Pumpkins, child: Str, found: Set<Text>, waiting: [Text]) -> Bool {
  every parent: Text {
    if is_parent(pumpkins, parent, child) { found.has(parent) or waiting.has(parent) }
  }
}

// Each pumpkin in a line is a parent of the one before it.
spec fn is_line(pumpkins: Pumpkins, line: [Text]) -> Bool {
  line.size >= 2 and every i in 1..line.size { is_parent(pumpkins, line[i], line[i - 1]) }
}

// However long a line is, the search reaches its end, and so notices if that's where it began.
pub proof fn finds_every_loop(pumpkins: Pumpkins, line: [Text]) {
  require is_line(pumpkins, line)
  claim ancestors(pumpkins, line[0]).has(line[line.size - 1])
  claim if line[0] == line[line.size - 1] { is_own_ancestor(pumpkins, line[0]) }

  if line.size > 2 { finds_every_loop(pumpkins, line[..line.size - 1]) }
}

// The search that keeps a pumpkin from becoming its own ancestor.
part proofs/lineage

import ./state { Pumpkins }

pub fn is_own_ancestor(pumpkins: Pumpkins, id: Str) -> Bool {
  claim result == is_ancestor(pumpkins, id, id)

  found = ancestors(pumpkins, id)
  prove every line: Line {
    if leads(pumpkins, line, id, id) { found.has(id) }
  } by {
    holds_whole_line(pumpkins, id, found, line.ids)
  }

  found.has(id)
}

// This goes back through every generation. It looks at each ancestor once, so it ends even if
// there's a loop, and stays quick in a line that has been crossed with itself for years.
fn ancestors(pumpkins: Pumpkins, id: Str) -> Set<Text> {
  claim has_parents(pumpkins, id, result, [])
  claim every ancestor in result { has_parents(pumpkins, ancestor, result, []) }

  // It finds nothing else, so good parents are never refused as a loop.
  claim every ancestor in result { is_ancestor(pumpkins, ancestor, id) }
  claim terminates

  var found = Set<Text>(), waiting = List<Text>()
  proof parents_are_ancestors(pumpkins, id, id)
  add_parents(pumpkins, id, edit waiting)
  while not waiting.is_empty() {
    invariant has_parents(pumpkins, id, found, waiting)
    invariant every ancestor in found { has_parents(pumpkins, ancestor, found, waiting) }

    // Only ancestors are ever put in either list.
    invariant every ancestor in found { is_ancestor(pumpkins, ancestor, id) }
    invariant every ancestor in waiting { is_ancestor(pumpkins, ancestor, id) }
    decreases (pumpkins.entries().count(row => not found.has(row.0)), waiting.size)

    next = waiting.pop() else break
    proof parents_are_ancestors(pumpkins, next, id)
    if found.add(next) { add_parents(pumpkins, next, edit waiting) }
  }

  found
}

fn add_parents(pumpkins: Pumpkins, id: Str, edit ids: List<Text>) {
  pumpkin = pumpkins.get(id) else return
  if pumpkin.details.mother is some(mother) { ids.push(mother) }
  if pumpkin.details.pollinator is some(pollinator) { ids.push(pollinator) }
}

pub spec fn is_parent(pumpkins: Pumpkins, parent: Str, child: Str) -> Bool {
  pumpkins.contents().get(child) is some(row)
    and (row.details.mother == parent or row.details.pollinator == parent)
}

spec fn has_parents(pumpkins: Pumpkins, child: Str, found: Set<Text>, waiting: [Text]) -> Bool {
  every parent: Text {
    if is_parent(pumpkins, parent, child) { found.has(parent) or waiting.has(parent) }
  }
}

// Each pumpkin in a line is a parent of the one before it.
spec fn is_line(pumpkins: Pumpkins, line: [Text]) -> Bool {
  line.size >= 2 and every i in 1..line.size { is_parent(pumpkins, line[i], line[i - 1]) }
}

// Unlike a list in code, this has no limit on its length.
spec data Line { ids: List<Text> }

spec fn leads(pumpkins: Pumpkins, line: Line, from: Str, to: Str) -> Bool {
  is_line(pumpkins, line.ids) and line.ids[0] == from and line.ids[line.ids.size - 1] == to
}

pub spec fn is_ancestor(pumpkins: Pumpkins, ancestor: Str, id: Str) -> Bool {
  any line: Line { leads(pumpkins, line, id, ancestor) }
}

pub spec fn is_free_of_loops(pumpkins: Pumpkins) -> Bool {
  every id: Text { not is_ancestor(pumpkins, id, id) }
}

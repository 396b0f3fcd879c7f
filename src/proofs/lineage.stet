// The lemmas behind the claims in lineage.stet.
part of lineage

proof fn parents_are_ancestors(pumpkins: Pumpkins, child: Text, id: Text) {
  require child == id or is_ancestor(pumpkins, child, id)
  claim every parent: Text {
    if is_parent(pumpkins, parent, child) { is_ancestor(pumpkins, parent, id) }
  } by {
    if child == id {
      prove leads(pumpkins, Line { ids: [id, parent] }, id, parent)
    } else {
      prove every line: Line {
        if leads(pumpkins, line, id, child) { is_ancestor(pumpkins, parent, id) }
      } by {
        prove leads(pumpkins, Line { ids: line.ids + [parent] }, id, parent)
      }
    }
  }
}

proof fn holds_whole_line(pumpkins: Pumpkins, id: Text, found: Set<Text>, line: [Text]) {
  require is_line(pumpkins, line), line[0] == id, has_parents(pumpkins, id, found, [])
  require every ancestor in found { has_parents(pumpkins, ancestor, found, []) }
  claim found.has(line[line.size - 1])

  if line.size > 2 { holds_whole_line(pumpkins, id, found, line[..line.size - 1]) }
}

// The lemmas behind the claims in lineage.stet.
part of lineage

proof fn parents_are_ancestors(pumpkins: Pumpkins, child: Text, id: Text) {
  require child == id or is_ancestor(pumpkins, child, id)
  claim every parent: Text {
    if is_parent(pumpkins, parent, child) { is_ancestor(pumpkins, parent, id) }
  } by {
    if child == id {
      prove leads(pumpkins, Line { ids: [id, parent] }, id, parent)
    } else {
      prove every line: Line {
        if leads(pumpkins, line, id, child) { is_ancestor(pumpkins, parent, id) }
      } by {
        prove leads(pumpkins, Line { ids: line.ids + [parent] }, id, parent)
      }
    }
  }
}

// However long a line is, the search reaches its end.
proof fn holds_whole_line(pumpkins: Pumpkins, id: Text, found: Set<Text>, line: [Text]) {
  require is_line(pumpkins, line), line[0] == id, has_parents(pumpkins, id, found, [])
  require every ancestor in found { has_parents(pumpkins, ancestor, found, []) }
  claim found.has(line[line.size - 1])

  if line.size > 2 { holds_whole_line(pumpkins, id, found, line[..line.size - 1]) }
}

spec fn is_changed(before: Pumpkins, after: Pumpkins, id: Text) -> Bool {
  after.contents().get(id) is not none and before.contents().get(id) != after.contents().get(id)
}

proof fn loop_begins_anywhere(pumpkins: Pumpkins, line: [Text], at: Int, id: Text) {
  require is_line(pumpkins, line), line[0] == line[line.size - 1]
  require 0 <= at < line.size - 1, line[at] == id
  claim is_ancestor(pumpkins, id, id)

  prove leads(pumpkins, Line { ids: line[at..] + line[1..at + 1] }, id, id)
}

// Every pumpkin in a loop is its own ancestor. So if no changed row is, all the rows in a loop are
// as they were, and it isn't new.
pub proof fn new_loop_has_changed_row(before: Pumpkins, after: Pumpkins) {
  claim if is_free_of_loops(before)
      and (every id: Text {
        if is_changed(before, after, id) { not is_ancestor(after, id, id) }
      }) {
    is_free_of_loops(after)
  } by {
    prove every id: Text {
      every line: Line { not leads(after, line, id, id) }
    } by {
      if leads(after, line, id, id) {
        prove every i in 1..line.ids.size { is_parent(before, line.ids[i], line.ids[i - 1]) } by {
          loop_begins_anywhere(after, line.ids, i - 1, line.ids[i - 1])
        }
      }
    }
  }
}

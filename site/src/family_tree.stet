// Draws a pumpkin and three generations of its ancestors, as nested lists.
import ../../src/summary { Summary }
import ./pumpkin_views { PumpkinArt }

table Parent | word: Str    | sign: Str | offset: Int {
  mother     | "Mother"     | "♀"       | 1
  pollinator | "Pollinator" | "♂"       | 2
}

// `tree` is in the order of the server's `kinship.tree_of`. The ids in `shared` are marked, each
// with a letter and a color of its own.
pub view FamilyTree(tree: [Summary?], shared: [Text] = [], ...div) {
  <div class="family-tree" ...>
    <div class="branch"><Branch tree={tree} shared={shared} place={0} role={none}/></div>
  </div>
}

view Branch(tree: [Summary?], shared: [Text], place: Int, role: Parent?) {
  live mark = if tree[place] is some(pumpkin) { shared.find(pumpkin.id) } else { none }
  live draws_parents = tree[place] is not none and 2 * place + 2 < tree.size

  <Node pumpkin={tree[place]} role={role} mark={@mark} draws_parents={@draws_parents}/>
  if @draws_parents {
    <ul>
      for parent in Parent.all {
        <li class="branch {parent.name}">
          <Branch tree={tree} shared={shared} place={2 * place + parent.offset} role={parent}/>
        </li>
      }
    </ul>
  }
}

view Node(pumpkin: Summary?, role: Parent?, mark: Int?, draws_parents: Bool) {
  <div
    class="node tint-{(mark else 0) % 6 + 1}"
    class.shared={mark is not none}
    class.unknown={pumpkin is none}
  >
    if role is some(parent) {
      <span class="sign" role="img" aria-label={parent.word}>{parent.sign}</span>
    } else if pumpkin is some(root) {
      <PumpkinArt color={root.color}/>
    }
    if pumpkin is some(known) {
      <span class="words">
        <a class="name" href="/pumpkins/{known.id}">{known.name}</a>
        if draws_parents and known.mark is some(mating) {
          <span class="mating">{mating.name}</span>
        }
      </span>
    } else {
      <span class="name">"Unknown"</span>
    }
    if mark is some(number) {
      letter = "ABCDEFGHIJKLMNO"[number..number + 1]
      <span class="mark" role="img" aria-label="Shared ancestor {letter}">{letter}</span>
    }
  </div>
}

// Draws a pumpkin and three generations of its ancestors, as nested lists.
import ../../src/summary { Summary }
import ./pumpkin_views { PumpkinArt }

table Parent | word: Str    | sign: Str | offset: Int {
  mother     | "Mother"     | "♀"       | 1
  pollinator | "Pollinator" | "♂"       | 2
}

// `tree` is in the order of the server's `kinship.tree_of`.
pub view FamilyTree(tree: [Summary?], ...div) {
  <div class="family-tree" ...>
    <div class="branch"><Branch tree={tree} place={0} role={none}/></div>
  </div>
}

view Branch(tree: [Summary?], place: Int, role: Parent?) {
  <Node pumpkin={tree[place]} role={role}/>
  if tree[place] is not none and 2 * place + 2 < tree.size {
    <ul>
      for parent in Parent.all {
        <li class="branch {parent.name}">
          <Branch tree={tree} place={2 * place + parent.offset} role={parent}/>
        </li>
      }
    </ul>
  }
}

view Node(pumpkin: Summary?, role: Parent?) {
  <div class="node" class.unknown={pumpkin is none}>
    if role is some(parent) {
      <span class="sign" role="img" aria-label={parent.word}>{parent.sign}</span>
    } else if pumpkin is some(root) {
      <PumpkinArt color={root.color}/>
    }
    if pumpkin is some(known) {
      <a class="name" href="/pumpkins/{known.id}">{known.name}</a>
    } else {
      <span class="name">"Unknown"</span>
    }
  </div>
}

// The chance that a seed of a cross gets the same gene from both sides. NOTES.md has the rules.
import ../share/figures { Figure, whole }
import ./details { Details }
import ./kinship
import ./state { Pumpkins }

// A tree from `kinship.tree_of`, and for each place whose parents it draws, whether that's selfed.
pub data Pedigree { tree: List<Text?>, is_selfed: List<Bool> }

pub fn pedigree_of(pumpkins: Pumpkins, id: Str) -> Pedigree {
  tree = kinship.tree_of(pumpkins, id)
  is_selfed =
    tree[..7].map(it => it is some(known) and pumpkins.get(known)?.details.mark() is some(:selfed))
  Pedigree { tree, is_selfed }
}

pub fn of_cross(first: Pedigree, second: Pedigree) -> Figure {
  homes = homes_of(first.tree, second.tree)
  work_out(links_of(first, second, homes), homes).crosses[homes[0]][homes[1]]
}

// A pumpkin's own figure, from its parents' two trees. It's none if either parent is unknown.
pub fn of_pumpkin(pumpkins: Pumpkins, details: Details) -> Figure? {
  mother = pedigree_of(pumpkins, try details.mother)
  pollinator = pedigree_of(pumpkins, try details.pollinator)
  if details.mark() is not some(:selfed) { return of_cross(mother, pollinator) }
  homes = homes_of(mother.tree, mother.tree)
  selfed_from(work_out(links_of(mother, mother, homes), homes).own[homes[0]])
}

// ## The two trees as one family
// Their places take turns in 30 slots, so that nearer generations come first. Place n of the first
// tree is slot 2n, and that of the second is 2n + 1. One more slot stands for any unknown parent.

const unknown = 30

type Slot = Int where 0 <= it <= unknown

// Each slot's home is the first slot that has the same pumpkin. So if either tree draws a pumpkin's
// parents, they're drawn at its home.
fn homes_of(first: [Text?], second: [Text?]) -> [Slot; 30] {
  var homes: [Slot; 30] = [unknown; 30], by_id = Map<Str, Slot>()
  by_id.reserve(30)
  for slot in 0..30 {
    tree = if slot % 2 == 0 { first } else { second }
    if tree[slot / 2] is some(id) { homes[slot] = by_id.get_or_insert(id, slot) }
  }

  homes
}

// The homes of a pumpkin's parents.
data Links { mother: Slot = unknown, pollinator: Slot = unknown, is_selfed: Bool = false }

fn links_of(first: Pedigree, second: Pedigree, homes: [Slot; 30]) -> [Links; 30] {
  var links = [Links {}; 30]
  for slot in 0..14 {
    (place, side) = (slot / 2, slot % 2)
    links[slot] = Links {
      mother: homes[2 * (2 * place + 1) + side],
      pollinator: homes[2 * (2 * place + 2) + side],
      is_selfed: if side == 0 { first.is_selfed[place] } else { second.is_selfed[place] },
    }
  }

  links
}

// ## Working it out

// By home, each pumpkin's own figure and its cross with each of the others. Those of an unknown
// parent are all 0, as are those of a pumpkin that isn't on the sheet yet.
data Sheet {
  has: [Bool; 31] = [false; 31],
  own: [Figure; 31] = [0; 31],
  crosses: [[Figure; 31]; 31] = [[0; 31]; 31],
}

// A pumpkin goes on the sheet after its parents. That can take several rounds, since one in a far
// generation may descend from one in a nearer.
fn work_out(links: [Links; 30], homes: [Slot; 30]) -> Sheet {
  var sheet = Sheet {}
  for _ in 0..30 {
    for slot in reverse 0..30 {
      if homes[slot] == slot and not sheet.has[slot] and sheet.has_parents(links[slot]) {
        sheet.add(slot, links[slot])
      }
    }

    if sheet.has[homes[0]] and sheet.has[homes[1]] { return sheet }
  }

  panic("no pumpkin is its own ancestor")
}

fn Sheet.has_parents(self, links: Links) -> Bool {
  (links.mother == unknown or @has[links.mother])
    and (links.pollinator == unknown or @has[links.pollinator])
}

// None of its descendants is on the sheet yet, so it's the one whose parents are averaged.
fn Sheet.add(edit self, slot: Slot, links: Links) {
  Links { mother, pollinator, is_selfed } = links
  for other in 0..30 {
    figure = exactly(@crosses[mother][other] + @crosses[pollinator][other], 2)
    @crosses[slot][other] = figure
    @crosses[other][slot] = figure
  }

  own = if is_selfed { selfed_from(@own[mother]) } else { @crosses[mother][pollinator] }
  @own[slot] = own
  @crosses[slot][slot] = whole / 4 + exactly(own, 2) + exactly(@own[mother] + @own[pollinator], 8)
  @has[slot] = true
}

fn selfed_from(parent: Figure) -> Figure { whole / 2 + exactly(parent, 2) }

fn exactly(amount: Size, parts: Int) -> Size {
  if amount % parts != 0 { panic("a figure's unit is small enough for any two trees") }
  amount / parts
}

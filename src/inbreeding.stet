// The chance that a seed of a cross gets the same gene from both sides. NOTES.md has the rules.
part proofs/inbreeding

import ../share/figures { Figure, whole }
import ./details { Details }
import ./kinship
import ./state { Pumpkins }

// So the proof, and not a test at run time, is what keeps each Figure within 100%.
must only panic explicitly

// A tree from `kinship.tree_of`, and for each place whose parents it draws, whether that's selfed.
pub data Pedigree { id: Text, tree: List<Text?>, is_selfed: List<Bool> }
  where tree.size == 15 and is_selfed.size == 7

pub fn pedigree_of(pumpkins: Pumpkins, id: Str) -> Pedigree {
  tree = kinship.tree_of(pumpkins, id)
  is_selfed =
    tree[..7].map(it => it is some(known) and pumpkins.get(known)?.details.mark() is some(:selfed))
  Pedigree { id, tree, is_selfed }
}

// The figure for two saved pumpkins. Each one that's sent is claimed to be this.
pub fn figure_of(pumpkins: Pumpkins, first_id: Text, second_id: Text) -> Figure {
  claim (result == 0) == kinship.shared_by(pumpkins, first_id, second_id).is_empty()

  proof overlap_is_sharing(
    kinship.tree_of(pumpkins, first_id),
    kinship.tree_of(pumpkins, second_id),
  )
  proof saved_trees_agree(pumpkins, first_id, second_id)
  proof saved_trees_agree(pumpkins, second_id, first_id)
  of_cross(pedigree_of(pumpkins, first_id), pedigree_of(pumpkins, second_id))
}

pub proof fn either_may_come_first(pumpkins: Pumpkins, first_id: Text, second_id: Text) {
  claim figure_of(pumpkins, first_id, second_id) == figure_of(pumpkins, second_id, first_id)
}

// Whichever is picked first, the same sums are done.
pub fn of_cross(first: Pedigree, second: Pedigree) -> Figure {
  if first.id <= second.id { in_this_order(first, second) } else { in_this_order(second, first) }
}

fn in_this_order(first: Pedigree, second: Pedigree) -> Figure {
  claim if trees_agree(first.tree, second.tree) { (result > 0) == overlap(first.tree, second.tree) }

  homes = homes_of(first.tree, second.tree)
  links = links_of(first, second, homes)
  sheet = work_out(links, homes)
  proof zero_if_apart(first.tree, second.tree, homes, links, sheet)
  proof not_zero_if_overlapping(first.tree, second.tree, homes, links, sheet)
  sheet.crosses[homes[0]][homes[1]]
}

// A pumpkin's own figure, from its parents' two trees. It's none if either parent is unknown.
pub fn of_pumpkin(pumpkins: Pumpkins, details: Details) -> Figure? {
  claim is_own_figure(pumpkins, details, result)

  (mother, pollinator) = (try details.mother, try details.pollinator)
  if details.mark() is not some(:selfed) { return figure_of(pumpkins, mother, pollinator) }
  parent = pedigree_of(pumpkins, mother)
  homes = homes_of(parent.tree, parent.tree)
  selfed_from(work_out(links_of(parent, parent, homes), homes).own[homes[0]])
}

// This doesn't say what a selfed pumpkin's figure is, beyond that it's at least 50%.
pub spec fn is_own_figure(pumpkins: Pumpkins, details: Details, figure: Figure?) -> Bool {
  (some(mother), some(pollinator)) = (details.mother, details.pollinator) else return figure is none
  if mother == pollinator and details.if_same_parent is :selfed {
    figure is some(it) and 2 * it >= whole
  } else {
    figure == figure_of(pumpkins, mother, pollinator)
  }
}

// ## The two trees as one family
// Their places take turns in 30 slots, so that nearer generations come first. Place n of the first
// tree is slot 2n, and that of the second is 2n + 1. One more slot stands for any unknown parent.

const unknown = 30

type Slot = Int where 0 <= it <= unknown

// Each slot's home is the first slot that has the same pumpkin. So if either tree draws a pumpkin's
// parents, they're drawn at its home.
fn homes_of(first: [Text?], second: [Text?]) -> [Slot; 30] {
  require first.size == 15 and second.size == 15
  claim are_the_homes(result, first, second)

  var homes: [Slot; 30] = [unknown; 30], by_id = Map<Str, Slot>()
  by_id.reserve(30)
  for slot in 0..30 {
    invariant every done in 0..slot { is_home(first, second, done, homes[done]) }
    invariant every later in slot..30 { homes[later] == unknown }
    invariant every id, home in by_id {
      home < slot and id_at(first, second, home) == id and homes[home] == home
    }

    invariant every done in 0..slot {
      if id_at(first, second, done) is some(id) { by_id.has(id) }
    }

    tree = if slot % 2 == 0 { first } else { second }
    if tree[slot / 2] is some(id) { homes[slot] = by_id.get_or_insert(id, slot) }
  }

  homes
}

// The homes of a pumpkin's parents.
data Links { mother: Slot = unknown, pollinator: Slot = unknown, is_selfed: Bool = false }

fn links_of(first: Pedigree, second: Pedigree, homes: [Slot; 30]) -> [Links; 30] {
  claim are_the_links(result, homes)

  var links = [Links {}; 30]
  for slot in 0..14 {
    (place, side) = (slot / 2, slot % 2)
    links[slot] = Links {
      mother: homes[2 * (2 * place + 1) + side],
      pollinator: homes[2 * (2 * place + 2) + side],
      is_selfed: if side == 0 { first.is_selfed[place] } else { second.is_selfed[place] },
    }
  }

  links
}

// ## Working it out

// By home, each pumpkin's own figure and its cross with each of the others. Those of an unknown
// parent are all 0, as are those of a pumpkin that isn't on the sheet yet.
data Sheet {
  has: [Bool; 31] = [false; 31],
  own: [Figure; 31] = [0; 31],
  crosses: [[Figure; 31]; 31] = [[0; 31]; 31],
}

// A pumpkin goes on the sheet after its parents. That can take several rounds, since one in a far
// generation may descend from one in a nearer.
fn work_out(links: [Links; 30], homes: [Slot; 30]) -> Sheet {
  claim is_sound(result, links, homes) and result.has[homes[0]] and result.has[homes[1]]

  var sheet = Sheet {}
  for _ in 0..30 {
    invariant is_sound(sheet, links, homes)

    for slot in reverse 0..30 {
      invariant is_sound(sheet, links, homes)

      if homes[slot] == slot and not sheet.has[slot] and sheet.has_parents(links[slot]) {
        spec before = sheet
        sheet.add(slot, links[slot])
        proof stays_sound(before, sheet, links, homes, slot)
      }
    }

    if sheet.has[homes[0]] and sheet.has[homes[1]] { return sheet }
  }

  panic("no pumpkin is its own ancestor")
}

fn Sheet.has_parents(self, links: Links) -> Bool {
  (links.mother == unknown or @has[links.mother])
    and (links.pollinator == unknown or @has[links.pollinator])
}

// None of its descendants is on the sheet yet, so it's the one whose parents are averaged.
fn Sheet.add(edit self, slot: Slot, links: Links) {
  proved require slot < 30 and links.mother != slot and links.pollinator != slot
  claim has_added(old self, self, slot, links)

  Links { mother, pollinator, is_selfed } = links
  for other in 0..31 {
    invariant @has == old @has
    invariant every i in 0..31 {
      every j in 0..31 {
        i == slot or j == slot or @crosses[i][j] == old @crosses[i][j]
      }
    }

    invariant every done in 0..other {
      done == slot or is_averaged(old self, self, slot, links, done)
    }

    if other == slot { continue }
    figure = exactly(@crosses[mother][other] + @crosses[pollinator][other], 2)
    @crosses[slot][other] = figure
    @crosses[other][slot] = figure
  }

  own = if is_selfed { selfed_from(@own[mother]) } else { @crosses[mother][pollinator] }
  @own[slot] = own
  @crosses[slot][slot] = whole / 4 + exactly(own, 2) + exactly(@own[mother] + @own[pollinator], 8)
  @has[slot] = true
}

fn selfed_from(parent: Figure) -> Figure { whole / 2 + exactly(parent, 2) }

fn exactly(amount: Size, parts: Int) -> Size {
  require parts > 0

  if amount % parts != 0 { panic("a figure's unit is small enough for any two trees") }
  amount / parts
}

// Why a figure is 0 exactly when the two trees share no ancestor.
part of inbreeding

spec fn id_at(first: [Text?], second: [Text?], slot: Int) -> Text? {
  if slot % 2 == 0 { first[slot / 2] } else { second[slot / 2] }
}

spec fn is_home(first: [Text?], second: [Text?], slot: Int, home: Int) -> Bool {
  id = id_at(first, second, slot)
  if id is none { return home == unknown }
  0 <= home <= slot
    and id_at(first, second, home) == id
    and every earlier in 0..home { id_at(first, second, earlier) != id }
}

spec fn are_the_homes(homes: [Slot; 30], first: [Text?], second: [Text?]) -> Bool {
  first.size == 15
    and second.size == 15
    and every slot in 0..30 { is_home(first, second, slot, homes[slot]) }
}

spec fn are_the_links(links: [Links; 30], homes: [Slot; 30]) -> Bool {
  every slot in 0..30 {
    if slot < 14 {
      links[slot].mother == homes[2 * slot + 2 - slot % 2]
        and links[slot].pollinator == homes[2 * slot + 4 - slot % 2]
    } else {
      links[slot].mother == unknown and links[slot].pollinator == unknown
    }
  }
}

// ## What stays true of a sheet

spec fn is_averaged(before: Sheet, after: Sheet, slot: Int, links: Links, other: Int) -> Bool {
  after.crosses[other][slot] == after.crosses[slot][other]
    and 2 * after.crosses[slot][other]
      == before.crosses[links.mother][other] + before.crosses[links.pollinator][other]
}

spec fn has_added(before: Sheet, after: Sheet, slot: Int, links: Links) -> Bool {
  after.crosses[slot][slot] > 0
    and (every i in 0..31 { after.has[i] == (i == slot or before.has[i]) })
    and (every other in 0..31 {
      other == slot or is_averaged(before, after, slot, links, other)
    })
    and every i in 0..31 {
      every j in 0..31 {
        i == slot or j == slot or after.crosses[i][j] == before.crosses[i][j]
      }
    }
}

spec fn is_tidy(sheet: Sheet, links: [Links; 30], homes: [Slot; 30]) -> Bool {
  not sheet.has[unknown]
    and (every i in 0..30 {
      if sheet.has[i] {
        homes[i] == i and sheet.crosses[i][i] > 0 and sheet.has_parents(links[i])
      }
    })
    and every i in 0..31 {
      every j in 0..31 {
        sheet.crosses[i][j] == sheet.crosses[j][i] and (sheet.has[i] or sheet.crosses[i][j] == 0)
      }
    }
}

// A pumpkin is related to whatever one of its parents is.
spec fn inherits(sheet: Sheet, links: [Links; 30]) -> Bool {
  every i in 0..30 {
    every j in 0..31 {
      if sheet.has[i]
          and sheet.crosses[links[i].mother][j] + sheet.crosses[links[i].pollinator][j] > 0 {
        sheet.crosses[i][j] > 0
      }
    }
  }
}

spec fn links_keep_to_their_tree(links: [Links; 30]) -> Bool {
  every i in 0..30 {
    (links[i].mother == unknown or links[i].mother % 2 == i % 2)
      and (links[i].pollinator == unknown or links[i].pollinator % 2 == i % 2)
  }
}

spec fn trees_are_unrelated(sheet: Sheet) -> Bool {
  every i in 0..31 {
    every j in 0..31 { i % 2 == j % 2 or sheet.crosses[i][j] == 0 }
  }
}

spec fn is_sound(sheet: Sheet, links: [Links; 30], homes: [Slot; 30]) -> Bool {
  is_tidy(sheet, links, homes)
    and inherits(sheet, links)
    and if links_keep_to_their_tree(links) { trees_are_unrelated(sheet) }
}

proof fn stays_sound(
  before: Sheet,
  after: Sheet,
  links: [Links; 30],
  homes: [Slot; 30],
  slot: Int,
) {
  require 0 <= slot < 30, homes[slot] == slot, not before.has[slot], before.has_parents(links[slot])
  require is_sound(before, links, homes), has_added(before, after, slot, links[slot])
  claim is_tidy(after, links, homes)
  claim inherits(after, links)
  claim if links_keep_to_their_tree(links) { trees_are_unrelated(after) }
}

// ## From the sheet back to the trees

// A pumpkin has the same parents wherever they're drawn, and an unknown one has none.
spec fn trees_agree(first: [Text?], second: [Text?]) -> Bool {
  every a in 0..14 {
    every b in 0..14 {
      if id_at(first, second, a) == id_at(first, second, b) {
        parents_at(first, second, a) == parents_at(first, second, b)
      }
    } and if id_at(first, second, a) is none { parents_at(first, second, a) is (none, none) }
  }
}

spec fn parents_at(first: [Text?], second: [Text?], slot: Int) -> (Text?, Text?) {
  tree = if slot % 2 == 0 { first } else { second }
  (tree[2 * (slot / 2) + 1], tree[2 * (slot / 2) + 2])
}

proof fn saved_trees_agree(pumpkins: Pumpkins, first_id: Text, second_id: Text) {
  claim trees_agree(kinship.tree_of(pumpkins, first_id), kinship.tree_of(pumpkins, second_id))
}

spec fn overlap(first: [Text?], second: [Text?]) -> Bool {
  any id: Text { first.has(some(id)) and second.has(some(id)) }
}

proof fn overlap_is_sharing(first: [Text?], second: [Text?]) {
  claim overlap(first, second) == not kinship.shared(first, second).is_empty()
  claim overlap(second, first) == overlap(first, second)
}

spec fn child_of(slot: Int) -> Int { 2 * ((slot / 2 - 1) / 2) + slot % 2 }

// The link that's drawn to this slot is one of those that count.
spec fn is_linked(links: [Links; 30], homes: [Slot; 30], slot: Int) -> Bool {
  child = homes[child_of(slot)]
  child != unknown
    and (links[child].mother == homes[slot] or links[child].pollinator == homes[slot])
}

proof fn every_link_counts(
  first: [Text?],
  second: [Text?],
  homes: [Slot; 30],
  links: [Links; 30],
  slot: Int,
) {
  require are_the_homes(homes, first, second),
    trees_agree(first, second),
    are_the_links(links, homes)
  require 2 <= slot < 30, homes[slot] != unknown
  claim is_linked(links, homes, slot)

  child = child_of(slot)
  prove 0 <= child < 14 and child % 2 == slot % 2
  prove slot / 2 == 2 * (child / 2) + 1 or slot / 2 == 2 * (child / 2) + 2
  prove id_at(first, second, slot) is not none
  prove id_at(first, second, child) is not none
  home = homes[child]
  prove is_home(first, second, child, home)
  prove parents_at(first, second, home) == parents_at(first, second, child)
  twin = 2 * home + 2 - home % 2 + if slot / 2 == 2 * (child / 2) + 1 { 0 } else { 2 }
  prove twin % 2 == home % 2 and twin / 2 - 2 * (home / 2) == slot / 2 - 2 * (child / 2)
  prove id_at(first, second, twin) == id_at(first, second, slot)
  prove is_home(first, second, twin, homes[twin]) and is_home(first, second, slot, homes[slot])
  prove homes[twin] == homes[slot]
}

// Each pumpkin in a tree is on the sheet, and passes its relatives down to the tree's own pumpkin.
proof fn reaches_root(sheet: Sheet, links: [Links; 30], homes: [Slot; 30], slot: Int, other: Int) {
  require is_tidy(sheet, links, homes), inherits(sheet, links)
  require every drawn in 2..30 { homes[drawn] == unknown or is_linked(links, homes, drawn) }
  require sheet.has[homes[0]], sheet.has[homes[1]]
  require 0 <= slot < 30, 0 <= other < 31, homes[slot] != unknown
  claim sheet.has[homes[slot]]
  claim if sheet.crosses[homes[slot]][other] > 0 { sheet.crosses[homes[slot % 2]][other] > 0 }
  decreases slot

  if slot >= 2 { reaches_root(sheet, links, homes, child_of(slot), other) }
}

proof fn zero_if_apart(
  first: [Text?],
  second: [Text?],
  homes: [Slot; 30],
  links: [Links; 30],
  sheet: Sheet,
) {
  require are_the_homes(homes, first, second),
    are_the_links(links, homes),
    is_sound(sheet, links, homes)
  claim overlap(first, second) or sheet.crosses[homes[0]][homes[1]] == 0

  if not overlap(first, second) {
    prove every slot in 0..30 { homes[slot] == unknown or homes[slot] % 2 == slot % 2 } by {
      prove is_home(first, second, slot, homes[slot])
      if id_at(first, second, slot) is some(id) {
        prove not (first.has(some(id)) and second.has(some(id)))
      }
    }

    prove links_keep_to_their_tree(links)
  }
}

proof fn not_zero_if_overlapping(
  first: [Text?],
  second: [Text?],
  homes: [Slot; 30],
  links: [Links; 30],
  sheet: Sheet,
) {
  require are_the_homes(homes, first, second),
    are_the_links(links, homes),
    is_sound(sheet, links, homes)
  require sheet.has[homes[0]], sheet.has[homes[1]]
  claim every id: Text {
    if trees_agree(first, second) and first.has(some(id)) and second.has(some(id)) {
      sheet.crosses[homes[0]][homes[1]] > 0
    }
  } by {
    prove every slot in 2..30 {
      if homes[slot] != unknown { is_linked(links, homes, slot) }
    } by {
      every_link_counts(first, second, homes, links, slot)
    }

    one = 2 * (first.find(some(id)) else 0)
    other = 2 * (second.find(some(id)) else 0) + 1
    prove id_at(first, second, one) == id and id_at(first, second, other) == id
    prove is_home(first, second, one, homes[one]) and is_home(first, second, other, homes[other])
    prove homes[one] == homes[other] and homes[one] != unknown
    reaches_root(sheet, links, homes, one, homes[one])
    reaches_root(sheet, links, homes, other, homes[0])
  }
}

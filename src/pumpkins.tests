import test_tabs { css }
import server/scenarios { TestClient, move_clock }
import ./helpers { correct, grow, joined, named, pick, sibbed, signed_in }
import ./main { play }
import ./non_members
import ./registry

with scenarios

test "a pumpkin can be from this year, but not from the next" {
  play(() => {
    ann = joined("ann")
    details = Details { weight: 1500, grower_name: "Alder", year: 2027 }
    _ = ann.send(Server.pumpkins.record(details))
    expect ann.send(Server.pumpkins.record(Details { ..details, year: 2028 })) fails e
      and e.message == "It isn't 2028 yet."
  })
}

test "a year begins when the first time zone reaches it" {
  play(() => {
    move_clock((time.parse("2027-12-31T09:59:00Z") else never) - Clock.now())
    ann = joined("ann")
    expect grow(ann, "1500 Alder 2028") fails e and e.message == "It isn't 2028 yet."
    move_clock((time.parse("2027-12-31T10:00:00Z") else never) - Clock.now())
    _ = grow(ann, "1500 Alder 2028")
    expect ann.send(Server.pumpkins.mine()).map(it => it.pumpkin.name) == ["1500 Alder 2028"]
  })
}

test "a pumpkin can't be its own parent, or descend from its own descendant" {
  play(() => {
    (ann, bo) = (joined("ann"), joined("bo"))
    first = grow(ann, "1000 Alder 2026")
    var last = copy first
    for n in 1..=each(0, 1, 6) {
      name = "{n} Birch 2026"
      last = if n % 2 == 0 {
        grow(bo, name, mother: last)
      } else {
        grow(bo, name, pollinator: last)
      }
    }

    refusal = "That would make 1000 Alder 2026 its own ancestor. Check its parents."
    expect correct(ann, first, it => it.mother = last) fails e and e.message == refusal
    expect correct(ann, first, it => it.pollinator = last) fails e and e.message == refusal
    expect ann.send(Server.pumpkins.to_edit(first)) == named("1000 Alder 2026")
  })
}

test "a parent has to be recorded, and can't be from a later year" {
  play(() => {
    ann = joined("ann")
    parent = grow(ann, "1000 Alder 2025")
    expect grow(ann, "900 Alder 2026", mother: "gone") fails e
      and e.message == "That parent has been deleted."
    child = grow(ann, "900 Alder 2025", pollinator: parent)
    expect correct(ann, child, it => it.year = 2024) fails e
      and e.message == "1000 Alder 2025 had no seeds yet in 2024."

    correct(ann, parent, it => it.year = 2026)
    correct(ann, child, it => it.notes = "Still mine to edit.")
  })
}

test "a grower can still correct their pumpkin after someone else changes a parent's year" {
  play(() => {
    (ann, bo) = (joined("ann"), joined("bo"))
    (mother, pollinator) = (grow(ann, "700 Alder 2020"), grow(bo, "710 Birch 2020"))
    id = grow(bo, "900 Birch 2022", mother)
    correct(ann, mother, it => it.year = 2026)

    correct(bo, id, it => it.pollinator = pollinator)
    correct(bo, id, it => it.year = 2021)
    expect bo.send(Server.pumpkins.to_edit(id)) == named("900 Birch 2021", mother, pollinator)

    expect correct(bo, id, it => it.year = 2019) fails e
      and e.message == "710 Birch 2020 had no seeds yet in 2019."
    later = grow(ann, "800 Alder 2026")
    expect correct(bo, id, it => it.mother = later) fails e
      and e.message == "800 Alder 2026 had no seeds yet in 2021."
  })
}

test "nobody but its grower can change or delete a pumpkin, not even an admin" {
  play(() => {
    id = grow(joined("ann"), "1000 Alder 2026")
    saved = named("1000 Alder 2026")
    bo = joined("bo")
    change = Edit.of(saved, Details { ..saved, mother: grow(bo, "800 Birch 2025") })
    for other in [bo, signed_in("admin")] {
      expect other.send(Server.pumpkins.to_edit(id)) fails e and e.kind is :forbidden
      expect other.send(Server.pumpkins.update(id, change)) fails e and e.kind is :forbidden
      expect other.send(Server.pumpkins.delete(id, Seen.of(saved))) fails e and e.kind is :forbidden
    }
  })
}

test "a pumpkin can't be deleted while it's a parent" {
  play(() => {
    (ann, bo) = (joined("ann"), joined("bo"))
    parent = grow(ann, "1000 Alder 2025")
    child = grow(bo, "900 Birch 2026", pollinator: parent)
    deleting = Server.pumpkins.delete(parent, Seen.of(named("1000 Alder 2025")))
    expect ann.send(deleting) fails e and e.message.contains("another's parent")
    correct(bo, child, it => it.pollinator = none)
    ann.send(deleting)
    expect ann.send(Server.pumpkins.to_edit(parent)) fails e and e.kind is :not_found
  })
}

fn cross_of(member: TestClient, id: Str) -> Text {
  member.send(Server.registry.profile(id)).pumpkin.cross
}

test "a pumpkin is selfed or sibbed only while both parents are the same pumpkin" {
  play(() => {
    ann = joined("ann")
    (parent, other) = (grow(ann, "1000 Alder 2025"), grow(ann, "1100 Alder 2025"))
    id = ann.send(Server.pumpkins.record(sibbed("900 Alder 2026", parent)))
    expect cross_of(ann, id) == "1000 Alder 2025 × sib"
    correct(ann, id, it => it.pollinator = other)
    expect cross_of(ann, id) == "1000 Alder 2025 × 1100 Alder 2025"
    correct(ann, id, it => it.pollinator = parent)
    expect cross_of(ann, id) == "1000 Alder 2025 × self"
  })
}

test "a mark that's sent with different or unknown parents isn't saved" {
  play(() => {
    ann = joined("ann")
    plain = named("900 Alder 2026", each(none, some(grow(ann, "1000 Alder 2025"))))
    stray = Details { ..plain, if_same_parent: :sibbed }
    id = ann.send(each(Server.pumpkins.record(stray), Server.non_members.record(stray)))
    expect ann.send(Server.pumpkins.to_edit(id)) == plain
    expect ann.send(Server.pumpkins.update(id, Edit.of(plain, stray))) == plain
  })
}

test "whoever records a non-member's pumpkin can't change it between selfed and sibbed" {
  play(() => {
    di = joined("di")
    id = di.send(Server.non_members.record(sibbed("900 Elm 2026", grow(di, "1000 Alder 2025"))))
    expect correct(di, id, it => it.if_same_parent = :selfed) fails e
      and e.message == "Only its grower can change a pumpkin's parents."
    correct(di, id, it => it.weight = 950)
    expect cross_of(di, id) == "1000 Alder 2025 × sib"
  })
}

// ## Through the page

test "a patch lists its grower's pumpkins and their parents, newest first" with test_tabs {
  play(() => {
    ann = joined("ann")
    bos = grow(joined("bo"), "2500 Birch 2022")
    best = grow(ann, "1810.5 Alder 2023")
    _ = grow(ann, "1200 Alder 2026", mother: best, pollinator: bos)
    _ = grow(ann, "900 Alder 2024", mother: best, pollinator: best)
    _ = grow(ann, "950 Alder 2024", pollinator: bos)
    tab = ann.open_tab("/patch")
    expect tab.texts(css(".stats dd")) == ["1,810.5 lb", "4", "0"]
    expect tab.texts(css(".pumpkin-name"))
      == ["1200 Alder 2026", "950 Alder 2024", "900 Alder 2024", "1810.5 Alder 2023"]
    expect tab.texts(css(".patch small")) == [
      "1810.5 Alder 2023 × 2500 Birch 2022",
      "unknown × 2500 Birch 2022",
      "1810.5 Alder 2023 × self",
      "Parents unknown",
    ]
  })
}

test "a grower records a pumpkin and its parents, and has their mistakes explained" with test_tabs {
  play(() => {
    bo = joined("bo")
    _ = (grow(bo, "2000 Birch 2024"), grow(bo, "1700 Birch 2025"))
    tab = joined("Alder").open_tab("/patch")
    tab.click("Record a pumpkin")
    tab.type("Weight in pounds", "0")
    tab.type("Year", "26")
    tab.type("Mother", "No such pumpkin")
    tab.press("escape")
    tab.click("Save pumpkin")
    expect tab.is_visible("Enter a weight from 1 to 9,999 pounds.")
    expect tab.is_visible("Enter a year in full, such as 2026.")
    expect tab.is_visible("Choose a pumpkin from the list, or leave this blank.")

    tab.type("Weight in pounds", "1810.5")
    tab.type("Year", "2026")
    pick(tab, "Mother", "1700 Birch 2025")
    pick(tab, "Pollinator", "2000 Birch 2024")
    tab.click(css("input[value=salmon]"))
    tab.click("Save pumpkin")
    expect tab.texts(css("h1")) == ["1810.5 Alder 2026"]
    expect tab.count(css(".portrait .skin-salmon")) == 1
    expect tab.is_visible("1700 Birch 2025 × 2000 Birch 2024")
  })
}

test "a grower is stopped from making a loop, and then clears a parent" with test_tabs {
  play(() => {
    ann = joined("ann")
    parent = grow(ann, "700 Alder 2025")
    id = grow(ann, "800 Alder 2026", parent, parent)
    _ = grow(ann, "900 Alder 2026", mother: id)
    tab = ann.open_tab("/pumpkins/{id}")
    tab.click("Edit")
    expect tab.value("Mother") == "700 Alder 2025"
    pick(tab, "Mother", "900 Alder 2026")
    tab.click("Save changes")
    expect tab.is_visible("That would make 800 Alder 2026 its own ancestor. Check its parents.")
    tab.type("Mother", "")
    tab.press("tab")
    tab.click("Save changes")
    expect tab.is_visible("unknown × 700 Alder 2025")
    expect not joined("bo").open_tab("/pumpkins/{id}").is_visible("Edit")
  })
}

const selfed_choice = "Selfed: one plant"
const sibbed_choice = "Sibbed: two plants from its seeds"

test "the form asks about selfing only while both parents are the same pumpkin" with test_tabs {
  play(() => {
    ann = joined("Alder")
    _ = (grow(ann, "1000 Alder 2025"), grow(ann, "1100 Alder 2025"))
    tab = ann.open_tab("/patch/record")
    tab.type("Weight in pounds", "900")
    tab.type("Year", "2026")
    expect not tab.is_visible(selfed_choice)
    pick(tab, "Mother", "1000 Alder 2025")
    expect not tab.is_visible(selfed_choice)
    pick(tab, "Pollinator", "1000 Alder 2025")
    expect tab.is_checked(selfed_choice)
    tab.click(sibbed_choice)
    tab.click("Save pumpkin")
    expect tab.is_visible("1000 Alder 2025 × sib")

    tab.click("Edit")
    expect tab.is_checked(sibbed_choice)
    pick(tab, "Pollinator", "1100 Alder 2025")
    expect not tab.is_visible(sibbed_choice)
    tab.click("Save changes")
    expect tab.is_visible("1000 Alder 2025 × 1100 Alder 2025") and tab.count(css(".mating")) == 0

    tab.click("Edit")
    pick(tab, "Pollinator", "1000 Alder 2025")
    expect tab.is_checked(selfed_choice)
    tab.click("Save changes")
    expect tab.is_visible("1000 Alder 2025 × self")
  })
}

test "a grower deletes a pumpkin" with test_tabs {
  play(() => {
    ann = joined("ann")
    tab = ann.open_tab("/pumpkins/{grow(ann, "700 Alder 2025")}/edit")
    tab.click("Delete")
    tab.click("Delete it")
    expect tab.has_text(css("main"), "Nothing on the vine yet.")
  })
}

import test_tabs { BrowserTab, css }
import server/scenarios { TestClient, becomes_true }
import ./fixtures { grow_relatives }
import ./helpers { ask_for, change_offer, correct, grow, joined, offer, pick }
import ./mailbox
import ./main { play }
import ./requests

with scenarios

fn ranked_names(
  member: TestClient,
  mate: Str,
  order: Order = :closest,
  page: Int = 1,
) -> List<Text> {
  member.send(Server.crosses.ranking(mate, order, page, none)).candidates.map(it => it.pumpkin.name)
}

test "offers are ranked by shared ancestors, and then by how near those are" {
  play(() => {
    (family, bo) = (grow_relatives(joined("ann")), joined("bo"))
    closest: List<Text> = [
      "1200 Sibling 2025", "1100 Half 2025", "1900 Cousin 2025", "2000 Stranger 2025",
    ]
    expect ranked_names(bo, family.mate) == closest
    expect ranked_names(bo, family.mate, :farthest) == closest.reversed()
    expect ranked_names(bo, "gone") fails e and e.kind is :not_found
  })
}

test "the ranking follows a corrected parent, and drops offers that run out or are paused" {
  play(() => {
    (ann, bo) = (joined("ann"), joined("bo"))
    family = grow_relatives(ann)
    correct(ann, family.stranger, it => it.mother = family.mate)
    expect ranked_names(bo, family.mate)[0] == "2000 Stranger 2025"
    change_offer(ann, family.stranger, it => it.is_paused = true)
    ann.send(Server.requests.grant(ask_for(bo, family.sibling, 2), 2))
    expect ranked_names(bo, family.mate) == ["1100 Half 2025", "1900 Cousin 2025"]
  })
}

test "offers that tie are ranked by weight, across pages, and a page past the end is the last" {
  play(() => {
    ann = joined("ann")
    mate = grow(ann, "1000 Mate 2024")
    expect ranked_names(ann, mate, page: -1).is_empty()
    for pounds in 1..=12 { _ = offer(ann, "{pounds} Alder 2026", 1) }
    expect ranked_names(ann, mate).last() == "3 Alder 2026"
    expect ranked_names(ann, mate, each(:closest, :farthest), each(2, 99))
      == ["2 Alder 2026", "1 Alder 2026"]
  })
}

// ## Through the page

test "a grower picks a pumpkin, and sees each offer's count and both trees" with test_tabs {
  play(() => {
    _ = grow_relatives(joined("ann"))
    tab = joined("bo").open_tab("/cross")
    pick(tab, "Find a pumpkin", "1000 Mate 2024")
    expect tab.texts(css(".candidate .shared-count")) == ["3", "1", "1", "0"]
    expect tab.texts(css(".candidate small")) == [
      "Full sibling · 2 left",
      "Half sibling · 5 left",
      "Cousin · 4 left",
      "No known link · 6 left",
    ]
    expect tab.is_visible("1000 Mate 2024 × 1200 Sibling 2025")
      and tab.is_visible("3 shared ancestors")
    expect tab.texts(css(".mate-tree .shared .name"))
      == ["700 Mother 2023", "500 Founder 2022", "600 Pollen 2022"]
    expect tab.texts(css(".mate-tree .mark")) == ["A", "C", "B"]
    expect tab.texts(css(".offered-tree .shared .name"))
      == ["600 Pollen 2022", "700 Mother 2023", "500 Founder 2022"]
    expect tab.texts(css(".offered-tree .mark")) == ["B", "A", "C"]

    tab.click(css(".candidate .pumpkin-name", text: "1900 Cousin 2025"))
    expect tab.is_visible("1 shared ancestor")
    expect tab.texts(css(".offered-tree .mark")) == ["A", "A", "A", "A"]
    expect tab.texts(css(".tree-caption small")) == ["3 of 14 places known", "6 of 14 places known"]

    tab.click("Fewest shared")
    expect tab.texts(css(".candidate .shared-count")) == ["0", "1", "1", "3"]
    expect tab.is_visible("1000 Mate 2024 × 2000 Stranger 2025") and tab.count(css(".mark")) == 0
  })
}

// Each offer in the ranking, with its count of shared ancestors and its relation.
fn ranked_against(tab: BrowserTab, mate: Str) -> List<Text> {
  tab.visit("/cross/{mate}")
  (names, counts) =
    (tab.texts(css(".candidate .pumpkin-name")), tab.texts(css(".candidate .shared-count")))
  relations = tab.texts(css(".candidate small")).map(it => it.replace(" · 5 left", ""))
  List.filled_by(names.size, at => "{names[at]}, {counts[at]}, {relations[at]}")
}

test "each offer's relation is named from the side of the pumpkin that was picked" with test_tabs {
  play(() => {
    ann = joined("ann")
    a = offer(ann, "100 A 2020", 5)
    b = offer(ann, "200 B 2020", 5, mother: a)
    d = offer(ann, "400 D 2020", 5, mother: offer(ann, "300 C 2020", 5, mother: b))
    e = offer(ann, "500 E 2020", 5, mother: b)
    tab = joined("bo").open_tab("/")
    expect ranked_against(tab, d) == [
      "400 D 2020, 4, The same pumpkin",
      "300 C 2020, 3, Its parent",
      "200 B 2020, 2, Its grandparent",
      "500 E 2020, 2, Its aunt",
      "100 A 2020, 1, Its great-grandparent",
    ]
    expect ranked_against(tab, e).has("400 D 2020, 2, Its niece")
    expect ranked_against(tab, a) == [
      "100 A 2020, 1, The same pumpkin",
      "200 B 2020, 1, Its offspring",
      "500 E 2020, 1, Its descendant",
      "300 C 2020, 1, Its descendant",
      "400 D 2020, 1, Its descendant",
    ]
  })
}

test "a request goes to the offer it was begun for, though another takes first place"
    with test_tabs {
  play(() => {
    (ann, bo) = (joined("ann"), joined("bo"))
    family = grow_relatives(ann)
    tab = bo.open_tab("/cross/{family.mate}")
    tab.click("Ask for seeds")
    tab.type("Mailing address", "2 Gourd Road")
    _ = offer(ann, "2500 Closer 2026", 5, family.mate)
    expect becomes_true(15s, () => tab.received_text().contains("2500 Closer 2026"))
    tab.click("Send request")
    expect bo.send(Server.mailbox.sent()).map(it => it.pumpkin.id) == [family.sibling]
  })
}

test "with nothing on offer, the screen says so" with test_tabs {
  play(() => {
    ann = joined("ann")
    expect ann.open_tab("/cross/{grow(ann, "1000 Mate 2024")}")
      .is_visible("No seeds are on offer right now.")
  })
}

test "a link to an offer opens the page of the ranking that it's on" with test_tabs {
  play(() => {
    ann = joined("ann")
    (mate, lightest) = (grow(ann, "1000 Mate 2024"), offer(ann, "1 Alder 2026", 1))
    for pounds in 2..=11 { _ = offer(ann, "{pounds} Alder 2026", 1) }
    tab = ann.open_tab("/cross/{mate}?offer={lightest}")
    expect tab.texts(css(".candidate .pumpkin-name")) == ["1 Alder 2026"]
    tab.click("Previous page")
    expect tab.count(css(".candidate")) == 10 and tab.is_visible("1000 Mate 2024 × 11 Alder 2026")
  })
}

test "the links and the trees fit a phone, a tablet and a laptop" with test_tabs {
  play(() => {
    ann = joined("ann")
    family = grow_relatives(ann)
    _ = ask_for(joined("bo"), family.sibling, 1)
    tab = ann.open_tab("/cross/{family.mate}")
    for width in [360, 700, 768, 820, 940, 1280] {
      tab.resize(width, 800)
      expect not tab.overflows_horizontally(css(".shell > header nav"))
      expect not tab.overflows_horizontally(css("main"))
    }
  })
}

// ## The strip of offers on a phone

// Whether all of the strip's offer at `place` is in sight, counting from 0.
fn is_in_sight(tab: BrowserTab, place: Int) -> Bool {
  (strip, row) =
    (tab.bounding_box(css(".ranking ol")), tab.bounding_boxes(css(".candidate"))[place])
  strip.x <= row.x and row.x + row.width <= strip.x + strip.width
}

fn scroll_to_fifth(tab: BrowserTab) {
  distance = tab.bounding_boxes(css(".candidate"))[4].x - tab.bounding_box(css(".ranking ol")).x
  tab.scroll_by(css(".ranking ol"), distance - 10.0, 0.0)
  expect becomes_true(5s, () => is_in_sight(tab, 4))
}

// Whether the strip shows its first offer whole, and that's `name`, which is compared below it.
fn begins_at(tab: BrowserTab, name: Str) -> Bool {
  is_in_sight(tab, 0)
    and tab.texts(css(".candidate .pumpkin-name"))[0] == name
    and tab.is_visible("1000 Mate 2024 × {name}")
}

test "the strip begins at its first offer after an order or a page is chosen, but not an offer"
    with test_tabs {
  set_time_limit(2m)
  play(() => {
    ann = joined("ann")
    mate = grow(ann, "1000 Mate 2024")
    for pounds in 1..=5 { _ = offer(ann, "{pounds} Child 2026", 1, mate) }
    for pounds in 6..=25 { _ = offer(ann, "{pounds} Stranger 2026", 1) }
    tab = joined("bo").open_tab("/cross/{mate}")
    tab.resize(390, 800)
    scroll_to_fifth(tab)
    tab.click("Least inbred")
    expect begins_at(tab, "25 Stranger 2026")
    scroll_to_fifth(tab)
    tab.click("Next page")
    expect begins_at(tab, "15 Stranger 2026")

    scroll_to_fifth(tab)
    tab.click(css(".candidate .pumpkin-name", text: "11 Stranger 2026"))
    expect tab.is_visible("1000 Mate 2024 × 11 Stranger 2026") and is_in_sight(tab, 4)

    // Choosing the same order again compares the first offer too.
    tab.click("Most shared")
    scroll_to_fifth(tab)
    tab.click(css(".candidate .pumpkin-name", text: "1 Child 2026"))
    tab.click("Most shared")
    expect begins_at(tab, "5 Child 2026")

    // The old offers stay until the new ones come, and can be scrolled meanwhile.
    tab.set_network(:late_reply(3s), only: "crosses/ranking")
    tab.click("Fewest shared")
    scroll_to_fifth(tab)
    expect tab.texts(css(".candidate .pumpkin-name"))[0] == "5 Child 2026"
    expect becomes_true(10s, () => begins_at(tab, "25 Stranger 2026"))
  })
}

// Inbreeding on every screen, for one family whose figures were worked out by hand.
import calls { Edit }
import test_tabs { BrowserTab, css }
import server/scenarios { TestClient }
import ./helpers {
  correct, give_up, grow, hand_over, invited, joined, letters, offer, pick, sibbed, signed_in,
}
import ./main { play }
import ./offers
import ./plans
import ./pumpkins
import ./registry
import ./seeds { Terms }

with scenarios

data InbredLines {
  a: Text,
  b: Text,
  c: Text,
  d: Text,
  e: Text,
  f: Text,
  s: Text,
  t: Text,
  u: Text,
  w: Text,
  m: Text,
}

fn grow_inbred_lines(ann: TestClient) -> InbredLines {
  (a, b, c) = (grow(ann, "1000 A 2020"), grow(ann, "1100 B 2020"), grow(ann, "1200 C 2020"))
  (d, s) = (grow(ann, "1300 D 2020", a, b), grow(ann, "1700 S 2020", a, a))
  InbredLines {
    a,
    b,
    c,
    d,
    e: grow(ann, "1400 E 2020", b, a),
    f: grow(ann, "1500 F 2020", a, c),
    s,
    t: ann.send(Server.pumpkins.record(sibbed("1650 T 2020", a))),
    u: grow(ann, "1600 U 2020", s, s),
    w: grow(ann, "900 W 2020", c, c),
    m: grow(ann, "1800 M 2020", d, s),
  }
}

// Opens a pumpkin's screen, and reads its figure.
fn own_figure(tab: BrowserTab, id: Str) -> Text {
  tab.visit("/pumpkins/{id}")
  tab.texts(css(".own-figure")).join(" and ")
}

test "a pumpkin's screen has its own figure, and says if it was selfed or sibbed" with test_tabs {
  play(() => {
    ann = joined("ann")
    InbredLines { a, d, s, t, u, m, .. } = grow_inbred_lines(ann)
    tab = joined("bo").open_tab("/")
    expect own_figure(tab, s) == "50.0%" and tab.is_visible("1000 A 2020 × self")
    expect own_figure(tab, t) == "25.0%" and tab.is_visible("1000 A 2020 × sib")
    expect own_figure(tab, u) == "75.0%"
    expect own_figure(tab, m) == "12.5%"
    expect own_figure(tab, d) == "0.0%"
    expect own_figure(tab, a) == "Not known"
    expect own_figure(tab, grow(ann, "800 Open 2020", u)) == "Not known"
  })
}

test "only its grower changes a mark, and the figures follow" with test_tabs {
  play(() => {
    (ann, (bo, bo_id), admin) = (joined("ann"), invited("bo"), signed_in("admin"))
    InbredLines { a, b, s, t, u, .. } = grow_inbred_lines(ann)
    tab = bo.open_tab("/")
    change = Edit.of(ann.send(Server.pumpkins.to_edit(s)), sibbed("1700 S 2020", a))
    for other in [bo, admin] {
      expect other.send(Server.pumpkins.update(s, change)) fails e and e.kind is :forbidden
    }

    _ = ann.send(Server.pumpkins.update(s, change))
    expect (own_figure(tab, s), own_figure(tab, u)) == ("25.0%", "62.5%")
    correct(ann, s, it => it.pollinator = b)
    expect own_figure(tab, s) == "0.0%" and tab.is_visible("1000 A 2020 × 1100 B 2020")
    expect tab.count(css(".mating")) == 0
    expect own_figure(tab, u) == "50.0%"

    give_up(ann, t)
    anns_tab = ann.open_tab("/pumpkins/{t}/edit")
    expect not anns_tab.is_visible("Selfed: one plant")
    anns_tab.type("Weight in pounds", "1655")
    anns_tab.click("Save changes")
    expect anns_tab.texts(css("h1")) == ["1655 T 2020"] and anns_tab.is_visible("1000 A 2020 × sib")
    expect correct(ann, t, it => it.if_same_parent = :selfed) fails e and e.kind is :forbidden

    hand_over(admin, t, bo_id)
    expect own_figure(tab, t) == "25.0%" and tab.is_visible("1000 A 2020 × sib")
    tab.click("Edit")
    tab.click("Selfed: one plant")
    tab.click("Save changes")
    expect tab.texts(css(".own-figure")) == ["50.0%"]
  })
}

test "a non-member's pumpkin can be recorded as sibbed, and stays so" with test_tabs {
  play(() => {
    _ = grow_inbred_lines(joined("ann"))
    di = joined("di")
    tab = di.open_tab("/cross")
    tab.click("Add one grown by a non-member")
    tab.type("Weight in pounds", "2145")
    tab.type("Grower's surname", "McMullen")
    tab.type("Year", "2021")
    pick(tab, "Mother", "1000 A 2020")
    pick(tab, "Pollinator", "1000 A 2020")
    tab.click("Sibbed: two plants from its seeds")
    tab.click("Add pumpkin")
    id = di.send(Server.registry.suggest("McMullen"))[0].id
    expect own_figure(tab, id) == "25.0%" and tab.is_visible("1000 A 2020 × sib")
    expect correct(di, id, it => it.if_same_parent = :selfed) fails e and e.kind is :forbidden
  })
}

// ## The ranking and the comparison

fn offer_all(ann: TestClient, ids: [Text]) {
  for id in ids { ann.send(Server.offers.start(id, Terms { offered: 5 })) }
}

// Opens the comparison of two pumpkins, and reads its figure.
fn compared(tab: BrowserTab, mate: Str, other: Str) -> Text {
  tab.visit("/cross/{mate}?offer={other}")
  Text(tab.texts(css(".cross-figure")).join(" and ").strip_prefix("Inbreeding: ") else "missing")
}

test "a cross has one figure in the ranking, in the comparison and once it's recorded"
    with test_tabs {
  play(() => {
    (ann, bo) = (joined("ann"), joined("bo"))
    InbredLines { a, c, d, e, f, .. } = grow_inbred_lines(ann)
    offer_all(ann, [a, c, d, e, f])
    tab = bo.open_tab("/cross/{d}")
    expect letters(tab) == "D E A F C"
    expect tab.texts(css(".candidate .figure")) == ["25.0%", "12.5%", "12.5%", "6.3%", "0.0%"]
    expect tab.texts(css(".candidate .shared-count")) == ["3", "2", "1", "1", "0"]
    expect compared(tab, d, f) == "at least 6.3%" and compared(tab, f, d) == "at least 6.3%"
    expect tab.has_text(css(".comparison"), "gets the same gene from both sides")
    expect own_figure(tab, grow(bo, "2000 Birch 2021", d, f)) == "6.3%"
  })
}

test "a pumpkin crossed with itself is two plants from its seeds" with test_tabs {
  play(() => {
    ann = joined("ann")
    InbredLines { s, t, u, m, .. } = grow_inbred_lines(ann)
    tab = ann.open_tab("/")
    expect compared(tab, s, s) == "at least 50.0%"
    expect compared(tab, t, t) == "at least 37.5%"
    expect compared(tab, m, m) == "at least 37.5%"
    expect compared(tab, u, u) == "at least 75.0%"
    expect compared(tab, s, t) == "at least 25.0%"
  })
}

test "only the links that the two trees draw count, whatever the years" with test_tabs {
  play(() => {
    ann = joined("ann")
    a = grow_inbred_lines(ann).a
    g3 = grow(ann, "3 G 2020", grow(ann, "2 G 2020", grow(ann, "1 G 2020", a)))
    h3 = grow(ann, "3 H 2020", grow(ann, "2 H 2020", grow(ann, "1 H 2020", a)))
    (g4, joint, x) =
      (grow(ann, "4 G 2020", g3), grow(ann, "5 J 2020", g3, h3), grow(ann, "6 X 2020", g3, a))
    if each(false, true) { correct(ann, a, it => it.year = 2025) }

    tab = ann.open_tab("/")
    expect compared(tab, g3, a) == "at least 3.1%"
    expect compared(tab, g4, a) == "at least 0.0%"
    expect compared(tab, g3, h3) == "at least 0.4%"
    expect own_figure(tab, joint) == "0.4%"
    expect not tab.texts(css(".family-tree a")).any(name => name.starts_with("1000 A"))
    expect own_figure(tab, x) == "3.1%"
    expect compared(tab, x, x) == "at least 25.0%"
  })
}

test "the comparison says \"at least\" unless both trees are full" with test_tabs {
  play(() => {
    ann = joined("ann")
    u = grow_inbred_lines(ann).u
    var last = copy u
    for n in 1..=4 { last = grow(ann, "{n} V 2020", last, last) }
    tab = ann.open_tab("/")
    expect own_figure(tab, last) == "93.8%"
    expect compared(tab, last, last) == "87.5%"
    expect compared(tab, last, u).starts_with("at least")
      and compared(tab, u, last).starts_with("at least")
  })
}

test "one press orders the ranking by inbreeding, and one more reverses it" with test_tabs {
  play(() => {
    ann = joined("ann")
    InbredLines { c, d, s, u, w, m, .. } = grow_inbred_lines(ann)
    offer_all(ann, [c, d, s, u, w])
    tab = joined("bo").open_tab("/cross/{m}")
    expect letters(tab) == "D S U C W"
    expect tab.texts(css(".candidate .figure")) == ["18.8%", "31.3%", "31.3%", "0.0%", "0.0%"]
    expect tab.texts(css(".candidate .places"))
      == [2, 2, 6, 0, 2].map(n => "{n} of 14 places known")
    tab.click("Most inbred")
    expect letters(tab) == "U S D W C"
    tab.click("Least inbred")
    expect letters(tab) == "W C D U S"
    tab.reload()
    expect letters(tab) == "W C D U S"
    tab.click("Most shared")
    expect letters(tab) == "D S U C W"
  })
}

test "paging and links keep an order by inbreeding, with the heavier first in a tie"
    with test_tabs {
  play(() => {
    ann = joined("ann")
    mate = grow(ann, "1000 Mate 2020")
    _ = offer(ann, "500 Child 2020", 1, mate)
    for pounds in 1..=11 { _ = offer(ann, "{pounds} Stranger 2020", 1) }
    tab = ann.open_tab("/cross/{mate}")
    tab.click("Least inbred")
    tab.click("Next page")
    last: List<Text> = ["1 Stranger 2020", "500 Child 2020"]
    expect tab.texts(css(".candidate .pumpkin-name")) == last
    tab.click(css(".candidate .pumpkin-name", text: "500 Child 2020"))
    linked = joined("bo").open_tab(tab.address())
    expect linked.texts(css(".candidate .pumpkin-name")) == last

    linked.click("Most inbred")
    linked.click("Next page")
    expect linked.texts(css(".candidate .pumpkin-name")) == ["2 Stranger 2020", "1 Stranger 2020"]
  })
}

// ## The first screen

test "each planned relative has its figure, and the offers can be sorted by the highest"
    with test_tabs {
  play(() => {
    (ann, bo) = (joined("ann"), joined("bo"))
    InbredLines { c, d, f, s, u, w, m, .. } = grow_inbred_lines(ann)
    offer_all(ann, [c, d, s, u, w])
    for id in [m, f] { bo.send(Server.plans.add(id)) }
    tab = bo.open_tab("/")
    expect letters(tab) == "D S U C W"
    expect tab.texts(css(".relatives a")) == [
      "3 18.8% inbreeding with 1800 M 2020",
      "1 6.3% inbreeding with 1500 F 2020",
      "2 31.3% inbreeding with 1800 M 2020",
      "1 12.5% inbreeding with 1500 F 2020",
      "2 31.3% inbreeding with 1800 M 2020",
      "1 12.5% inbreeding with 1500 F 2020",
      "1 12.5% inbreeding with 1500 F 2020",
      "1 12.5% inbreeding with 1500 F 2020",
    ]

    tab.click("Highest inbreeding")
    expect letters(tab) == "C W D S U"
    tab.click("Highest inbreeding")
    expect letters(tab) == "S U D C W"
    expect tab.texts(css(".highest")) == ["31.3%", "31.3%", "18.8%", "12.5%", "12.5%"]

    for name in ["1800 M 2020", "1500 F 2020"] { tab.click("Remove {name} from my plan") }
    for no_plan in [tab, joined("cy").open_tab("/")] {
      expect no_plan.count(css("td .pumpkin-name")) == 5 and not no_plan.screen().contains("%")
    }
  })
}

test "an offer's highest figure needn't be with the relative that shares the most" with test_tabs {
  play(() => {
    ann = joined("ann")
    InbredLines { c, d, u, m, .. } = grow_inbred_lines(ann)
    offer_all(ann, [m, c])
    for id in [d, u] { ann.send(Server.plans.add(id)) }
    tab = ann.open_tab("/")
    expect tab.texts(css(".relatives a"))
      == ["3 18.8% inbreeding with 1300 D 2020", "2 31.3% inbreeding with 1600 U 2020"]
    expect tab.texts(css(".highest")) == ["31.3%", "0.0%"]
  })
}

test "the figures fit a phone, a tablet and a laptop" with test_tabs {
  set_time_limit(2m)
  play(() => {
    ann = joined("ann")
    InbredLines { d, t, u, m, .. } = grow_inbred_lines(ann)
    offer_all(ann, [d, t, u, m])
    for id in [m, u] { ann.send(Server.plans.add(id)) }
    tab = ann.open_tab("/")
    for width in [360, 800, 1280] {
      tab.resize(width, 800)
      for address in ["/cross/{m}", "/pumpkins/{u}", "/pumpkins/{t}/edit", "/"] {
        tab.visit(address)
        expect not tab.overflows_horizontally(css("main"))
      }

      expect not tab.overflows_horizontally(css(".offers"))
    }
  })
}

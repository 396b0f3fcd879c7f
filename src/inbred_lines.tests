// Inbreeding on every screen, for one family whose figures were worked out by hand.
import calls { Edit }
import test_tabs { BrowserTab, css }
import server/scenarios { TestClient }
import ./account { joined, signed_in }
import ./helpers { correct, give_up, grow, hand_over, pick, sibbed }
import ./main { play }
import ./people { invited }
import ./pumpkins
import ./registry

with scenarios

data Family {
  a: Text,
  b: Text,
  c: Text,
  d: Text,
  e: Text,
  f: Text,
  s: Text,
  t: Text,
  u: Text,
  w: Text,
  m: Text,
}

fn grow_family(ann: TestClient) -> Family {
  (a, b, c) = (grow(ann, "1000 A 2020"), grow(ann, "1100 B 2020"), grow(ann, "1200 C 2020"))
  (d, s) = (grow(ann, "1300 D 2020", a, b), grow(ann, "1700 S 2020", a, a))
  Family {
    a,
    b,
    c,
    d,
    e: grow(ann, "1400 E 2020", b, a),
    f: grow(ann, "1500 F 2020", a, c),
    s,
    t: ann.send(Server.pumpkins.record(sibbed("1650 T 2020", a))),
    u: grow(ann, "1600 U 2020", s, s),
    w: grow(ann, "900 W 2020", c, c),
    m: grow(ann, "1800 M 2020", d, s),
  }
}

// Opens a pumpkin's screen, and reads its figure.
fn own_figure(tab: BrowserTab, id: Str) -> Text {
  tab.visit("/pumpkins/{id}")
  tab.texts(css(".own-figure")).join(" and ")
}

test "a pumpkin's screen has its own figure, and says if it was selfed or sibbed" with test_tabs {
  play(() => {
    ann = joined("ann")
    Family { a, d, s, t, u, m, .. } = grow_family(ann)
    tab = joined("bo").open_tab("/")
    expect own_figure(tab, s) == "50.0%" and tab.is_visible("1000 A 2020 × self")
    expect own_figure(tab, t) == "25.0%" and tab.is_visible("1000 A 2020 × sib")
    expect own_figure(tab, u) == "75.0%"
    expect own_figure(tab, m) == "12.5%"
    expect own_figure(tab, d) == "0.0%"
    expect own_figure(tab, a) == "Not known"
    expect own_figure(tab, grow(ann, "800 Open 2020", u)) == "Not known"
  })
}

test "only its grower changes a mark, and the figures follow" with test_tabs {
  play(() => {
    (ann, (bo, bo_id), admin) = (joined("ann"), invited("bo"), signed_in("admin"))
    Family { a, b, s, t, u, .. } = grow_family(ann)
    tab = bo.open_tab("/")
    change = Edit.of(ann.send(Server.pumpkins.to_edit(s)), sibbed("1700 S 2020", a))
    for other in [bo, admin] {
      expect other.send(Server.pumpkins.update(s, change)) fails e and e.kind is :forbidden
    }

    _ = ann.send(Server.pumpkins.update(s, change))
    expect (own_figure(tab, s), own_figure(tab, u)) == ("25.0%", "62.5%")
    correct(ann, s, it => it.pollinator = b)
    expect own_figure(tab, s) == "0.0%" and tab.is_visible("1000 A 2020 × 1100 B 2020")
    expect tab.count(css(".mating")) == 0
    expect own_figure(tab, u) == "50.0%"

    give_up(ann, t)
    anns_tab = ann.open_tab("/pumpkins/{t}/edit")
    expect not anns_tab.is_visible("Selfed: one plant")
    anns_tab.type("Weight in pounds", "1655")
    anns_tab.click("Save changes")
    expect anns_tab.texts(css("h1")) == ["1655 T 2020"] and anns_tab.is_visible("1000 A 2020 × sib")
    expect correct(ann, t, it => it.if_same_parent = :selfed) fails e and e.kind is :forbidden

    hand_over(admin, t, bo_id)
    expect own_figure(tab, t) == "25.0%" and tab.is_visible("1000 A 2020 × sib")
    tab.click("Edit")
    tab.click("Selfed: one plant")
    tab.click("Save changes")
    expect tab.texts(css(".own-figure")) == ["50.0%"]
  })
}

test "a non-member's pumpkin can be recorded as sibbed, and stays so" with test_tabs {
  play(() => {
    _ = grow_family(joined("ann"))
    di = joined("di")
    tab = di.open_tab("/cross")
    tab.click("Add one grown by a non-member")
    tab.type("Weight in pounds", "2145")
    tab.type("Grower's surname", "McMullen")
    tab.type("Year", "2021")
    pick(tab, "Mother", "1000 A 2020")
    pick(tab, "Pollinator", "1000 A 2020")
    tab.click("Sibbed: two plants from its seeds")
    tab.click("Add pumpkin")
    id = di.send(Server.registry.suggest("McMullen"))[0].id
    expect own_figure(tab, id) == "25.0%" and tab.is_visible("1000 A 2020 × sib")
    expect correct(di, id, it => it.if_same_parent = :selfed) fails e and e.kind is :forbidden
  })
}

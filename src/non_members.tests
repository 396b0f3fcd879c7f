import test_tabs { css }
import server/scenarios
import ./helpers { correct, grow, invited, joined, named, pick }
import ./main { play }
import ./offers
import ./seeds { Terms }

with scenarios

test "a grower adds a missing parent without losing what they've typed" with test_tabs {
  play(() => {
    tab = joined("Alder").open_tab("/patch/record")
    tab.type("Weight in pounds", "1200")
    tab.type("Year", "2026")
    tab.click("Add one grown by a non-member")
    tab.type("Weight in pounds", "2145")
    tab.type("Grower's surname", "McMullen")
    tab.type("Year", "2015")
    tab.click("Add pumpkin")
    pick(tab, "Mother", "2145 McMullen 2015")
    tab.click("Save pumpkin")
    expect tab.texts(css(".family-tree a")) == ["1200 Alder 2026", "2145 McMullen 2015"]

    tab.click("2145 McMullen 2015")
    expect tab.has_text(css("main"), "Grown by McMullen (not a member)")
    expect not tab.is_visible("Offer seeds") and not tab.is_visible("Hand it over")
    tab.click("Edit")
    expect tab.count(css("[role=combobox]")) == 0
    tab.click("My patch")
    expect tab.texts(css(".pumpkin-name")) == ["1200 Alder 2026"]
  })
}

test "whoever records a non-member's pumpkin can correct its weight, but can't act as its grower" {
  play(() => {
    (ann, ann_id) = invited("ann")
    parent = grow(ann, "900 Alder 2010")
    id = ann.send(Server.non_members.record(named("2154 McMullen 2015")))
    correct(ann, id, it => it.weight = 2145)
    expect correct(ann, id, it => it.mother = parent) fails e
      and e.message == "Only its grower can change a pumpkin's parents."
    expect ann.send(Server.offers.start(id, Terms { offered: 5 })) fails e and e.kind is :forbidden
    expect ann.send(
      Server.non_members.hand_over(id, Seen.of(Text("2145 McMullen 2015")), ann_id)
    ) fails e and e.kind is :forbidden
    expect correct(joined("bo"), id, it => it.weight = 1) fails e and e.kind is :forbidden
  })
}

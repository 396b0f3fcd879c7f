// Undoing a false claim to have grown a pumpkin.
import calls { Seen }
import test_tabs { css }
import server/scenarios { TestClient }
import ./account { joined, signed_in }
import ./helpers { ask_for, change_offer, correct, grow, offer, seeds_left }
import ./main { play }
import ./non_members
import ./offers
import ./people { invited }
import ./plans
import ./registry
import ./requests
import ./seeds { Terms }

with scenarios

test "a grower gives up a pumpkin, after being told what will happen" with test_tabs {
  play(() => {
    (bo, cy) = (joined("bo"), joined("cy"))
    id = offer(bo, "2145 McMullen 2015", 10)
    _ = grow(cy, "1500 Cy 2020", mother: id)
    expect not cy.open_tab("/pumpkins/{id}").is_visible("I didn't grow this")

    tab = bo.open_tab("/pumpkins/{id}")
    tab.click("I didn't grow this")
    expect tab.has_text(css("dialog"), "a non-member's pumpkin, with you as its recorder")
    expect tab.has_text(css("dialog"), "waiting requests will be declined")
    tab.click("Cancel")
    expect tab.has_text(css("main"), "Grown by bo")

    tab.click("I didn't grow this")
    tab.click("Give it up")
    expect tab.has_text(css("main"), "Grown by McMullen (not a member)")
    expect tab.texts(css(".seed-packet")) == ["No seeds are on offer."]
    expect tab.is_visible("Edit") and not tab.is_visible("I didn't grow this")
    expect tab.texts(css(".offspring a")) == ["1500 Cy 2020"]
  })
}

// What may have happened to a pumpkin while it was falsely claimed.
type Use = offspring | plan | grant | waiting | pause
type Uses = List<Use> where it.size <= 5

// Returns how many seeds were granted.
fn put_to_use(claimant: TestClient, id: Str, uses: [Use]) -> Int {
  for n, use in uses {
    other = joined("other-{n}")
    change_offer(claimant, id, it => it.is_paused = use is :pause)
    if use is :offspring { _ = grow(other, "{1000 + n} Other 2020", mother: id) }
    if use is :plan { other.send(Server.plans.add(id)) }
    if use is :grant {
      claimant.send(Server.requests.grant(ask_for(other, id, 1), 1))
    }

    if use is :waiting { _ = ask_for(other, id, 1) }
  }

  uses.count(use => use is :grant)
}

test "whatever has been done with a falsely claimed pumpkin, its real grower can get it" (
  uses: Uses,
) with test_tabs {
  set_time_limit(5m)
  play(() => {
    ((ann, ann_id), bo, admin) = (invited("ann"), joined("bo"), signed_in("admin"))
    id = offer(bo, "2145 McMullen 2015", 10, mother: grow(bo, "900 Birch 2010"))
    granted = put_to_use(bo, id, uses)
    before = ann.send(Server.registry.profile(id))

    tab = bo.open_tab("/pumpkins/{id}")
    tab.click("I didn't grow this")
    tab.click("Give it up")
    admin.send(Server.non_members.hand_over(id, Seen.of(before.pumpkin.name), ann_id))

    after = ann.send(Server.registry.profile(id))
    expect after.tree[1..] == before.tree[1..] and after.offspring == before.offspring
    correct(ann, id, it => it.mother = none)
    ann.send(Server.offers.start(id, Terms { offered: 8 }))
    expect seeds_left(ann, id) == 8 - granted
  })
}

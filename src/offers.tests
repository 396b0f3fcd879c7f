import calls { Seen }
import test_tabs { css }
import server/scenarios
import ./helpers { ask_for, grow, invited, joined, named, offer, signed_in }
import ./main { play }
import ./people
import ./plans
import ./pumpkins

with scenarios

test "a grower offers seeds, and then changes and pauses the offer" with test_tabs {
  play(() => {
    ann = joined("ann")
    tab = ann.open_tab("/pumpkins/{grow(ann, "1500 Alder 2026")}")
    tab.click("Offer seeds")
    tab.type("Seeds offered in all", "0")
    tab.click("Save offer")
    expect tab.is_visible("Enter a number of seeds from 1 to 2,000.")
    tab.type("Seeds offered in all", "20")
    tab.click("Save offer")
    expect tab.is_visible("20 of 20 seeds left")
      and tab.is_visible("From ann, up to 3 for each request")

    tab.click("My patch")
    tab.click("Change offer: 1500 Alder 2026")
    tab.type("Seeds offered in all", "12")
    tab.click("Pause new requests")
    tab.click("Save offer")
    expect tab.texts(css(".seeds-left")) == ["12 of 12 seeds left, paused"]
  })
}

test "nobody but its grower can offer a pumpkin's seeds, not even an admin" with test_tabs {
  play(() => {
    ann = joined("ann")
    (kept, offered) = (grow(ann, "1500 Alder 2026"), offer(ann, "900 Alder 2026", 5))
    terms = Terms { offered: 50 }
    for other in [joined("bo"), signed_in("admin")] {
      expect other.send(Server.offers.start(kept, terms)) fails e and e.kind is :forbidden
      expect other.send(Server.offers.update(offered, Edit.of(Terms { offered: 5 }, terms))) fails e
        and e.kind is :forbidden
    }

    expect not joined("cy").open_tab("/pumpkins/{kept}").is_visible("Offer seeds")
    expect ann.send(Server.offers.start(offered, terms)) fails e
      and e.message.contains("already offering")
  })
}

test "an offer goes when its pumpkin is deleted" {
  play(() => {
    ann = joined("ann")
    id = offer(ann, "900 Alder 2026", 5)
    ann.send(Server.pumpkins.delete(id, Seen.of(named("900 Alder 2026"))))
    expect ann.send(Server.offers.packet(id)) fails e and e.kind is :not_found
  })
}

test "a grower's offers are hidden while their account is disabled" {
  play(() => {
    ((ann, ann_id), bo, admin) = (invited("ann"), joined("bo"), signed_in("admin"))
    id = offer(ann, "900 Alder 2026", 5)
    admin.send(Server.people.set_disabled(ann_id, true))
    expect bo.send(Server.plans.offers_against()).is_empty()
    expect ask_for(bo, id, 1) fails e and e.message == "The grower has left the exchange."
    admin.send(Server.people.set_disabled(ann_id, false))
    expect bo.send(Server.plans.offers_against()).size == 1
  })
}

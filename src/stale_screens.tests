// Acting from a screen that's out of date, because someone has changed what it shows.
import calls { Edit, Seen }
import test_tabs { css }
import server/scenarios { becomes_true, wait }
import ./details { Details }
import ./helpers { ask_for, correct, grow, invited, joined, named, offer, seeds_left, signed_in }
import ./main { play }
import ./people
import ./pumpkins
import ./requests

with scenarios

test "a grower whose Grant is overtaken by a withdrawal is told so" with test_tabs {
  play(() => {
    (ann, bo) = (joined("ann"), joined("bo"))
    id = offer(ann, "1500 Alder 2026", 5)
    request = ask_for(bo, id, 2)
    tab = ann.open_tab("/requests")
    tab.set_network(:late_request(2s))
    tab.click("Grant bo's request for 1500 Alder 2026")
    tab.click("Grant it")
    bo.send(Server.requests.withdraw(request))
    expect becomes_true(10s, () => tab.is_visible("That request has been withdrawn."))
    expect seeds_left(ann, id) == 5
  })
}

test "a grower whose screen was opened before the asker left is told so" with test_tabs {
  play(() => {
    (ann, (di, di_id), admin) = (joined("ann"), invited("di"), signed_in("admin"))
    id = offer(ann, "1500 Alder 2026", 5)
    _ = ask_for(di, id, 2)
    tab = ann.open_tab("/requests")
    tab.set_network(:late_request(2s))
    tab.click("Grant di's request for 1500 Alder 2026")
    tab.click("Grant it")
    admin.send(Server.people.set_disabled(di_id, true))
    expect becomes_true(10s, () => tab.is_visible("This member has left."))
    expect seeds_left(ann, id) == 5
  })
}

test "someone who is still typing when the seeds run out is told so" with test_tabs {
  play(() => {
    ann = joined("ann")
    id = offer(ann, "1500 Alder 2026", 2)
    tab = joined("bo").open_tab("/pumpkins/{id}")
    tab.click("Ask for seeds")
    tab.type("Mailing address", "2 Gourd Road")
    ann.send(Server.requests.grant(ask_for(joined("cy"), id, 2), 2))
    wait(each(0s, 15s))
    tab.click("Send request")
    expect tab.has_text(css("dialog"), "These seeds have run out.")
  })
}

test "an offer that was opened before a grant can't be cut below it" with test_tabs {
  play(() => {
    ann = joined("ann")
    id = offer(ann, "1500 Alder 2026", 9)
    tab = ann.open_tab("/pumpkins/{id}")
    tab.click("Change offer")
    tab.type("Seeds offered in all", "2")
    ann.send(Server.requests.grant(ask_for(joined("bo"), id, 3), 3))
    tab.click("Save offer")
    expect tab.is_visible("You've already granted 3, so offer at least that many.")
  })
}

test "an edit from a screen that's behind doesn't undo a newer one" {
  play(() => {
    ann = joined("ann")
    (parent, id, seen) =
      (grow(ann, "700 Alder 2025"), grow(ann, "800 Alder 2026"), named("800 Alder 2026"))
    correct(ann, id, it => it.mother = parent)
    change = Edit.of(seen, Details { ..seen, notes: "Ribbed" })
    expect ann.send(Server.pumpkins.update(id, change)) fails e and e.code == "changed_elsewhere"
    expect ann.send(Server.pumpkins.delete(id, Seen.of(seen))) fails e
      and e.code == "changed_elsewhere"
  })
}

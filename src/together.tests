// What happens between people: screens that are out of date, lost replies and restarts.
import calls { Edit, Seen }
import test_tabs { css }
import extra/data_table { Query }
import server/scenarios { anonymous, becomes_true, kill, start, wait }
import ./crosses
import ./details { Details }
import ./helpers { ask_for, correct, grow, invited, joined, named, offer, seeds_left, signed_in }
import ./mailbox
import ./main { play }
import ./people
import ./plans
import ./pumpkins
import ./registry
import ./requests

with scenarios

test "a grower whose Grant is overtaken by a withdrawal is told so" with test_tabs {
  play(() => {
    (ann, bo) = (joined("ann"), joined("bo"))
    id = offer(ann, "1500 Alder 2026", 5)
    request = ask_for(bo, id, 2)
    tab = ann.open_tab("/requests")
    tab.set_network(:late_request(2s))
    tab.click("Grant bo's request for 1500 Alder 2026")
    tab.click("Grant it")
    bo.send(Server.requests.withdraw(request))
    expect becomes_true(10s, () => tab.is_visible("That request has been withdrawn."))
    expect seeds_left(ann, id) == 5
  })
}

test "a grower whose screen was opened before the asker left is told so" with test_tabs {
  play(() => {
    (ann, (di, di_id), admin) = (joined("ann"), invited("di"), signed_in("admin"))
    id = offer(ann, "1500 Alder 2026", 5)
    _ = ask_for(di, id, 2)
    tab = ann.open_tab("/requests")
    tab.set_network(:late_request(2s))
    tab.click("Grant di's request for 1500 Alder 2026")
    tab.click("Grant it")
    admin.send(Server.people.set_disabled(di_id, true))
    expect becomes_true(10s, () => tab.is_visible("This member has left."))
    expect seeds_left(ann, id) == 5
  })
}

test "a double click on Grant doesn't also grant the next request" with test_tabs {
  play(() => {
    ann = joined("ann")
    id = offer(ann, "1500 Alder 2026", 5)
    for name in ["bo", "cy"] { _ = ask_for(joined(name), id, 2) }
    tab = ann.open_tab("/requests")
    tab.double_click("Grant bo's request for 1500 Alder 2026")
    expect seeds_left(ann, id) == 5
    tab.double_click("Grant it")
    expect seeds_left(ann, id) == 3
  })
}

test "someone who is still typing when the seeds run out is told so" with test_tabs {
  play(() => {
    ann = joined("ann")
    id = offer(ann, "1500 Alder 2026", 2)
    tab = joined("bo").open_tab("/pumpkins/{id}")
    tab.click("Ask for seeds")
    tab.type("Mailing address", "2 Gourd Road")
    ann.send(Server.requests.grant(ask_for(joined("cy"), id, 2), 2))
    wait(each(0s, 15s))
    tab.click("Send request")
    expect tab.has_text(css("dialog"), "These seeds have run out.")
  })
}

test "an offer that was opened before a grant can't be cut below it" with test_tabs {
  play(() => {
    ann = joined("ann")
    id = offer(ann, "1500 Alder 2026", 9)
    tab = ann.open_tab("/pumpkins/{id}")
    tab.click("Change offer")
    tab.type("Seeds offered in all", "2")
    ann.send(Server.requests.grant(ask_for(joined("bo"), id, 3), 3))
    tab.click("Save offer")
    expect tab.is_visible("You've already granted 3, so offer at least that many.")
  })
}

test "an edit from a screen that's behind doesn't undo a newer one" {
  play(() => {
    ann = joined("ann")
    (parent, id, seen) =
      (grow(ann, "700 Alder 2025"), grow(ann, "800 Alder 2026"), named("800 Alder 2026"))
    correct(ann, id, it => it.mother = parent)
    change = Edit.of(seen, Details { ..seen, notes: "Ribbed" })
    expect ann.send(Server.pumpkins.update(id, change)) fails e and e.code == "changed_elsewhere"
    expect ann.send(Server.pumpkins.delete(id, Seen.of(seen))) fails e
      and e.code == "changed_elsewhere"
  })
}

test "a request is made once and granted once, whatever the network does" with test_tabs {
  play(() => {
    ann = joined("ann")
    id = offer(ann, "1500 Alder 2026", 5)
    asker = joined("bo").open_tab("/pumpkins/{id}")
    asker.click("Ask for seeds")
    asker.type("Mailing address", "2 Gourd Road")
    asker.set_network(each(:lost_request(1), :lost_reply(1), :repeat(5s)))
    asker.click("Send request")
    wait(45s)
    expect not asker.is_visible("Send request")

    grower = ann.open_tab("/requests")
    grower.set_network(each(:lost_request(1), :lost_reply(1), :repeat(5s)))
    grower.click("Grant bo's request for 1500 Alder 2026")
    grower.click("Grant it")
    wait(45s)
    expect grower.texts(css("h2")) == ["To mail (1)"] and seeds_left(ann, id) == 3
  })
}

test "a grant is counted once, even if the server crashes or its disk fails" {
  play(() => {
    ann = joined("ann")
    id = offer(ann, "1500 Alder 2026", 5)
    granting = Server.requests.grant(ask_for(joined("bo"), id, 2), 2)
    same_call = ann.with_header("idempotency-key", "first-grant")
    _ = simulate(() => same_call.post_call(granting))
    same_call.send(granting)
    expect seeds_left(ann, id) == 3
  })
}

test "parents, plans, grants and addresses outlast a restart" {
  play(() => {
    (ann, bo) = (joined("ann"), joined("bo"))
    id = offer(ann, "1500 Alder 2026", 5, grow(ann, "700 Alder 2025"))
    bo.send(Server.plans.add(id))
    ann.send(Server.requests.grant(ask_for(bo, id, 2), 2))
    kill()
    start([])
    expect bo.send(Server.plans.mine()).map(it => it.cross) == ["700 Alder 2025 × unknown"]
    expect ann.send(Server.mailbox.received())[0].address == "1 Vine Lane"
    expect seeds_left(bo, id) == 3
  })
}

test "a visitor can't see or do anything" {
  play(() => {
    id = offer(joined("ann"), "1500 Alder 2026", 5)
    (request, visitor) = (ask_for(joined("bo"), id, 2), anonymous())
    expect visitor.send(Server.registry.list(Query {})) fails e and e.kind is :signed_out
    expect visitor.send(Server.registry.profile(id)) fails e and e.kind is :signed_out
    expect visitor.send(Server.crosses.ranking(id, :closest, 1, none)) fails e
      and e.kind is :signed_out
    expect seeds_left(visitor, id) fails e and e.kind is :signed_out
    expect grow(visitor, "900 Birch 2026") fails e and e.kind is :signed_out
    expect ask_for(visitor, id, 1) fails e and e.kind is :signed_out
    expect visitor.send(Server.requests.grant(request, 1)) fails e and e.kind is :signed_out
  })
}

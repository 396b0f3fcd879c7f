// Lost calls and replies, crashes, failing disks and restarts.
import test_tabs { css }
import server/scenarios { kill, start, wait }
import ./helpers { ask_for, grow, joined, offer, seeds_left }
import ./mailbox
import ./main { play }
import ./plans
import ./requests

with scenarios

test "a request is made once and granted once, whatever the network does" with test_tabs {
  play(() => {
    ann = joined("ann")
    id = offer(ann, "1500 Alder 2026", 5)
    asker = joined("bo").open_tab("/pumpkins/{id}")
    asker.click("Ask for seeds")
    asker.type("Mailing address", "2 Gourd Road")
    asker.set_network(each(:lost_request(1), :lost_reply(1), :repeat(5s)))
    asker.click("Send request")
    wait(45s)
    expect not asker.is_visible("Send request")

    grower = ann.open_tab("/requests")
    grower.set_network(each(:lost_request(1), :lost_reply(1), :repeat(5s)))
    grower.click("Grant bo's request for 1500 Alder 2026")
    grower.click("Grant it")
    wait(45s)
    expect grower.texts(css("h2")) == ["To mail (1)"] and seeds_left(ann, id) == 3
  })
}

test "a grant is counted once, even if the server crashes or its disk fails" {
  play(() => {
    ann = joined("ann")
    id = offer(ann, "1500 Alder 2026", 5)
    granting = Server.requests.grant(ask_for(joined("bo"), id, 2), 2)
    same_call = ann.with_header("idempotency-key", "first-grant")
    _ = simulate(() => same_call.post_call(granting))
    same_call.send(granting)
    expect seeds_left(ann, id) == 3
  })
}

test "parents, plans, grants and addresses outlast a restart" {
  play(() => {
    (ann, bo) = (joined("ann"), joined("bo"))
    id = offer(ann, "1500 Alder 2026", 5, grow(ann, "700 Alder 2025"))
    bo.send(Server.plans.add(id))
    ann.send(Server.requests.grant(ask_for(bo, id, 2), 2))
    kill()
    start([])
    expect bo.send(Server.plans.mine()).map(it => it.cross) == ["700 Alder 2025 × unknown"]
    expect ann.send(Server.mailbox.received())[0].address == "1 Vine Lane"
    expect seeds_left(bo, id) == 3
  })
}

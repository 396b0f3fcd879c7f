// An asker closes a granted request that hasn't been marked as mailed.
import calls { Edit }
import test_tabs { css }
import server/scenarios { checkpoint, wait }
import ./addresses
import ./helpers { addresses_seen_by, ask_for, joined, offer, seeds_left }
import ./mailbox
import ./main { play }
import ./requests

with scenarios

test "an asker closes a request that was never mailed, and the grower doesn't see where they move"
    with test_tabs {
  play(() => {
    (ann, cy) = (joined("ann"), joined("cy"))
    ann.send(Server.requests.grant(ask_for(cy, offer(ann, "1500 Alder 2026", 10), 3), 2))
    asker = cy.open_tab("/requests?tray=sent")
    asker.click("Close your request for 1500 Alder 2026")
    expect asker.has_text(css("dialog"), "ann will no longer see your address on it")
    asker.click("Cancel")
    expect addresses_seen_by(ann) == [some("1 Vine Lane")]

    asker.click("Close your request for 1500 Alder 2026")
    asker.click("Close it")
    expect asker.texts(css(".letter .badge")) == ["Closed, 2 granted"]
    expect asker.count(css(".letter button")) == 0
    _ = cy.send(Server.addresses.update(Edit.of("1 Vine Lane", "9 New Road")))

    grower = ann.open_tab("/requests")
    expect grower.texts(css("h2")) == ["Done (1)"] and grower.count(css("nav .badge")) == 0
    expect grower.texts(css(".letter .badge")) == ["Closed, 2 granted"]
    expect not grower.received_text().contains("New Road")
  })
}

test "only its asker can close a request, and only between the grant and the mailing" {
  play(() => {
    (ann, bo, cy) = (joined("ann"), joined("bo"), joined("cy"))
    id = offer(ann, "1500 Alder 2026", 10)
    first = ask_for(cy, id, 2)
    ann.send(Server.requests.grant(first, 2))
    expect ann.send(Server.mailbox.to_do_count()) == 1
    for other in [copy ann, bo] {
      expect other.send(Server.requests.close(first)) fails e and e.kind is :not_found
    }

    expect addresses_seen_by(ann) == [some("1 Vine Lane")]
    wait(10s)
    since = checkpoint()
    cy.send(Server.requests.close(first))
    letters = ann.send(Server.mailbox.received()) + cy.send(Server.mailbox.sent())
    expect letters.map(it => (it.status, it.granted)) == [(:closed, 2), (:closed, 2)]
    expect ann.send(Server.mailbox.to_do_count()) == 0 and addresses_seen_by(ann) == [none]
    expect seeds_left(ann, id) == 8
    wait(10s)
    for name in ["ann", "cy"] {
      expect since.outgoing_calls("MAIL {name}@example.com").is_empty()
    }

    expect ann.send(Server.requests.mark_mailed(first)) fails e
      and e.message == "That request has been closed."

    second = ask_for(cy, id, 1)
    expect cy.send(Server.requests.close(second)) fails e
      and e.message == "That request hasn't been granted yet."
    ann.send(Server.requests.grant(second, 1))
    ann.send(Server.requests.mark_mailed(second))
    expect cy.send(Server.requests.close(second)) fails e
      and e.message == "Those seeds have already been mailed."
  })
}

test "closing one request leaves the address on another that's still to be mailed" {
  play(() => {
    (ann, cy) = (joined("ann"), joined("cy"))
    asked = ["1500 Alder 2026", "900 Alder 2026"].map(name => ask_for(cy, offer(ann, name, 5), 1))
    for id in asked { ann.send(Server.requests.grant(id, 1)) }
    cy.send(Server.requests.close(asked[0]))
    expect addresses_seen_by(ann) == [none, some("1 Vine Lane")]
  })
}

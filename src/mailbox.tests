// Asking for seeds and answering, through the page.
import test_tabs { css }
import server/scenarios { becomes_true }
import ./helpers { ask_for, invited, joined, offer, signed_in }
import ./main { play }
import ./people
import ./requests

with scenarios

test "seeds are asked for, granted in part and mailed, and both people follow along"
    with test_tabs {
  play(() => {
    ann = joined("ann")
    id = offer(ann, "1500 Alder 2026", 5)
    (grower, asker) = (ann.open_tab("/requests"), joined("bo").open_tab("/pumpkins/{id}"))
    expect grower.is_visible("Nobody has asked for your seeds yet.")
    asker.click("Ask for seeds")
    asker.type("How many seeds (up to 3)", "4")
    asker.type("Message", "For my first patch")
    asker.type("Mailing address", "2 Gourd Road")
    asker.click("Send request")
    expect asker.is_visible("You can ask for up to 3.")
    asker.type("How many seeds (up to 3)", "3")
    asker.click("Send request")
    expect asker.is_visible("You've asked for these, and are waiting for an answer.")
    asker.visit("/requests?tray=sent")
    expect asker.texts(css(".what")) == ["You asked ann for 3 seeds"]

    expect becomes_true(15s, () => grower.is_visible("bo asked for 3 seeds"))
    expect grower.is_visible("“For my first patch”") and grower.texts(css("nav .badge")) == ["1"]
    expect not grower.received_text().contains("Gourd")
    grower.type("Seeds for bo", "2")
    grower.click("Grant bo's request for 1500 Alder 2026")
    grower.click("Grant it")
    expect grower.is_visible("Mail 2 seeds to") and grower.is_visible("2 Gourd Road")
    expect grower.texts(css("nav .badge")) == ["1"]
    expect becomes_true(15s, () => asker.is_visible("2 granted"))

    grower.click("Mark bo's seeds from 1500 Alder 2026 as mailed")
    grower.click("Mark it as mailed")
    expect grower.texts(css("h2")) == ["Done (1)"] and grower.count(css("nav .badge")) == 0
    expect becomes_true(15s, () => asker.is_visible("2 mailed"))
    grower.click("My patch")
    expect grower.is_visible("3 of 5 seeds left") and grower.texts(css(".stats dd"))[2] == "2"
  })
}

test "a grower is offered only the seeds that are left, and declines the rest" with test_tabs {
  play(() => {
    ann = joined("ann")
    id = offer(ann, "1500 Alder 2026", 4)
    for name in ["bo", "cy", "di"] { _ = ask_for(joined(name), id, 3) }
    tab = ann.open_tab("/requests")
    expect tab.texts(css(".what")) == ["bo", "cy", "di"].map(name => "{name} asked for 3 seeds")
    tab.click("Grant cy's request for 1500 Alder 2026")
    tab.click("Grant it")
    expect tab.value("Seeds for bo") == "1"
    tab.click("Grant bo's request for 1500 Alder 2026")
    tab.click("Grant it")
    expect tab.texts(css("h2")) == ["To answer (1)", "To mail (2)"]
    expect tab.is_visible("No seeds left") and tab.count(css("input[name=seeds]")) == 0
    tab.click("Decline di's request for 1500 Alder 2026")
    tab.click("Decline it")
    expect tab.texts(css("h2")) == ["To mail (2)", "Done (1)"] and tab.is_visible("Declined")
  })
}

test "a request waits while no seeds are left, and its row leads the grower to offer more"
    with test_tabs {
  play(() => {
    (ann, bo, cy) = (joined("ann"), joined("bo"), joined("cy"))
    id = offer(ann, "1500 P 2026", 3)
    (from_bo, _) = (ask_for(bo, id, 3), ask_for(cy, id, 2))
    ann.send(Server.requests.grant(from_bo, 3))
    asker = cy.open_tab("/requests?tray=sent")
    expect asker.texts(css(".letter .badge")) == ["Waiting, but none are left"]

    grower = ann.open_tab("/requests")
    grower.click("Offer more")
    expect grower.address() == "/pumpkins/{id}" and grower.texts(css("h1")) == ["1500 P 2026"]
    grower.click("Change offer")
    grower.type("Seeds offered in all", "4")
    grower.click("Save offer")
    expect becomes_true(15s, () => asker.texts(css(".letter .badge")) == ["Waiting"])
    grower.visit("/requests")
    expect grower.value("Seeds for cy") == "1"
  })
}

test "a member withdraws a request, and needn't type their address to ask again" with test_tabs {
  play(() => {
    (ann, bo) = (joined("ann"), joined("bo"))
    _ = ask_for(bo, offer(ann, "1500 Alder 2026", 4), 3)
    tab = bo.open_tab("/requests")
    tab.click("Seeds I've asked for")
    tab.click("Withdraw your request for 1500 Alder 2026")
    expect tab.is_visible("Withdrawn")
    tab.click("1500 Alder 2026")
    tab.click("Ask for seeds")
    expect tab.value("Mailing address") == "1 Vine Lane"
  })
}

test "after a grant, every screen agrees on how many seeds are left" with test_tabs {
  play(() => {
    (ann, bo) = (joined("ann"), joined("bo"))
    id = offer(ann, "1500 Alder 2026", 10)
    ann.send(Server.requests.grant(ask_for(bo, id, 3), 2))
    _ = ask_for(bo, id, 1)
    expect ann.open_tab("/requests").is_visible("of 8 left")

    tab = bo.open_tab("/")
    expect tab.texts(css("td:last-child")) == ["8"]
    tab.visit("/cross/{id}")
    expect tab.is_visible("The same pumpkin · 8 left") and tab.is_visible("8 of 10 seeds left")
    expect tab.attribute(css(".gauge > div"), "style") is some(style) and style.contains("80%")
    tab.visit("/requests?tray=sent")
    expect tab.texts(css(".letter .badge")) == ["Waiting", "2 granted"]
  })
}

test "a grower is told that an asker has left, and can still decline and mark as mailed"
    with test_tabs {
  play(() => {
    (ann, (di, di_id), admin) = (joined("ann"), invited("di"), signed_in("admin"))
    id = offer(ann, "1500 Alder 2026", 10)
    ann.send(Server.requests.grant(ask_for(di, id, 2), 2))
    for asker in [di, joined("cy")] { _ = ask_for(asker, id, 3) }
    admin.send(Server.people.set_disabled(di_id, true))

    tab = ann.open_tab("/requests")
    expect tab.texts(css("h2")) == ["To answer (2)", "To mail (1)"]
    expect tab.texts(css(".letter")).map(it => it.contains("This member has left"))
      == [true, false, true]
    expect not tab.is_visible("Grant di's request for 1500 Alder 2026")
    expect not tab.received_text().contains("Vine Lane")
    expect tab.is_visible("2 seeds granted")
      and not tab.is_visible("They've removed their address.")

    tab.click("Decline di's request for 1500 Alder 2026")
    tab.click("Decline it")
    tab.click("Mark di's seeds from 1500 Alder 2026 as mailed")
    tab.click("Mark it as mailed")
    expect tab.texts(css(".letter .badge")) == ["Declined", "2 mailed"]
  })
}

import test_tabs { css }
import server/scenarios
import ./helpers { addresses_seen_by, ask_for, joined, offer }
import ./main { play }
import ./requests

with scenarios

test "a grower sees the asker's current address, from the grant until the seeds are mailed"
    with test_tabs {
  play(() => {
    (ann, bo) = (joined("ann"), joined("bo"))
    pumpkin = offer(ann, "1500 Alder 2026", 5)
    expect bo.send(Server.requests.ask(pumpkin, 2, "", " ")) fails e
      and e.message == "Say where the seeds should be mailed."
    id = bo.send(Server.requests.ask(pumpkin, 2, "", "1 Vine Lane"))
    expect addresses_seen_by(ann) == [none]
    ann.send(Server.requests.grant(id, 2))
    expect addresses_seen_by(ann) == [some("1 Vine Lane")]

    tab = bo.open_tab("/account")
    expect tab.value("Mailing address") == "1 Vine Lane"
    tab.type("Mailing address", "2 Gourd Road")
    tab.click("Save address")
    expect addresses_seen_by(ann) == [some("2 Gourd Road")]
    ann.send(Server.requests.mark_mailed(id))
    expect addresses_seen_by(ann) == [none]
  })
}

test "a grower is told that an asker has removed their address, and can still mark seeds as mailed"
    with test_tabs {
  play(() => {
    (ann, bo) = (joined("ann"), joined("bo"))
    ann.send(Server.requests.grant(ask_for(bo, offer(ann, "1500 P 2026", 3), 2), 2))
    asker = bo.open_tab("/account")
    asker.type("Mailing address", "")
    asker.click("Save address")

    grower = ann.open_tab("/requests")
    expect grower.texts(css(".envelope > *"))
      == ["Mail 2 seeds to", "They've removed their address."]
    grower.click("Mark bo's seeds from 1500 P 2026 as mailed")
    grower.click("Mark it as mailed")
    expect grower.texts(css(".letter .badge")) == ["2 mailed"]
  })
}

test "each granted request has its own asker's address, and only for the grower who granted it" {
  play(() => {
    (ann, bo, cy) = (joined("ann"), joined("bo"), joined("cy"))
    (alder, birch) = (offer(ann, "1500 Alder 2026", 5), offer(bo, "900 Birch 2026", 5))
    _ = ann.send(Server.requests.ask(birch, 1, "", "1 Alder Farm"))
    _ = cy.send(Server.requests.ask(birch, 1, "", "3 Cedar Close"))
    from_bo = bo.send(Server.requests.ask(alder, 1, "", "2 Birch Road"))
    from_cy = cy.send(Server.requests.ask(alder, 1, "", "3 Cedar Close"))
    for id in [from_cy, from_bo] { ann.send(Server.requests.grant(id, 1)) }
    expect addresses_seen_by(ann) == [some("2 Birch Road"), some("3 Cedar Close")]
    expect addresses_seen_by(bo) == [none, none]
  })
}

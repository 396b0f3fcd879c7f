import server/scenarios
import ./account { joined }
import ./main { play }

with scenarios

test "a pumpkin is recorded once, however its name is typed" {
  play(() => {
    (ann, bo) = (joined("ann"), joined("bo"))
    details = Details { weight: 1500, grower_name: "Alder", year: 2026 }
    _ = ann.send(Server.pumpkins.record(details))
    expect bo.send(Server.pumpkins.record(Details { ..details, grower_name: " ALDER" })) fails e
      and e.message == "1500 Alder 2026 has already been recorded."
    expect ann.send(Server.pumpkins.mine()) == ["1500 Alder 2026"]
    expect bo.send(Server.pumpkins.mine()).is_empty()
  })
}

test "a pumpkin can be from this year, but not from the next" {
  play(() => {
    ann = joined("ann")
    details = Details { weight: 1500, grower_name: "Alder", year: 2027 }
    _ = ann.send(Server.pumpkins.record(details))
    expect ann.send(Server.pumpkins.record(Details { ..details, year: 2028 })) fails e
      and e.message == "It isn't 2028 yet."
  })
}

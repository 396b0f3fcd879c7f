import calls { Seen }
import server/scenarios
import ./helpers {
  ask_for, change_offer, grow, invited, joined, named, offer, seeds_left, signed_in,
}
import ./mailbox
import ./main { play }
import ./people
import ./pumpkins

with scenarios

test "a grower grants requests until the seeds run out, and can then offer more" {
  play(() => {
    ann = joined("ann")
    id = offer(ann, "1500 Alder 2026", 5)
    [bo, cy, di] = ["bo", "cy", "di"].map(name => ask_for(joined(name), id, 3)) else never
    expect ann.send(Server.requests.grant(bo, 4)) fails e and e.message == "They only asked for 3."
    ann.send(Server.requests.grant(bo, 3))
    expect ann.send(Server.requests.grant(cy, 3)) fails e and e.message == "You have only 2 left."
    ann.send(Server.requests.grant(cy, 2))
    expect ann.send(Server.requests.grant(di, 1)) fails e and e.message.contains("run out")
    expect ask_for(joined("ed"), id, 1) fails e and e.message == "These seeds have run out."

    expect change_offer(ann, id, it => it.offered = 4) fails e
      and e.message == "You've already granted 5, so offer at least that many."
    change_offer(ann, id, it => it.note = "All gone for now.")
    change_offer(ann, id, it => it.offered = 9)
    ann.send(Server.requests.grant(di, 3))
    expect seeds_left(ann, id) == 1
  })
}

test "a request that can't be made is refused with the reason" {
  play(() => {
    (ann, bo, cy) = (joined("ann"), joined("bo"), joined("cy"))
    id = offer(ann, "1500 Alder 2026", 5)
    expect ask_for(bo, grow(ann, "900 Alder 2026"), 1) fails e
      and e.message == "These seeds aren't on offer."
    expect ask_for(ann, id, 1) fails e and e.message == "These are your own seeds."
    expect ask_for(bo, id, 4) fails e and e.message == "You can ask for up to 3."
    expect ask_for(bo, offer(ann, "800 Alder 2026", 2), 3) fails e
      and e.message == "You can ask for up to 2."
    first = ask_for(bo, id, 1)
    expect ask_for(bo, id, 1) fails e and e.message.contains("waiting for an answer")
    bo.send(Server.requests.withdraw(first))
    second = ask_for(bo, id, 2)

    change_offer(ann, id, it => it.is_paused = true)
    expect ask_for(cy, id, 1) fails e and e.message == "The grower has paused this offer."
    ann.send(Server.requests.grant(second, 2))
  })
}

test "a member can't bury a grower in requests by asking and withdrawing" {
  play(() => {
    (ann, bo) = (joined("ann"), joined("bo"))
    id = offer(ann, "1500 Alder 2026", 50)

    // Requests that the grower has answered don't count.
    for _ in 0..12 {
      ann.send(Server.requests.grant(ask_for(bo, id, 1), 1))
      ann.send(Server.requests.decline(ask_for(bo, id, 1)))
    }

    for _ in 0..10 { bo.send(Server.requests.withdraw(ask_for(bo, id, 1))) }
    expect ask_for(bo, id, 1) fails e
      and e.message == "You've withdrawn 10 requests for these seeds, so you can't ask again."
    expect ann.send(Server.mailbox.received()).size == 34

    _ = ask_for(joined("cy"), id, 1)
    _ = ask_for(bo, offer(ann, "900 Alder 2026", 5), 1)
  })
}

test "a request is answered once" {
  play(() => {
    (ann, bo) = (joined("ann"), joined("bo"))
    id = offer(ann, "1500 Alder 2026", 5)
    request = ask_for(bo, id, 2)
    expect ann.send(Server.requests.mark_mailed(request)) fails e
      and e.message == "That request hasn't been granted yet."
    ending = each("granted", "declined", "withdrawn")
    match ending {
      "granted" => ann.send(Server.requests.grant(request, 2))
      "declined" => ann.send(Server.requests.decline(request))
      else => bo.send(Server.requests.withdraw(request))
    }

    expect ann.send(Server.requests.grant(request, 1)) fails e and e.message.contains(ending)
    expect ann.send(Server.requests.decline(request)) fails e and e.message.contains(ending)
    expect bo.send(Server.requests.withdraw(request)) fails e and e.message.contains(ending)
    expect seeds_left(ann, id) == if ending == "granted" { 3 } else { 5 }
  })
}

test "only the grower can answer a request, and only its asker can withdraw it" {
  play(() => {
    (ann, bo, cy, admin) = (joined("ann"), joined("bo"), joined("cy"), signed_in("admin"))
    id = ask_for(bo, offer(ann, "1500 Alder 2026", 5), 2)
    for other in [bo, copy cy, copy admin] {
      expect other.send(Server.requests.grant(id, 1)) fails e and e.kind is :not_found
      expect other.send(Server.requests.decline(id)) fails e and e.kind is :not_found
      expect other.send(Server.requests.mark_mailed(id)) fails e and e.kind is :not_found
    }

    for other in [ann, cy, admin] {
      expect other.send(Server.requests.withdraw(id)) fails e and e.kind is :not_found
    }
  })
}

test "a pumpkin can't be deleted once someone has asked for its seeds" {
  play(() => {
    ann = joined("ann")
    id = offer(ann, "1500 Alder 2026", 5)
    _ = ask_for(joined("bo"), id, 2)
    expect ann.send(Server.pumpkins.delete(id, Seen.of(named("1500 Alder 2026")))) fails e
      and e.message.contains("asked for")
  })
}

test "while an asker is disabled, they're granted nothing and their address isn't shown" {
  play(() => {
    (ann, (di, di_id), admin) = (joined("ann"), invited("di"), signed_in("admin"))
    id = offer(ann, "1500 Alder 2026", 10)
    ann.send(Server.requests.grant(ask_for(di, id, 2), 2))
    more = ask_for(di, id, 3)
    admin.send(Server.people.set_disabled(di_id, true))
    expect ann.send(Server.requests.grant(more, 3)) fails e and e.message == "This member has left."
    expect ann.send(Server.mailbox.received()).map(it => it.address) == [none, none]
    expect seeds_left(ann, id) == 8

    admin.send(Server.people.set_disabled(di_id, false))
    expect ann.send(Server.mailbox.received()).map(it => it.address) == [some("1 Vine Lane"), none]
    ann.send(Server.requests.grant(more, 3))
    expect seeds_left(ann, id) == 5
  })
}

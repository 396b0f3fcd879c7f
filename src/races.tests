// Calls that overlap. `simulate` tries under 20 orders of a scene, however short, so each of
// these is also played with many seeds, which choose when each call is sent.
import calls { Edit, Seen }
import random
import sim { Seed }
import tasks
import server/scenarios { Call, Reply, checkpoint, wait }
import ./addresses
import ./helpers {
  ask_for, grow, invited, joined, named, news_for, offer, seeds_left, seen_name, signed_in,
}
import ./mailbox
import ./main { play }
import ./non_members
import ./offers
import ./people
import ./pumpkins
import ./requests
import ./seeds { Terms }

with scenarios

// A save takes about 5 ms here, so a call may arrive at any stage of another.
fn race(seed: Seed, racers: [Call]) -> List<Reply> {
  var rng = random.new(seed)
  var delays = List<Duration>()
  for _ in racers { delays.push(1ms * rng.below(6)) }
  simulate(only: [], () => tasks.map_index(racers.size, i => {
    wait(delays[i])
    racers[i].send()
  }))
}

fn statuses(replies: [Reply]) -> List<Int> { replies.map(reply => reply.status()) }

test "of five grants made at once from seven seeds, exactly three succeed" (seed: Seed) {
  play(() => {
    ann = joined("ann")
    id = offer(ann, "1500 Alder 2026", 7)
    asked = ["bo", "cy", "di", "ed", "flo"].map(name => ask_for(joined(name), id, 2))
    replies = race(seed, asked.map(request => ann.new_call(Server.requests.grant(request, 2))))
    expect statuses(replies).sorted() == [200, 200, 200, 400, 400]
    expect seeds_left(ann, id) == 1
  })
}

test "a request that's granted and withdrawn at once ends up as just one of those" (seed: Seed) {
  play(() => {
    (ann, bo) = (joined("ann"), joined("bo"))
    id = offer(ann, "1500 Alder 2026", 7)
    request = ask_for(bo, id, 2)
    replies = race(seed, [
      ann.new_call(Server.requests.grant(request, 2)),
      bo.new_call(Server.requests.withdraw(request)),
    ])

    expect statuses(replies).sorted() == [200, 400]
    expect seeds_left(ann, id) == if replies[0].status() == 200 { 5 } else { 7 }
  })
}

test "two growers each name the other's pumpkin as a parent at once, and one is refused" (
  seed: Seed,
) {
  play(() => {
    growers = [joined("ann"), joined("bo")]
    names = ["1000 Alder 2026", "900 Birch 2026"]
    ids = [grow(growers[0], names[0]), grow(growers[1], names[1])]
    replies = race(seed, [0, 1].map(i => {
      change = Edit.of(named(names[i]), named(names[i], mother: ids[1 - i]))
      growers[i].new_call(Server.pumpkins.update(ids[i], change))
    }))

    expect replies.count(reply => reply.status() == 200) == 1
    expect replies.count(reply => reply.contains("its own ancestor")) == 1
  })
}

test "an offer that's cut while seeds are granted never ends up below the grant" (seed: Seed) {
  play(() => {
    ann = joined("ann")
    id = offer(ann, "1500 Alder 2026", 9)
    request = ask_for(joined("bo"), id, 3)
    replies = race(seed, [
      ann.new_call(Server.requests.grant(request, 3)),
      ann.new_call(Server.offers.update(id, Edit.of(Terms { offered: 9 }, Terms { offered: 2 }))),
    ])

    expect statuses(replies).sorted() == [200, 400]
    expect seeds_left(ann, id) == if replies[0].status() == 200 { 6 } else { 2 }
  })
}

test "a pumpkin is either deleted, or asked for and made a parent, but never both" (seed: Seed) {
  play(() => {
    (ann, bo) = (joined("ann"), joined("bo"))
    id = offer(ann, "1500 Alder 2026", 9)
    replies = race(seed, [
      ann.new_call(Server.pumpkins.delete(id, Seen.of(named("1500 Alder 2026")))),
      bo.new_call(Server.requests.ask(id, 1, "", "1 Vine Lane")),
      bo.new_call(Server.pumpkins.record(named("900 Birch 2026", mother: id))),
    ])

    is_deleted = replies[0].status() == 200
    expect statuses(replies) == if is_deleted { [200, 404, 400] } else { [400, 200, 200] }
    expect bo.send(Server.mailbox.sent()).is_empty() == is_deleted
    expect bo.send(Server.pumpkins.mine()).is_empty() == is_deleted
  })
}

test "a member who asks from three tabs at once has one request" (seed: Seed) {
  play(() => {
    (id, bo) = (offer(joined("ann"), "1500 Alder 2026", 9), joined("bo"))
    replies =
      race(seed, [1, 2, 3].map(n => bo.new_call(Server.requests.ask(id, n, "", "{n} Vine Lane"))))
    expect statuses(replies).sorted() == [200, 400, 400]

    // The calls that were refused didn't change the address either.
    winner = (statuses(replies).find(200) else never) + 1
    expect bo.send(Server.mailbox.sent()).map(letter => letter.wanted) == [winner]
    expect bo.send(Server.addresses.mine()) == "{winner} Vine Lane"
  })
}

test "a pumpkin that's given up amid a grant and a request leaves nobody waiting" (seed: Seed) {
  play(() => {
    (bo, cy, di) = (joined("bo"), joined("cy"), joined("di"))
    id = offer(bo, "2145 McMullen 2015", 9)
    request = ask_for(cy, id, 3)
    replies = race(seed, [
      bo.new_call(Server.non_members.give_up(id, seen_name(bo, id))),
      bo.new_call(Server.requests.grant(request, 3)),
      di.new_call(Server.requests.ask(id, 1, "", "1 Vine Lane")),
    ])

    is_granted = replies[1].status() == 200
    is_asked = replies[2].status() == 200
    expect statuses(replies)
      == [200, if is_granted { 200 } else { 403 }, if is_asked { 200 } else { 400 }]
    expect cy.send(Server.mailbox.sent())[0].status == if is_granted { :granted } else { :declined }
    expect di.send(Server.mailbox.sent()).map(it => it.status.name)
      == if is_asked { ["declined"] } else { [] }
    expect bo.send(Server.offers.packet(id)).granted == if is_granted { 3 } else { 0 }
  })
}

test "of two staff who take a pumpkin over as its grower is enabled, at most one gets it" (
  seed: Seed,
) {
  play(() => {
    ((bo, bo_id), (sue, _), admin) = (invited("bo"), invited("sue", :staff), signed_in("admin"))
    id = grow(bo, "2145 McMullen 2015")
    admin.send(Server.people.set_disabled(bo_id, true))
    taking = Server.non_members.take_over(id, seen_name(sue, id))
    replies = race(seed, [
      sue.new_call(taking),
      admin.new_call(taking),
      admin.new_call(Server.people.set_disabled(bo_id, false)),
    ])

    is_kept = not signed_in("bo").send(Server.pumpkins.mine()).is_empty()
    expect statuses(replies).sorted() == if is_kept { [200, 403, 403] } else { [200, 200, 403] }
  })
}

test "a request that's closed and marked as mailed at once ends up as just one of those" (
  seed: Seed,
) {
  play(() => {
    (ann, cy) = (joined("ann"), joined("cy"))
    id = offer(ann, "1500 Alder 2026", 7)
    request = ask_for(cy, id, 2)
    ann.send(Server.requests.grant(request, 2))
    replies = race(seed, [
      cy.new_call(Server.requests.close(request)),
      ann.new_call(Server.requests.mark_mailed(request)),
    ])

    expect statuses(replies).sorted() == [200, 400] and seeds_left(ann, id) == 5
    expect cy.send(Server.mailbox.sent())[0].status
      == if replies[0].status() == 200 { :closed } else { :mailed }
  })
}

test "three tabs that grant all at once, amid a grant and a withdrawal, grant each request once" (
  seed: Seed,
) {
  set_time_limit(2m)
  play(() => {
    (ann, bo, cy, di) = (joined("ann"), joined("bo"), joined("cy"), joined("di"))
    id = offer(ann, "1500 Alder 2026", 20)
    asked: List<Text> = [ask_for(bo, id, 3), ask_for(cy, id, 3), ask_for(di, id, 2)]
    (granting_all, since) = (Server.requests.grant_all(asked), checkpoint())
    replies = race(seed, [
      ann.new_call(Server.requests.grant(asked[0], 1)),
      cy.new_call(Server.requests.withdraw(asked[1])),
      ann.new_call(granting_all),
      ann.new_call(granting_all),
      ann.new_call(granting_all),
    ])

    (is_cut, is_withdrawn) = (replies[0].status() == 200, replies[1].status() == 200)
    granted: List<Int> = [if is_cut { 1 } else { 3 }, if is_withdrawn { 0 } else { 3 }, 2]
    expect ann.send(Server.mailbox.received()).map(it => it.granted) == granted
    expect seeds_left(ann, id) == 20 - granted.sum()
    expect replies[2..].map(it => it.int_at("seeds")).sorted()
      == [0, 0, granted.sum() - if is_cut { 1 } else { 0 }]
    expect ["bo", "cy", "di"].map(name => news_for(name, since).size)
      == granted.map(seeds => min(seeds, 1))
  })
}

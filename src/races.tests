// Calls that overlap. `simulate` tries under 20 orders of a scene, however short, so each of
// these is also played with many seeds, which choose when each call is sent.
import calls { Edit, Seen }
import random
import sim { Seed }
import tasks
import server/scenarios { Call, Reply, wait }
import ./account { joined }
import ./addresses
import ./helpers { ask_for, grow, named, offer, seeds_left }
import ./mailbox
import ./main { play }
import ./offers
import ./pumpkins
import ./requests
import ./seeds { Terms }

with scenarios

// A save takes about 5 ms here, so a call may arrive at any stage of another.
fn race(seed: Seed, racers: [Call]) -> List<Reply> {
  var rng = random.new(seed)
  var delays = List<Duration>()
  for _ in racers { delays.push(1ms * rng.below(6)) }
  simulate(only: [], () => tasks.map_index(racers.size, i => {
    wait(delays[i])
    racers[i].send()
  }))
}

fn statuses(replies: [Reply]) -> List<Int> { replies.map(reply => reply.status()) }

test "of five grants made at once from seven seeds, exactly three succeed" (seed: Seed) {
  play(() => {
    ann = joined("ann")
    id = offer(ann, "1500 Alder 2026", 7)
    asked = ["bo", "cy", "di", "ed", "flo"].map(name => ask_for(joined(name), id, 2))
    replies = race(seed, asked.map(request => ann.new_call(Server.requests.grant(request, 2))))
    expect statuses(replies).sorted() == [200, 200, 200, 400, 400]
    expect seeds_left(ann, id) == 1
  })
}

test "a request that's granted and withdrawn at once ends up as just one of those" (seed: Seed) {
  play(() => {
    (ann, bo) = (joined("ann"), joined("bo"))
    id = offer(ann, "1500 Alder 2026", 7)
    request = ask_for(bo, id, 2)
    replies = race(seed, [
      ann.new_call(Server.requests.grant(request, 2)),
      bo.new_call(Server.requests.withdraw(request)),
    ])

    expect statuses(replies).sorted() == [200, 400]
    expect seeds_left(ann, id) == if replies[0].status() == 200 { 5 } else { 7 }
  })
}

test "two growers each name the other's pumpkin as a parent at once, and one is refused" (
  seed: Seed,
) {
  play(() => {
    growers = [joined("ann"), joined("bo")]
    names = ["1000 Alder 2026", "900 Birch 2026"]
    ids = [grow(growers[0], names[0]), grow(growers[1], names[1])]
    replies = race(seed, [0, 1].map(i => {
      change = Edit.of(named(names[i]), named(names[i], mother: ids[1 - i]))
      growers[i].new_call(Server.pumpkins.update(ids[i], change))
    }))

    expect replies.count(reply => reply.status() == 200) == 1
    expect replies.count(reply => reply.contains("its own ancestor")) == 1
  })
}

test "an offer that's cut while seeds are granted never ends up below the grant" (seed: Seed) {
  play(() => {
    ann = joined("ann")
    id = offer(ann, "1500 Alder 2026", 9)
    request = ask_for(joined("bo"), id, 3)
    replies = race(seed, [
      ann.new_call(Server.requests.grant(request, 3)),
      ann.new_call(Server.offers.update(id, Edit.of(Terms { offered: 9 }, Terms { offered: 2 }))),
    ])

    expect statuses(replies).sorted() == [200, 400]
    expect seeds_left(ann, id) == if replies[0].status() == 200 { 6 } else { 2 }
  })
}

test "a pumpkin is either deleted, or asked for and made a parent, but never both" (seed: Seed) {
  play(() => {
    (ann, bo) = (joined("ann"), joined("bo"))
    id = offer(ann, "1500 Alder 2026", 9)
    replies = race(seed, [
      ann.new_call(Server.pumpkins.delete(id, Seen.of(named("1500 Alder 2026")))),
      bo.new_call(Server.requests.ask(id, 1, "", "1 Vine Lane")),
      bo.new_call(Server.pumpkins.record(named("900 Birch 2026", mother: id))),
    ])

    is_deleted = replies[0].status() == 200
    expect statuses(replies) == if is_deleted { [200, 404, 400] } else { [400, 200, 200] }
    expect bo.send(Server.mailbox.sent()).is_empty() == is_deleted
    expect bo.send(Server.pumpkins.mine()).is_empty() == is_deleted
  })
}

test "a member who asks from three tabs at once has one request" (seed: Seed) {
  play(() => {
    (id, bo) = (offer(joined("ann"), "1500 Alder 2026", 9), joined("bo"))
    replies =
      race(seed, [1, 2, 3].map(n => bo.new_call(Server.requests.ask(id, n, "", "{n} Vine Lane"))))
    expect statuses(replies).sorted() == [200, 400, 400]

    // The calls that were refused didn't change the address either.
    winner = (statuses(replies).find(200) else never) + 1
    expect bo.send(Server.mailbox.sent()).map(letter => letter.wanted) == [winner]
    expect bo.send(Server.addresses.mine()) == "{winner} Vine Lane"
  })
}

// Granting every waiting request at once.
import server/scenarios { Checkpoint, TestClient, checkpoint }
import ./account { joined, signed_in }
import ./helpers { ask_for, change_offer, grow, offer, seeds_left }
import ./mailbox
import ./main { play }
import ./offers
import ./people { invited }
import ./request_mail { news_for }
import ./requests { Tally }
import ./seeds { Terms }

with scenarios

// `asked` has the requests' ids, oldest first, and `since` is just after those were made.
data Exchange {
  ann: TestClient,
  bo: TestClient,
  cy: TestClient,
  di_id: Text,
  p: Text,
  q: Text,
  asked: List<Text>,
  since: Checkpoint,
}

// Ann offers seeds from P and Q. Bo asks for 3 from P, Cy for 5 from P, Di for 2 from Q, and Bo
// for 1 from Q.
fn four_waiting() -> Exchange {
  (ann, bo, cy, (di, di_id)) = (joined("ann"), joined("bo"), joined("cy"), invited("di"))
  (p, q) = (offer_up_to_five(ann, "1500 P 2026", 20), offer_up_to_five(ann, "1400 Q 2026", 10))
  asked = [ask_for(bo, p, 3), ask_for(cy, p, 5), ask_for(di, q, 2), ask_for(bo, q, 1)]
  Exchange { ann, bo, cy, di_id, p, q, asked, since: checkpoint() }
}

fn offer_up_to_five(grower: TestClient, name: Str, offered: Int) -> Text {
  id = grow(grower, name)
  grower.send(Server.offers.start(id, Terms { offered, most_each: 5 }))
  id
}

fn Exchange.left(self) -> (Int, Int) { (seeds_left(@ann, @p), seeds_left(@ann, @q)) }

fn Exchange.email_counts(self) -> List<Int> {
  ["bo", "cy", "di"].map(name => news_for(name, @since).size)
}

// What became of each request to a grower, oldest first.
fn answers(grower: TestClient) -> Text {
  grower.send(Server.mailbox.received())
    .map(it => if it.status is :granted { Text("{it.granted}") } else { Text(it.status.name) })
    .join(" ")
}

// The requests, the seeds, and how many still wait.
fn grant_all(grower: TestClient, listed: List<Text>) -> (Int, Int, Int) {
  Tally { requests: count, seeds, still_waiting } = grower.send(Server.requests.grant_all(listed))
  (count, seeds, still_waiting)
}

test "only the listed requests are granted, and each once, however often it's listed or sent" {
  play(() => {
    exchange = four_waiting()
    listed = exchange.asked[1..] + exchange.asked[1..] + ["no such request"]
    expect grant_all(exchange.ann, []) == (0, 0, 4)
    expect grant_all(exchange.ann, listed) == (3, 8, 1)
    expect grant_all(exchange.ann, listed) == (0, 0, 1)
    expect answers(exchange.ann) == "waiting 5 2 1" and exchange.left() == (15, 7)
    expect exchange.email_counts() == [1, 1, 1]
  })
}

test "nobody grants a request that was made to someone else" {
  play(() => {
    Exchange { ann, bo, cy, asked, .. } = four_waiting()
    r = offer(bo, "1300 R 2026", 10)
    to_bo: List<Text> = [ask_for(ann, r, 2), ask_for(cy, r, 2)]
    expect grant_all(bo, asked) == (0, 0, 2)
    expect grant_all(signed_in("admin"), asked + to_bo) == (0, 0, 0)
    expect grant_all(bo, asked + to_bo) == (2, 4, 0)
    expect answers(ann) == "waiting waiting waiting waiting" and answers(bo) == "2 2"
  })
}

test "the oldest get the seeds, and a request for more than are left waits without stopping others" {
  play(() => {
    ann = joined("ann")
    (id, since) = (offer_up_to_five(ann, "1500 P 2026", 7), checkpoint())
    asked = [("bo", 5), ("cy", 4), ("di", 2), ("ed", 1)].map(
      ((name, wanted)) => ask_for(joined(name), id, wanted)
    )
    listed = if each(false, true) { asked.reversed() } else { copy asked }
    expect grant_all(ann, listed) == (2, 7, 2)
    expect answers(ann) == "5 waiting 2 waiting" and seeds_left(ann, id) == 0
    expect not news_for("cy", since).any(line => line.contains("granted"))

    change_offer(ann, id, it => it.offered = 11)
    expect grant_all(ann, listed) == (1, 4, 1)
    expect answers(ann) == "5 4 2 waiting"
  })
}

test "a limit for each request that was lowered since doesn't cut a grant" {
  play(() => {
    exchange = four_waiting()
    change_offer(exchange.ann, exchange.p, it => it.most_each = 1)
    expect grant_all(exchange.ann, exchange.asked) == (4, 11, 0)
  })
}

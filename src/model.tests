// Plays generated steps on the server and on a plain list of requests, written from NOTES.md. The
// rules say what's never saved, and this says which calls have to be accepted.
import calls { Edit }
import server/scenarios { TestClient, kill, start }
import ./account { joined }
import ./helpers { offer }
import ./mailbox { Letter }
import ./main { play }
import ./offers
import ./plans
import ./requests
import ./seeds { Status, Terms }

type Member = ann | bo | cy
type Few = Int where 1 <= it <= 3
type Stock = Int where 1 <= it <= 8
type Answer = grant(Few) | decline | mail | withdraw | close

// Ann is the grower. An answer is to the asker's latest request, by whoever may give it, unless
// it's forged by the other of those two.
type Step =
  | ask(asker: Member, wanted: Few)
  | answer(is_to_bo: Bool, answer: Answer)
  | forge(is_to_bo: Bool, answer: Answer)
  | set_terms(offered: Stock, is_paused: Bool)

type Steps = List<Step> where 10 <= it.size <= 30

data Asked { id: Text, asker: Member, wanted: Int, status: Status = :waiting, granted: Int = 0 }

data Model {
  offered: Int = 5,
  is_paused: Bool = false,
  asked: List<Asked> = [],
  addresses: List<Text> = ["", "", ""],
}

fn Model.left(self) -> Int { @offered - @asked.sum(it => it.granted) }

fn Model.may_ask(self, asker: Member, wanted: Int) -> Bool {
  is_waiting = @asked.any(it => it.asker == asker and it.status is :waiting)
  withdrawn = @asked.count(it => it.asker == asker and it.status is :withdrawn)
  asker != :ann and not is_waiting and withdrawn < 10 and not @is_paused and wanted <= @left()
}

// Returns none if the answer should be refused.
fn Model.answered(self, request: Asked, answer: Answer) -> Asked? {
  match (request.status, answer) {
    (:waiting, :grant(seeds)) if seeds <= min(request.wanted, @left()) => Asked {
      ..request,
      status: :granted,
      granted: seeds,
    }
    (:waiting, :decline) => Asked { ..request, status: :declined }
    (:waiting, :withdraw) => Asked { ..request, status: :withdrawn }
    (:granted, :mail) => Asked { ..request, status: :mailed }
    (:granted, :close) => Asked { ..request, status: :closed }
    else => none
  }
}

// Returns the reply's status.
fn send_answer(member: TestClient, id: Str, answer: Answer) -> Int {
  member.post_call(match answer {
    :grant(seeds) => Server.requests.grant(id, seeds)
    :decline => Server.requests.decline(id)
    :mail => Server.requests.mark_mailed(id)
    :withdraw => Server.requests.withdraw(id)
    :close => Server.requests.close(id)
  }).status()
}

fn take_step(edit model: Model, members: [TestClient], pumpkin_id: Str, step: Step, address: Text) {
  match step {
    :ask(asker, wanted) => {
      reply = members[Int(asker)].post_call(Server.requests.ask(pumpkin_id, wanted, "", address))
      expect reply.status() == if model.may_ask(asker, wanted) { 200 } else { 400 }
      if reply.status() != 200 { return }
      model.asked.push(Asked { id: reply.text_at(""), asker, wanted })
      model.addresses[Int(asker)] = address
    }
    :answer(is_to_bo, answer) | :forge(is_to_bo, answer) => {
      asker = if is_to_bo { Member.bo } else { Member.cy }
      at = model.asked.find_last_where(it => it.asker == asker) else return
      sender = if (answer is :withdraw | :close) != (step is :forge(_, _)) {
        asker
      } else {
        Member.ann
      }

      status = send_answer(members[Int(sender)], model.asked[at].id, answer)
      if step is :forge(_, _) {
        expect status == 404
      } else if model.answered(model.asked[at], answer) is some(request) {
        expect status == 200
        model.asked[at] = request
      } else {
        expect status == 400
      }
    }
    :set_terms(offered, is_paused) => {
      was = Terms { offered: model.offered, is_paused: model.is_paused }
      change = Edit.of(was, Terms { offered, is_paused })
      is_enough = offered >= model.asked.sum(it => it.granted)
      expect members[0].post_call(Server.offers.update(pumpkin_id, change)).status()
        == if is_enough { 200 } else { 400 }
      if is_enough { model = Model { ..model, offered, is_paused } }
    }
  }
}

fn outline(letters: [Letter]) -> List<(Text, Status, Int, Text?)> {
  letters.map(it => (it.id, it.status, it.granted, it.address))
}

fn compare(model: Model, members: [TestClient]) {
  is_listed = model.left() > 0 and not model.is_paused
  expect members[1].send(Server.plans.offers_against()).first()?.seeds_left
    == if is_listed { some(model.left()) } else { none }

  for member in Member.all {
    received = model.asked.filter(_ => member is :ann).map(it => {
      address = if it.status is :granted { some(model.addresses[Int(it.asker)]) } else { none }
      (it.id, it.status, it.granted, address)
    })

    sent: List<(Text, Status, Int, Text?)> =
      model.asked.filter(it => it.asker == member).map(it => (it.id, it.status, it.granted, none))
    expect outline(members[Int(member)].send(Server.mailbox.received())) == received
    expect outline(members[Int(member)].send(Server.mailbox.sent())) == sent.reversed()
  }
}

test "requests for seeds agree with a plain list" (steps: Steps) with scenarios {
  set_time_limit(5m)
  play(() => {
    members = Member.all.map(member => joined(member.name))
    pumpkin_id = offer(members[0], "1500 Alder 2026", 5)
    var model = Model {}
    for n, step in steps {
      take_step(edit model, members, pumpkin_id, step, "{n} Vine Lane")
      compare(model, members)
    }

    kill()
    start([])
    compare(model, members)
  })
}

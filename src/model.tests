// Plays generated steps on the server and on a plain list of requests, written from NOTES.md. The
// rules say what's never saved, and this says which calls have to be accepted.
import calls { Edit, Seen }
import server/scenarios { TestClient, kill, start }
import ./helpers { invited, joined, offer, signed_in }
import ./mailbox { Letter }
import ./main { play }
import ./non_members
import ./offers
import ./people
import ./plans
import ./requests { Tally }
import ./seeds { Status, Terms }

type Member = ann | bo | cy
type Few = Int where 1 <= it <= 3
type Stock = Int where 1 <= it <= 8
type Unseen = Int where 0 <= it <= 1
type Answer = grant(Few) | decline | mail | withdraw | close

// Ann is the first grower. An answer is to the asker's latest request, by whoever may give it,
// unless it's forged by the other of those two. `grant_all` lists every request that anyone has
// made but the `unseen` newest, whatever has become of them.
type Step =
  | ask(asker: Member, wanted: Few)
  | answer(is_to_bo: Bool, answer: Answer)
  | forge(is_to_bo: Bool, answer: Answer)
  | set_terms(offered: Stock, is_paused: Bool)
  | grant_all(sender: Member, unseen: Unseen)

type Steps = List<Step> where 10 <= it.size <= 30

// It's given up by whoever grew it last, and the rest are done by staff. `pass_on` takes it all the
// way to a new grower's offer and first requests, which single steps seldom do.
type Upheaval =
  | give_up
  | take_over
  | hand_over(Member)
  | pass_on(Member)
  | disable(Member)
  | enable_all

type Rounds = List<(Step, Step, Step, Step, Upheaval)> where 10 <= it.size <= 25

data Asked {
  id: Text,
  asker: Member,
  grower: Member,
  wanted: Int,
  status: Status = :waiting,
  granted: Int = 0,
}

// `keeper` is none once staff have taken the pumpkin over.
data Model {
  last_grower: Member = :ann,
  keeper: Member? = :ann,
  has_grower: Bool = true,
  is_offered: Bool = true,
  disabled: List<Member> = [],
  offered: Int = 5,
  is_paused: Bool = false,
  asked: List<Asked> = [],
  addresses: List<Text> = ["", "", ""],
}

fn Model.left(self) -> Int { @offered - @asked.sum(it => it.granted) }

fn Model.is_listed(self) -> Bool {
  @is_offered and not @is_paused and @left() > 0 and not @disabled.has(@last_grower)
}

fn Model.may_ask(self, asker: Member, wanted: Int) -> Bool {
  is_waiting = @asked.any(it => it.asker == asker and it.status is :waiting)
  withdrawn = @asked.count(it => it.asker == asker and it.status is :withdrawn)
  @is_listed() and asker != @last_grower and not is_waiting and withdrawn < 10 and wanted <= @left()
}

// Returns none if the answer should be refused.
fn Model.answered(self, request: Asked, answer: Answer) -> Asked? {
  if answer is :grant(_) and @disabled.has(request.asker) { return none }
  match (request.status, answer) {
    (:waiting, :grant(seeds)) if seeds <= min(request.wanted, @left()) => Asked {
      ..request,
      status: :granted,
      granted: seeds,
    }
    (:waiting, :decline) => Asked { ..request, status: :declined }
    (:waiting, :withdraw) => Asked { ..request, status: :withdrawn }
    (:granted, :mail) => Asked { ..request, status: :mailed }
    (:granted, :close) => Asked { ..request, status: :closed }
    else => none
  }
}

fn Model.grant_oldest(edit self, grower: Member, count: Int) -> Tally {
  var granted = List<Int>()
  for at in 0..count {
    request = copy @asked[at]
    if request.grower == grower and @answered(request, :grant(request.wanted)) is some(answered) {
      @asked[at] = answered
      granted.push(request.wanted)
    }
  }

  still_waiting = @asked.count(it => it.grower == grower and it.status is :waiting)
  Tally { requests: granted.size, seeds: granted.sum(), still_waiting }
}

// Returns the reply's status.
fn send_answer(member: TestClient, id: Str, answer: Answer) -> Int {
  member.post_call(match answer {
    :grant(seeds) => Server.requests.grant(id, seeds)
    :decline => Server.requests.decline(id)
    :mail => Server.requests.mark_mailed(id)
    :withdraw => Server.requests.withdraw(id)
    :close => Server.requests.close(id)
  }).status()
}

fn take_step(edit model: Model, members: [TestClient], pumpkin_id: Str, step: Step, address: Text) {
  match step {
    :ask(asker, wanted) => {
      if model.disabled.has(asker) { return }
      reply = members[Int(asker)].post_call(Server.requests.ask(pumpkin_id, wanted, "", address))
      expect reply.status() == if model.may_ask(asker, wanted) { 200 } else { 400 }
      if reply.status() != 200 { return }
      model.asked.push(Asked { id: reply.text_at(""), asker, grower: model.last_grower, wanted })
      model.addresses[Int(asker)] = address
    }
    :answer(is_to_bo, answer) | :forge(is_to_bo, answer) => {
      asker = if is_to_bo { Member.bo } else { Member.cy }
      at = model.asked.find_last_where(it => it.asker == asker) else return
      sender = if (answer is :withdraw | :close) != (step is :forge(_, _)) {
        asker
      } else {
        model.asked[at].grower
      }

      if model.disabled.has(sender) { return }
      status = send_answer(members[Int(sender)], model.asked[at].id, answer)
      if step is :forge(_, _) {
        expect status == 404
      } else if answer is :grant(_) and not (model.has_grower and sender == model.last_grower) {
        expect status == 403
      } else if model.answered(model.asked[at], answer) is some(request) {
        expect status == 200
        model.asked[at] = request
      } else {
        expect status == 400
      }
    }
    :set_terms(offered, is_paused) => {
      if model.disabled.has(model.last_grower) { return }
      was = Terms { offered: model.offered, is_paused: model.is_paused }
      terms = Terms { offered, is_paused }
      grower = members[Int(model.last_grower)]
      status = if model.is_offered {
        grower.post_call(Server.offers.update(pumpkin_id, Edit.of(was, terms))).status()
      } else {
        grower.post_call(Server.offers.start(pumpkin_id, terms)).status()
      }

      is_enough = offered >= model.asked.sum(it => it.granted)
      expect status == if not model.has_grower { 403 } else if is_enough { 200 } else { 400 }
      if status == 200 {
        model = Model { ..model, offered, is_paused, is_offered: true }
      }
    }
    :grant_all(sender, unseen) => {
      if model.disabled.has(sender) { return }
      listed = model.asked[..max(0, model.asked.size - unseen)].map(it => it.id)
      tally = members[Int(sender)].send(Server.requests.grant_all(listed.reversed()))
      expect tally == model.grant_oldest(sender, listed.size)
    }
  }
}

fn Model.pass_to_recorder(edit self, recorder: Member?) {
  self = Model { ..self, keeper: recorder, has_grower: false, is_offered: false }
  for edit request in @asked {
    if request.status is :waiting { request.status = :declined }
  }
}

data Staff { admin: TestClient, member_ids: List<Text> }

fn upheave(
  edit model: Model,
  edit members: List<TestClient>,
  staff: Staff,
  id: Str,
  upheaval: Upheaval,
) {
  name = Seen.of(Text("1500 Alder 2026"))
  match upheaval {
    :give_up => {
      if model.disabled.has(model.last_grower) { return }
      reply = members[Int(model.last_grower)].post_call(Server.non_members.give_up(id, name))
      expect reply.status() == if model.has_grower { 200 } else { 403 }
      if model.has_grower { model.pass_to_recorder(copy model.last_grower) }
    }
    :take_over => {
      is_allowed = model.keeper is some(keeper) and model.disabled.has(keeper)
      reply = staff.admin.post_call(Server.non_members.take_over(id, name))
      expect reply.status() == if is_allowed { 200 } else { 403 }
      if is_allowed { model.pass_to_recorder(none) }
    }
    :hand_over(to) => {
      handing = Server.non_members.hand_over(id, name, staff.member_ids[Int(to)])
      status = staff.admin.post_call(handing).status()
      expect status
        == if model.has_grower { 403 } else if model.disabled.has(to) { 400 } else { 200 }
      if status == 200 {
        model = Model { ..model, last_grower: to, keeper: to, has_grower: true }
      }
    }
    :pass_on(to) => {
      upheave(edit model, edit members, staff, id, :give_up)
      upheave(edit model, edit members, staff, id, :hand_over(to))
      take_step(edit model, members, id, :set_terms(8, false), "")
      for asker in Member.all {
        take_step(edit model, members, id, :ask(asker, 3), "2 Gourd Road")
      }
    }
    :disable(member) => {
      staff.admin.send(Server.people.set_disabled(staff.member_ids[Int(member)], true))
      if not model.disabled.has(member) { model.disabled.push(member) }
    }
    :enable_all => {
      for member in model.disabled {
        staff.admin.send(Server.people.set_disabled(staff.member_ids[Int(member)], false))
        members[Int(member)] = signed_in(member.name)
      }

      model.disabled.clear()
    }
  }
}

fn outline(letters: [Letter]) -> List<(Text, Status, Int, Text?, Bool)> {
  letters.map(it => (it.id, it.status, it.granted, it.address, it.has_asker_left))
}

fn compare(model: Model, members: [TestClient]) {
  for member in Member.all.filter(it => not model.disabled.has(it)) {
    expect members[Int(member)].send(Server.plans.offers_against()).first()?.seeds_left
      == if model.is_listed() { some(model.left()) } else { none }

    received = model.asked.filter(it => it.grower == member).map(it => {
      has_left = model.disabled.has(it.asker) and it.status is :waiting | :granted
      is_shown = it.status is :granted and not has_left
      address = if is_shown { some(model.addresses[Int(it.asker)]) } else { none }
      (it.id, it.status, it.granted, address, has_left)
    })

    sent: List<(Text, Status, Int, Text?, Bool)> = model.asked
      .filter(it => it.asker == member)
      .map(it => (it.id, it.status, it.granted, none, false))
    expect outline(members[Int(member)].send(Server.mailbox.received())) == received
    expect outline(members[Int(member)].send(Server.mailbox.sent())) == sent.reversed()
  }
}

test "requests for seeds agree with a plain list" (steps: Steps) with scenarios {
  set_time_limit(5m)
  play(() => {
    members = Member.all.map(member => joined(member.name))
    pumpkin_id = offer(members[0], "1500 Alder 2026", 5)
    var model = Model {}
    for n, step in steps {
      take_step(edit model, members, pumpkin_id, step, "{n} Vine Lane")
      compare(model, members)
    }

    kill()
    start([])
    compare(model, members)
  })
}

test "they still agree as the pumpkin changes hands, and members leave and return" (rounds: Rounds)
    with scenarios {
  set_time_limit(5m)
  play(() => {
    accounts = Member.all.map(member => invited(member.name))
    var members = accounts.map(account => account.0), model = Model {}
    staff = Staff { admin: signed_in("admin"), member_ids: accounts.map(account => account.1) }
    pumpkin_id = offer(members[0], "1500 Alder 2026", 5)

    // So that there's always a grant and a waiting request for the first upheaval to meet.
    for step in [Step.ask(:bo, 2), Step.answer(true, :grant(2)), Step.ask(:cy, 1)] {
      take_step(edit model, members, pumpkin_id, step, "1 Vine Lane")
    }

    for round, (first, second, third, fourth, upheaval) in rounds {
      for n, step in [first, second, third, fourth] {
        take_step(edit model, members, pumpkin_id, step, "{round}{n} Vine Lane")
      }

      compare(model, members)
      upheave(edit model, edit members, staff, pumpkin_id, upheaval)
      compare(model, members)
    }

    kill()
    start([])
    compare(model, members)
  })
}

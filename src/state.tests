// These tests break each rule in `State.rules` on purpose. The mutations never do, so nothing else
// would notice if a rule were weakened or removed.
import server/backend { fake_user }
import ./access
import ./details { Weight }
import ./seeds { Status, Terms }

// Ann has two pumpkins, and offers two seeds from "spare". Bo has asked for three, and has recorded
// a non-member's pumpkin.
fn small_exchange() -> State {
  var before = State {}
  before.pumpkins.insert("big", grown_by("ann", 2000))
  before.pumpkins.insert("spare", grown_by("ann", 1000))
  before.pumpkins.insert("famous", Pumpkin { ..grown_by("", 2145), keeper: :recorder("bo") })
  before.offers.insert("spare", offer_of(2))
  before.requests.insert("asked", request_by("bo"))
  before
}

// Returns the name of the first rule that `user_id` would break by making this edit.
fn broken_rule(before: State, user_id: Str, role: Int = 0, make_edit: fn(edit State)) -> Text? {
  var after = copy before, tx = saved_state.fake_tx(user_id, Moment.epoch(), role)
  make_edit(edit after)
  saved_state.run_rules(before, after, edit tx)
  tx.broken_rule.map(rule => Text(rule.text()))
}

fn is_allowed(user_id: Str, role: Int = 0, make_edit: fn(edit State)) -> Bool {
  broken_rule(small_exchange(), user_id, role, make_edit) is none
}

test "only staff can set someone else's name" {
  expect is_allowed("ann", current => current.names.put("ann", "Ann"))
  expect not is_allowed("bo", current => current.names.put("ann", "Ann"))
  expect is_allowed("bo", Role.staff.rank(), current => current.names.put("ann", "Ann"))
}

test "only staff can disable a grower" {
  role = each(0, Role.staff.rank())
  expect is_allowed("bo", role, db => db.disabled.put("ann", Moment.epoch())) == (role > 0)
}

fn grown_by(grower_id: Str, weight: Weight) -> Pumpkin {
  Pumpkin {
    keeper: :grower(grower_id),
    details: Details { weight, grower_name: "Alder", year: 2026 },
  }
}

test "only its grower can record or change a pumpkin" {
  id = each("big", "new")
  expect is_allowed("ann", db => db.pumpkins.put(id, grown_by("ann", 900)))
  expect not is_allowed("bo", db => db.pumpkins.put(id, grown_by("ann", 900)))
  expect not is_allowed(each("ann", "bo"), db => db.pumpkins.put("big", grown_by("bo", 900)))
  expect not is_allowed("bo", db => db.pumpkins.remove("big"))
}

test "only its recorder can record, change or delete a non-member's pumpkin" {
  (user_id, role) = (each("ann", "bo", ""), each(0, Role.admin.rank()))
  recorded = Pumpkin { ..grown_by("", 900), keeper: :recorder("bo") }
  for id in ["famous", "new"] {
    expect is_allowed(user_id, role, db => db.pumpkins.put(id, recorded)) == (user_id == "bo")
  }

  expect is_allowed(user_id, role, db => db.pumpkins.remove("famous")) == (user_id == "bo")
}

test "a pumpkin is never given another's name, though two that already share one can be edited" {
  var before = small_exchange()
  before.pumpkins.insert("twin", grown_by("ann", 2000))
  expect broken_rule(
    before,
    "ann",
    db => db.pumpkins.put(each("new", "twin"), grown_by("ann", 1000)),
  ) == "a pumpkin is never given another's name"
  expect broken_rule(before, "ann", db => set_mother(edit db, "twin", "spare")) is none
}

fn set_mother(edit db: State, id: Str, mother: Str) {
  _ = db.pumpkins.update(id, pumpkin => { pumpkin.details.mother = mother })
}

test "a recorder can't change a pumpkin's parents, or offer its seeds" {
  expect is_allowed("bo", db => _ = db.pumpkins.update("famous", it => { it.details.year = 2015 }))
  expect not is_allowed(
    "bo",
    each(0, Role.admin.rank()),
    db => set_mother(edit db, "famous", "big"),
  )
  expect not is_allowed("bo", db => {
    _ = db.pumpkins.update("famous", it => { it.details.pollinator = "big" })
  })

  expect not is_allowed("bo", db => db.offers.put("famous", offer_of(9)))
}

test "only its grower can change a pumpkin between selfed and sibbed" {
  var before = small_exchange()
  id = each("spare", "famous")
  _ = before.pumpkins.update(id, it => {
    (it.details.mother, it.details.pollinator) = ("big", "big")
  })

  user_id = each("ann", "bo", "sue")
  broken = broken_rule(before, user_id, each(0, Role.admin.rank()), db => {
    _ = db.pumpkins.update(id, it => { it.details.if_same_parent = :sibbed })
  })

  expect (broken is none) == (id == "spare" and user_id == "ann")
}

fn hand_to_cy(edit db: State, id: Str) {
  _ = db.pumpkins.update(id, it => { it.keeper = :grower("cy") })
}

test "only staff can hand a pumpkin over, and never from its grower" {
  expect is_allowed("di", Role.staff.rank(), db => hand_to_cy(edit db, "famous"))
  expect not is_allowed("di", Role.admin.rank(), db => hand_to_cy(edit db, "big"))
  expect not is_allowed(each("bo", "cy"), db => hand_to_cy(edit db, "famous"))
}

fn describe(keeper: Keeper) -> Text {
  match keeper {
    :grower(id) => "grower {id}"
    :recorder(id) => "recorder {id}"
  }
}

// Everyone tries to give "big" to everyone, as its grower and as its recorder. Sue is staff.
fn changes_of_hands(before: State) -> List<Text> {
  people: List<Text> = ["ann", "bo", "sue"]
  var allowed = List<Text>()
  for user_id in people {
    role = if user_id == "sue" { Role.staff.rank() } else { Role.member.rank() }
    for keeper in people.map(id => Keeper.grower(id)) + people.map(id => Keeper.recorder(id)) {
      if before.pumpkins.get("big")?.keeper == keeper { continue }
      moved = Pumpkin { ..grown_by("", 2000), keeper }
      if broken_rule(before, user_id, role, db => db.pumpkins.put("big", moved)) is none {
        allowed.push("{user_id}: to {describe(keeper)}")
      }
    }
  }

  allowed
}

test "of all the ways that a pumpkin could change hands, only these are allowed" {
  var before = small_exchange()
  expect changes_of_hands(before) == ["ann: to recorder ann"]

  _ = before.pumpkins.update("big", it => { it.keeper = :recorder("ann") })
  handovers: List<Text> = ["sue: to grower ann", "sue: to grower bo", "sue: to grower sue"]
  expect changes_of_hands(before) == handovers
}

test "staff can also take over a pumpkin while its keeper is disabled, but not for anyone else" {
  var before = small_exchange()
  keeper = each(Keeper.grower("ann"), Keeper.recorder("ann"))
  _ = before.pumpkins.update("big", it => { it.keeper = keeper })
  as_usual = changes_of_hands(before)
  before.disabled.put("bo", Moment.epoch())
  expect changes_of_hands(before) == as_usual
  before.disabled.put("ann", Moment.epoch())
  expect changes_of_hands(before) == as_usual + ["sue: to recorder sue"]
}

test "a grower who isn't disabled is never robbed, even by staff who disable them as they do it" {
  is_deleted = each(false, true)
  expect broken_rule(small_exchange(), "sue", Role.admin.rank(), db => {
    db.disabled.put("ann", Moment.epoch())
    if is_deleted { db.pumpkins.remove("big") } else { hand_to_cy(edit db, "big") }
  }) == "a grower who isn't disabled is never robbed"
}

test "no change of hands alters a family tree" {
  expect broken_rule(small_exchange(), "ann", db => {
    _ = db.pumpkins.update("big", it => { it.keeper = :recorder("ann") })
    set_mother(edit db, each("big", "spare"), "famous")
  }) == "no change of hands alters a family tree"
}

// Adds "child", whose pollinator is "big".
fn add_child(edit db: State) {
  var child = grown_by("ann", 900)
  child.details.pollinator = "big"
  db.pumpkins.put("child", child)
}

test "no pumpkin is its own ancestor" {
  expect is_allowed("ann", db => add_child(edit db))
  expect not is_allowed("ann", db => {
    add_child(edit db)
    set_mother(edit db, "big", each("big", "child"))
  })
}

test "a parent is a recorded pumpkin, and stays one" {
  expect not is_allowed("ann", db => set_mother(edit db, "big", "gone"))
  expect not is_allowed("ann", db => {
    add_child(edit db)
    db.pumpkins.remove("big")
  })
}

fn offer_of(offered: Int, granted: Size = 0) -> Offer {
  Offer { terms: Terms { offered }, granted }
}

test "only its grower can offer a pumpkin's seeds" {
  expect is_allowed("ann", db => db.offers.put("big", offer_of(9)))
  expect not is_allowed("bo", db => db.offers.put("big", offer_of(9)))
  expect not is_allowed("bo", db => db.offers.remove("spare"))
}

test "an offer has a pumpkin" {
  expect not is_allowed("ann", db => db.pumpkins.remove("spare"))
}

fn request_by(asker_id: Str, status: Status = :waiting, granted: Size = 0) -> Request {
  Request {
    pumpkin_id: "spare",
    grower_id: "ann",
    asker_id,
    wanted: 3,
    message: "",
    asked_at: Moment.epoch(),
    status,
    granted,
  }
}

fn force_grant(edit db: State, seeds: Size, counted: Size) {
  db.requests.put("asked", request_by("bo", :granted, seeds))
  db.offers.put("spare", offer_of(2, counted))
}

test "grants never exceed the number offered, and every seed is counted" {
  expect is_allowed("ann", db => force_grant(edit db, 2, counted: 2))
  expect not is_allowed("ann", db => force_grant(edit db, 3, counted: each(0, 2, 3)))
  expect not is_allowed("bo", db => force_grant(edit db, 2, counted: 2))
}

test "a request is made and withdrawn by its asker, and answered by the grower" {
  user_id = each("ann", "bo", "cy")
  expect is_allowed(user_id, db => db.requests.put("new", request_by("cy"))) == (user_id == "cy")
  expect is_allowed(user_id, db => db.requests.put("asked", request_by("bo", :withdrawn)))
    == (user_id == "bo")
  expect is_allowed(user_id, db => db.requests.put("asked", request_by("bo", :declined)))
    == (user_id == "ann")
  expect not is_allowed(user_id, db => db.requests.put("asked", request_by("cy", :declined)))
  expect not is_allowed(user_id, db => db.requests.remove("asked"))
}

// Gives Bo's request this status, with one seed if it has been granted.
fn set_status(edit db: State, status: Status) {
  seeds = if status is :granted | :mailed | :closed { 1 } else { 0 }
  db.requests.put("asked", request_by("bo", status, seeds))
  db.offers.put("spare", offer_of(2, seeds))
}

test "of all the steps that anyone could give a request, only five are allowed" {
  var allowed = List<Text>()
  for was in Status.all {
    var before = small_exchange()
    set_status(edit before, was)
    for now in Status.all.filter(status => status != was) {
      for user_id in ["ann", "bo", "cy"] {
        if broken_rule(before, user_id, Role.admin.rank(), db => set_status(edit db, now)) is none {
          allowed.push("{user_id}: {was.name} to {now.name}")
        }
      }
    }
  }

  expect allowed == [
    "ann: waiting to granted",
    "ann: waiting to declined",
    "bo: waiting to withdrawn",
    "ann: granted to mailed",
    "bo: granted to closed",
  ]
}

fn is_shown_to_ann(db: State) -> Bool {
  access.address_to_mail_to(db, fake_user("ann"), "asked") is not none
}

test "whenever a grower is shown an address, its owner can end that without the grower's help" {
  var before = small_exchange()
  address: Address = "1 Vine Lane"
  before.addresses.put("bo", Private("bo", address))
  set_status(edit before, each(Status.all))
  if not is_shown_to_ann(before) { return }

  ways_out = Status.all.filter(status => {
    var after = copy before
    set_status(edit after, status)
    broken_rule(before, "bo", db => set_status(edit db, status)) is none
      and not is_shown_to_ann(after)
  })

  expect not ways_out.is_empty()
}

test "a grant can't be cut, undone or passed to someone else" {
  var before = small_exchange()
  force_grant(edit before, 2, counted: 2)
  request = each(request_by("bo", :mailed, 1), request_by("bo"), request_by("cy", :granted, 2))
  expect broken_rule(before, "ann", db => db.requests.put("asked", request))
    == "a grant is never taken back"
}

test "nothing is granted to someone who has left" {
  var before = small_exchange()
  before.disabled.put("bo", Moment.epoch())
  expect broken_rule(before, "ann", db => set_status(edit db, :granted))
    == "nothing is granted to someone who has left"
  expect broken_rule(before, "ann", db => set_status(edit db, :declined)) is none
}

// The rule about offers would refuse a whole grant too, and so hide a mistake in this one.
test "an asker can't mark their own request as granted" {
  granted = request_by("bo", :granted, 1)
  expect broken_rule(small_exchange(), "bo", db => db.requests.put("asked", granted))
    == "only the grower can answer a request, and only once"
}

fn shelve(edit db: State) {
  _ = db.offers.update("spare", it => { it.is_shelved = true })
}

test "a pumpkin that loses its grower leaves no open offer or waiting request" {
  (is_shelved, is_declined) = (each(false, true), each(false, true))
  expect is_allowed("ann", db => {
    _ = db.pumpkins.update("spare", it => { it.keeper = :recorder("ann") })
    if is_shelved { shelve(edit db) }
    if is_declined { db.requests.put("asked", request_by("bo", :declined)) }
  }) == (is_shelved and is_declined)
}

test "staff can shelve an offer and decline its requests only as they take its pumpkin over" {
  var before = small_exchange()
  before.disabled.put("ann", Moment.epoch())
  (staff, declined) = (Role.staff.rank(), request_by("bo", :declined))
  expect broken_rule(before, "sue", staff, db => shelve(edit db)) is not none
  expect broken_rule(before, "sue", staff, db => db.requests.put("asked", declined)) is not none

  offered = each(2, 9)
  broken = broken_rule(before, "sue", staff, db => {
    _ = db.pumpkins.update("spare", it => { it.keeper = :recorder("sue") })
    db.offers.put("spare", Offer { ..offer_of(offered), is_shelved: true })
    db.requests.put("asked", declined)
  })

  expect (broken is none) == (offered == 2)
}

test "neither its old grower nor its new one can grant a request from before a handover" {
  var before = small_exchange()
  hand_to_cy(edit before, "spare")
  granted = request_by("bo", :granted, 1)
  expect broken_rule(before, each("ann", "cy"), db => db.requests.put("asked", granted))
    == "only the grower can answer a request, and only once"
}

test "a request can only be sent to the pumpkin's grower" {
  misdirected = Request { ..request_by("cy"), grower_id: each("bo", "cy") }
  expect not is_allowed("cy", db => db.requests.put("new", misdirected))
}

test "nobody can bury a grower in requests" {
  var before = small_exchange()
  earlier = each(9, 10, 11)
  for n in 0..earlier { before.requests.insert("{n}", request_by("cy", :withdrawn)) }
  expect (broken_rule(before, "cy", db => db.requests.put("new", request_by("cy"))) is none)
    == (earlier < 10)

  // One that an earlier release let in can still be answered.
  before.requests.insert("last", request_by("cy"))
  expect broken_rule(before, "ann", db => db.requests.put("last", request_by("cy", :declined)))
    is none
}

test "only you can change your address" {
  address: Address = "1 Vine Lane"
  expect is_allowed("bo", db => db.addresses.put("bo", Private("bo", address)))
  expect not is_allowed("ann", db => db.addresses.put("bo", Private(each("ann", "bo"), address)))
}

test "only you can change your plan" {
  plan: Plan = ["big"]
  expect is_allowed("bo", db => db.plans.put("bo", Private("bo", plan)))
  expect not is_allowed("ann", db => db.plans.put("bo", Private(each("ann", "bo"), plan)))
}

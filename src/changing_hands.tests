import calls { Edit, Seen }
import test_tabs { css }
import server/scenarios { TestClient, anonymous, checkpoint }
import ./account
import ./crosses
import ./helpers {
  ask_for, change_offer, correct, grow, invited, joined, listed, mailed_code, named, news_for,
  offer, pick, seeds_left, signed_in,
}
import ./mailbox
import ./main { play }
import ./non_members
import ./people
import ./plans
import ./registry
import ./reset
import ./seeds { Status, Terms }

with scenarios

// ## Handing over

test "staff hand a pumpkin to its grower, and can't then take it away" with test_tabs {
  play(() => {
    ((ann, ann_id), gene, admin) = (invited("ann"), joined("gene"), signed_in("admin"))
    id = ann.send(Server.non_members.record(named("2145 McMullen 2015")))
    name = Seen.of(Text("2145 McMullen 2015"))
    expect admin.send(Server.non_members.hand_over(id, name, "nobody")) fails e
      and e.message == "Choose a member who can sign in."
    tab = admin.open_tab("/pumpkins/{id}")
    pick(tab, "Its grower", "gene (gene@example.com)")
    tab.click("Hand it over")
    expect tab.has_text(css("main"), "Grown by gene") and not tab.is_visible("Hand it over")

    parent = grow(gene, "1756 McMullen 2014")
    correct(gene, id, it => it.mother = parent)
    gene.send(Server.offers.start(id, Terms { offered: 5 }))
    expect correct(ann, id, it => it.weight = 1) fails e and e.kind is :forbidden
    expect admin.send(Server.non_members.hand_over(id, name, ann_id)) fails e
      and e.message == "This pumpkin already belongs to its grower."
  })
}

test "a non-member's pumpkin goes neither to whoever claims it, nor to someone who's only invited"
    with test_tabs {
  play(() => {
    (ann, bo, admin) = (joined("ann"), joined("bo"), signed_in("admin"))
    id = ann.send(Server.non_members.record(named("2145 McMullen 2015")))
    expect grow(bo, "2145 McMullen 2015") fails e
      and e.message
        == "2145 McMullen 2015 has already been recorded. If you grew it, staff can hand it to you."

    since = checkpoint()
    admin.send(Server.people.invite("Gene", "gene@example.com", :member))
    code = mailed_code("gene", since)
    gene = admin.send(Server.people.list()).first_where(it => it.name == "Gene") else never
    expect helpers.hand_over(admin, id, gene.id) fails e
      and e.message == "Choose a member who can sign in."

    tab = admin.open_tab("/people")
    tab.click("Delete gene@example.com")
    expect tab.count(css("main li")) == 3 and not tab.screen().contains("Gene")
    expect anonymous().send(Server.reset.set_password(code, "a-password")) fails _
    expect anonymous().send(Server.account.sign_in("gene@example.com", "a-password")) fails _
  })
}

// ## Giving up

test "a grower gives up a pumpkin, after being told what will happen" with test_tabs {
  play(() => {
    (bo, cy) = (joined("bo"), joined("cy"))
    id = offer(bo, "2145 McMullen 2015", 10)
    _ = grow(cy, "1500 Cy 2020", mother: id)
    expect not cy.open_tab("/pumpkins/{id}").is_visible("I didn't grow this")

    tab = bo.open_tab("/pumpkins/{id}")
    tab.click("I didn't grow this")
    expect tab.has_text(css("dialog"), "a non-member's pumpkin, with you as its recorder")
    expect tab.has_text(css("dialog"), "waiting requests will be declined")
    expect tab.is_visible("Give up 2145 McMullen 2015?")
    expect tab.has_text(css("dialog"), "Only staff can hand it back to you.")
    tab.click("Cancel")
    expect tab.has_text(css("main"), "Grown by bo")

    tab.click("I didn't grow this")
    tab.click("Give it up")
    expect tab.has_text(css("main"), "Grown by McMullen (not a member)")
    expect tab.texts(css(".seed-packet")) == ["No seeds are on offer."]
    expect tab.is_visible("Edit") and not tab.is_visible("I didn't grow this")
    expect tab.texts(css(".offspring a")) == ["1500 Cy 2020"]
  })
}

fn received_by(member: TestClient) -> List<(Text, Status, Text?)> {
  member.send(Server.mailbox.received()).map(it => (it.asker, it.status, it.address))
}

test "a pumpkin that's given up and handed on keeps its grants, and its requests stay private" {
  play(() => {
    ((ann, ann_id), bo, cy, di) = (invited("ann"), joined("bo"), joined("cy"), joined("di"))
    admin = signed_in("admin")
    id = grow(bo, "2145 McMullen 2015")
    terms = Terms { offered: 10, most_each: 5 }
    bo.send(Server.offers.start(id, terms))
    child = grow(cy, "1500 Cy 2020", mother: id)
    cy.send(Server.plans.add(id))
    to_cy = ask_for(cy, id, 3)
    bo.send(Server.requests.grant(to_cy, 3))
    to_di = ask_for(di, id, 2)
    expect helpers.take_over(admin, id) fails e
      and e.message == "A pumpkin can only be taken over while its grower or recorder is disabled."
    expect helpers.give_up(cy, id) fails e and e.kind is :forbidden
    expect listed(cy) == [("2145 McMullen 2015", 7)]
    expect received_by(bo) == [("cy", :granted, some("1 Vine Lane")), ("di", :waiting, none)]

    since = checkpoint()
    helpers.give_up(bo, id)
    expect cy.send(Server.registry.profile(id)).pumpkin.grower == "McMullen (not a member)"
    expect listed(cy).is_empty() and bo.send(Server.pumpkins.mine()).is_empty()
    expect cy.send(Server.crosses.ranking(child, :closest, 1, none)).candidates.is_empty()
    expect news_for("di", since) == ["Your request for seeds from 2145 McMullen 2015 was declined."]
    expect ask_for(di, id, 2) fails e and e.message == "These seeds aren't on offer."
    elder = grow(bo, "900 Birch 2010")
    expect correct(bo, id, it => it.mother = elder) fails e and e.kind is :forbidden
    expect bo.send(Server.offers.start(id, terms)) fails e and e.kind is :forbidden
    raising = Server.offers.update(id, Edit.of(terms, Terms { offered: 20 }))
    expect bo.send(raising) fails e and e.kind is :forbidden
    expect bo.send(Server.requests.grant(to_di, 1)) fails e and e.kind is :forbidden
    expect received_by(bo) == [("cy", :granted, some("1 Vine Lane")), ("di", :declined, none)]
    bo.send(Server.requests.mark_mailed(to_cy))
    expect cy.send(Server.registry.profile(child)).tree[1]?.id == id
    expect cy.send(Server.plans.mine()).map(it => it.id) == [id]

    helpers.hand_over(admin, id, ann_id)
    expect listed(cy).is_empty() and received_by(ann).is_empty() and received_by(admin).is_empty()
    expect ask_for(di, id, 2) fails e and e.message == "These seeds aren't on offer."
    expect ann.send(raising) fails e and e.message == "You haven't offered these seeds."
    expect ann.send(Server.offers.start(id, Terms { offered: 2 })) fails e
      and e.message == "An earlier offer granted 3, so offer at least that many."
    ann.send(Server.offers.start(id, Terms { offered: 8 }))
    expect listed(cy) == [("2145 McMullen 2015", 5)]
    _ = ask_for(bo, id, 1)
    expect received_by(ann) == [("bo", :waiting, none)]
    expect received_by(bo) == [("cy", :mailed, none), ("di", :declined, none)]
  })
}

test "a new grower makes their own offer, and is told what was granted earlier" with test_tabs {
  play(() => {
    ((ann, ann_id), bo) = (invited("ann"), joined("bo"))
    id = offer(bo, "2145 McMullen 2015", 10)
    change_offer(bo, id, it => it.note = "Send me $50")
    bo.send(Server.requests.grant(ask_for(joined("cy"), id, 3), 3))
    helpers.give_up(bo, id)
    helpers.hand_over(signed_in("admin"), id, ann_id)

    tab = ann.open_tab("/pumpkins/{id}")
    tab.click("Offer seeds")
    expect tab.has_text(css("dialog"), "An earlier offer granted 3 seeds")
    tab.type("Seeds offered in all", "2")
    tab.click("Save offer")
    expect tab.is_visible("An earlier offer granted 3, so offer at least that many.")
    tab.type("Seeds offered in all", "8")
    tab.click("Save offer")
    expect tab.is_visible("5 of 8 seeds left") and not tab.received_text().contains("$50")
  })
}

test "after a handover, each request and grant is still put down to the right grower"
    with test_tabs {
  play(() => {
    ((ann, ann_id), bo, cy) = (invited("ann"), joined("bo"), joined("cy"))
    id = offer(bo, "2145 McMullen 2015", 10)
    _ = grow(bo, "900 Birch 2010")
    bo.send(Server.requests.grant(ask_for(cy, id, 3), 3))
    helpers.give_up(bo, id)
    helpers.hand_over(signed_in("admin"), id, ann_id)
    ann.send(Server.offers.start(id, Terms { offered: 8 }))

    // Cy asked Bo for these seeds today, but Ann hasn't heard of that.
    since = checkpoint()
    ann.send(Server.requests.grant(ask_for(cy, id, 2), 1))
    expect news_for("ann", since) == ["A grower has asked for seeds from 2145 McMullen 2015."]
    expect cy.open_tab("/requests?tray=sent").texts(css(".what"))
      == ["You asked ann for 2 seeds", "You asked bo for 3 seeds"]
    expect [ann, bo].map(it => it.open_tab("/patch").texts(css(".stats dd"))[2]) == ["1", "3"]
  })
}

test "a pumpkin that was given up can be deleted, unless someone asked for its seeds" {
  play(() => {
    bo = joined("bo")
    (unwanted, wanted) = (offer(bo, "5 Junk 2026", 10), offer(bo, "6 Junk 2026", 10))
    _ = ask_for(joined("cy"), wanted, 1)
    for id in [copy unwanted, copy wanted] { helpers.give_up(bo, id) }
    bo.send(Server.pumpkins.delete(unwanted, Seen.of(named("5 Junk 2026"))))
    expect bo.send(Server.pumpkins.delete(wanted, Seen.of(named("6 Junk 2026")))) fails e
      and e.message == "Someone has asked for this pumpkin's seeds, so it can't be deleted."
  })
}

// ## Taking over

test "staff take over a disabled member's pumpkin, after being told what will happen"
    with test_tabs {
  play(() => {
    ((bo, bo_id), cy, admin) = (invited("bo"), joined("cy"), signed_in("admin"))
    id = offer(bo, "2145 McMullen 2015", 10)
    expect not admin.open_tab("/pumpkins/{id}").is_visible("Take it over")
    admin.send(Server.people.set_disabled(bo_id, true))
    expect not cy.open_tab("/pumpkins/{id}").is_visible("Take it over")

    tab = admin.open_tab("/pumpkins/{id}")
    tab.click("Take it over")
    expect tab.has_text(css("dialog"), "a non-member's pumpkin, with you as its recorder")
    expect tab.is_visible("Take over 2145 McMullen 2015?")
    expect tab.has_text(css("dialog"), "Enabling their account won't give it back.")
    tab.click("Cancel")
    expect tab.has_text(css("main"), "Grown by bo")

    tab.click("Take it over")
    tab.click("Become its recorder")
    expect tab.has_text(css("main"), "Grown by McMullen (not a member)")
    expect tab.is_visible("Edit") and tab.is_visible("Hand it over")
    expect not tab.is_visible("Take it over")
  })
}

test "staff mend and delete what a disabled member left, who doesn't get it back" {
  play(() => {
    ((di, di_id), cy, (sue, _)) = (invited("di"), joined("cy"), invited("sue", :staff))
    famous = di.send(Server.non_members.record(named("2009 Wallace 2012")))
    child = grow(cy, "1600 Cy 2020", mother: famous)
    correct(di, famous, it => it = named("1 Junk 2026"))
    junk = offer(di, "5 Junk 2026", 10)
    expect helpers.take_over(sue, famous) fails e and e.kind is :forbidden

    sue.send(Server.people.set_disabled(di_id, true))
    for id in [copy famous, copy junk] {
      expect helpers.take_over(cy, id) fails e and e.kind is :forbidden
      helpers.take_over(sue, id)
    }

    correct(sue, famous, it => it = named("2009 Wallace 2012"))
    elder = grow(cy, "900 Cy 2010")
    expect correct(sue, famous, it => it.mother = elder) fails e
      and e.message == "Only its grower can change a pumpkin's parents."
    sue.send(Server.pumpkins.delete(junk, Seen.of(named("5 Junk 2026"))))
    expect cy.send(Server.registry.profile(junk)) fails e and e.kind is :not_found
    expect cy.send(Server.registry.profile(child)).tree[1]?.name == "2009 Wallace 2012"

    sue.send(Server.people.set_disabled(di_id, false))
    expect correct(signed_in("di"), famous, it => it.weight = 1) fails e and e.kind is :forbidden
  })
}

test "a takeover declines what was waiting, and leaves a grant with the member who made it" {
  play(() => {
    ((bo, bo_id), cy, di, admin) = (invited("bo"), joined("cy"), joined("di"), signed_in("admin"))
    (id, other) = (offer(bo, "2145 McMullen 2015", 10), offer(bo, "900 Birch 2026", 5))
    to_cy = ask_for(cy, id, 3)
    bo.send(Server.requests.grant(to_cy, 3))
    for wanted in [copy id, copy other] { _ = ask_for(di, wanted, 2) }
    admin.send(Server.people.set_disabled(bo_id, true))
    since = checkpoint()
    helpers.take_over(admin, id)
    expect news_for("di", since) == ["Your request for seeds from 2145 McMullen 2015 was declined."]
    expect received_by(admin).is_empty()
    expect admin.send(Server.requests.mark_mailed(to_cy)) fails e and e.kind is :not_found

    admin.send(Server.people.set_disabled(bo_id, false))
    expect listed(cy) == [("900 Birch 2026", 5)]
    expect received_by(signed_in("bo"))
      == [("cy", :granted, some("1 Vine Lane")), ("di", :declined, none), ("di", :waiting, none)]
  })
}

// ## From a false claim to the real grower

// What may have happened to a pumpkin while it was falsely claimed.
type Use = offspring | plan | grant | waiting | pause
type Uses = List<Use> where it.size <= 5

// Returns how many seeds were granted.
fn put_to_use(claimant: TestClient, id: Str, uses: [Use]) -> Int {
  for n, use in uses {
    other = joined("other-{n}")
    change_offer(claimant, id, it => it.is_paused = use is :pause)
    if use is :offspring { _ = grow(other, "{1000 + n} Other 2020", mother: id) }
    if use is :plan { other.send(Server.plans.add(id)) }
    if use is :grant {
      claimant.send(Server.requests.grant(ask_for(other, id, 1), 1))
    }

    if use is :waiting { _ = ask_for(other, id, 1) }
  }

  uses.count(use => use is :grant)
}

test "whatever has been done with a falsely claimed pumpkin, its real grower can get it" (
  uses: Uses,
  does_own_up: Bool,
) with test_tabs {
  set_time_limit(5m)
  play(() => {
    ((ann, ann_id), (bo, bo_id), admin) = (invited("ann"), invited("bo"), signed_in("admin"))
    id = offer(bo, "2145 McMullen 2015", 10, mother: grow(bo, "900 Birch 2010"))
    granted = put_to_use(bo, id, uses)
    before = ann.send(Server.registry.profile(id))

    if does_own_up {
      tab = bo.open_tab("/pumpkins/{id}")
      tab.click("I didn't grow this")
      tab.click("Give it up")
    } else {
      admin.send(Server.people.set_disabled(bo_id, true))
      tab = admin.open_tab("/pumpkins/{id}")
      tab.click("Take it over")
      tab.click("Become its recorder")
    }

    helpers.hand_over(admin, id, ann_id)
    after = ann.send(Server.registry.profile(id))
    expect after.tree[1..] == before.tree[1..] and after.offspring == before.offspring
    correct(ann, id, it => it.mother = none)
    ann.send(Server.offers.start(id, Terms { offered: 8 }))
    expect seeds_left(ann, id) == 8 - granted
  })
}

import calls { Edit, Seen }
import extra/data_table { Query }
import server/access_test { Customer }
import server/scenarios { TestClient, anonymous, checkpoint }
import server/two_worlds
import ./addresses
import ./crosses { Order }
import ./helpers {
  ask_for, correct, give_up, grow, hand_over, invited, joined, mailed_code, named, offer,
  seeds_left, signed_in, take_over,
}
import ./main { play }
import ./non_members
import ./people
import ./plans
import ./pumpkins
import ./registry
import ./requests
import ./reset

test "a visitor can't see or do anything" with scenarios {
  play(() => {
    id = offer(joined("ann"), "1500 Alder 2026", 5)
    (request, visitor) = (ask_for(joined("bo"), id, 2), anonymous())
    expect visitor.send(Server.registry.list(Query {})) fails e and e.kind is :signed_out
    expect visitor.send(Server.registry.profile(id)) fails e and e.kind is :signed_out
    expect visitor.send(Server.crosses.ranking(id, :closest, 1, none)) fails e
      and e.kind is :signed_out
    expect seeds_left(visitor, id) fails e and e.kind is :signed_out
    expect grow(visitor, "900 Birch 2026") fails e and e.kind is :signed_out
    expect ask_for(visitor, id, 1) fails e and e.kind is :signed_out
    expect visitor.send(Server.requests.grant(request, 1)) fails e and e.kind is :signed_out
  })
}

const saving_a_pumpkin =
  "/_calls/pumpkins/record /_calls/pumpkins/update /_calls/non_members/record"

// This fails if a user can see or change what's another's, or use what's only for staff. It finds
// each export by itself. What the app is meant to share is listed here.
test "each route keeps users apart" with scenarios {
  set_time_limit(5m)
  access_test.run(play, set_up_users, [
    :shared("/_calls/account/join"),
    :shared("/_calls/reset/*"),
    :shared("/_calls/registry/*"),
    :shared("/_calls/crosses/ranking"),
    :shared("/_calls/offers/packet"),
    :shared_input("/_calls/requests/ask", "pumpkin_id"),
    // Two growers may have the same surname.
    :shared_input(saving_a_pumpkin, "grower_name"),
    // A plan names other people's pumpkins. A test below checks that it's still a secret.
    :shared_input("/_calls/plans/add /_calls/plans/remove", "id"),
    :shared_reply("/_calls/plans/mine /_calls/plans/offers_against"),
    // Anyone's pumpkin may be a parent, and is then named beside its offspring.
    :shared_input(saving_a_pumpkin, "mother"),
    :shared_input(saving_a_pumpkin, "pollinator"),
    :shared_reply("/_calls/pumpkins/mine"),
  ])
}

// The test above lets a `:shared` route send anything. Each of the rest plays a scene twice,
// changing only a secret, and fails if any route then sends an outsider something different.
test "only staff can tell what a member's email address is" with scenarios {
  set_time_limit(10m)
  two_worlds.run(play, worlds => {
    (admin, (bo, _)) = (signed_in("admin"), invited("bo"))
    use_the_exchange(bo, joined("cy"), "Birch")
    outsiders = [bo, anonymous()]
    _ = worlds.secretly_either(
      owner: admin,
      outsiders: outsiders,
      () => admin.post_call(Server.people.invite("Ann", "ann@example.com", :member)),
      () => admin.post_call(Server.people.invite("Ann", "amy@example.com", :member)),
    )

    pry(outsiders)
  })
}

test "nobody can tell where a member lives before granting them seeds" with scenarios {
  set_time_limit(10m)
  two_worlds.run(
    play,
    worlds => {
      (ann, bo, cy) = (joined("ann"), joined("bo"), joined("cy"))
      use_the_exchange(ann, cy, "Alder")
      id = offer(ann, "2000 Alder 2026", 5)
      outsiders = [ann, cy, signed_in("admin"), anonymous()]
      _ = worlds.secretly_either(
        owner: bo,
        outsiders: outsiders,
        () => bo.post_call(Server.requests.ask(id, 1, "", "1 Vine Lane")),
        () => bo.post_call(Server.requests.ask(id, 1, "", "2 Gourd Road")),
      )

      pry(outsiders)
    },
    except: ["POST /_calls/requests/grant", "POST /_calls/requests/grant_all"],
  )
}

test "only the grower can tell what a request says" with scenarios {
  set_time_limit(10m)
  two_worlds.run(play, worlds => {
    (ann, bo, cy) = (joined("ann"), joined("bo"), joined("cy"))
    use_the_exchange(cy, ann, "Cedar")
    id = offer(ann, "2000 Alder 2026", 5)
    outsiders = [cy, signed_in("admin"), anonymous()]
    _ = worlds.secretly_either(
      owner: bo,
      outsiders: outsiders,
      () => bo.post_call(Server.requests.ask(id, 1, "Just the one", "1 Vine Lane")),
      () => bo.post_call(Server.requests.ask(id, 3, "And two spares", "1 Vine Lane")),
    )

    pry(outsiders)
  })
}

test "only the grower can tell that anyone has asked for their seeds" with scenarios {
  set_time_limit(10m)
  two_worlds.run(play, worlds => {
    (ann, bo, cy) = (joined("ann"), joined("bo"), joined("cy"))
    use_the_exchange(cy, ann, "Cedar")
    id = offer(ann, "2000 Alder 2026", 5)
    outsiders = [cy, signed_in("admin"), anonymous()]
    _ = worlds.secretly(
      owner: bo,
      outsiders: outsiders,
      () => bo.post_call(Server.requests.ask(id, 1, "", "1 Vine Lane")),
    )

    pry(outsiders)
  })
}

test "a new grower and staff can't tell what an earlier request says" with scenarios {
  set_time_limit(10m)
  two_worlds.run(play, worlds => {
    ((ann, ann_id), bo, cy, admin) =
      (invited("ann"), joined("bo"), joined("cy"), signed_in("admin"))
    use_the_exchange(ann, admin, "Alder")
    id = offer(bo, "2145 McMullen 2015", 5)
    outsiders = [ann, copy admin, anonymous()]
    _ = worlds.secretly_either(
      owner: cy,
      outsiders: outsiders,
      () => cy.post_call(Server.requests.ask(id, 1, "Just the one", "1 Vine Lane")),
      () => cy.post_call(Server.requests.ask(id, 3, "And two spares", "2 Gourd Road")),
    )

    give_up(bo, id)
    hand_over(admin, id, ann_id)
    pry(outsiders)
  })
}

test "a grower can't tell where a member moves to after they've closed their request"
    with scenarios {
  set_time_limit(10m)
  two_worlds.run(play, worlds => {
    (ann, bo, cy) = (joined("ann"), joined("bo"), joined("cy"))
    use_the_exchange(ann, bo, "Alder")
    request = ask_for(cy, offer(ann, "2000 Alder 2026", 5), 2)
    ann.send(Server.requests.grant(request, 2))
    cy.send(Server.requests.close(request))
    outsiders = [ann, signed_in("admin"), anonymous()]
    moving = Server.addresses.update(Edit.of("1 Vine Lane", "9 New Road"))
    _ = worlds.secretly(owner: cy, outsiders: outsiders, () => cy.post_call(moving))
    pry(outsiders)
  })
}

test "nobody can tell what's in someone else's plan" with scenarios {
  set_time_limit(10m)
  two_worlds.run(play, worlds => {
    (ann, bo, admin) = (joined("ann"), joined("bo"), signed_in("admin"))
    use_the_exchange(ann, admin, "Alder")
    id = offer(ann, "2000 Alder 2026", 5)
    outsiders = [ann, admin, anonymous()]
    _ = worlds.secretly(owner: bo, outsiders: outsiders, () => bo.post_call(Server.plans.add(id)))
    pry(outsiders)
  })
}

// Makes the calls that two_worlds can't cover by itself: the ranking has too many combinations of
// arguments, and a password can only be set with a mailed code. The first outsider is a member.
fn pry(outsiders: [TestClient]) {
  ids = outsiders[0].send(Server.plans.offers_against()).map(it => it.pumpkin.id)
  for n, outsider in outsiders {
    for mate_id in ids {
      for order in Order.all {
        _ = outsider.post_call(Server.crosses.ranking(mate_id, order, 1, none))
        for id in ids {
          _ = outsider.post_call(Server.crosses.ranking(mate_id, order, 1, id))
        }
      }
    }

    // It's a spare account's password, since setting their own would sign them out.
    spare: Text = "spare-{n}"
    _ = joined(spare)
    since = checkpoint()
    outsider.send(Server.reset.send_link("{spare}@example.com"))
    outsider.send(Server.reset.set_password(mailed_code(spare, since), "another-password"))
  }
}

// List what a lower role may use after `except`, so that a route that's added later is refused too.
const only_for_admins = """
  /_calls/people/* except /_calls/people/list /_calls/people/invite /_calls/people/withdraw
  /_calls/people/set_disabled
  """

// This is called for each of two users, on one server. If the test can't make an export work, it
// prints a line to add here, and a release waits for that.
fn set_up_users(name: Str) -> Customer {
  (user, signed_out, admin) = (joined(name), joined("old-{name}"), signed_in("admin"))
  expect signed_out.post("/_calls/sign_out", "").status() == 204
  ((clerk, _), (leaver, leaver_id)) =
    (invited("clerk-{name}", :staff), invited("left-{name}", :staff))
  (neighbor, neighbor_id) = invited("near-{name}")
  use_the_exchange(user, neighbor, name)
  (gone, gone_id) = invited("gone-{name}")
  left_behind = ["300", "400"].map(pounds => grow(gone, "{pounds} {name} 2026"))
  clerk.send(Server.people.set_disabled(gone_id, true))
  take_over(clerk, left_behind[0])

  for (pounds, grower_id) in [(2009, neighbor_id), (1818, leaver_id)] {
    famous: Text = "{pounds} {name} 2012"
    famous_id = user.send(Server.non_members.record(named(famous)))
    clerk.send(Server.non_members.hand_over(famous_id, Seen.of(famous), grower_id))
  }

  Customer {
    people: [user, neighbor],
    staff: [copy admin, copy clerk],  // They may see every user's data.
    staff_only: [
      "/_calls/people/*", "/_calls/non_members/hand_over", "/_calls/non_members/take_over",
    ],
    refused: [(signed_out, "/_calls/account/my_name"), (clerk, only_for_admins)],
    leavers: [(leaver, admin.new_call(Server.people.set_disabled(leaver_id, true)))],
  }
}

// Gives these tests an example of each call that they can't make up. They do make up offers/update,
// and an example of it only stops the access test from trying it.
fn use_the_exchange(user: TestClient, neighbor: TestClient, name: Str) {
  _ = user.send(Server.non_members.record(named("2145 {name} 2015")))
  mistake = "100 {name} 2026"
  user.send(Server.pumpkins.delete(grow(user, mistake), Seen.of(named(mistake))))
  give_up(user, grow(user, "200 {name} 2026"))
  id = offer(user, "1500 {name} 2026", 500)
  correct(user, id, it => it.notes = "Grown by {name}")
  _ = user.send(Server.addresses.update(Edit.of("", "{name} Farm")))

  asking = Server.requests.ask(id, 1, "Please, {name}", "{name} Lane")
  mailed = neighbor.send(asking)
  user.send(Server.requests.grant(mailed, 1))
  user.send(Server.requests.mark_mailed(mailed))
  user.send(Server.requests.grant(neighbor.send(asking), 1))
  _ = user.send(Server.requests.grant_all([neighbor.send(asking)]))
  user.send(Server.requests.decline(neighbor.send(asking)))
  _ = neighbor.send(asking)

  theirs = offer(neighbor, "1400 {name} 2026", 500)
  user.send(Server.plans.add(theirs))
  asking_back = Server.requests.ask(theirs, 1, "", "{name} Farm")
  user.send(Server.requests.withdraw(user.send(asking_back)))
  closed = user.send(asking_back)
  neighbor.send(Server.requests.grant(closed, 1))
  user.send(Server.requests.close(closed))
}

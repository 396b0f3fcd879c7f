import server/scenarios { Checkpoint, checkpoint, kill, set_peer, start, wait }
import ./helpers { ask_for, invited, joined, news_for, offer, signed_in }
import ./main { play }
import ./people
import ./requests

with scenarios

test "the grower is told of a request, and the asker of each answer" {
  play(() => {
    (ann, bo, cy) = (joined("ann"), joined("bo"), joined("cy"))
    (id, since) = (offer(ann, "1500 Alder 2026", 5), checkpoint())
    request = ask_for(bo, id, 3)
    expect news_for("ann", since) == ["A grower has asked for seeds from 1500 Alder 2026."]
    ann.send(Server.requests.grant(request, 2))
    expect news_for("bo", since) == ["You've been granted 2 seeds from 1500 Alder 2026."]
    ann.send(Server.requests.mark_mailed(request))
    expect news_for("bo", since)[1..] == ["Your seeds from 1500 Alder 2026 are in the mail."]
    ann.send(Server.requests.decline(ask_for(cy, id, 1)))
    expect news_for("cy", since) == ["Your request for seeds from 1500 Alder 2026 was declined."]
  })
}

// The last line of each email that was sent to this member.
fn links_for(name: Str, since: Checkpoint) -> List<Text> {
  sent = since.outgoing_calls("MAIL {name}@example.com")
  sent.map(call => Text(scenarios.last_as_reply([call]).body.trim().lines().last() else ""))
}

test "an email links to its reader's tray, and one that's due to a disabled member is never sent" {
  play(() => {
    (ann, bo, (di, di_id), admin) = (joined("ann"), joined("bo"), invited("di"), signed_in("admin"))
    (id, since) = (offer(ann, "1500 P 2026", 3), checkpoint())
    asked = [ask_for(bo, id, 1), ask_for(di, id, 1)]
    admin.send(Server.people.set_disabled(di_id, true))
    for request in asked { ann.send(Server.requests.decline(request)) }
    wait(1m)
    admin.send(Server.people.set_disabled(di_id, false))
    wait(24h)
    expect links_for("bo", since) == ["https://app.example/requests?tray=sent"]
    expect links_for("di", since).is_empty()
    expect links_for("ann", since)
      == List.filled(2, Text("https://app.example/requests?tray=received"))
  })
}

test "asking and withdrawing over and over sends the grower one email a day" {
  play(() => {
    (ann, bo) = (joined("ann"), joined("bo"))
    (id, since) = (offer(ann, "1500 Alder 2026", 5), checkpoint())
    for _ in 0..3 {
      request = ask_for(bo, id, 1)
      expect news_for("ann", since).size == 1
      bo.send(Server.requests.withdraw(request))
    }

    wait(25h)
    _ = ask_for(bo, id, 1)
    expect news_for("ann", since).size == 2
  })
}

test "a grower hears of each request in a day, but for one that follows a withdrawal" {
  play(() => {
    (ann, bo) = (joined("ann"), joined("bo"))
    (id, since) = (offer(ann, "1500 Alder 2026", 20), checkpoint())
    var totals = List<Int>()
    for nth in 1..=5 {
      request = ask_for(bo, id, 2)
      totals.push(news_for("ann", since).size)
      match nth {
        1 | 4 => ann.send(Server.requests.decline(request))
        2 => ann.send(Server.requests.grant(request, 2))
        3 => bo.send(Server.requests.withdraw(request))
        else => {}
      }
    }

    expect totals == [1, 2, 3, 3, 4]
  })
}

test "a grower hears of a request that's withdrawn and made again while the mail is down" {
  play(() => {
    (ann, bo) = (joined("ann"), joined("bo"))
    (id, since) = (offer(ann, "1500 Alder 2026", 5), checkpoint())
    set_peer("smtp", :down)
    bo.send(Server.requests.withdraw(ask_for(bo, id, 1)))
    _ = ask_for(bo, id, 3)
    wait(1m)
    set_peer("smtp", :ok)
    wait(15m)
    expect news_for("ann", since) == ["A grower has asked for seeds from 1500 Alder 2026."]
  })
}

test "an email outlasts an outage of under three days, and is dropped after that" {
  set_time_limit(2m)
  play(() => {
    (ann, bo) = (joined("ann"), joined("bo"))
    (id, since, outage) = (offer(ann, "1500 Alder 2026", 5), checkpoint(), each(71h, 73h))
    set_peer("smtp", :down)
    _ = ask_for(bo, id, 1)
    wait(outage)
    set_peer("smtp", :ok)
    wait(1h)
    expect news_for("ann", since).size == Int(outage < 72h)
  })
}

type Ending = withdrawn | declined | granted | mailed
type Endings = List<Ending> where it.size <= 6

// Bo asks for the same seeds once for each ending, and then once more, all in one day.
test "everyone gets each email that's due, however late it's sent" (
  endings: Endings,
  is_mail_down: Bool,
) {
  set_time_limit(2m)
  play(() => {
    (ann, bo) = (joined("ann"), joined("bo"))
    (id, since) = (offer(ann, "1500 Alder 2026", 50), checkpoint())
    if is_mail_down { set_peer("smtp", :down) }
    var due_to_bo = List<Text>()
    for ending in endings {
      request = ask_for(bo, id, 3)
      if ending is :withdrawn { bo.send(Server.requests.withdraw(request)) }
      if ending is :declined {
        ann.send(Server.requests.decline(request))
        due_to_bo.push("Your request for seeds from 1500 Alder 2026 was declined.")
      }

      if ending is :granted | :mailed {
        ann.send(Server.requests.grant(request, 2))
        due_to_bo.push("You've been granted 2 seeds from 1500 Alder 2026.")
      }

      if ending is :mailed {
        ann.send(Server.requests.mark_mailed(request))
        due_to_bo.push("Your seeds from 1500 Alder 2026 are in the mail.")
      }
    }

    _ = ask_for(bo, id, 3)
    if is_mail_down {
      wait(1m)
      kill()
      start([])
      set_peer("smtp", :ok)
    }

    wait(15m)
    answered = endings.count(it => it is not :withdrawn)
    expect news_for("ann", since)
      == List.filled(1 + answered, Text("A grower has asked for seeds from 1500 Alder 2026."))
    expect news_for("bo", since).sorted() == due_to_bo.sorted()
  })
}

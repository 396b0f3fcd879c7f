// Granting every waiting request at once.
import test_tabs { BrowserTab, css }
import server/scenarios { TestClient, becomes_true, checkpoint, kill, start, wait }
import ./fixtures { Exchange, exchange_with }
import ./helpers { answers, ask_for, change_offer, joined, news_for, offer, seeds_left, signed_in }
import ./main { play }
import ./offers
import ./people
import ./requests { Tally }

with scenarios

fn Exchange.left(self) -> (Int, Int) { (seeds_left(@ann, @p), seeds_left(@ann, @q)) }

fn Exchange.email_counts(self) -> List<Int> {
  ["bo", "cy", "di"].map(name => news_for(name, @since).size)
}

// The requests, the seeds, and how many still wait.
fn grant_all(grower: TestClient, listed: List<Text>) -> (Int, Int, Int) {
  Tally { requests: count, seeds, still_waiting } = grower.send(Server.requests.grant_all(listed))
  (count, seeds, still_waiting)
}

test "only the listed requests are granted, and each once, however often it's listed or sent" {
  play(() => {
    exchange = exchange_with(waiting: 4)
    listed = exchange.asked[1..] + exchange.asked[1..] + ["no such request"]
    expect grant_all(exchange.ann, []) == (0, 0, 4)
    expect grant_all(exchange.ann, listed) == (3, 8, 1)
    expect grant_all(exchange.ann, listed) == (0, 0, 1)
    expect answers(exchange.ann) == "waiting 5 2 1" and exchange.left() == (15, 7)
    expect exchange.email_counts() == [1, 1, 1]
  })
}

test "nobody grants a request that was made to someone else" {
  play(() => {
    Exchange { ann, bo, cy, asked, .. } = exchange_with(waiting: 4)
    r = offer(bo, "1300 R 2026", 10)
    to_bo: List<Text> = [ask_for(ann, r, 2), ask_for(cy, r, 2)]
    expect grant_all(bo, asked) == (0, 0, 2)
    expect grant_all(signed_in("admin"), asked + to_bo) == (0, 0, 0)
    expect grant_all(bo, asked + to_bo) == (2, 4, 0)
    expect answers(ann) == "waiting waiting waiting waiting" and answers(bo) == "2 2"
  })
}

test "the oldest get the seeds, and a request for more than are left waits without stopping others" {
  play(() => {
    ann = joined("ann")
    (id, since) = (offer(ann, "1500 P 2026", 7, most_each: 5), checkpoint())
    asked = [("bo", 5), ("cy", 4), ("di", 2), ("ed", 1)].map(
      ((name, wanted)) => ask_for(joined(name), id, wanted)
    )
    listed = if each(false, true) { asked.reversed() } else { copy asked }
    expect grant_all(ann, listed) == (2, 7, 2)
    expect answers(ann) == "5 waiting 2 waiting" and seeds_left(ann, id) == 0
    expect not news_for("cy", since).any(line => line.contains("granted"))

    change_offer(ann, id, it => it.offered = 11)
    expect grant_all(ann, listed) == (1, 4, 1)
    expect answers(ann) == "5 4 2 waiting"
  })
}

test "a limit for each request that was lowered since doesn't cut a grant" {
  play(() => {
    exchange = exchange_with(waiting: 4)
    change_offer(exchange.ann, exchange.p, it => it.most_each = 1)
    expect grant_all(exchange.ann, exchange.asked) == (4, 11, 0)
  })
}

test "a crash or a failing disk leaves all of the grants or none, and a repeat finishes them" {
  set_time_limit(2m)
  play(() => {
    exchange = exchange_with(waiting: 4)
    granting = Server.requests.grant_all(exchange.asked)
    same_call = exchange.ann.with_header("idempotency-key", "first-press")
    _ = simulate(() => same_call.post_call(granting))
    expect answers(exchange.ann) is "3 5 2 1" | "waiting waiting waiting waiting"
    expect same_call.send(granting) == Tally { requests: 4, seeds: 11, still_waiting: 0 }
    expect answers(exchange.ann) == "3 5 2 1" and exchange.left() == (12, 7)
  })
}

// ## Through the page

fn open_confirmation(grower: TestClient) -> BrowserTab {
  tab = grower.open_tab("/requests")
  tab.click("Grant all")
  tab
}

// The toast's words, without its button.
fn message(tab: BrowserTab) -> Text { tab.texts(css(".toast")).join(" and ").replace(" ×", "") }

fn confirm(tab: BrowserTab) -> Text {
  tab.click("Grant them")
  message(tab)
}

const all_four = "You granted 4 requests and 11 seeds. No requests are still waiting."
const none_granted = "You granted 0 requests and 0 seeds. No requests are still waiting."

test "a grower grants four requests with one press, and they outlast a restart" with test_tabs {
  play(() => {
    exchange = exchange_with(waiting: 4)
    tab = open_confirmation(exchange.ann)
    expect tab.is_visible("Grant all 4 waiting requests?")
    expect confirm(tab) == all_four
    for is_restarted in [false, true] {
      if is_restarted {
        kill()
        start([])
        tab.reload()
      }

      expect tab.texts(css("h2")) == ["To mail (4)"] and not tab.is_visible("Grant all")
      expect tab.texts(css(".envelope small"))
        == ["Mail 3 seeds to", "Mail 5 seeds to", "Mail 2 seeds to", "Mail 1 seed to"]
      expect tab.texts(css(".envelope .note")) == List.filled(4, Text("1 Vine Lane"))
      expect exchange.left() == (12, 7) and exchange.email_counts() == [2, 1, 1]
    }

    expect news_for("bo", exchange.since).sorted() == [
      "You've been granted 1 seed from 1400 Q 2026.",
      "You've been granted 3 seeds from 1500 P 2026.",
    ]
  })
}

test "canceling grants nothing, and neither a pause nor a typed number plays a part"
    with test_tabs {
  play(() => {
    exchange = exchange_with(waiting: 4)
    tab = exchange.ann.open_tab("/requests")
    tab.type("Seeds for di", "1")
    tab.click("Grant all")
    tab.click("Cancel")
    expect answers(exchange.ann) == "waiting waiting waiting waiting"
    expect tab.count(css(".toast")) == 0 and tab.value("Seeds for di") == "1"

    change_offer(exchange.ann, exchange.p, it => it.is_paused = true)
    tab.type("Seeds for cy", "1")
    tab.click("Grant all")
    expect confirm(tab) == all_four
    expect not tab.screen().contains("may not have been saved")
    expect answers(exchange.ann) == "3 5 2 1" and exchange.left() == (12, 7)
    expect exchange.ann.send(Server.offers.packet(exchange.p)).stock?.terms.is_paused == true
  })
}

// In this and the next two, the screen behind the confirmation may or may not have caught up.
test "a request that's withdrawn during the confirmation is passed over, and a new one waits"
    with test_tabs {
  play(() => {
    exchange = exchange_with(waiting: 4)
    tab = open_confirmation(exchange.ann)
    exchange.cy.send(Server.requests.withdraw(exchange.asked[1]))
    _ = ask_for(joined("ed"), exchange.q, 2)
    if each(false, true) {
      expect becomes_true(15s, () => tab.received_text().contains(`"ed"`))
    }

    expect confirm(tab) == "You granted 3 requests and 6 seeds. 1 request is still waiting."
    expect answers(exchange.ann) == "3 withdrawn 2 1 waiting" and exchange.left() == (17, 7)
    expect not tab.is_visible("Grant all")
    tab.click("Grant ed's request for 1400 Q 2026")
    tab.click("Grant it")
    expect exchange.left() == (17, 5)
  })
}

test "a request that's answered in another tab keeps that answer" with test_tabs {
  play(() => {
    exchange = exchange_with(waiting: 4)
    (first, second) = (open_confirmation(exchange.ann), exchange.ann.open_tab("/requests"))
    second.type("Seeds for cy", "2")
    second.click("Grant cy's request for 1500 P 2026")
    second.click("Grant it")
    second.click("Decline di's request for 1400 Q 2026")
    second.click("Decline it")
    wait(each(0s, 15s))
    expect confirm(first) == "You granted 2 requests and 4 seeds. No requests are still waiting."
    expect answers(exchange.ann) == "3 2 declined 1" and exchange.left() == (15, 9)
  })
}

// When the second tab's confirmation is answered.
type Delay = at_once | once_updated | after_a_minute | after_a_minute_hidden

test "a second tab's confirmation stays after the first is confirmed, and then grants none"
    with test_tabs {
  set_time_limit(2m)
  play(() => {
    (exchange, delay) = (exchange_with(waiting: 4), each(Delay.all))
    (first, second) = (open_confirmation(exchange.ann), open_confirmation(exchange.ann))
    if delay is :after_a_minute_hidden { second.hide() }
    expect confirm(first) == all_four
    if delay is :once_updated {
      expect becomes_true(15s, () => second.received_text().contains("Vine Lane"))
    }

    if delay is :after_a_minute | :after_a_minute_hidden {
      wait(1m)
      second.show()
      wait(5s)
    }

    expect confirm(second) == none_granted
    expect exchange.left() == (12, 7) and exchange.email_counts() == [2, 1, 1]
  })
}

test "the confirmation stays while requests are withdrawn, even the last" with test_tabs {
  play(() => {
    Exchange { ann, bo, cy, p, asked, .. } = exchange_with(waiting: 2)
    (tab, is_bo_waiting) = (open_confirmation(ann), each(true, false))
    cy.send(Server.requests.withdraw(asked[1]))
    if not is_bo_waiting { bo.send(Server.requests.withdraw(asked[0])) }
    wait(1m)
    expect tab.is_visible("Grant all 2 waiting requests?")
    expect (confirm(tab), seeds_left(ann, p))
      == if is_bo_waiting {
        (Text("You granted 1 request and 3 seeds. No requests are still waiting."), 17)
      } else {
        (Text(none_granted), 20)
      }
  })
}

// What may become of a request behind the confirmation.
type Fate = waits | withdrawn | declined | granted | mailed
type Fates = List<Fate> where 2 <= it.size <= 4

test "whatever becomes of the listed requests, confirming grants just those that remain" (
  fates: Fates,
  is_another_made: Bool,
) with test_tabs {
  set_time_limit(3m)
  play(() => {
    ann = joined("ann")
    id = offer(ann, "1500 P 2026", 20)
    askers = ["bo", "cy", "di", "ed"][..fates.size].map(name => joined(name))
    asked = askers.map(asker => ask_for(asker, id, 3))
    tab = open_confirmation(ann)
    for at, fate in fates {
      if fate is :withdrawn { askers[at].send(Server.requests.withdraw(asked[at])) }
      if fate is :declined { ann.send(Server.requests.decline(asked[at])) }
      if fate is :granted | :mailed { ann.send(Server.requests.grant(asked[at], 1)) }
      if fate is :mailed { ann.send(Server.requests.mark_mailed(asked[at])) }
      wait(5s)
    }

    if is_another_made { _ = ask_for(joined("flo"), id, 2) }
    wait(5s)
    remaining = fates.count(it => it is :waits)
    expect confirm(tab).starts_with(
      "You granted {remaining.with_noun("request", "requests")} and {3 * remaining} seeds."
    )

    expected = fates.map(it => match it {
      :waits => "3"
      :granted => "1"
      else => it.name
    })

    expect answers(ann) == "{expected.join(" ")}{if is_another_made { " waiting" } else { "" }}"
    expect not tab.is_visible("Grant all")
    expect tab.texts(css("h2")).filter(it => it.starts_with("To answer"))
      == List.filled(Int(is_another_made), Text("To answer (1)"))
  })
}

test "a request from a member who has left stays waiting" with test_tabs {
  play(() => {
    exchange = exchange_with(waiting: 4)
    signed_in("admin").send(Server.people.set_disabled(exchange.di_id, true))
    tab = open_confirmation(exchange.ann)
    expect confirm(tab) == "You granted 3 requests and 9 seeds. 1 request is still waiting."
    expect tab.texts(css("h2")) == ["To answer (1)", "To mail (3)"]
    expect tab.texts(css(".letter")).map(it => it.contains("This member has left"))
      == [true, false, false, false]
    expect exchange.left() == (12, 9) and exchange.email_counts() == [2, 1, 0]
  })
}

test "a grower's press leaves the requests that they've made to others" with test_tabs {
  play(() => {
    Exchange { ann, bo, cy, .. } = exchange_with(waiting: 4)
    r = offer(bo, "1300 R 2026", 10)
    for asker in [copy ann, cy] { _ = ask_for(asker, r, 2) }
    expect confirm(open_confirmation(bo))
      == "You granted 2 requests and 4 seeds. No requests are still waiting."
    expect answers(ann) == "waiting waiting waiting waiting"
  })
}

test "a grower whose seeds run out is told how many requests are left waiting" with test_tabs {
  play(() => {
    ann = joined("ann")
    id = offer(ann, "1500 P 2026", 1)
    for name in ["bo", "cy", "di"] { _ = ask_for(joined(name), id, 1) }
    tab = open_confirmation(ann)
    expect confirm(tab) == "You granted 1 request and 1 seed. 2 requests are still waiting."
    expect tab.texts(css(".letter .badge")) == ["No seeds left", "No seeds left"]
    expect tab.is_visible("Grant all")
  })
}

test "the message counts what was granted, even if the call or its reply is lost" with test_tabs {
  play(() => {
    exchange = exchange_with(waiting: 4)
    tab = open_confirmation(exchange.ann)
    tab.set_network(each(:lost_request(1), :lost_reply(1), :repeat(5s)))
    tab.click("Grant them")
    expect becomes_true(45s, () => message(tab) == all_four)
    expect exchange.email_counts() == [2, 1, 1] and exchange.left() == (12, 7)
  })
}

test "the button is beside its heading on a phone and a laptop" with test_tabs {
  play(() => {
    tab = exchange_with(waiting: 4).ann.open_tab("/requests")
    for width in [360, 1280] {
      tab.resize(width, 800)
      (heading, button) = (tab.bounding_box(css("h2")), tab.bounding_box("Grant all"))
      expect button.x >= heading.x + heading.width
      expect button.y < heading.y + heading.height and heading.y < button.y + button.height
      expect not tab.overflows_horizontally(css("main"))
    }
  })
}

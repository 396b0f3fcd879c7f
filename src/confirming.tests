// Seeds are granted or marked as mailed only for the requests that their grower confirmed.
import test_tabs { BrowserTab, css }
import server/scenarios { TestClient, becomes_true, wait }
import ./fixtures { Exchange, exchange_with }
import ./helpers { answers, ask_for, change_offer, joined, news_for, offer, seeds_left }
import ./main { play }
import ./requests

with scenarios

fn question(tab: BrowserTab) -> Text { tab.texts(css("dialog h2")).join(" and ") }

test "a grant is named before it's made, and canceling keeps the typed number" with test_tabs {
  play(() => {
    Exchange { ann, bo, p, asked, since, .. } = exchange_with(waiting: 2)
    tab = ann.open_tab("/requests")
    tab.type("Seeds for cy", "4")
    tab.click("Grant cy's request for 1500 P 2026")
    expect question(tab) == "Grant cy 4 seeds from 1500 P 2026?"
    tab.click("Cancel")
    expect news_for("bo", since).is_empty() and news_for("cy", since).is_empty()
    expect answers(ann) == "waiting waiting" and tab.value("Seeds for cy") == "4"

    tab.press_in("Seeds for cy", "enter")
    expect question(tab) == "Grant cy 4 seeds from 1500 P 2026?"
    tab.click("Grant it")
    expect news_for("cy", since) == ["You've been granted 4 seeds from 1500 P 2026."]
    expect answers(ann) == "waiting 4" and seeds_left(ann, p) == 16
    expect not tab.screen().contains("may not have been saved")

    tab.click("Grant bo's request for 1500 P 2026")
    bo.send(Server.requests.withdraw(asked[0]))
    expect becomes_true(15s, () => tab.is_visible("Withdrawn"))
    expect question(tab) == ""
    expect answers(ann) == "withdrawn 4" and seeds_left(ann, p) == 16
  })
}

test "confirming does just what was named, or is refused, whatever changes meanwhile"
    with test_tabs {
  play(() => {
    Exchange { ann, p, asked, .. } = exchange_with(waiting: 2)
    tab = ann.open_tab("/requests")
    tab.click("Grant cy's request for 1500 P 2026")

    // Bo's row goes, and Cy's may come to suggest fewer seeds.
    left = each(5, 2)
    ann.send(Server.requests.grant(asked[0], 3))
    change_offer(ann, p, it => it.offered = 3 + left)
    wait(each(0s, 1m))
    expect question(tab) == "Grant cy 5 seeds from 1500 P 2026?"
    tab.click("Grant it")
    expect answers(ann) == if left == 5 { "3 5" } else { "3 waiting" }
    expect tab.is_visible("You have only 2 left.") == (left == 2)
  })
}

test "a number that can't be granted is explained in its row" with test_tabs {
  play(() => {
    ann = exchange_with(waiting: 2).ann
    tab = ann.open_tab("/requests")
    tab.type("Seeds for cy", "0")
    tab.press_in("Seeds for cy", "enter")
    expect tab.texts(css("li .field-error")) == ["Enter a number of seeds from 1 to 2,000."]
    expect question(tab) == ""

    tab.type("Seeds for cy", "6")
    tab.press_in("Seeds for cy", "enter")
    tab.click("Grant it")
    expect tab.texts(css("li .field-error")) == ["They only asked for 5."]
    expect answers(ann) == "waiting waiting" and tab.value("Seeds for cy") == "6"
  })
}

test "a double click on Grant doesn't also grant the next request" with test_tabs {
  play(() => {
    ann = joined("ann")
    id = offer(ann, "1500 Alder 2026", 5)
    for name in ["bo", "cy"] { _ = ask_for(joined(name), id, 2) }
    tab = ann.open_tab("/requests")
    tab.double_click("Grant bo's request for 1500 Alder 2026")
    expect seeds_left(ann, id) == 5
    tab.double_click("Grant it")
    expect seeds_left(ann, id) == 3
  })
}

fn open_on_a_phone(grower: TestClient) -> BrowserTab {
  tab = grower.open_tab("/requests")
  tab.resize(390, 844)
  tab
}

// The second tap comes half a second later, on whatever is at that spot by then.
fn tap_twice(tab: BrowserTab, button: Str) {
  box = tab.bounding_box(button)
  (x, y) = (box.x + box.width / 2.0, box.y + box.height / 2.0)
  for _ in 0..2 {
    front = if tab.count(css("dialog")) > 0 { css("dialog") } else { css("html") }
    corner = tab.bounding_box(front)
    tab.finger_down(front, x - corner.x, y - corner.y)
    tab.finger_up()
    wait(500ms)
  }
}

test "a second tap on Grant doesn't grant the request that moves under the finger" with test_tabs {
  play(() => {
    Exchange { ann, since, .. } = exchange_with(waiting: 2)
    tap_twice(open_on_a_phone(ann), "Grant bo's request for 1500 P 2026")
    expect answers(ann) is "waiting waiting" | "3 waiting"
    expect news_for("cy", since).is_empty()
  })
}

test "a second tap doesn't mark the next seeds as mailed, and marking them is named first"
    with test_tabs {
  play(() => {
    Exchange { ann, asked, since, .. } = exchange_with(waiting: 2)
    _ = ann.send(Server.requests.grant_all(asked))
    tab = open_on_a_phone(ann)
    tap_twice(tab, "Mark bo's seeds from 1500 P 2026 as mailed")
    after_taps = answers(ann)
    expect after_taps is "3 5" | "mailed 5"
    tab.press("escape")

    tab.click("Mark cy's seeds from 1500 P 2026 as mailed")
    expect question(tab) == "Mark cy's 5 seeds from 1500 P 2026 as mailed?"
    tab.click("Cancel")
    expect news_for("cy", since) == ["You've been granted 5 seeds from 1500 P 2026."]
    expect answers(ann) == after_taps
    expect tab.texts(css(".envelope")).last() == "Mail 5 seeds to 1 Vine Lane"

    tab.click("Mark cy's seeds from 1500 P 2026 as mailed")
    tab.click("Mark it as mailed")
    expect news_for("cy", since)[1..] == ["Your seeds from 1500 P 2026 are in the mail."]
    expect answers(ann) == after_taps.replace("5", "mailed")
  })
}

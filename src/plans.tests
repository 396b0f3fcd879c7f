import calls { Seen }
import test_tabs { css }
import server/scenarios { wait }
import ./fixtures { grow_relatives }
import ./helpers { grow, joined, letters, named, offer, pick }
import ./main { play }
import ./pumpkins

with scenarios

test "each offer shows how many ancestors it shares with each planned pumpkin" with test_tabs {
  play(() => {
    family = grow_relatives(joined("ann"))
    tab = joined("bo").open_tab("/")
    expect tab.texts(css(".relatives")) == List.filled(4, Text("No plan yet"))
    pick(tab, "Add a pumpkin", "800 Selfed 2023")
    tab.visit("/pumpkins/{family.mate}")
    tab.click("Add to my plan")
    tab.click("Seeds")
    expect tab.texts(css(".plan a")) == ["800 Selfed 2023", "1000 Mate 2024"]
    expect tab.texts(css("td .pumpkin-name"))
      == ["1200 Sibling 2025", "1900 Cousin 2025", "1100 Half 2025", "2000 Stranger 2025"]
    expect tab.texts(css(".relatives a")) == [
      "3 12.5% inbreeding with 1000 Mate 2024",
      "1 6.3% inbreeding with 800 Selfed 2023",
      "2 50.0% inbreeding with 800 Selfed 2023",
      "1 6.3% inbreeding with 1000 Mate 2024",
      "1 6.3% inbreeding with 1000 Mate 2024",
    ]
    expect tab.texts(css(".relatives .muted")) == ["None known"]
    expect tab.texts(css("td:last-child")) == ["2", "4", "5", "6"]

    tab.click("Remove 1000 Mate 2024 from my plan")
    expect tab.texts(css(".relatives a"))
      == ["2 50.0% inbreeding with 800 Selfed 2023", "1 6.3% inbreeding with 800 Selfed 2023"]
    tab.click(css(".shared-count", text: "1"))
    expect tab.is_visible("800 Selfed 2023 × 1200 Sibling 2025")
  })
}

test "the offers open by shared ancestors and then by weight, with no number in a heading"
    with test_tabs {
  play(() => {
    (ann, bo) = (joined("ann"), joined("bo"))
    (a, b) = (grow(ann, "500 A 2024"), grow(ann, "600 B 2024"))
    for name in ["1200 X 2025", "1500 Y 2025"] { _ = offer(ann, name, 5, a, b) }
    _ = offer(ann, "1800 Z 2025", 5)
    bo.send(Server.plans.add(grow(ann, "1000 M 2025", a, b)))
    (planned, unplanned) = (bo.open_tab("/"), joined("cy").open_tab("/"))
    expect letters(planned) == "Y X Z" and letters(unplanned) == "Z Y X"

    // Other orders leave ties as they were recorded. A third press goes back to the first order.
    for order in ["X Y Z", "X Y Z", "Y X Z"] {
      planned.click("Seeds left")
      expect letters(planned) == order
    }

    for order in ["X Y Z", "Z Y X", "Y X Z"] {
      planned.click("Seeds from")
      expect letters(planned) == order
    }

    planned.type("Search", "2025")
    wait(1s)
    expect letters(planned) == "Y X Z"

    for tab in [planned, unplanned] {
      tab.reload()
      expect tab.texts(css("th"))[..2] == ["Seeds from", "Ancestors shared with my plan"]
      expect not tab.texts(css("th")).join("").bytes.any(it => it.is_digit())
    }

    // The first order is also back once the column that was sorted by has gone.
    planned.click("Highest inbreeding")
    planned.click("Remove 1000 M 2025 from my plan")
    expect letters(planned) == "Z Y X"
  })
}

test "a plan has each pumpkin once, up to twelve, and one that's deleted frees its place" {
  play(() => {
    (ann, bo) = (joined("ann"), joined("bo"))
    var ids = List<Text>()
    for pounds in 1..=13 { ids.push(grow(ann, "{pounds} Alder 2026")) }
    for id in ids[..12] { bo.send(Server.plans.add(id)) }
    bo.send(Server.plans.add(ids[0]))
    expect bo.send(Server.plans.add(ids[12])) fails e
      and e.message == "A plan holds up to 12 pumpkins. Remove one first."

    ann.send(Server.pumpkins.delete(ids[0], Seen.of(named("1 Alder 2026"))))
    expect bo.send(Server.plans.add(ids[0])) fails e and e.kind is :not_found
    bo.send(Server.plans.add(ids[12]))
    expect bo.send(Server.plans.mine()).map(it => it.id) == ids[1..]
    expect ann.send(Server.plans.mine()).is_empty()
  })
}

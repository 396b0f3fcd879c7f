import calls { Seen }
import test_tabs { css }
import server/scenarios
import ./account { joined }
import ./crosses { grow_family }
import ./helpers { grow, named, pick }
import ./main { play }
import ./pumpkins

with scenarios

test "each offer shows how many ancestors it shares with each planned pumpkin" with test_tabs {
  play(() => {
    family = grow_family(joined("ann"))
    tab = joined("bo").open_tab("/")
    expect tab.texts(css(".relatives")) == List.filled(4, Text("No plan yet"))
    pick(tab, "Add a pumpkin", "800 Selfed 2023")
    tab.visit("/pumpkins/{family.mate}")
    tab.click("Add to my plan")
    tab.click("Seeds")
    expect tab.texts(css(".plan a")) == ["800 Selfed 2023", "1000 Mate 2024"]
    expect tab.texts(css("td .pumpkin-name"))
      == ["1200 Sibling 2025", "1900 Cousin 2025", "1100 Half 2025", "2000 Stranger 2025"]
    expect tab.texts(css(".relatives a")) == [
      "3 12.5% inbreeding with 1000 Mate 2024",
      "1 6.3% inbreeding with 800 Selfed 2023",
      "2 50.0% inbreeding with 800 Selfed 2023",
      "1 6.3% inbreeding with 1000 Mate 2024",
      "1 6.3% inbreeding with 1000 Mate 2024",
    ]
    expect tab.texts(css(".relatives .muted")) == ["None known"]
    expect tab.texts(css("td:last-child")) == ["2", "4", "5", "6"]

    tab.click("Remove 1000 Mate 2024 from my plan")
    expect tab.texts(css(".relatives a"))
      == ["2 50.0% inbreeding with 800 Selfed 2023", "1 6.3% inbreeding with 800 Selfed 2023"]
    tab.click(css(".shared-count", text: "1"))
    expect tab.is_visible("800 Selfed 2023 × 1200 Sibling 2025")
  })
}

test "a plan has each pumpkin once, up to twelve, and one that's deleted frees its place" {
  play(() => {
    (ann, bo) = (joined("ann"), joined("bo"))
    var ids = List<Text>()
    for pounds in 1..=13 { ids.push(grow(ann, "{pounds} Alder 2026")) }
    for id in ids[..12] { bo.send(Server.plans.add(id)) }
    bo.send(Server.plans.add(ids[0]))
    expect bo.send(Server.plans.add(ids[12])) fails e
      and e.message == "A plan holds up to 12 pumpkins. Remove one first."

    ann.send(Server.pumpkins.delete(ids[0], Seen.of(named("1 Alder 2026"))))
    expect bo.send(Server.plans.add(ids[0])) fails e and e.kind is :not_found
    bo.send(Server.plans.add(ids[12]))
    expect bo.send(Server.plans.mine()).map(it => it.id) == ids[1..]
    expect ann.send(Server.plans.mine()).is_empty()
  })
}

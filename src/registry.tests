import test_tabs { css }
import server/scenarios
import ./account { joined }
import ./helpers { grow }
import ./main { play }

with scenarios

test "a pumpkin's tree has each ancestor in its place, for three generations" with test_tabs {
  play(() => {
    ann = joined("ann")
    too_far = grow(ann, "600 Alder 2021")
    great = grow(ann, "700 Alder 2022", mother: too_far)
    grand = grow(ann, "800 Alder 2023", mother: great)
    mother = grow(ann, "900 Alder 2024", pollinator: grand)
    id = grow(ann, "1000 Alder 2025", mother, great)
    tab = joined("bo").open_tab("/pumpkins/{id}")
    expect tab.is_visible("1,000 lb (453.6 kg) · Grown by ann")
    expect tab.texts(css(".family-tree a")) == [
      "1000 Alder 2025", "900 Alder 2024", "800 Alder 2023", "700 Alder 2022", "700 Alder 2022",
      "600 Alder 2021",
    ]
    expect tab.texts(css(".mother .pollinator .mother .name")) == ["700 Alder 2022"]
    expect tab.count(css(".node.unknown")) == 5
    expect tab.is_visible("Nobody has recorded a pumpkin from its seeds yet.")
  })
}

test "a pumpkin's offspring are listed once each, whichever parent it was" with test_tabs {
  play(() => {
    ann = joined("ann")
    id = grow(ann, "600 Alder 2021")
    selfed = grow(ann, "700 Alder 2022", id, id)
    _ = grow(ann, "800 Alder 2023", pollinator: id)
    _ = grow(ann, "900 Alder 2024", mother: selfed)
    tab = ann.open_tab("/pumpkins/{id}")
    expect tab.texts(css(".offspring a")) == ["800 Alder 2023", "700 Alder 2022"]
  })
}

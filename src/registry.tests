import test_tabs { css, role }
import server/scenarios
import ./helpers { grow, joined, sibbed }
import ./main { play }
import ./pumpkins

with scenarios

test "a pumpkin's tree has each ancestor in its place, for three generations" with test_tabs {
  play(() => {
    ann = joined("ann")
    too_far = grow(ann, "600 Alder 2021")
    great = grow(ann, "700 Alder 2022", mother: too_far)
    grand = grow(ann, "800 Alder 2023", mother: great)
    mother = grow(ann, "900 Alder 2024", pollinator: grand)
    id = grow(ann, "1000 Alder 2025", mother, great)
    tab = joined("bo").open_tab("/pumpkins/{id}")
    expect tab.is_visible("1,000 lb (453.6 kg) · Grown by ann")
    expect tab.texts(css(".family-tree a")) == [
      "1000 Alder 2025", "900 Alder 2024", "800 Alder 2023", "700 Alder 2022", "700 Alder 2022",
      "600 Alder 2021",
    ]
    expect tab.texts(css(".mother .pollinator .mother .name")) == ["700 Alder 2022"]
    expect tab.texts(css(".node:not(.unknown) .sign")) == ["♀", "♂", "♀", "♂", "♀"]
    expect tab.count(css(".node.unknown")) == 5
    expect tab.is_visible("Nobody has recorded a pumpkin from its seeds yet.")
  })
}

test "a tree says selfed or sibbed wherever it draws such a pumpkin's parents" with test_tabs {
  play(() => {
    ann = joined("ann")
    too_far = grow(ann, "600 Alder 2021")
    great = grow(ann, "700 Alder 2022", too_far, too_far)
    grand = ann.send(Server.pumpkins.record(sibbed("800 Alder 2023", great)))
    mother = grow(ann, "900 Alder 2024", grand)
    tab = ann.open_tab("/pumpkins/{grow(ann, "1000 Alder 2025", mother, mother)}")
    expect tab.texts(css(".node:has(.mating) .name"))
      == ["1000 Alder 2025", "800 Alder 2023", "800 Alder 2023"]
    expect tab.texts(css(".mating")) == ["selfed", "sibbed", "sibbed"]
  })
}

test "a pumpkin's offspring are listed once each, whichever parent it was" with test_tabs {
  play(() => {
    ann = joined("ann")
    id = grow(ann, "600 Alder 2021")
    selfed = grow(ann, "700 Alder 2022", id, id)
    _ = grow(ann, "800 Alder 2023", pollinator: id)
    _ = grow(ann, "900 Alder 2024", mother: selfed)
    tab = ann.open_tab("/pumpkins/{id}")
    expect tab.texts(css(".offspring a")) == ["800 Alder 2023", "700 Alder 2022"]
  })
}

test "the registry lists everyone's pumpkins by weight, and can be searched and sorted"
    with test_tabs {
  play(() => {
    (ann, bo) = (joined("ann"), joined("bo"))
    tab = ann.open_tab("/pumpkins")
    expect tab.is_visible("Nobody has recorded a pumpkin yet.")
    _ = (grow(ann, "950 Alder 2026"), grow(bo, "2000 Birch 2025"), grow(ann, "1100 Alder 2024"))
    tab.reload()
    expect tab.texts(css(".pumpkin-name"))
      == ["2000 Birch 2025", "1100 Alder 2024", "950 Alder 2026"]
    tab.visit("/pumpkins?sort=year")
    expect tab.texts(css(".pumpkin-name"))
      == ["1100 Alder 2024", "2000 Birch 2025", "950 Alder 2026"]
    tab.visit("/pumpkins?search=2026+alder")
    expect tab.texts(css("tbody td"))[1..] == ["ann", "2026", "950.0"]
  })
}

test "the second page of the registry starts where the first ends" {
  play(() => {
    ann = joined("ann")
    for pounds in 1..=27 { _ = grow(ann, "{pounds} Alder 2026") }
    second = ann.send(Server.registry.list(Query { page: 2, page_size: 25 }))
    expect second.total == 27 and second.rows.map(it => it.name) == ["2 Alder 2026", "1 Alder 2026"]
  })
}

test "a picker suggests the whole name that was typed, and then the heaviest, up to twenty"
    with test_tabs {
  play(() => {
    ann = joined("ann")
    for pounds in 1..=25 { _ = grow(ann, "{pounds} Alder 2026") }
    cases: List<(Text, List<Int>)> = [
      ("alder", List.filled_by(20, at => 25 - at)),
      ("3 Alder 2026", [3, 23, 13]),
      ("2 Alder 2026", [2] + List.filled_by(19, at => 25 - at)),
    ]

    tab = ann.open_tab("/cross")
    for (typed, suggested) in cases {
      tab.type("Find a pumpkin", typed)
      expect tab.texts(role(:option)) == suggested.map(pounds => "{pounds} Alder 2026")
    }
  })
}

test "a light pumpkin can be chosen as a parent, though twenty heavier ones match its name"
    with test_tabs {
  play(() => {
    ann = joined("ann")
    for pounds in 1000..1020 { _ = grow(ann, "{pounds} Smith 2025") }
    _ = grow(ann, "202 Smith 2025")
    tab = ann.open_tab("/pumpkins/{grow(ann, "900 Smith 2026")}/edit")
    tab.type("Mother", "202 Smith 2025")
    tab.click(role(:option, "202 Smith 2025"))
    tab.click("Save changes")
    expect tab.is_visible("202 Smith 2025 × unknown")
  })
}

// A list's search, order, page and page size are in its address.
import test_tabs { BrowserTab, css }
import server/scenarios { TestClient, wait }
import ./account { joined }
import ./helpers { offer }
import ./main { play }

with scenarios

// Each Child has as many seeds as it has pounds.
fn offer_sixty_one(grower: TestClient) {
  for pounds in 1..=60 { _ = offer(grower, "{pounds} Child 2026", pounds) }
  _ = offer(grower, "999 Other 2026", 5)
}

fn names(tab: BrowserTab) -> List<Text> { tab.texts(css("td .pumpkin-name")) }

test "the offers keep their place after Back, a reload or a link, and the menu starts afresh"
    with test_tabs {
  play(() => {
    offer_sixty_one(joined("ann"))
    bo = joined("bo")
    tab = bo.open_tab("/")
    tab.type("Search", "Child")
    wait(1s)
    tab.click("Seeds left")
    tab.click("Next page")
    second_page = List.filled_by(25, at => Text("{26 + at} Child 2026"))
    expect names(tab) == second_page

    tab.click("26 Child 2026")
    tab.back()
    expect names(tab) == second_page and tab.value("Search") == "Child"
    tab.reload()
    for it in [copy tab, bo.open_tab(tab.address())] {
      expect names(it) == second_page and it.value("Search") == "Child"
      expect it.texts(css("th[aria-sort=ascending]")) == ["Seeds left"]
    }

    if each(false, true) { tab.click("26 Child 2026") }
    tab.click("Seeds")
    wait(1s)
    expect names(tab)[..2] == ["999 Other 2026", "60 Child 2026"] and tab.value("Search") == ""
    expect not tab.texts(css("th")).join("").bytes.any(it => it.is_digit())
    expect tab.address() == "/"
  })
}

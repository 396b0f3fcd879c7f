// A list's search, order, page and page size are in its address.
import test_tabs { BrowserTab, css }
import server/scenarios { TestClient, wait }
import ./helpers { joined, offer }
import ./main { play }

with scenarios

// Each Child has as many seeds as it has pounds.
fn offer_sixty_one(grower: TestClient) {
  for pounds in 1..=60 { _ = offer(grower, "{pounds} Child 2026", pounds) }
  _ = offer(grower, "999 Other 2026", 5)
}

fn names(tab: BrowserTab) -> List<Text> { tab.texts(css("td .pumpkin-name")) }

test "the offers keep their place after Back, a reload or a link, and the menu starts afresh"
    with test_tabs {
  play(() => {
    offer_sixty_one(joined("ann"))
    bo = joined("bo")
    tab = bo.open_tab("/")
    tab.type("Search", "Child")
    wait(1s)
    tab.click("Seeds left")
    tab.click("Next page")
    second_page = List.filled_by(25, at => Text("{26 + at} Child 2026"))
    expect names(tab) == second_page

    tab.click("26 Child 2026")
    tab.back()
    expect names(tab) == second_page and tab.value("Search") == "Child"
    tab.reload()
    for it in [copy tab, bo.open_tab(tab.address())] {
      expect names(it) == second_page and it.value("Search") == "Child"
      expect it.texts(css("th[aria-sort=ascending]")) == ["Seeds left"]
    }

    if each(false, true) { tab.click("26 Child 2026") }
    tab.click("Seeds")
    wait(1s)
    expect names(tab)[..2] == ["999 Other 2026", "60 Child 2026"] and tab.value("Search") == ""
    expect not tab.texts(css("th")).join("").bytes.any(it => it.is_digit())
    expect tab.address() == "/"
  })
}

test "the offers are searched, sorted and paged without waiting for the server" with test_tabs {
  play(() => {
    offer_sixty_one(joined("ann"))
    tab = joined("bo").open_tab("/")
    wait(5s)
    tab.set_network(:late_request(1m), optional: true)
    tab.type("Search", "Child")
    wait(1s)
    tab.click("Seeds left")
    tab.click("Next page")
    expect names(tab)[0] == "26 Child 2026"
  })
}

test "an address that makes no sense gives the opening order, and a page that exists"
    with test_tabs {
  play(() => {
    offer_sixty_one(joined("ann"))
    tab = joined("bo").open_tab("/")
    for sort in ["nonsense", "no_seeds_left", "highest_inbreeding"] {
      tab.visit("/?sort={sort}&page=-1")
      expect names(tab)[..2] == ["999 Other 2026", "60 Child 2026"]
    }

    tab.visit("/?page=99")
    expect names(tab).last() == "1 Child 2026"
    for beyond_any_table in ["page=99999999999", "page_size=0"] {
      tab.visit("/?{beyond_any_table}")
      expect names(tab).first() == "999 Other 2026"
    }
  })
}

table Listing | address: Str | headings: List<Text> {
  offers      | "/"          | ["Seeds from", "Ancestors shared with my plan", "Grower", "Seeds left"]
  pumpkins    | "/pumpkins"  | ["Year", "Pounds"]
}

type Move = search(u8) | sort(u8) | next_page | set_page_size(is_small: Bool)
type Moves = List<Move> where 1 <= it.size <= 6

const searches: List<Text> = ["", "Child", "1", " child  2026 ", "a&b=c #?%+ ı"]

fn make_move(tab: BrowserTab, listing: Listing, move: Move) {
  match move {
    :search(choice) => tab.type("Search", searches[Int(choice) % searches.size])
    :sort(choice) => tab.click(listing.headings[Int(choice) % listing.headings.size])
    :next_page => if tab.is_visible("Next page") and tab.is_enabled("Next page") {
      tab.click("Next page")
    }
    :set_page_size(is_small) => if tab.is_visible("Rows per page") {
      tab.type("Rows per page", if is_small { "10" } else { "50" })
    }
  }

  wait(1s)
}

// All that the screen shows, with what's in its fields, and which way its headings point.
fn place(tab: BrowserTab) -> (Text, List<Text>, List<Text>) {
  (tab.screen(), tab.texts(css("[aria-sort=ascending]")), tab.texts(css("[aria-sort=descending]")))
}

test "wherever someone gets to in a table, it's the same after Back, a reload or a link" (
  listing: Listing,
  moves: Moves,
) with test_tabs {
  set_time_limit(3m)
  play(() => {
    ann = joined("ann")
    offer_sixty_one(ann)
    tab = ann.open_tab(listing.address)
    expect tab.is_enabled("Next page") and tab.value("Rows per page") == "25"
    for move in moves { make_move(tab, listing, move) }
    left_at = place(tab)

    tab.click("My patch")
    tab.back()
    expect place(tab) == left_at
    tab.reload()
    expect place(tab) == left_at
    tab.visit(tab.address())
    expect place(tab) == left_at
  })
}

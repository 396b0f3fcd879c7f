// The example in README.md, press by press. If you change one, change the other.
import test_tabs { BrowserTab, css, open_tab }
import server/scenarios { checkpoint }
import ./helpers { mailed_code, pick, sign_in_by_form }
import ./main { play }

const password = "a-long-password"

fn join(tab: BrowserTab, name: Str, mailbox: Str) {
  tab.click("Create an account")
  tab.type("Email", "{mailbox}@example.com")
  tab.type("Name", name)
  tab.type("Password", password)
  since = checkpoint()
  tab.click("Join")
  tab.type("Code", mailed_code(mailbox, since))
  tab.click("Join")
}

fn sign_out(tab: BrowserTab) {
  tab.click("Account menu")
  tab.click("Sign out")
}

fn record(tab: BrowserTab, pounds: Int, year: Int, mother: Text? = none) {
  tab.click("My patch")
  tab.click("Record a pumpkin")
  tab.type("Weight in pounds", "{pounds}")
  tab.type("Year", "{year}")
  if mother is some(name) { pick(tab, "Mother", name) }
  tab.click("Save pumpkin")
}

fn offer_ten(tab: BrowserTab) {
  tab.click("Offer seeds")
  tab.type("Seeds offered in all", "10")
  tab.click("Save offer")
}

test "two growers get from joining to a ranked offer and a granted request"
    with scenarios, test_tabs {
  set_time_limit(2m)
  play(() => {
    tab = open_tab("/")
    join(tab, "Ann Alder", "ann")
    record(tab, 1200, 2024)
    record(tab, 1500, 2025, mother: "1200 Alder 2024")
    offer_ten(tab)
    record(tab, 1800, 2025)
    offer_ten(tab)

    sign_out(tab)
    join(tab, "Bo Birch", "bo")
    record(tab, 1300, 2025, mother: "1200 Alder 2024")
    tab.click("Cross with this")
    expect tab.texts(css(".candidate .pumpkin-name")) == ["1500 Alder 2025", "1800 Alder 2025"]
    expect tab.texts(css(".candidate small"))
      == ["Half sibling · 10 left", "No known link · 10 left"]
    expect tab.texts(css(".candidate .shared-count")) == ["1", "0"]
    expect tab.texts(css(".candidate .figure")) == ["6.3%", "0.0%"]
    expect tab.texts(css(".shared .name")) == ["1200 Alder 2024", "1200 Alder 2024"]

    tab.click("Ask for seeds")
    expect tab.value("How many seeds (up to 3)") == "2"
    tab.type("Mailing address", "2 Gourd Road")
    tab.click("Send request")

    sign_out(tab)
    sign_in_by_form(tab, "ann", password)
    tab.click(css("nav a[href='/requests']"))
    tab.click("Grant Bo Birch's request for 1500 Alder 2025")
    tab.click("Grant it")
    expect tab.texts(css(".envelope")) == ["Mail 2 seeds to 2 Gourd Road"]
    tab.click("My patch")
    expect tab.is_visible("8 of 10 seeds left")
  })
}

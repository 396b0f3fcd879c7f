// Undoing a false claim to have grown a pumpkin.
import test_tabs { css }
import server/scenarios
import ./account { joined }
import ./helpers { grow, offer }
import ./main { play }

with scenarios

test "a grower gives up a pumpkin, after being told what will happen" with test_tabs {
  play(() => {
    (bo, cy) = (joined("bo"), joined("cy"))
    id = offer(bo, "2145 McMullen 2015", 10)
    _ = grow(cy, "1500 Cy 2020", mother: id)
    expect not cy.open_tab("/pumpkins/{id}").is_visible("I didn't grow this")

    tab = bo.open_tab("/pumpkins/{id}")
    tab.click("I didn't grow this")
    expect tab.has_text(css("dialog"), "a non-member's pumpkin, with you as its recorder")
    expect tab.has_text(css("dialog"), "waiting requests will be declined")
    tab.click("Cancel")
    expect tab.has_text(css("main"), "Grown by bo")

    tab.click("I didn't grow this")
    tab.click("Give it up")
    expect tab.has_text(css("main"), "Grown by McMullen (not a member)")
    expect tab.texts(css(".seed-packet")) == ["No seeds are on offer."]
    expect tab.is_visible("Edit") and not tab.is_visible("I didn't grow this")
    expect tab.texts(css(".offspring a")) == ["1500 Cy 2020"]
  })
}

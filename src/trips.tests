// Planning a trip. The rest of trips.stet is tested in pace.tests and going_again.tests.
import test_tabs { css }
import server/scenarios
import ./account { joined }
import ./main { play }

test "someone's own trips are listed, newest first" with scenarios, test_tabs {
  play(() => {
    _ = joined("bo").send(Server.trips.plan("Desert"))
    tab = joined("ann").open_tab("/")
    for title in ["Coast", " ", "Lakes"] {
      tab.type("Where to?", title)
      tab.click("Plan a trip")
      tab.visit("/")
    }

    expect tab.texts(css(".trip-card h3")) == ["Lakes", "Coast"]
  })
}

test "a trip's name has up to 40 characters, however many bytes they take"
    with scenarios, test_tabs {
  play(() => {
    (ann, too_long) = (joined("ann"), "a".repeat(41))
    (tab, reason) = (ann.open_tab("/"), "Name the trip, in up to 40 characters.")
    tab.type("Where to?", too_long)
    tab.click("Plan a trip")
    expect tab.is_visible(reason)
    expect ann.post("/_calls/trips/plan", `{"title":"` + too_long + `"}`).contains(reason)

    tab.type("Where to?", "é".repeat(40))
    tab.click("Plan a trip")
    tab.visit("/")
    expect tab.texts(css(".trip-card h3")) == ["é".repeat(40)]
  })
}

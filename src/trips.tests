import test_tabs { css, open_tab }
import server/scenarios
import ./account { join_by_form, joined }
import ./main { play }

test "someone's own trips are listed, newest first" with scenarios, test_tabs {
  play(() => {
    _ = joined("bo").send(Server.trips.plan("Desert"))
    tab = joined("ann").open_tab("/")
    for title in ["Coast", " ", "Lakes"] {
      tab.type("Where to?", title)
      tab.click("Plan a trip")
      tab.visit("/")
    }

    expect tab.texts(css(".trip-card h3")) == ["Lakes", "Coast"]
  })
}

test "a sign-out clears every tab" with scenarios, test_tabs {
  play(() => {
    tab = open_tab("/")
    join_by_form(tab, "ann")
    tab.type("Where to?", "Coast")
    tab.click("Plan a trip")
    expect tab.is_visible("Coast")
    open_tab("/account").click("Sign out")
    expect tab.is_visible("Sign in") and not tab.is_visible("Coast")
  })
}

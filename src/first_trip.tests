// The steps under "Your first trip" in README.md.
import test_tabs { css, open_tab }
import server/scenarios { becomes_true, wait }
import ./account { join_by_form }
import ./deal { fix_next_first_seat }
import ./main { play }

test "a newcomer plays a whole trip with a robot, just by the page" with scenarios, test_tabs {
  set_time_limit(2m)
  first_seat = each(0, 1)
  play(() => {
    tab = open_tab("/")
    join_by_form(tab, "Ann")
    tab.type("Where to?", "The seaside")
    tab.click("Plan a trip")
    tab.click("Add a robot")
    fix_next_first_seat(first_seat)
    tab.click("Load up and go")
    expect tab.texts(css(".bag .tag")) == List.filled(9, Text("yours"))

    for (from, to) in [("A", "C"), ("C", "D"), ("D", "A"), ("B", "A"), ("A", "B")] {
      expect becomes_true(6s, () => tab.is_visible("Your turn: take a top bag"))
      for label in ["Take from {from}", "Put on {to}", "Strap B"] { tab.click(label) }
      expect tab.has_text(css(".prompt"), " will fall off ") and tab.is_visible("Start over")
      tab.click("Drive on")
    }

    wait(15s)
    for bag in tab.texts(css(".lost li:has(.suspects) .contents")) { tab.click("The {bag}: Rusty") }

    tab.click("Hand in my guesses")
    expect tab.texts(css(".standing .name")).sorted() == ["Ann", "Rusty"]
    expect tab.is_visible("Replay")
  })
}

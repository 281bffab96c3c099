import test_tabs { css }
import server/scenarios
import ./account { joined }
import ./driving
import ./main { play }
import ./parties { Party, boarded, departed }
import ./trips

fn status_for(party: Party, seat: Int) -> Text {
  tab = party.players[seat].open_tab("/")
  shown = tab.texts(css(".trip-card .badge")).join(", ")
  tab.close()
  shown
}

test "a trip's card says where it has got to, and whether it's waiting for you"
    with scenarios, test_tabs {
  play(() => {
    party = boarded(["ann", "bo"])
    expect status_for(party, 1) == "Boarding"

    party.players[0].send(party.depart_call())
    party.drive_through(2)
    expect status_for(party, party.seat_for(3)) == "Your turn"
    expect status_for(party, party.seat_for(4)) == "Mile 3 of 10"

    party.drive_through(10)
    party.hand_in(0, :player(1))
    expect status_for(party, 0) == "Waiting for guesses"
      and status_for(party, 1) == "Your guesses are due"

    // Each names the other for every bag, and so gets a point for each of the other's losses.
    party.hand_in(1, :player(0))
    lost = party.lost_bags()
    losses = [0, 1].map(seat => party.seen_by(seat).my_bags.count(bag => lost.has(bag)))
    for seat in 0..2 {
      verb = if losses[seat] <= losses[1 - seat] { "won with" } else { "scored" }
      expect status_for(party, seat)
        == "You {verb} {2 * (9 - losses[seat]) + losses[1 - seat]} points"
    }
  })
}

test "a trip that was called off is among the past ones, and needs nobody"
    with scenarios, test_tabs {
  play(() => {
    party = departed(["ann", "bo"])
    party.players[0].send(Server.driving.call_off(party.id))
    for player in party.players {
      tab = player.open_tab("/")
      expect tab.texts(css(".trip-card .badge")) == ["Called off"]
      expect tab.is_visible("Past trips") and not tab.is_visible("Under way")
      expect tab.count(css(".needs-me")) == 0
    }
  })
}

test "past trips come a page at a time, and never push a current one out of sight"
    with scenarios, test_tabs {
  play(() => {
    ann = boarded(["ann"]).players[0]
    for number in 1..=13 {
      ann.send(Server.driving.call_off(ann.send(Server.trips.plan("{number}"))))
    }

    tab = ann.open_tab("/")
    expect tab.texts(css(".trip-card h3"))[..3] == ["The seaside", "13", "12"]
    tab.click("Older trips")
    expect tab.texts(css(".trip-card h3")) == ["The seaside", "1"]
  })
}

test "a home screen doesn't grow with the number of trips under way" with scenarios {
  play(() => {
    mal = joined("mal")
    for _ in 0..200 { _ = mal.send(Server.trips.plan("Nowhere")) }
    expect mal.send(Server.home.overview(none, none)).current.size == 24
  })
}

test "the trips under way that don't fit are a link away" with scenarios, test_tabs {
  play(() => {
    ann = joined("ann")
    for number in 1..=26 { _ = ann.send(Server.trips.plan("{number}")) }

    tab = ann.open_tab("/")
    expect tab.texts(css(".trip-card h3")) == List.filled_by(24, index => "{26 - index}")
    tab.click("More trips under way")
    expect tab.texts(css(".trip-card h3")) == ["2", "1"]
    expect not tab.is_visible("More trips under way")
  })
}

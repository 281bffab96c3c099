// Where "Go again" leads. going_again_model.tests tries it with people coming and going at random.
import tasks
import test_tabs { css }
import server/scenarios { TestClient, becomes_true, kill, start }
import ./account { joined }
import ./boarding
import ./driving
import ./home
import ./main { play }
import ./parties { Party, arrived, finished }
import ./showing
import ./trips

test "one player goes again, and the other is told and follows" with scenarios, test_tabs {
  play(() => {
    party = finished(["ann", "bo"])
    (ann, bo) = (party.open(0), party.open(1))
    bo.click("Go again")
    expect bo.texts(css(".player .name")) == ["bo"]
    expect becomes_true(2s, () => ann.is_visible("Already back in the van: bo"))
    ann.click("Go again")
    expect ann.address() == bo.address() and ann.texts(css(".player .name")) == ["bo", "ann"]
  })
}

test "players who all go again at once end up in one van, but not before the end" with scenarios {
  play(() => {
    party = arrived(["ann", "bo", "cy"])
    again = Server.trips.go_again(party.id)
    expect party.players[0].send(again) fails e and e.message == "Finish this trip first."
    for seat in 0..3 { party.hand_in(seat) }

    ids = tasks.map_index(3, seat => party.players[seat].send(again))
    expect ids.all(id => id == ids[0]) and Party { ..party, id: ids[0] }.names().size == 3
  })
}

test "once the next trip has left or been called off, going again starts another" with scenarios {
  is_called_off = each(true, false)
  play(() => {
    party = finished(["ann", "bo", "cy"])
    (ann, bo, cy, again) =
      (party.players[0], party.players[1], party.players[2], Server.trips.go_again(party.id))
    next = Party { ..party, id: ann.send(again) }
    expect bo.send(again) == next.id
    ann.send(if is_called_off { Server.driving.call_off(next.id) } else { next.depart_call() })

    expect Party { id: cy.send(again), players: [cy] }.names() == ["cy"]
    expect next.names() == ["ann", "bo"]
  })
}

test "the last trip's players aren't told who else is on the next" with scenarios {
  play(() => {
    party = finished(["ann", "bo"])
    next = Party { ..party, id: party.players[0].send(Server.trips.go_again(party.id)) }
    _ = joined("zed").send(Server.boarding.take_seat(next.code()))
    expect party.seen_by(1).going_again == ["ann"]
  })
}

fn trips_under_way(player: TestClient) -> List<Text> {
  player.send(Server.home.overview(none, none)).current.map(summary => summary.id)
}

// The first two players go again. Zed joins them by the code, and the host removes him.
fn go_again_and_remove_zed(party: Party) -> Party {
  again = Server.trips.go_again(party.id)
  next = Party { ..party, id: party.players[0].send(again) }
  _ = party.players[1].send(again)
  _ = joined("zed").send(Server.boarding.take_seat(next.code()))
  party.players[0].send(Server.boarding.remove_player(next.id, "zed"))
  next
}

test "the party stays in one van after a removal" with scenarios {
  play(() => {
    party = finished(["ann", "bo", "cy"])
    next = go_again_and_remove_zed(party)
    expect party.seen_by(2).going_again == ["ann", "bo"]
    for seat in [2, 1] {
      expect party.players[seat].send(Server.trips.go_again(party.id)) == next.id
    }

    expect next.names() == ["ann", "bo", "cy"]
    for player in party.players { expect trips_under_way(player) == [next.id] }
  })
}

test "a removed player is turned away until the van leaves, but one who left can come back"
    with scenarios, test_tabs {
  play(() => {
    party = finished(["ann", "bo", "cy"])
    (ann, bo, cy, again) =
      (party.players[0], party.players[1], party.players[2], Server.trips.go_again(party.id))
    next = go_again_and_remove_zed(party)
    _ = cy.send(again)
    ann.send(Server.boarding.remove_player(next.id, "cy"))
    kill()
    start([])

    tab = party.open(2)
    tab.click("Go again")
    expect tab.screen().contains("The host removed you from the next trip.")
    expect tab.address() == party.address()
      and tab.is_visible("Already back in the van: ann and bo")
    expect trips_under_way(cy).is_empty()
    for reply in [cy.post_call(again), cy.post_call(Server.showing.show(party.id))] {
      expect not reply.contains(next.code())
    }

    bo.send(Server.boarding.give_up_seat(next.id))
    expect bo.send(again) == next.id and next.names() == ["ann", "bo"]
    ann.send(next.depart_call())
    hosted = Party { id: cy.send(again), players: [cy] }.seen_by(0)
    expect hosted.players.map(player => (player.name, player.is_host)) == [("cy", true)]
  })
}

test "a removed player needs the new code each time that they take a seat" with scenarios {
  play(() => {
    party = finished(["ann", "bo"])
    (ann, bo, again) = (party.players[0], party.players[1], Server.trips.go_again(party.id))
    next = Party { ..party, id: ann.send(again) }
    by_first_code = Server.boarding.take_seat(next.code())
    _ = bo.send(by_first_code)
    ann.send(Server.boarding.remove_player(next.id, "bo"))
    expect bo.send(by_first_code) fails e and e.kind is :not_found

    expect bo.send(Server.boarding.take_seat(next.code())) == next.id
    expect bo.send(again) == next.id and next.names() == ["ann", "bo"]
    bo.send(Server.boarding.give_up_seat(next.id))
    expect bo.send(again) fails e and e.message == "The host removed you from the next trip."
  })
}

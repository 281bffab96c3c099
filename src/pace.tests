// How long a trip waits for someone, and who chooses that.
import test_tabs { css }
import server/scenarios { becomes_true }
import ../share/game { Pace }
import ./main { play }
import ./parties { Party, boarded, departed }
import ./trips

test "a new trip is Live, and only its host can change that, until it leaves" with scenarios {
  play(() => {
    party = boarded(["ann", "bo", "cy"])
    expect party.refusal(1, Server.trips.set_pace(party.id, :slow)) == "Only the host can do that."
    for seat in 0..3 { expect party.seen_by(seat).pace is :live }

    party.players[0].send(Server.trips.set_pace(party.id, :slow))
    party.players[0].send(party.depart_call())
    expect party.refusal(0, Server.trips.set_pace(party.id, :live)) == "The van has already left."
    for seat in 0..3 { expect party.seen_by(seat).pace is :slow }
  })
}

test "going again keeps the pace, which its new host can change" with scenarios {
  (pace, other) = each((Pace.live, Pace.slow), (Pace.slow, Pace.live))
  play(() => {
    party = departed(["ann", "bo"], pace)
    party.drive_through(10)
    for seat in 0..2 { party.hand_in(seat) }
    next = Party { ..party, id: party.players[1].send(Server.trips.go_again(party.id)) }
    expect next.seen_by(1).pace == pace

    next.players[1].send(Server.trips.set_pace(next.id, other))
    expect party.players[0].send(Server.trips.go_again(party.id)) == next.id
    expect next.seen_by(0).pace == other and party.seen_by(0).pace == pace
  })
}

test "the host picks the pace in the lobby, and everyone sees it" with scenarios, test_tabs {
  play(() => {
    party = boarded(["ann", "bo", "cy"])
    tabs = [0, 1, 2].map(seat => party.open(seat))
    (ann, bo) = (tabs[0], tabs[1])
    for tab in tabs { expect tab.is_visible("Live pace") }
    expect not bo.is_visible("Slow")

    ann.click("Slow")
    expect ann.texts(css(".segmented [aria-pressed=true]")) == ["Slow"]
    expect becomes_true(
      2s,
      () => bo.is_visible("A Slow trip waits 24 hours for someone who has gone."),
    )
    ann.click("Load up and go")
    expect not ann.is_visible("Live")
    for tab in tabs { expect becomes_true(2s, () => tab.is_visible("Slow pace")) }
  })
}

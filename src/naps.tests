import test_tabs { css }
import server/scenarios { becomes_true }
import ./chatter
import ./driving
import ./guessing
import ./home
import ./main { play }
import ./parties { Party, boarded, departed_with_bo_first }
import ./refusals { expect_refused, while_napping }

test "a person can nap from when the van leaves until they hand in" with scenarios {
  play(() => {
    party = boarded(["ann", "bo", "cy"])
    expect_refused(party, [0, 1, 2], :nap, "The van hasn't left yet.")
    party.players[0].send(party.depart_call())
    party.nap(1)
    expect party.nappers() == ["bo"]
    expect_refused(party, [1], :nap, "You're already napping.")
    party.wake(1)

    party.drive_through(10)
    party.hand_in(0)
    expect_refused(party, [0], :nap, "You've already handed in your guesses.")
    party.nap(2)
    expect party.nappers() == ["cy"]
  })
}

test "only the napper can end a nap, and only until the trip ends" with scenarios {
  play(() => {
    party = departed_with_bo_first()
    party.nap(2)
    expect_refused(party, [0], :wake, "You aren't napping.")
    expect party.nappers() == ["cy"]

    party.players[0].send(Server.driving.call_off(party.id))
    expect_refused(party, [2], :wake, "This trip has been called off.")
    expect_refused(party, [1], :nap, "This trip has been called off.")
    expect party.nappers().is_empty()
  })
}

test "someone napping can talk and pencil in, but can't take a turn or hand in" with scenarios {
  play(() => {
    party = departed_with_bo_first()
    bo = party.players[1]
    party.drive_through(9)
    party.nap(1)
    expect_refused(party, [1], :take_turn, while_napping)
    party.wake(1)
    party.drive_through(10)

    party.nap(1)
    sheet = party.sheet_naming(1, :hitchhiker)
    bo.send(Server.chatter.say(party.id, "Zzz"))
    bo.send(Server.guessing.pencil_in(party.id, sheet[0]))
    expect party.seen_by(1).my_guesses == sheet[..1]
    expect_refused(party, [1], :hand_in, while_napping)
    party.wake(1)
    party.hand_in(1)
  })
}

test "the napper's home screen says so, and doesn't ask them to play" with scenarios {
  (miles, when_awake) = each((3, "Your turn"), (10, "Your guesses are due"))
  play(() => {
    party = departed_with_bo_first()
    party.drive_through(miles)
    party.nap(1)
    expect card(party, 1) == ("Napping", false) and card(party, 0).0 != "Napping"
    party.wake(1)
    expect card(party, 1) == (when_awake, true)
  })
}

fn card(party: Party, seat: Int) -> (Text, Bool) {
  summary = party.players[seat].send(Server.home.overview(none, none)).current[0]
  (summary.status, summary.needs_me)
}

// ## Through the page

test "a player naps in the middle of choosing a turn, and comes back" with scenarios, test_tabs {
  play(() => {
    party = departed_with_bo_first()
    (ann, bo) = (party.open(0), party.open(1))
    party.drive_through(3)
    expect becomes_true(2s, () => bo.is_visible("Take from A")) and not bo.is_visible("I'm back")
    for label in ["Take from A", "Put on B", "Strap C", "Take a nap"] { bo.click(label) }
    expect bo.is_visible("I'm back") and bo.is_visible("A stand-in is taking bo's turn")
    expect not bo.is_visible("Take a nap") and not bo.is_visible("Drive on")
    expect becomes_true(2s, () => ann.texts(css(".player:has(.warning) .name")) == ["bo"])
    expect ann.texts(css(".player .warning")) == ["Napping"] and not ann.is_visible("I'm back")
    expect party.players[1].open_tab("/").texts(css(".trip-card .badge")) == ["Napping"]

    bo.click("I'm back")
    expect bo.is_visible("Take a nap") and not bo.is_visible("I'm back")
    expect becomes_true(2s, () => not ann.is_visible("Napping"))
  })
}

test "a napper's sheet takes hunches, and doesn't say that it's in" with scenarios, test_tabs {
  play(() => {
    party = departed_with_bo_first()
    party.drive_through(10)
    party.nap(1)
    (bo, hunch) = (party.open(1), party.sheet_naming(1, :player(2))[0])
    bo.click("The {hunch.bag.name}: cy")
    expect becomes_true(2s, () => party.seen_by(1).my_guesses == [hunch])
    expect not bo.is_visible("Hand in my guesses") and not bo.is_visible("Yours are in")

    party.hand_in(0)
    expect not party.open(0).is_visible("Take a nap")
  })
}

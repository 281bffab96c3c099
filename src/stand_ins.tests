// What the server does for someone who is napping.
import test_tabs { css }
import server/scenarios { becomes_true, kill, start, wait }
import ../share/game { Turn }
import ../share/scoring
import ./account { signed_in }
import ./boarding
import ./driving
import ./guessing
import ./home
import ./main { play }
import ./parties { Party, boarded, departed_with_bo_first, server_time, wait_until }
import ./people { invited }
import ./refusals { while_napping }
import ./trips

fn miles_driven(party: Party) -> Int { party.seen_by(0).turns.size }

test "a stand-in plays once the trip has stood still for four seconds, until its person is back"
    with scenarios {
  play(() => {
    party = departed_with_bo_first()
    party.drive_through(3)
    wait(1m)
    party.nap(1)
    expect becomes_true(1s, () => miles_driven(party) == 4)

    party.drive_through(6)
    mile_6 = server_time()
    wait(1s)
    expect party.refusal(1, party.turn_call(7)) == while_napping
    wait_until(mile_6 + 3.9s)
    expect miles_driven(party) == 6
    wait_until(mile_6 + 4.1s)
    expect miles_driven(party) == 7

    party.wake(1)
    party.drive_through(9)
    wait(1h)
    expect miles_driven(party) == 9
    party.drive_through(10)
    expect party.seen_by(0).stand_in_miles == [4, 7]
  })
}

test "a stand-in's turn leaves its person's hunches on their sheet" with scenarios {
  play(() => {
    party = departed_with_bo_first()
    party.drive_through(6)
    party.pencil_in(1, 2)
    hunches = party.sheet_naming(1, :hitchhiker)[..2].list()
    party.nap(1)
    expect becomes_true(5s, () => party.seen_by(0).stand_in_miles == [7])
    expect party.seen_by(1).my_guesses == hunches
    party.wake(1)
    expect party.seen_by(1).my_guesses == hunches
  })
}

test "a stand-in hands in after everyone who is awake, and keeps its person's hunches"
    with scenarios {
  play(() => {
    party = departed_with_bo_first()
    party.drive_through(10)
    (bo, own) = (party.players[1], party.seen_by(1).my_bags)
    expect party.lost_bags().count(bag => own.has(bag)) == 3
    hunches = [party.sheet_naming(1, :player(2))[5], party.sheet_naming(1, :hitchhiker)[1]]
    bo.send(Server.guessing.pencil_in(party.id, hunches[0]))
    party.nap(1)
    bo.send(Server.guessing.pencil_in(party.id, hunches[1]))

    party.hand_in(0)
    wait(1h)
    expect party.seen_by(0).players.map(player => player.has_handed_in) == [true, false, false]
    party.hand_in(2)
    wait(3.9s)
    for seat in 0..3 { expect party.seen_by(seat).revealed.is_empty() }
    wait(0.2s)

    seen = party.seen_by(0)
    expect seen.stage is :finished and seen.revealed[1].bags == own
    sheet = seen.revealed[1].guesses
    expect sheet.size == 7 and hunches.all(hunch => sheet.has(hunch))
    expect seen.players.map(player => player.stand_in_handed_in) == [false, true, false]
    right = sheet.count(guess => guess.owner == scoring.owner_of(guess.bag, seen.revealed))
    expect bo.send(Server.home.overview(none, none)).past[0].status.ends_with(" {8 + right} points")
  })
}

test "someone who comes back in time hands in their own sheet" with scenarios {
  play(() => {
    party = departed_with_bo_first()
    party.drive_through(10)
    party.nap(1)
    for seat in [0, 2] { party.hand_in(seat) }
    wait(3s)
    party.wake(1)
    wait(1h)
    party.hand_in(1)
    expect party.seen_by(0).players.all(player => not player.stand_in_handed_in)
  })
}

test "what a stand-in handed in stands, though its person wakes before the end" with scenarios {
  play(() => {
    party = departed_with_bo_first()
    party.drive_through(10)
    for seat in 1..3 { party.nap(seat) }
    party.hand_in(0)
    wait(5s)
    party.wake(1)
    sheet = party.seen_by(1).my_guesses
    expect party.hand_in(1) fails e and e.message == "You've already handed in your guesses."
    wait(5s)
    expect party.seen_by(0).revealed[1].guesses == sheet
    expect party.seen_by(0).players.map(player => player.stand_in_handed_in) == [false, true, true]
  })
}

test "a trip on which everyone naps finishes by itself, despite a restart" with scenarios {
  play(() => {
    party = departed_with_bo_first()
    for seat in 0..3 { party.nap(seat) }
    expect becomes_true(30s, () => miles_driven(party) == 5)
    kill()
    start([])
    expect party.nappers() == ["ann", "bo", "cy"]
    wait(1m)

    (seen, lost) = (party.seen_by(0), party.lost_bags())
    expect seen.stage is :finished and seen.stand_in_miles == List.filled_by(10, index => index + 1)
    expect seen.players.all(player => player.stand_in_handed_in) and seen.revealed.size == 3
    for secrets in seen.revealed {
      expect secrets.guesses.map(guess => guess.bag)
        == lost.filter(bag => not secrets.bags.has(bag))
    }
  })
}

test "a stand-in's turn is played once, even if the server crashes or its disk fails"
    with scenarios {
  play(() => {
    party = departed_with_bo_first()
    party.nap(1)
    simulate(() => wait(5s))
    wait(2m)
    expect miles_driven(party) == 1 and party.seen_by(0).stand_in_miles == [1]
  })
}

test "when someone wakes and plays just as their stand-in is due, one turn is saved"
    with scenarios {
  delay = each(3.9s, 3.99s, 3.998s, 3.999s, 4s, 4.001s, 4.01s, 4.1s)
  play(() => {
    party = departed_with_bo_first()
    party.nap(1)
    wait(delay)
    party.wake(1)

    // No stand-in would make this turn, which drops Bo's own top bag.
    turn = Turn { from: 0, to: 2, strap: 2 }
    is_own = party.players[1].post_call(Server.driving.take_turn(party.id, 1, turn)).status() == 200
    wait(1m)
    seen = party.seen_by(0)
    expect seen.turns.size == 1 and (seen.turns[0] == turn) == is_own
    expect seen.stand_in_miles == if is_own { List<Int>() } else { [1] }
    expect if delay == 3.9s { is_own } else { delay != 4.1s or not is_own }
  })
}

test "a stand-in plays on for someone whose account is disabled" with scenarios {
  play(() => {
    (alone, (bo, bos_id)) = (boarded(["ann"]), invited("bo"))
    _ = bo.send(Server.boarding.take_seat(alone.code()))
    party = Party { ..alone, players: alone.players + [bo] }
    party.players[0].send(party.depart_call())
    for seat in 0..2 { party.nap(seat) }
    signed_in("admin").send(Server.people.set_disabled(bos_id, true))
    wait(1m)
    expect party.seen_by(0).stage is :finished
  })
}

test "going again carries over no nap, and no robot for a stand-in" with scenarios {
  play(() => {
    party = departed_with_bo_first(:slow)
    for seat in 0..3 { party.nap(seat) }
    wait(1m)
    next = Party { ..party, id: party.players[0].send(Server.trips.go_again(party.id)) }
    expect next.names() == ["ann"] and next.seen_by(0).pace is :slow

    _ = party.players[1].send(Server.trips.go_again(party.id))
    next.players[0].send(next.depart_call())
    wait(1m)
    seen = next.seen_by(1)
    expect next.nappers().is_empty() and seen.turns.is_empty() and seen.stand_in_miles.is_empty()
    expect seen.players.all(player => not player.stand_in_handed_in)
  })
}

// ## Through the page

test "the log, the replay and the results mark just what a stand-in did, after a restart"
    with scenarios, test_tabs {
  play(() => {
    party = departed_with_bo_first()
    party.drive_through(1)
    party.nap(1)
    for mile in [3, 6] {
      party.drive_through(mile)
      wait(5s)
    }

    party.wake(1)
    party.drive_through(10)
    party.nap(2)
    for seat in 0..2 { party.hand_in(seat) }
    wait(5s)
    kill()
    start([])

    tab = party.open(0)
    movers = ["bo", "cy", "ann", "bo's stand-in", "cy", "ann", "bo's stand-in", "cy", "ann", "bo"]
    log = tab.texts(css(".log p")).reversed()
    tab.click("Replay")
    for index, mover in movers {
      tab.click("Next mile")
      expect log[index].starts_with("{mover} moved the ")
      expect tab.has_text(css(".caption"), "Mile {index + 1}: {mover} moved the ")
    }

    expect tab.texts(css(".standing:has(.stand-in) .name")) == ["cy"]
    expect tab.is_visible("Handed in by a stand-in") and not tab.is_visible("Napping")
  })
}

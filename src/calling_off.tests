// Who may call a trip off, and when.
import tasks
import test_tabs { css }
import server/scenarios { becomes_true, kill, start, wait }
import ../share/game { Pace }
import ./account { joined, signed_in }
import ./boarding
import ./chatter
import ./deal { fix_next_first_seat }
import ./driving
import ./guessing
import ./main { play }
import ./naps
import ./parties { Party, arrived, boarded, departed, server_time, wait_until }
import ./people { invited }
import ./refusals { expect_refused, too_soon_to_call_off, while_awaited, while_napping }

fn call_off(party: Party, seat: Int) {
  expect party.seen_by(seat).allowed.has(:call_off)
  party.players[seat].send(Server.driving.call_off(party.id))
  expect party.seen_by(seat).stage is :called_off
}

test "only the host calls off a trip that's boarding, and then it goes nowhere" with scenarios {
  play(() => {
    (party, ended) = (boarded(["ann", "bo"]), "This trip has been called off.")
    expect party.refusal(1, Server.driving.call_off(party.id)) == "Only the host can do that."
    party.players[0].send(Server.driving.call_off(party.id))
    expect party.refusal(0, party.depart_call()) == ended
    expect joined("cy").send(Server.boarding.take_seat(party.code())) fails e and e.message == ended
  })
}

test "the host can call a trip off until its first turn" with scenarios {
  has_begun = each(false, true)
  play(() => {
    party = departed(["ann", "bo"])
    expect_refused(party, [1], :call_off, too_soon_to_call_off)
    if has_begun {
      party.drive_through(1)
      expect_refused(party, [0, 1], :call_off, too_soon_to_call_off)
    } else {
      call_off(party, 0)
    }
  })
}

test "the 24 hours don't begin until the van leaves" with scenarios {
  play(() => {
    party = boarded(["ann", "bo"])
    wait(48h)
    expect_refused(party, [1], :call_off, "Only the host can do that.")
    fix_next_first_seat(0)
    party.players[0].send(party.depart_call())
    wait(24h - 1s)
    expect_refused(party, [1], :call_off, too_soon_to_call_off)
    wait(1s)
    call_off(party, 1)
  })
}

test "a player can call off 24 hours after a turn, despite chatter, a hunch and a restart"
    with scenarios {
  play(() => {
    fix_next_first_seat(1)
    party = departed(["ann", "bo"])
    (bo, hands) = (party.players[1], [0, 1].map(seat => party.seen_by(seat).my_bags))
    outsiders = [joined("mal"), invited("clerk", :staff).0, signed_in("admin")]
    wait(3h)
    party.drive_through(1)
    noon = server_time()

    wait_until(noon + 23h)
    bo.send(Server.chatter.say(party.id, "Anyone there?"))
    guesser = if hands[0].has(party.lost_bags()[0]) { 1 } else { 0 }
    hunch = party.sheet_naming(guesser, :hitchhiker)[0]
    party.players[guesser].send(Server.guessing.pencil_in(party.id, hunch))
    kill()
    start([])
    wait_until(noon + 24h - 1s)
    expect_refused(party, [0, 1], :call_off, too_soon_to_call_off)
    wait_until(noon + 24h)
    for outsider in outsiders {
      expect outsider.send(Server.driving.call_off(party.id)) fails e and e.kind is :not_found
    }

    expect_refused(party, [0], :call_off, while_awaited)
    call_off(party, 1)
    for seat, hand in hands {
      expect party.seen_by(seat).my_bags == hand and party.seen_by(seat).revealed.is_empty()
    }
  })
}

test "each hand-in starts the 24 hours again" with scenarios {
  (seat, cy_hands_in) = (each(0, 1, 2), each(false, true))
  play(() => {
    party = arrived(["ann", "bo", "cy"])
    wait(6h)
    party.hand_in(1)
    if cy_hands_in {
      wait(25h)
      party.hand_in(2)
    }

    wait(24h - 1m)
    expect_refused(party, [0, 1, 2], :call_off, too_soon_to_call_off)
    wait(1m)
    if seat == 1 or (seat == 2 and cy_hands_in) {
      call_off(party, seat)
    } else {
      expect_refused(party, [seat], :call_off, while_awaited)
    }
  })
}

// Ann has taken mile 1 of a trip with Bo.
fn waiting_for_bo(pace: Pace) -> Party {
  fix_next_first_seat(0)
  party = departed(["ann", "bo"], pace)
  party.drive_through(1)
  party
}

test "someone napping still counts as a person" with scenarios {
  play(() => {
    party = waiting_for_bo(:live)
    party.nap(1)
    expect_refused(party, [0, 1], :call_off, too_soon_to_call_off)
    wait(1h)
    expect_refused(party, [0, 1], :call_off, too_soon_to_call_off)
  })
}

test "after 24 hours, whoever was kept waiting may call off or carry on" with scenarios {
  is_calling_off = each(false, true)
  play(() => {
    party = waiting_for_bo(:slow)
    wait(24h)
    expect_refused(party, [1], :call_off, while_awaited)
    if is_calling_off {
      call_off(party, 0)
    } else {
      party.carry_on(0)
      expect becomes_true(1s, () => party.seen_by(0).stand_in_miles == [2])
      expect_refused(party, [0, 1], :call_off, too_soon_to_call_off)
    }
  })
}

test "whoever stalled can't call off, even together with a nap and a waking" with scenarios {
  first = each(0, 1, 2)
  play(() => {
    party = waiting_for_bo(:slow)
    wait(24h)
    calls = [
      Server.driving.call_off(party.id),
      Server.naps.take_nap(party.id),
      Server.naps.wake(party.id),
    ]
    replies = tasks.map_index(3, i => party.players[1].post_call(calls[(first + i) % 3]))
    expect replies[(3 - first) % 3].status() == 403 and party.seen_by(0).stage is :driving
  })
}

test "someone napping can't call off a trip that's waiting for another" with scenarios {
  play(() => {
    party = waiting_for_bo(:live)
    party.nap(0)
    wait(24h)
    expect_refused(party, [0], :call_off, while_napping)
    party.wake(0)
    call_off(party, 0)
  })
}

// Takes the next turn, or waits for a robot to.
fn drive_a_mile(party: Party) {
  mile = party.seen_by(0).turns.size + 1
  if party.players.get(party.seat_for(mile)) is some(player) { player.send(party.turn_call(mile)) }
  expect becomes_true(10s, () => party.seen_by(0).turns.size == mile)
}

test "a host who rides with only robots can call off in the middle" with scenarios {
  play(() => {
    party = departed(["ann"], robots: 2)
    for _ in 0..6 { drive_a_mile(party) }
    call_off(party, 0)
    wait(1m)
    expect party.seen_by(0).turns.size == 6
  })
}

test "a robot's turn starts the 24 hours again" with scenarios {
  play(() => {
    party = departed(["ann", "bo"], robots: 2)
    for mile in 1..=4 {
      drive_a_mile(party)
      if party.seat_for(mile) == 3 { break }
    }

    wait(24h - 2s)  // Its pause was longer than these two seconds.
    expect_refused(party, [0, 1], :call_off, too_soon_to_call_off)
    wait(2s)
    call_off(party, 1)
  })
}

test "when the last sheet races two calls to call off, just one of them counts" with scenarios {
  first = each(0, 1)
  play(() => {
    party = arrived(["ann", "bo", "cy"])
    for seat in 1..3 { party.hand_in(seat) }
    wait(24h)
    (handing_in, calling_off) = (
      Server.guessing.hand_in(party.id, party.sheet_naming(0, :hitchhiker)),
      Server.driving.call_off(party.id),
    )

    seats = [first, 1 - first, 2]
    replies = tasks.map_index(3, i => {
      party.players[seats[i]].post_call(if seats[i] == 0 { handing_in } else { calling_off })
    })

    expect replies.map(reply => reply.status()).sorted() == [200, 403, 403]
    (seen, is_handed_in) = (party.seen_by(0), replies[first].status() == 200)
    expect if is_handed_in { seen.stage is :finished } else { seen.stage is :called_off }
    expect seen.revealed.is_empty() != is_handed_in
  })
}

test "calling a trip off with one sheet missing reveals nothing" with scenarios {
  play(() => {
    party = arrived(["ann", "bo"])
    party.hand_in(0)
    wait(24h)
    party.players[0].send(Server.driving.call_off(party.id))
    expect party.hand_in(1) fails e and e.message == "This trip has been called off."
    expect party.seen_by(0).revealed.is_empty()
  })
}

// ## Through the page

test "calling a trip off asks first, and then tells everyone" with scenarios, test_tabs {
  play(() => {
    party = departed(["ann", "bo"])
    (ann, bo) = (party.open(0), party.open(1))
    expect not bo.is_visible("Call off the trip")
    ann.click("Call off the trip")
    ann.click("Keep going")
    expect party.seen_by(0).stage is :driving
    ann.click("Call off the trip")
    ann.click("Call it off")
    expect becomes_true(2s, () => bo.has_text(css("main"), "This trip was called off"))
  })
}

test "the button goes with the first turn, and comes a day later to whoever is kept waiting"
    with scenarios, test_tabs {
  play(() => {
    fix_next_first_seat(1)
    party = departed(["ann", "bo"])
    (ann, bo) = (party.open(0), party.open(1))
    ann.click("Call off the trip")
    party.drive_through(1)
    expect becomes_true(2s, () => not ann.is_visible("Call it off"))
    for tab in [ann, bo] {
      expect not tab.is_visible("Call off the trip")
      tab.close()
    }

    wait(24h)
    expect not party.open(0).is_visible("Call off the trip")
    later = party.open(1)
    later.click("Call off the trip")
    later.click("Call it off")
    expect later.is_visible("This trip was called off, so nobody finds out who owned what.")
    expect later.count(css(".tag")) == 0 and later.count(css(".scoreboard")) == 0
  })
}

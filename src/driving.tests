import tasks
import test_tabs { css }
import server/scenarios { becomes_true, kill, start, wait }
import ./access { Action }
import ./account { joined }
import ./boarding
import ./main { play }
import ./parties { boarded, departed, usual_turn }
import ./showing { TripView }

test "as the van leaves, each player learns of their own bags" with scenarios {
  play(() => {
    party = departed(["ann", "bo"])
    (anns, bos) = (party.seen_by(0), party.seen_by(1))
    expect anns.stage is :driving and anns.load is not none and anns.load == bos.load
    expect anns.my_bags.size == 9 and bos.my_bags.size == 9
    expect not anns.my_bags.any(bag => bos.my_bags.has(bag))
  })
}

test "only the host sets off, once, and not alone" with scenarios {
  play(() => {
    alone = boarded(["cy"])
    expect alone.refusal(0, alone.depart_call()) == "A trip needs at least two players."

    party = boarded(["ann", "bo"])
    setting_off = party.depart_call()
    expect party.refusal(1, setting_off) == "Only the host can do that."
    party.players[0].send(setting_off)
    expect party.refusal(0, setting_off) == "The van has already left."
  })
}

test "nobody gets in or out of a moving van" with scenarios {
  play(() => {
    (party, too_late) = (departed(["ann", "bo"]), "The van has already left.")
    expect joined("cy").send(Server.boarding.take_seat(party.code())) fails e
      and e.message == too_late
    expect party.refusal(1, Server.boarding.give_up_seat(party.id)) == too_late
    expect party.refusal(0, Server.boarding.remove_player(party.id, "bo")) == too_late
  })
}

test "the turn goes round the seats for ten miles, and nobody can jump in" with scenarios {
  play(() => {
    party = boarded(["ann", "bo", "cy"])
    expect party.refusal(0, party.turn_call(1)) == "The van hasn't left yet."
    party.players[0].send(party.depart_call())

    var seat = party.seat_for(1)
    for mile in 1..=10 {
      expect party.seat_for(mile) == seat
      expect party.refusal((seat + 1) % 3, party.turn_call(mile)) == "It isn't your turn."
      party.players[seat].send(party.turn_call(mile))
      seat = (seat + 1) % 3
    }

    expect party.seen_by(0).stage is :guessing
    expect party.refusal(seat, party.turn_call(11)) == "All ten miles have been driven."
  })
}

test "a turn from an old screen is refused, even when it's that player's turn again"
    with scenarios {
  play(() => {
    party = departed(["ann", "bo"])
    party.drive_through(2)
    expect party.refusal(party.seat_for(1), party.turn_call(1)).starts_with("The van has moved on")
  })
}

test "a turn has to move a bag, to another of the four piles" with scenarios {
  play(() => {
    (party, turn) = (departed(["ann", "bo"]), Turn { from: 3, to: 0, strap: 1 })
    for mile in 1..=7 {
      party.players[party.seat_for(mile)].send(Server.driving.take_turn(party.id, mile, turn))
    }

    seat = party.seat_for(8)
    expect party.refusal(seat, Server.driving.take_turn(party.id, 8, turn))
      == "That pile has no bag to move."

    for (to, strap, is_legal) in [(1, 0, false), (4, 0, false), (2, -1, false), (2, 0, true)] {
      body =
        `{"id":"` + party.id + `","mile":8,"turn":{"from":1,` + "\"to\":{to},\"strap\":{strap}}}"
      expect (party.players[seat].post("/_calls/driving/take_turn", body).status() == 200)
        == is_legal
    }
  })
}

test "when everyone sends a turn at once, from two devices each, one is played" with scenarios {
  play(() => {
    party = departed(["ann", "bo", "cy"])
    replies = tasks.map_index(6, i => party.players[i % 3].post_call(party.turn_call(1)))
    expect replies.count(reply => reply.status() == 200) == 1
    expect party.seen_by(0).turns == [usual_turn(1)]
  })
}

test "a trip goes on from where it was after a restart, a week later" with scenarios {
  play(() => {
    party = departed(["ann", "bo"])
    party.drive_through(3)
    seat = party.seat_for(3)
    (before, awaited) = (party.seen_by(seat), party.seen_by(1 - seat))
    kill()
    wait(168h)
    start([])
    expect party.seen_by(seat)
      == TripView { ..before, allowed: before.allowed + [Action.carry_on, Action.call_off] }
    expect party.seen_by(1 - seat) == awaited
    party.drive_through(10)
  })
}

test "a turn is played once, even if the server crashes or its disk fails" with scenarios {
  play(() => {
    party = departed(["ann", "bo"])
    player = party.players[party.seat_for(1)].with_header("idempotency-key", "first-turn")
    _ = simulate(() => player.post_call(party.turn_call(1)))
    player.send(party.turn_call(1))
    expect party.seen_by(0).turns == [usual_turn(1)]
  })
}

// ## Through the page

test "the host clears a seat and sets off, and each player sees tags on just their own bags"
    with scenarios, test_tabs {
  play(() => {
    party = boarded(["ann", "bo", "cy", "di"])
    (ann, bo, cy) = (party.open(0), party.open(1), party.open(2))
    expect not bo.is_visible("Load up and go") and not bo.is_visible("Remove di")
    cy.click("Give up my seat")
    expect cy.address() == "/"
    wait(2s)
    ann.click("Remove di")
    ann.click("Load up and go")
    expect becomes_true(2s, () => bo.count(css(".bag")) == 28)
    expect party.names() == ["ann", "bo"]
    expect bo.is_visible("You each packed 9 bags. The other 10 are a hitchhiker's.")

    for seat, tab in [ann, bo] {
      own = party.seen_by(seat).my_bags.map(bag => Text(bag.name))
      expect tab.texts(css(".bag:has(.tag) .contents")) == own
    }
  })
}

test "the van doesn't leave if the seats change while the host's press is on its way"
    with scenarios, test_tabs {
  play(() => {
    (party, mal) = (boarded(["ann", "bo"]), joined("mal"))
    tab = party.open(0)
    tab.set_network(:late_request(1.5s))
    tab.click("Load up and go")
    party.players[1].send(Server.boarding.give_up_seat(party.id))
    _ = mal.send(Server.boarding.take_seat(party.code()))
    tab.set_network(:ok)
    wait(10s)
    expect party.seen_by(0).stage is :boarding
    expect tab.screen().contains("Someone has got in or out.")

    tab.click("Load up and go")
    expect party.seen_by(0).stage is :driving
  })
}

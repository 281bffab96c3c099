import test_tabs { css }
import server/scenarios { becomes_true, kill, start, wait }
import ./main { play }
import ./parties { Party, boarded, departed }
import ./trips

test "robots take their turns and hand in, but wait for a person's" with scenarios {
  robot_count = each(1, 4)
  play(() => {
    party = departed(["ann"], robots: robot_count)
    for index, seat in party.seen_by(0).turn_order {
      if seat != 0 { continue }
      wait(30s)
      expect party.seen_by(0).turns.size == index
      party.players[0].send(party.turn_call(index + 1))
    }

    wait(1m)
    waiting = party.seen_by(0)
    expect waiting.players.all(player => player.has_handed_in == player.is_robot)
    expect waiting.revealed.is_empty()

    party.hand_in(0)
    lost = party.lost_bags()
    for seat, secrets in party.seen_by(0).revealed {
      expect secrets.guesses.map(guess => guess.bag)
        == lost.filter(bag => not secrets.bags.has(bag))
      expect secrets.guesses.all(guess => guess.owner != :player(seat))
    }

    expect party.seen_by(0).revealed.size == robot_count + 1

    // They come along on the next trip too.
    next = party.players[0].send(Server.trips.go_again(party.id))
    expect Party { ..party, id: next }.names() == party.names()
  })
}

test "a robot's turn can't be taken for it, and is still played after a restart" with scenarios {
  play(() => {
    party = departed(["ann"], robots: 1)
    wait(10s)
    mile = party.seen_by(0).turns.size + 1
    party.players[0].send(party.turn_call(mile))
    expect party.refusal(0, party.turn_call(mile + 1)) == "It isn't your turn."
    kill()
    start([])
    expect becomes_true(10s, () => party.seen_by(0).turns.size == mile + 1)
  })
}

test "a robot waits four seconds before its turn" with scenarios {
  play(() => {
    party = departed(["ann"], robots: 1)
    wait(10s)
    mile = party.seen_by(0).turns.size + 1
    party.players[0].send(party.turn_call(mile))
    wait(3.8s)
    expect party.seen_by(0).turns.size == mile
    wait(1s)
    expect party.seen_by(0).turns.size == mile + 1
  })
}

test "the host fills the empty seats with robots, and can take one out" with scenarios, test_tabs {
  play(() => {
    party = boarded(["ann", "bo"])
    (tab, code) = (party.open(0), party.code())
    expect party.refusal(1, Server.robots.add(party.id)) == "Only the host can do that."
    for _ in 0..3 {
      tab.click("Add a robot")
      wait(1s)
    }

    expect tab.texts(css(".player .name")) == ["ann", "bo", "Rusty", "Sprocket", "Dynamo"]
    expect not tab.is_visible("Add a robot")
    expect party.refusal(0, Server.robots.add(party.id)) == "All five seats are taken."

    tab.click("Remove Sprocket")
    expect party.names() == ["ann", "bo", "Rusty", "Dynamo"] and party.code() == code
  })
}

test "a robot is numbered if a person has its name, and removing it leaves the person"
    with scenarios, test_tabs {
  play(() => {
    party = boarded(["Ann", "Rusty"])
    tab = party.open(0)
    tab.click("Add a robot")
    expect tab.texts(css(".player .name")) == ["Ann", "Rusty", "Rusty 2"]

    tab.click("Remove Rusty 2")
    seen = party.seen_by(1)
    expect seen.players.map(player => (player.name, player.is_robot))
      == [("Ann", false), ("Rusty", false)]
    expect seen.my_seat == 1
  })
}

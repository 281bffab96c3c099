// Someone who holds a trip up can't keep the others from carrying on.
import tasks
import server/scenarios { wait }
import ./main { play }
import ./naps
import ./parties { Party, departed_with_bo_first, server_time }

// Sends "I'm back" again and again, until it's accepted.
fn wake_at_first_chance(party: Party, seat: Int) {
  deadline = server_time() + 15s
  while party.players[seat].post_call(Server.naps.wake(party.id)).status() != 200 {
    expect server_time() < deadline
    wait(1ms)
  }
}

// Ann carries on once, while each of `stallers` tries to wake.
fn carry_on_against(party: Party, stallers: [Int]) {
  _ = tasks.map_index(stallers.size + 1, i => {
    if stallers.get(i) is some(seat) {
      wake_at_first_chance(party, seat)
    } else {
      party.carry_on(0)
    }
  })
}

test "a staller who keeps saying that he's back loses one turn, and then plays on" with scenarios {
  play(() => {
    party = departed_with_bo_first()
    party.drive_through(3)
    wait(3m)
    carry_on_against(party, [1])
    expect party.seen_by(0).stand_in_miles == [4] and party.nappers().is_empty()

    party.nap(2)
    party.wake(2)
    party.drive_through(7)
    party.nap(1)
    party.wake(1)
    expect party.seen_by(0).stand_in_miles == [4]
  })
}

test "of two stallers after the tenth mile, one has their sheet handed in and the other wakes"
    with scenarios {
  play(() => {
    party = departed_with_bo_first()
    party.drive_through(10)
    party.hand_in(0)
    wait(3m)
    carry_on_against(party, [1, 2])
    expect party.seen_by(0).players.map(player => player.has_handed_in) == [true, true, false]

    wait(1m)
    party.hand_in(2)
    seen = party.seen_by(0)
    expect seen.stage is :finished
    expect seen.players.map(player => player.stand_in_handed_in) == [false, true, false]
  })
}

// Someone who holds a trip up can't keep the others from carrying on.
import tasks
import test_tabs { css }
import server/scenarios { becomes_true, kill, start, wait }
import ./chatter
import ./driving
import ./guessing
import ./main { play }
import ./naps
import ./parties { Party, departed_with_bo_first, server_time, wait_until }
import ./refusals { expect_refused, too_soon_to_wake }

// Sends "I'm back" again and again, until it's accepted.
fn wake_at_first_chance(party: Party, seat: Int) {
  deadline = server_time() + 15s
  while party.players[seat].post_call(Server.naps.wake(party.id)).status() != 200 {
    expect server_time() < deadline
    wait(1ms)
  }
}

// Ann carries on once, while each of `stallers` tries to wake.
fn carry_on_against(party: Party, stallers: [Int]) {
  _ = tasks.map_index(stallers.size + 1, i => {
    if stallers.get(i) is some(seat) {
      wake_at_first_chance(party, seat)
    } else {
      party.carry_on(0)
    }
  })
}

test "a staller who keeps saying that he's back loses one turn, and then plays on" with scenarios {
  play(() => {
    party = departed_with_bo_first()
    party.drive_through(3)
    wait(3m)
    carry_on_against(party, [1])
    expect party.seen_by(0).stand_in_miles == [4] and party.nappers().is_empty()

    party.nap(2)
    party.wake(2)
    party.drive_through(7)
    party.nap(1)
    party.wake(1)
    expect party.seen_by(0).stand_in_miles == [4]
  })
}

test "of two stallers after the tenth mile, one has their sheet handed in and the other wakes"
    with scenarios {
  play(() => {
    party = departed_with_bo_first()
    party.drive_through(10)
    party.hand_in(0)
    wait(3m)
    carry_on_against(party, [1, 2])
    expect party.seen_by(0).players.map(player => player.has_handed_in) == [true, true, false]

    wait(1m)
    party.hand_in(2)
    seen = party.seen_by(0)
    expect seen.stage is :finished
    expect seen.players.map(player => player.stand_in_handed_in) == [false, true, false]
  })
}

// Ann has handed in, and Cy has chosen to nap. Bo has held the trip up for its whole wait.
fn with_cy_napping() -> Party {
  party = departed_with_bo_first()
  party.drive_through(10)
  party.nap(2)
  party.hand_in(0)
  wait(3m)
  party
}

// Cy's request comes just behind Ann's and ahead of any stand-in, so nothing is played. Returns
// when Bo was sent to nap.
fn carry_on_as_cy_wakes(party: Party) -> Moment {
  _ = tasks.map_index(2, i => {
    wait(5ms * i)
    if i == 0 { party.carry_on(0) } else { party.wake(2) }
  })

  sent_at = server_time()
  expect party.seen_by(0).players.map(player => player.is_awaited) == [false, false, true]
  expect not party.seen_by(0).players[1].has_handed_in
  sent_at
}

test "if nothing is played, the nap can be ended after ten seconds, despite a restart"
    with scenarios {
  play(() => {
    party = with_cy_napping()
    sent_at = carry_on_as_cy_wakes(party)
    expect_refused(party, [1], :wake, too_soon_to_wake)
    kill()
    start([])
    wait_until(sent_at + 9.9s)
    expect_refused(party, [1], :wake, too_soon_to_wake)
    wait_until(sent_at + 10s)
    party.wake(1)

    // The next nap is his own choice.
    party.nap(1)
    party.wake(1)
  })
}

test "a person's hand-in lets the napper wake before the ten seconds are up" with scenarios {
  play(() => {
    party = with_cy_napping()
    _ = carry_on_as_cy_wakes(party)
    party.hand_in(2)
    party.wake(1)
    party.hand_in(1)
  })
}

test "someone who can't yet come back is still told that they're napping"
    with scenarios, test_tabs {
  play(() => {
    party = with_cy_napping()
    bo = party.open(1)
    sent_at = carry_on_as_cy_wakes(party)
    wait_until(sent_at + 9s)
    expect bo.has_text(css(".nap-bar"), "You're napping.") and not bo.is_visible("I'm back")
    expect bo.is_visible("The others carried on, so you can come back in a few seconds.")
    expect becomes_true(3.5s, () => bo.is_visible("I'm back"))
    wait(1s)
    bo.click("I'm back")
    expect party.nappers().is_empty()
  })
}

// All that Bo can send, short of playing.
type Trick = wake | nap | carry_on | call_off | pencil_in | talk

fn try_trick(party: Party, trick: Trick) {
  _ = party.players[1].post_call(match trick {
    :wake => Server.naps.wake(party.id)
    :nap => Server.naps.take_nap(party.id)
    :carry_on => Server.naps.carry_on(party.id)
    :call_off => Server.driving.call_off(party.id)
    :pencil_in => Server.guessing.pencil_in(party.id, party.sheet_naming(1, :hitchhiker)[0])
    :talk => Server.chatter.say(party.id, "One moment")
  })
}

// Bo has mile 7 to take, or the only sheet that isn't in.
fn held_up_by_bo(has_arrived: Bool) -> Party {
  party = departed_with_bo_first()
  party.drive_through(if has_arrived { 10 } else { 6 })
  if has_arrived {
    for seat in [0, 2] { party.hand_in(seat) }
  }

  wait(3m)
  party
}

fn stand_in_has_played(party: Party) -> Bool {
  seen = party.seen_by(0)
  seen.stand_in_miles == [7] or seen.players[1].stand_in_handed_in
}

test "whatever a staller sends and whenever, carrying on once gets the trip moving" (
  has_arrived: Bool,
  delay_ms: u8,
  script: [(Trick, u8); 12],
) with scenarios {
  set_time_limit(2m)
  play(() => {
    party = held_up_by_bo(has_arrived)
    wait(4ms * Int(delay_ms))
    party.carry_on(0)
    for (trick, gap_ms) in script {
      try_trick(party, trick)
      wait(1ms * Int(gap_ms))
    }

    wait(1.1s)
    expect stand_in_has_played(party)
  })
}

// Each press comes while Bo is napping by choice, so it's refused. One of these rhythms has him
// awake whenever a job that looks once a second does so.
test "a staller can't dodge both his stand-in and every press, by napping in a rhythm"
    with scenarios {
  set_time_limit(2m)
  (has_arrived, offset) = (each(false, true), each(0ms, 250ms, 500ms, 750ms))
  play(() => {
    party = held_up_by_bo(has_arrived)
    try_trick(party, :talk)
    first_nap = server_time() + 1s + offset
    for second in 0..40 {
      wait_until(first_nap + 1s * second)
      try_trick(party, :nap)
      _ = party.players[0].post_call(Server.naps.carry_on(party.id))
      wait_until(first_nap + 1s * second + 500ms)
      try_trick(party, :wake)
      if stand_in_has_played(party) { break }
    }

    expect stand_in_has_played(party)
  })
}

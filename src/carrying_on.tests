// Who may carry on without someone who has gone, and when.
import tasks
import test_tabs { css }
import server/scenarios { becomes_true, kill, start, wait }
import ../share/game { Pace }
import ./account { signed_in }
import ./chatter
import ./main { play }
import ./naps
import ./parties { departed_with_bo_first, server_time, wait_until }
import ./refusals { expect_refused, too_soon_to_carry_on, while_awaited, while_napping }

test "the others can carry on after the pace's wait, despite chatter and a restart" with scenarios {
  (pace, whole_wait, in_words) = each((Pace.live, 3m, "3 minutes"), (Pace.slow, 24h, "24 hours"))
  play(() => {
    (party, admin) = (departed_with_bo_first(pace), signed_in("admin"))
    party.drive_through(3)
    noon = server_time()

    wait_until(noon + 2m)
    party.players[1].send(Server.chatter.say(party.id, "One moment"))
    kill()
    start([])
    wait_until(noon + whole_wait - 1s)
    expect_refused(party, [0, 2], :carry_on, too_soon_to_carry_on(in_words))
    expect_refused(party, [1], :carry_on, while_awaited)

    wait_until(noon + whole_wait)
    expect_refused(party, [1], :carry_on, while_awaited)
    expect admin.send(Server.naps.carry_on(party.id)) fails e and e.kind is :not_found
    for seat in [0, 2] { expect party.seen_by(seat).allowed.has(:carry_on) }
    expect party.nappers().is_empty()

    party.carry_on(2)
    expect party.nappers() == ["bo"]
    expect becomes_true(1s, () => party.seen_by(0).stand_in_miles == [4])
    expect_refused(party, [0], :carry_on, too_soon_to_carry_on(in_words))
  })
}

test "after the tenth mile, one press sends everyone who hasn't handed in to nap" with scenarios {
  play(() => {
    party = departed_with_bo_first()
    party.drive_through(10)
    wait(10m)
    expect_refused(party, [0, 1, 2], :carry_on, while_awaited)
    party.hand_in(0)
    handed_in_at = server_time()
    wait_until(handed_in_at + 3m - 1s)
    expect_refused(party, [0], :carry_on, too_soon_to_carry_on())

    wait_until(handed_in_at + 3m)
    party.carry_on(0)
    expect party.nappers() == ["bo", "cy"]
    expect becomes_true(10s, () => party.seen_by(0).stage is :finished)
    expect_refused(party, [0, 1], :carry_on, "This trip is over.")
  })
}

test "a nap doesn't reset the count, and someone napping can't carry on" with scenarios {
  play(() => {
    party = departed_with_bo_first()
    wait(2m)
    for seat in [0, 2] { party.nap(seat) }
    party.wake(0)
    wait(1m)
    expect_refused(party, [2], :carry_on, while_napping)
    party.carry_on(0)
    expect party.nappers() == ["bo", "cy"]
  })
}

test "a stand-in's turn starts the count again" with scenarios {
  play(() => {
    party = departed_with_bo_first()
    party.nap(1)
    wait(3m + 3s)  // Its pause was longer than these three seconds.
    expect_refused(party, [0], :carry_on, too_soon_to_carry_on())
    wait(2s)
    party.carry_on(0)
    expect party.nappers() == ["bo", "cy"]
  })
}

test "when two presses race the awaited turn, either it counts or one of them does" with scenarios {
  first = each(0, 1, 2)
  play(() => {
    party = departed_with_bo_first()
    wait(3m)
    (turn, press) = (party.turn_call(1), Server.naps.carry_on(party.id))
    seats = [0, 1, 2].map(i => (first + i) % 3)
    replies = tasks.map_index(3, i => {
      party.players[seats[i]].post_call(if seats[i] == 1 { turn } else { press })
    })

    wait(1m)
    expect replies.map(reply => reply.status()).sorted() == [200, 403, 403]
    seen = party.seen_by(0)
    expect seen.turns.size == 1
    if replies[(4 - first) % 3].status() == 200 {
      expect party.nappers().is_empty() and seen.stand_in_miles.is_empty()
    } else {
      expect party.nappers() == ["bo"] and seen.stand_in_miles == [1]
    }
  })
}

// ## Through the page

test "the button comes to the open screens of those who may press it" with scenarios, test_tabs {
  play(() => {
    (party, button) = (departed_with_bo_first(), "Carry on without them")
    tabs = [0, 1, 2].map(seat => party.open(seat))
    party.drive_through(3)
    noon = server_time()
    wait_until(noon + 2m)
    kill()
    start([])
    wait_until(noon + 3m - 1s)
    for tab in tabs { expect not tab.is_visible(button) }

    wait_until(noon + 3m + 2.5s)
    expect tabs.map(tab => tab.is_visible(button)) == [true, false, true]
    expect tabs[2].has_text(css(".nap-bar"), "Still waiting for bo.")
    tabs[2].click(button)
    wait(2s)
    expect tabs.map(tab => tab.is_visible("I'm back")) == [false, true, false]
    for tab in tabs {
      expect tab.texts(css(".player:has(.warning) .name")) == ["bo"]
      expect tab.count(css(".log p")) == 4 and not tab.is_visible(button)
    }
  })
}

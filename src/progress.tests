// What the others see of a sheet that hasn't been handed in.
import tasks
import server/scenarios { wait }
import ./account { joined, signed_in }
import ./deal { fix_next_deal }
import ./driving
import ./guessing
import ./main { play }
import ./parties { Party, arrived, boarded, departed }
import ./showing
import ../share/game { Guess }

const five: List<Str> = ["ann", "bo", "cy", "di", "ed"]

// Everyone aboard is sent the same.
fn expect_progress(party: Party, expected: [Progress?]) {
  for seat in 0..party.players.size {
    expect party.seen_by(seat).players.map(player => player.progress) == expected
  }
}

test "the count goes up with each bag, as far as every hand could take it" with scenarios {
  (players, limit) = each((2, 1), (3, 3), (4, 5), (5, 6))
  play(() => {
    party = arrived(five[..players])
    expect limit == 10 - party.seen_by(1).my_bags.size
    var expected = List.filled(players, some(Progress.exactly(0)))
    expect_progress(party, expected)
    for done, guess in party.sheet_naming(1, :hitchhiker) {
      expected[1] = if done + 1 < limit { Progress.exactly(done + 1) } else { :at_least(limit) }
      for owner in [guess.owner, :player(0)] {
        party.players[1].send(Server.guessing.pencil_in(party.id, Guess { ..guess, owner }))
        expect_progress(party, expected)
      }
    }

    party.hand_in(1)
    expected[1] = none
    expect_progress(party, expected)
  })
}

// The test in access.tests that plays both deals would otherwise have nothing to hide.
test "trading the deal changes how many guesses Bo's sheet needs" with scenarios {
  (is_traded, needed) = each((false, 7), (true, 8))
  play(() => {
    party = boarded(five[..3])
    fix_next_deal(is_traded)
    party.players[0].send(party.depart_call())
    party.drive_through(10)
    expect party.sheet_naming(1, :hitchhiker).size == needed
  })
}

test "none is sent while boarding, on the road, or once the trip has ended" with scenarios {
  is_called_off = each(false, true)
  play(() => {
    party = boarded(five[..2])
    expect_progress(party, [none, none])
    party.players[0].send(party.depart_call())
    party.drive_through(9)
    party.pencil_in(1, 1)
    expect_progress(party, [none, none])

    party.drive_through(10)
    party.hand_in(0)
    expect_progress(party, [none, Progress.at_least(1)])
    wait(24h)
    if is_called_off {
      party.players[0].send(Server.driving.call_off(party.id))
    } else {
      party.hand_in(1)
    }

    expect_progress(party, [none, none])
  })
}

test "guesses that come together count once for each bag, on their own sheets" with scenarios {
  play(() => {
    party = arrived(five)
    sent = [(1, 0, 0), (1, 0, 2), (1, 1, 0), (2, 0, 0), (2, 0, 1)].map(((seat, at, suspect)) => {
      (seat, Server.guessing.pencil_in(party.id, party.sheet_naming(seat, :player(suspect))[at]))
    })

    replies = tasks.map_index(sent.size, i => party.players[sent[i].0].post_call(sent[i].1))
    expect replies.all(reply => reply.status() == 200)
    expect_progress(party, [0, 2, 1, 0, 0].map(count => some(Progress.exactly(count))))
  })
}

test "neither a stranger nor an admin is sent anyone's progress" with scenarios {
  play(() => {
    party = arrived(five)
    party.pencil_in(4, 1)
    for outsider in [joined("mal"), signed_in("admin")] {
      expect outsider.send(Server.showing.show(party.id)) fails e and e.kind is :not_found
    }
  })
}

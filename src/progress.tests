// What the others see of a sheet that hasn't been handed in.
import tasks
import test_tabs { BrowserTab, css }
import server/scenarios { becomes_true, kill, start, wait }
import ../share/game { Guess }
import ./account { joined, signed_in }
import ./deal { fix_next_deal, fix_next_first_seat }
import ./driving
import ./guessing
import ./main { play }
import ./parties { Party, arrived, boarded, departed, server_time, wait_until }
import ./showing

const five: List<Str> = ["ann", "bo", "cy", "di", "ed"]

// Everyone aboard is sent the same.
fn expect_progress(party: Party, expected: [Progress?]) {
  for seat in 0..party.players.size {
    expect party.seen_by(seat).players.map(player => player.progress) == expected
  }
}

test "the count goes up with each bag, as far as every hand could take it" with scenarios {
  (players, limit) = each((2, 1), (3, 3), (4, 5), (5, 6))
  play(() => {
    party = arrived(five[..players])
    expect limit == 10 - party.seen_by(1).my_bags.size
    var expected = List.filled(players, some(Progress.exactly(0)))
    expect_progress(party, expected)
    for done, guess in party.sheet_naming(1, :hitchhiker) {
      expected[1] = if done + 1 < limit { Progress.exactly(done + 1) } else { :at_least(limit) }
      for owner in [guess.owner, :player(0)] {
        party.players[1].send(Server.guessing.pencil_in(party.id, Guess { ..guess, owner }))
        expect_progress(party, expected)
      }
    }

    party.hand_in(1)
    expected[1] = none
    expect_progress(party, expected)
  })
}

// The test in access.tests that plays both deals would otherwise have nothing to hide.
test "trading the deal changes how many guesses Bo's sheet needs" with scenarios {
  (is_traded, needed) = each((false, 7), (true, 8))
  play(() => {
    party = boarded(five[..3])
    fix_next_deal(is_traded)
    party.players[0].send(party.depart_call())
    party.drive_through(10)
    expect party.sheet_naming(1, :hitchhiker).size == needed
  })
}

test "none is sent while boarding, on the road, or once the trip has ended" with scenarios {
  is_called_off = each(false, true)
  play(() => {
    party = boarded(five[..2])
    expect_progress(party, [none, none])
    party.players[0].send(party.depart_call())
    party.drive_through(9)
    party.pencil_in(1, 1)
    expect_progress(party, [none, none])

    party.drive_through(10)
    party.hand_in(0)
    expect_progress(party, [none, Progress.at_least(1)])
    wait(24h)
    if is_called_off {
      party.players[0].send(Server.driving.call_off(party.id))
    } else {
      party.hand_in(1)
    }

    expect_progress(party, [none, none])
  })
}

test "guesses that come together count once for each bag, on their own sheets" with scenarios {
  play(() => {
    party = arrived(five)
    sent = [(1, 0, 0), (1, 0, 2), (1, 1, 0), (2, 0, 0), (2, 0, 1)].map(((seat, at, suspect)) => {
      (seat, Server.guessing.pencil_in(party.id, party.sheet_naming(seat, :player(suspect))[at]))
    })

    replies = tasks.map_index(sent.size, i => party.players[sent[i].0].post_call(sent[i].1))
    expect replies.all(reply => reply.status() == 200)
    expect_progress(party, [0, 2, 1, 0, 0].map(count => some(Progress.exactly(count))))
  })
}

test "neither a stranger nor an admin is sent anyone's progress" with scenarios {
  play(() => {
    party = arrived(five)
    party.pencil_in(4, 1)
    for outsider in [joined("mal"), signed_in("admin")] {
      expect outsider.send(Server.showing.show(party.id)) fails e and e.kind is :not_found
    }
  })
}

// ## Through the page

const not_started = "Not started"
const carry_on = "Carry on without them"

// What "In the van" says beside each name.
fn badges(tab: BrowserTab) -> List<Text> {
  List.filled_by(tab.count(css(".player")), seat => {
    tab.texts(css(".player:nth-child({seat + 1}) .badge")).join(", ")
  })
}

fn shows_progress(tab: BrowserTab) -> Bool {
  tab.screen().contains(not_started) or tab.screen().contains(" guessed")
}

test "open screens follow each sheet, and a restart loses nothing" with scenarios, test_tabs {
  set_time_limit(2m)
  play(() => {
    party = departed(five)
    party.drive_through(9)
    tabs = List.filled_by(5, seat => party.open(seat))
    party.drive_through(10)
    wait(3s)
    for tab in tabs { expect badges(tab) == List.filled(5, Text(not_started)) }

    (ann, bo, bag) = (tabs[0], tabs[1], party.sheet_naming(1, :hitchhiker)[0].bag)
    bo.click("The {bag.name}: cy")
    wait(2s)
    expect badges(ann) == [not_started, "1 guessed", not_started, not_started, not_started]

    party.pencil_in(2, 3)
    expected: List<Text> = [not_started, "1 guessed", "3 guessed", not_started, not_started]
    for suspect in ["di", "Hitchhiker"] {
      bo.click("The {bag.name}: {suspect}")
      wait(2s)
      expect badges(ann) == expected
    }

    kill()
    start([])
    ann.reload()
    expect badges(ann) == expected

    party.pencil_in(2, 6)
    expect becomes_true(2s, () => badges(ann)[2] == "6+ guessed")
    ann.visit("/")
    expect not shows_progress(ann)
  })
}

test "hunches on the road show only once the tenth bump has played" with scenarios, test_tabs {
  set_time_limit(2m)
  play(() => {
    party = departed(five)
    party.drive_through(8)
    others = [0, 1, 2, 4].map(seat => party.open(seat))
    before = others.map(tab => tab.screen())
    party.pencil_in(3, 2)
    wait(3s)
    expect others.map(tab => tab.screen()) == before and not others.any(shows_progress)

    party.drive_through(10)
    wait(3s)
    for tab in others {
      expect badges(tab) == [not_started, not_started, not_started, "2 guessed", not_started]
    }
  })
}

test "progress is next to the offer to carry on, which penciling doesn't put off"
    with scenarios, test_tabs {
  set_time_limit(2m)
  play(() => {
    party = arrived(five)
    ann = party.open(0)
    ann.resize(390, 800)
    party.hand_in(0)
    noon = server_time()
    wait_until(noon + 2m + 30s)
    party.pencil_in(1, 2)
    wait_until(noon + 3m - 1s)
    expect not ann.is_visible(carry_on)

    wait_until(noon + 3m)
    expect party.seen_by(0).allowed.has(:carry_on)
    expect becomes_true(2.5s, () => ann.is_visible(carry_on))
    expect badges(ann) == ["Handed in", "2 guessed", not_started, not_started, not_started]
    expect ann.texts(css(".nap-bar strong")) == [
      "Still waiting for bo (2 guessed), cy (Not started), di (Not started) and ed (Not started).",
    ]

    bar = ann.bounding_box(css(".nap-bar"))
    expect bar.y >= 0.0 and bar.y + bar.height <= 800.0
    for part in ["html", ".nap-bar", ".players"] {
      expect not ann.overflows_horizontally(css(part))
    }

    ann.click(carry_on)
    expect party.nappers() == ["bo", "cy", "di", "ed"]
    expect becomes_true(30s, () => ann.count(css(".scoreboard")) == 1)
    expect not shows_progress(ann)
  })
}

test "someone napping shows that and their progress" with scenarios, test_tabs {
  set_time_limit(2m)
  play(() => {
    party = arrived(five)
    others = List.filled_by(4, seat => party.open(seat))
    party.nap(4)
    wait(2s)
    for tab in others { expect badges(tab)[4] == "Napping, Not started" }

    party.pencil_in(4, 1)
    wait(2s)
    for tab in others { expect badges(tab)[4] == "Napping, 1 guessed" }

    admin = signed_in("admin").open_tab(party.address())
    expect admin.count(css(".player")) == 0 and not shows_progress(admin)
  })
}

test "a robot shows no progress, and nor does a trip that was called off"
    with scenarios, test_tabs {
  set_time_limit(2m)
  play(() => {
    fix_next_first_seat(4)  // The robot has miles 1 and 6.
    party = departed(five[..4], robots: 1)
    for last_mile in [5, 9] {
      wait(6s)
      party.drive_through(last_mile)
    }

    ann = party.open(0)
    party.drive_through(10)
    wait(2s)
    expect badges(ann) == [not_started, not_started, not_started, not_started, "Guessing"]
    wait(5s)
    party.hand_in(0)
    wait(2s)
    expect badges(ann) == ["Handed in", not_started, not_started, not_started, "Handed in"]

    ann.close()
    wait(24h)
    later = party.open(0)
    expect shows_progress(later)
    later.click("Call off the trip")
    later.click("Call it off")
    expect badges(later) == List.filled(5, Text("")) and not shows_progress(later)
  })
}

test "long names leave room for a napper's progress on a phone" with scenarios, test_tabs {
  set_time_limit(2m)
  play(() => {
    party = arrived([
      "annabelle-fitzgerald-montgomery", "bo", "christabel-fitzgerald-montgomery-wellington",
    ])
    party.nap(0)
    party.hand_in(1)
    wait(3m)
    for seat in [0, 1] {
      tab = party.open(seat)
      tab.resize(360, 700)
      expect badges(tab)[0] == "Napping, Not started" and tab.is_visible(carry_on) == (seat == 1)
      for part in ["html", ".nap-bar", ".players", ".player:first-child .progress"] {
        expect not tab.overflows_horizontally(css(part))
      }
    }
  })
}

import test_tabs { css }
import server/scenarios { becomes_true }
import ../share/game { Owner }
import ./main { play }
import ./parties { arrived, departed }

test "a guess has to be at someone else's lost bag, and name someone else" with scenarios {
  play(() => {
    party = departed(["ann", "bo"])
    party.drive_through(9)
    (own, lost) = (party.seen_by(0).my_bags, party.lost_bags())
    for bag in Bag.all.filter(it => own.has(it) or not lost.has(it)) {
      call = Server.guessing.pencil_in(party.id, Guess { bag, owner: :hitchhiker })
      expect party.refusal(0, call) == "You can only guess at a lost bag that isn't yours."
    }

    for seat in [-1, 0, 2] {
      call = Server.guessing.pencil_in(party.id, party.sheet_naming(0, :player(seat))[0])
      expect party.refusal(0, call) == "Choose another player, or the hitchhiker."
    }
  })
}

test "a sheet is handed in whole, after the tenth mile, and is then final" with scenarios {
  play(() => {
    party = departed(["ann", "bo"])
    party.drive_through(9)
    early = Server.guessing.hand_in(party.id, party.sheet_naming(0, :hitchhiker))
    expect party.refusal(0, early) == "Guesses are handed in after the tenth mile."

    party.drive_through(10)
    sheet = party.sheet_naming(0, :player(1))
    for uneven in [sheet[1..].list(), sheet + sheet[..1], sheet[1..] + sheet[1..2]] {
      expect party.refusal(0, Server.guessing.hand_in(party.id, uneven))
        .starts_with("Make one guess")
    }

    expect party.hand_in(0, :player(0)) fails e and e.message.starts_with("Choose another player")

    party.hand_in(0)
    for call in [
      Server.guessing.hand_in(party.id, sheet),
      Server.guessing.pencil_in(party.id, sheet[0]),
    ] {
      expect party.refusal(0, call) == "You've already handed in your guesses."
    }
  })
}

fn choice_of(guess: Guess, name: Str) -> Text { "The {guess.bag.name}: {name}" }

test "a hunch on the road is kept, can be changed, and is handed in with the rest"
    with scenarios, test_tabs {
  play(() => {
    party = departed(["ann", "bo", "cy"])
    party.drive_through(6)
    (ann, bo, hunch) = (party.open(0), party.open(1), party.sheet_naming(0, :player(2))[0])
    ann.click(choice_of(hunch, "Hitchhiker"))
    ann.click(choice_of(hunch, "cy"))
    ann.reload()
    expect ann.texts(css(".suspects [aria-pressed=true]")) == ["cy"]
    expect not ann.is_visible("Hand in my guesses")

    party.drive_through(10)
    ann.reload()
    expect ann.texts(css(".lost .contents")) == party.lost_bags().map(bag => Text(bag.name))
    rest = party.sheet_naming(0, :player(1))[1..].list()
    expect ann.is_visible("{rest.size} bags still need a guess.")
    for guess in rest {
      expect ann.is_disabled("Hand in my guesses")
      ann.click(choice_of(guess, "bo"))
    }

    ann.click("Hand in my guesses")
    expect party.seen_by(0).my_guesses == [hunch] + rest
    expect ann.is_disabled(choice_of(hunch, "bo")) and ann.is_visible("Waiting for bo and cy.")
    expect becomes_true(2s, () => bo.texts(css(".player:has(.success) .name")) == ["ann"])
    expect bo.count(css(".suspects [aria-pressed=true]")) == 0
  })
}

// What a trip's tab is called, which is all that shows of it while it's in the background.
import test_tabs { BrowserTab }
import server/scenarios { becomes_true, kill, start, wait }
import ./deal { fix_next_first_seat }
import ./home
import ./main { play }
import ./parties { Party, boarded, departed_with_bo_first }

const plain = "The seaside"
const your_turn = "Your turn · The seaside"
const guesses_due = "Your guesses are due · The seaside"

test "a hidden tab's title says when the trip is waiting for its player" with scenarios, test_tabs {
  is_napping = each(false, true)
  play(() => {
    party = departed_with_bo_first()
    cy = party.open(2)
    cy.hide()
    wait(5s)
    expect cy.title() == plain
    party.drive_through(1)
    expect becomes_true(1m, () => cy.title() == your_turn)
    party.drive_through(2)
    expect becomes_true(1m, () => cy.title() == plain)

    party.drive_through(10)
    expect becomes_true(1m, () => cy.title() == guesses_due)
    party.hand_in(0)
    wait(2m)
    expect cy.title() == guesses_due
    if is_napping { party.nap(2) } else { party.hand_in(2) }
    expect becomes_true(1m, () => cy.title() == plain)
  })
}

// A minute on, each player's tab asks of them just what their home screen does.
fn expect_titles_to_follow(party: Party, tabs: [BrowserTab]) {
  wait(1m)
  for seat, tab in tabs {
    overview = party.players[seat].send(Server.home.overview(none, none))
    card = copy (overview.current + overview.past)[0]
    expect tab.title() == if card.needs_me { "{card.status} · {plain}" } else { Text(plain) }
  }
}

test "hidden or not, a title asks for a player just when the trip does, from boarding to the end"
    with scenarios, test_tabs {
  set_time_limit(5m)
  is_hidden = each(true, false)
  play(() => {
    party = boarded(["ann", "bo"])
    tabs = [0, 1].map(seat => party.open(seat))
    if is_hidden {
      for tab in tabs { tab.hide() }
    }

    expect_titles_to_follow(party, tabs)

    fix_next_first_seat(1)
    party.players[0].send(party.depart_call())
    for mile in 1..=10 {
      expect_titles_to_follow(party, tabs)
      if mile == 5 {
        kill()
        wait(2m)
        start([])
      }

      party.drive_through(mile)
    }

    expect_titles_to_follow(party, tabs)
    party.nap(1)
    expect_titles_to_follow(party, tabs)
    party.wake(1)
    for seat in [0, 1] {
      expect_titles_to_follow(party, tabs)
      party.hand_in(seat)
    }

    expect_titles_to_follow(party, tabs)
  })
}

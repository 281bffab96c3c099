// What a trip's tab is called, which is all that shows of it while it's in the background.
import test_tabs
import server/scenarios { becomes_true, wait }
import ./main { play }
import ./parties { departed_with_bo_first }

const plain = "The seaside"
const your_turn = "Your turn · The seaside"
const guesses_due = "Your guesses are due · The seaside"

test "a hidden tab's title says when the trip is waiting for its player" with scenarios, test_tabs {
  is_napping = each(false, true)
  play(() => {
    party = departed_with_bo_first()
    cy = party.open(2)
    cy.hide()
    wait(5s)
    expect cy.title() == plain
    party.drive_through(1)
    expect becomes_true(1m, () => cy.title() == your_turn)
    party.drive_through(2)
    expect becomes_true(1m, () => cy.title() == plain)

    party.drive_through(10)
    expect becomes_true(1m, () => cy.title() == guesses_due)
    party.hand_in(0)
    wait(2m)
    expect cy.title() == guesses_due
    if is_napping { party.nap(2) } else { party.hand_in(2) }
    expect becomes_true(1m, () => cy.title() == plain)
  })
}

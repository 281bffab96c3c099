// What a trip's screen shows, and taking a turn on it.
import test_tabs { BrowserTab, css }
import server/scenarios { becomes_true, wait }
import ./driving
import ./main { play }
import ./parties { departed }

fn choose(tab: BrowserTab, from: Str, to: Str, strap: Str) {
  tab.click("Take from {from}")
  tab.click("Put on {to}")
  tab.click("Strap {strap}")
}

test "a player sees which bag will fall, and then everyone sees it go" with scenarios, test_tabs {
  play(() => {
    party = departed(["ann", "bo"])
    (bags, first) = (party.loaded(), party.seat_for(1))
    (mover, watcher, name) = (party.open(first), party.open(1 - first), party.names()[first])
    expect mover.title() == "Your turn · The seaside"
    expect watcher.is_visible("It's {name}'s turn") and not watcher.is_visible("Take from A")

    choose(mover, "A", "C", "B")
    expect mover.is_visible("The {bags[6]} will fall off C")
    mover.click("Strap C")
    expect mover.is_visible("The {bags[13]} will fall off B")
    expect mover.texts(css(".doomed .contents")) == [bags[13]]
    is_own = party.seen_by(first).my_bags.any(bag => bag.name == bags[13])
    expect mover.is_visible("That's one of yours!") == is_own
    mover.click("Drive on")

    expect becomes_true(2s, () => watcher.is_visible("Your turn: take a top bag"))
    expect watcher.texts(css(".log p"))
      == ["{name} moved the {bags[6]} from A to C and strapped C. The {bags[13]} fell off B."]
    expect watcher.texts(css(".falling.pile-1 .contents")) == [bags[13]]
    expect watcher.count(css(".strap")) == 1 and watcher.count(css(".strap.pile-2")) == 1
    expect [0, 1, 2, 3].map(pile => watcher.count(css(".bag.pile-{pile}:not(.falling)")))
      == [6, 6, 8, 7]
    expect watcher.has_text(css(".roof"), "Pile C, strapped, from the top: {bags[6]}")
    expect watcher.texts(css(".marker[aria-current]")) == ["2 is {party.names()[1 - first]}'s"]
  })
}

test "the log, the mile markers and the lost bags all name the right players"
    with scenarios, test_tabs {
  play(() => {
    party = departed(["ann", "bo", "cy"])
    party.drive_through(2)
    (bags, tab) = (party.loaded(), party.open(0))
    (first, second) = (party.names()[party.seat_for(1)], party.names()[party.seat_for(2)])
    expect tab.texts(css(".lost small"))
      == ["Mile 1, on {first}'s turn", "Mile 2, on {second}'s turn"]
    expect tab.texts(css(".player:has(.badge) .name")) == [party.names()[party.seat_for(3)]]
    expect tab.count(css(".markers .passed")) == 2
    expect tab.texts(css(".log .marker")) == ["2", "1"]
    expect tab.texts(css(".log p")) == [
      "{second} moved the {bags[6]} from B to C and strapped C. The {bags[13]} fell off B.",
      "{first} moved the {bags[6]} from A to B and strapped B. The {bags[20]} fell off C.",
    ]
  })
}

test "each pile is drawn from the bottom up, and the roof fits a phone" with scenarios, test_tabs {
  play(() => {
    party = departed(["ann", "bo"])
    (bags, tab) = (party.loaded(), party.open(0))
    tab.resize(360, 700)
    [bottom, top, front] =
      [0, 6, 21].map(at => tab.bounding_box(css(".bag .contents", text: bags[at]))) else never
    expect top.y < bottom.y and bottom.x < front.x
    expect not tab.overflows_horizontally(css("html"))
  })
}

test "a player can change their mind, and can't take from an empty pile" with scenarios, test_tabs {
  play(() => {
    (party, turn) = (departed(["ann", "bo"]), Turn { from: 3, to: 0, strap: 1 })
    for mile in 1..=7 {
      party.players[party.seat_for(mile)].send(Server.driving.take_turn(party.id, mile, turn))
    }

    tab = party.open(party.seat_for(8))
    expect tab.is_disabled("Take from D")
    tab.click("Take from A")
    tab.click("Put back on A")
    choose(tab, "B", "A", "A")
    tab.click("Start over")
    expect not tab.is_visible("Drive on")
    choose(tab, "C", "D", "B")
    tab.click("Drive on")
    expect party.seen_by(0).turns.last() == Turn { from: 2, to: 3, strap: 1 }
  })
}

test "a turn is played once, whatever the network does" with scenarios, test_tabs {
  play(() => {
    party = departed(["ann", "bo"])
    tab = party.open(party.seat_for(1))
    choose(tab, "A", "B", "C")
    tab.set_network(each(:lost_request(1), :lost_reply(1), :repeat(5s)))
    tab.click("Drive on")
    wait(45s)
    expect party.seen_by(0).turns == [Turn { from: 0, to: 1, strap: 2 }]
    expect tab.count(css(".log p")) == 1 and not tab.is_visible("It isn't your turn.")
  })
}

test "a half-made choice is dropped if the turn is taken on another device"
    with scenarios, test_tabs {
  play(() => {
    party = departed(["ann", "bo"])
    tab = party.open(party.seat_for(1))
    choose(tab, "A", "B", "C")
    party.drive_through(2)
    expect becomes_true(2s, () => tab.is_visible("Your turn: take a top bag"))
    expect not tab.is_visible("Drive on")
  })
}

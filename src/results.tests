// What a finished trip shows: the scores, who owned what, and the replay.
import test_tabs { css }
import server/scenarios { becomes_true }
import ../share/game { Owner }
import ../share/scoring { Secrets }
import ./deal { fix_next_first_seat }
import ./guessing
import ./main { play }
import ./parties { Party, arrived, departed_with_bo_first, finished }

// Ann says that every lost bag was Bo's, Bo says Cy's, and Cy says the hitchhiker's. So each is
// right as many times as their suspect lost a bag.
test "the scores and the answers agree with what each player was dealt" with scenarios, test_tabs {
  play(() => {
    party = arrived(["ann", "bo", "cy"])
    (tab, names, lost) = (party.open(0), party.names(), party.lost_bags())
    hands = [0, 1, 2].map(seat => party.seen_by(seat).my_bags)
    losses = hands.map(hand => hand.count(bag => lost.has(bag)))
    right = [losses[1], losses[2], 10 - losses.sum()]
    points = [0, 1, 2].map(seat => 2 * (7 - losses[seat]) + right[seat])

    party.hand_in(0, :player(1))
    party.hand_in(1, :player(2))
    party.hand_in(2, :hitchhiker)
    expect becomes_true(2s, () => tab.count(css(".scoreboard")) == 1)

    order = [0, 1, 2].sorted_by(seat => -points[seat])
    expect tab.texts(css(".standing .place"))
      == order.map(seat => "{1 + points.count(it => it > points[seat])}")
    expect tab.texts(css(".standing .name")) == order.map(seat => names[seat])
    expect tab.texts(css(".scoreboard td:nth-child(2)"))
      == order.map(seat => "{2 * (7 - losses[seat])}")
    expect tab.texts(css(".scoreboard td:nth-child(3)")) == order.map(seat => "{right[seat]}")
    expect tab.texts(css(".scoreboard td:nth-child(4)")) == order.map(seat => "{points[seat]}")
    for seat in 0..3 {
      expect tab.has_text(css(".scoreboard h2"), names[seat]) == (points[seat] == points.max())
    }

    owners = lost.map(
      bag => hands.find_where(hand => hand.has(bag)).map(seat => names[seat]) else "Hitchhiker"
    )
    expect tab.texts(css(".answers .tag")) == owners
    verdicts = tab.texts(css(".verdicts .badge"))
    expect verdicts.count(text => text == "cy got it") == right[2]
    expect verdicts.count(text => text == "ann said bo") == 10 - losses[0] - right[0]
  })
}

// Hands in a sheet with just this many right guesses.
fn hand_in_with(party: Party, seat: Int, right: Int) {
  everyone = [0, 1, 2].map(other => Secrets { bags: party.seen_by(other).my_bags, guesses: [] })
  var sheet = party.sheet_naming(seat, :hitchhiker)
  for position in 0..sheet.size {
    owner = scoring.owner_of(sheet[position].bag, everyone)
    wrong: Owner = if owner is :hitchhiker { :player((seat + 1) % 3) } else { :hitchhiker }
    sheet[position].owner = if position < right { owner } else { wrong }
  }

  party.players[seat].send(Server.guessing.hand_in(party.id, sheet))
}

fn bags_saved(party: Party) -> List<Int> {
  lost = party.lost_bags()
  [0, 1, 2].map(seat => party.seen_by(seat).my_bags.count(bag => not lost.has(bag)))
}

test "five bags and three right guesses show as 10 points, 3 points and 13 in all"
    with scenarios, test_tabs {
  play(() => {
    party = departed_with_bo_first()
    party.drive_through(10)
    seat = bags_saved(party).find(5) else panic("this deal leaves someone five bags")
    hand_in_with(party, seat, 3)
    for other in 1..3 { party.hand_in((seat + other) % 3) }
    tab = party.open(seat)
    row = tab.texts(css(".standing .name")).find(party.names()[seat]) else panic("they're listed")
    expect tab.texts(css(".scoreboard th")) == ["Player", "Bag points", "Guess points", "Total"]
    expect tab.texts(css(".scoreboard tbody tr:nth-child({row + 1}) td"))[1..] == ["10", "3", "13"]
  })
}

test "two players with the most points share the win, and the next comes third"
    with scenarios, test_tabs {
  play(() => {
    fix_next_first_seat(0)
    party = arrived(["Ann", "Bo", "Cy"])
    expect bags_saved(party) == [5, 4, 4]
    for seat, right in [2, 4, 2] { hand_in_with(party, seat, right) }

    tab = party.open(2)
    expect tab.texts(css(".scoreboard h2")) == ["Ann and Bo share the win!"]
    expect tab.texts(css(".standing .name")) == ["Ann", "Bo", "Cy"]
    expect tab.texts(css(".standing .place")) == ["1", "1", "3"]
    expect party.players.flat_map(player => player.open_tab("/").texts(css(".trip-card .badge")))
      == ["You won with 12 points", "You won with 12 points", "You scored 10 points"]
  })
}

test "the replay steps through the miles with every player's tags showing"
    with scenarios, test_tabs {
  play(() => {
    party = finished(["ann", "bo"])
    (bags, tab) = (party.loaded(), party.open(0))
    tab.click("Replay")
    expect tab.count(css(".bag")) == 28 and tab.count(css(".bag .tag")) == 18
    expect tab.texts(css(".bag .seat-1 .contents"))
      == party.seen_by(1).my_bags.map(bag => Text(bag.name))
    expect tab.is_disabled("Previous mile")

    tab.click("Next mile")
    expect tab.texts(css(".falling .contents")) == [bags[20]]
    expect tab.has_text(
      css(".caption"),
      "Mile 1: {party.names()[party.seat_for(1)]} moved the {bags[6]}",
    )

    tab.type("Mile", "10")
    expect tab.count(css(".bag:not(.falling)")) == 18 and tab.is_disabled("Next mile")
  })
}

test "a long name doesn't push the results off a phone" with scenarios, test_tabs {
  play(() => {
    tab = finished(["ann", "bartholomew-fitzgerald-montgomery-wellington"]).open(0)
    tab.resize(360, 700)
    expect not tab.overflows_horizontally(css("html"))
  })
}

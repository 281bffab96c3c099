// What a finished trip shows: the scores, who owned what, and the replay.
import test_tabs { css }
import server/scenarios
import ../share/game { Owner }
import ../share/scoring { Secrets }
import ./deal { fix_next_first_seat }
import ./guessing
import ./main { play }
import ./parties { Party, arrived }

// Hands in a sheet with just this many right guesses.
fn hand_in_with(party: Party, seat: Int, right: Int) {
  everyone = [0, 1, 2].map(other => Secrets { bags: party.seen_by(other).my_bags, guesses: [] })
  var sheet = party.sheet_naming(seat, :hitchhiker)
  for position in 0..sheet.size {
    owner = scoring.owner_of(sheet[position].bag, everyone)
    wrong: Owner = if owner is :hitchhiker { :player((seat + 1) % 3) } else { :hitchhiker }
    sheet[position].owner = if position < right { owner } else { wrong }
  }

  party.players[seat].send(Server.guessing.hand_in(party.id, sheet))
}

fn bags_saved(party: Party) -> List<Int> {
  lost = party.lost_bags()
  [0, 1, 2].map(seat => party.seen_by(seat).my_bags.count(bag => not lost.has(bag)))
}

test "two players with the most points share the win, and the next comes third"
    with scenarios, test_tabs {
  play(() => {
    fix_next_first_seat(0)
    party = arrived(["Ann", "Bo", "Cy"])
    expect bags_saved(party) == [5, 4, 4]
    for seat, right in [2, 4, 2] { hand_in_with(party, seat, right) }

    tab = party.open(2)
    expect tab.texts(css(".scoreboard h2")) == ["Ann and Bo share the win!"]
    expect tab.texts(css(".standing .name")) == ["Ann", "Bo", "Cy"]
    expect tab.texts(css(".standing .place")) == ["1", "1", "3"]
    expect party.players.flat_map(player => player.open_tab("/").texts(css(".trip-card .badge")))
      == ["You won with 12 points", "You won with 12 points", "You scored 10 points"]
  })
}

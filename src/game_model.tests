// Whole trips with random turns and guesses. The proofs stop at the server's reply, so this
// compares what the page then shows with a plain model of the game.
import random { Rng }
import test_tabs { css }
import server/scenarios { becomes_true }
import ../share/game { Bag, Guess, Owner, Turn }
import ./driving
import ./guessing
import ./main { play }
import ./parties { departed }

type Model { piles: List<List<Bag>>, hands: List<List<Bag>>, lost: List<Bag> = [] }

fn Model.any_turn(self, edit rng: Rng) -> Turn {
  loop {
    (from, to) = (rng.below(4), rng.below(4))
    if from != to and not @piles[from].is_empty() { return Turn { from, to, strap: rng.below(4) } }
  }
}

fn Model.drive(edit self, turn: Turn) {
  moved = @piles[turn.from].pop() else panic("the turn is legal")
  @piles[turn.to].push(moved)
  loose = [0, 1, 2, 3].filter(pile => pile != turn.strap)
  bumped = loose.sorted_by(pile => (-@piles[pile].size, pile))[0]
  @lost.push(@piles[bumped].pop() else panic("a bag falls in each mile"))
}

fn Model.owner(self, bag: Bag) -> Owner {
  for seat, hand in @hands {
    if hand.has(bag) { return :player(seat) }
  }

  :hitchhiker
}

// The piles as they're read out to the player in `seat`, who is told only which bags are theirs.
fn Model.piles_in_words(self, seat: Int, strap: Int) -> List<Text> {
  List.filled_by(4, pile => {
    bags = @piles[pile].reversed()
      .map(bag => if @hands[seat].has(bag) { "{bag.name} (yours)" } else { "{bag.name}" })
    (letter, strapped) = (["A", "B", "C", "D"][pile], if pile == strap { ", strapped" } else { "" })
    contents = if bags.is_empty() { Text("nothing") } else { bags.join(", ") }
    "Pile {letter}{strapped}, from the top: {contents}"
  })
}

test "the page agrees with a plain model, from the first mile to the scores"
    with scenarios, test_tabs {
  set_time_limit(2m)
  names = ["ann", "bo", "cy", "di", "ed"][..each(2..=5)].list()
  play(() => {
    var rng = random.new(names.size)
    (party, seats) = (departed(names), List.filled_by(names.size, seat => seat))
    load = party.seen_by(0).load else panic("the trip has left")
    var model = Model {
      piles: List.filled_by(4, pile => load[pile * 7..pile * 7 + 7].list()),
      hands: seats.map(seat => party.seen_by(seat).my_bags),
    }

    watcher = names.size - 1
    tab = party.open(watcher)
    for mile in 1..=10 {
      turn = model.any_turn(edit rng)
      party.players[party.seat_for(mile)].send(Server.driving.take_turn(party.id, mile, turn))
      model.drive(turn)
      expect becomes_true(5s, () => tab.count(css(".lost .contents")) == mile)
      expect tab.texts(css(".lost .contents")) == model.lost.map(bag => Text(bag.name))
      expect tab.texts(css(".roof .pile p")) == model.piles_in_words(watcher, turn.strap)
    }

    var points = List<Int>()
    for seat, hand in model.hands {
      expect tab.count(css(".scoreboard")) == 0
      suspects = seats.map(other => if other == seat { Owner.hitchhiker } else { :player(other) })
      sheet = model.lost
        .filter(bag => not hand.has(bag))
        .map(bag => Guess { bag, owner: suspects[rng.below(suspects.size)] })
      party.players[seat].send(Server.guessing.hand_in(party.id, sheet.reversed()))
      points.push(
        2 * hand.count(bag => model.piles.any(pile => pile.has(bag)))
          + sheet.count(guess => guess.owner == model.owner(guess.bag))
      )
      tab.reload()
    }

    order = seats.sorted_by(seat => -points[seat])
    expect tab.texts(css(".standing .name")) == order.map(seat => Text(names[seat]))
    expect tab.texts(css(".scoreboard td:nth-child(4)")) == order.map(seat => "{points[seat]}")
  })
}

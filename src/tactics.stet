// How the autopilot plays, for a robot or as a stand-in. It goes by what a person in that seat
// would know, which is the roof, the turns so far and their own bags.
import random { Rng }
import ../share/game { Bag, Guess, Owner, Turn, pile_count }
import ../share/rack { Mile, Rack }

// One time in three it bluffs, and doesn't mind leaving its bags exposed.
pub fn choose_turn(current: Rack, own_bags: [Bag], edit rng: Rng) -> Turn {
  claim current.allows(result)

  var turns = legal_turns(current)
  rng.shuffle(edit turns)
  is_bluffing = rng.below(3) == 0
  turns.min_by(turn => risk(copy current, turn, own_bags, is_bluffing))
    else panic("there's always a bag to move")
}

fn legal_turns(current: Rack) -> List<Turn> {
  claim every turn in result { current.allows(turn) }

  var turns = List<Turn>()
  for from in 0..pile_count {
    for to in 0..pile_count {
      if from == to { continue }
      for strap in 0..pile_count { turns.push(Turn { from, to, strap }) }
    }
  }

  turns.filter(turn => current.allows(turn))
}

// Losing a bag now is far worse than leaving some on top for the next player.
fn risk(take roof: Rack, turn: Turn, own_bags: [Bag], is_bluffing: Bool) -> Int {
  if own_bags.has(roof.drive(turn).lost) { return 10 }
  if is_bluffing { return 0 }
  roof.piles.count(pile => pile.last() is some(top) and own_bags.has(top))
}

// `turn_order` has the seat that played each of the `miles`.
pub fn choose_guesses(
  miles: [Mile],
  turn_order: [Int],
  own_seat: Int,
  own_bags: [Bag],
  edit rng: Rng,
) -> List<Guess> {
  claim result.map(guess => guess.bag)
    == miles.map(mile => mile.lost).filter(bag => not own_bags.has(bag))
  claim every guess in result { is_someone_else(guess.owner, turn_order, own_seat) }

  var guesses = List<Guess>()
  for index, mile in miles {
    if own_bags.has(mile.lost) { continue }

    // Nobody drops their own bag if they can help it, but whoever moved it earlier may have cared.
    var suspects: List<Owner> = [:hitchhiker], carer: Owner? = none
    for other, seat in turn_order {
      invariant every owner in suspects { is_someone_else(owner, turn_order, own_seat) }
      invariant if carer is some(owner) { is_someone_else(owner, turn_order, own_seat) }

      if seat == own_seat or seat == turn_order[index] { continue }
      if not suspects.has(:player(seat)) { suspects.push(:player(seat)) }
      if miles[other].moved == mile.lost { carer = Owner.player(seat) }
    }

    guesses.push(Guess { bag: mile.lost, owner: carer else suspects[rng.below(suspects.size)] })
  }

  guesses
}

spec fn is_someone_else(owner: Owner, turn_order: [Int], own_seat: Int) -> Bool {
  if owner is :player(seat) { seat != own_seat and turn_order.has(seat) } else { true }
}

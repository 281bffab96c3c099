// Loading the roof, and deciding who owns what.
import ../share/game { Bag, Load, max_players, min_players, pile_count, starting_height }
import ./deal_rules
import ./progress

// Bags in the top three rows are far likelier to fall, so those are shared out by themselves.
const exposed_rows = 3

// Every possible number of players divides this, so each player is as likely to go first.
const lot_count = 60

// A deal's random numbers. They have a port of their own, so that a test can fix the deal and leave
// codes and sessions random.
pub port Dice {
  below(limit: Int) -> Int
    require limit > 0
    guarded claim 0 <= result < limit
}

type FairDice {}

FairDice is Dice {
  fn below(self, limit: Int) -> Int { Random.below(limit) }
}

default Dice = FairDice {}

// All the luck in a trip. It's drawn before the transaction, so it suits any number of players.
pub type Deal { pub readonly load: Load, exposed: List<Bag>, buried: List<Bag>, lot: Int }
  claim every bag: Bag { @load.count_of(bag) == 1 }
  claim every bag: Bag { @exposed.count_of(bag) + @buried.count_of(bag) == 1 }
  claim every bag: Bag {
    @exposed.count_of(bag) == top_three_rows(@load).count_of(bag)
  }
  claim @exposed.size == 12 and @buried.size == 16 and @lot >= 0

pub spec fn top_three_rows(load: Load) -> [Bag] {
  load[4..7] + load[11..14] + load[18..21] + load[25..28]
}

pub fn Deal.draw() -> Deal {
  load = shuffled(Bag.all)
  var exposed = List<Bag>(), buried = List<Bag>()
  for pile in 0..pile_count {
    invariant exposed == top_three_rows(load)[..pile * 3] and buried.size == pile * 4
    invariant every bag: Bag {
      exposed.count_of(bag) + buried.count_of(bag) == load[..pile * 7].count_of(bag)
    }

    (bottom, top) = (pile * starting_height, (pile + 1) * starting_height)
    buried.extend(load[bottom..top - exposed_rows])
    exposed.extend(load[top - exposed_rows..top])
    prove load[..top] == load[..bottom] + load[bottom..top - 3] + load[top - 3..top]
  }

  Deal { load, exposed: shuffled(exposed), buried: shuffled(buried), lot: Dice.below(lot_count) }
}

// This doesn't use a seeded generator, since the load, which everyone sees, could give its seed
// away.
fn shuffled(bags: [Bag]) -> List<Bag> {
  claim is_permutation(result, bags)

  var order = bags.list()
  for last in reverse 1..order.size { order.swap(last, Dice.below(last + 1)) }
  order
}

pub fn Deal.first_seat(self, players: Int) -> Int {
  require players > 0
  claim 0 <= result < players

  @lot % players
}

// Each seat's bags.
pub fn Deal.hands(self, players: Int) -> List<List<Bag>> {
  require min_players <= players <= max_players
  claim result.size == players and deal_rules.hands_are_fair(result)
  claim every hand in result {
    hand.count(bag => top_three_rows(@load).has(bag)) == 12 / (players + 1)
  }

  // With larger hands, a sheet's progress would give bags away.
  claim every hand in result { hand.size + progress.fewest_guesses(players) == 10 }

  hands = List.filled_by(players, seat => @bags_for(seat, players))
  prove every seat in 0..players {
    every other in 0..seat {
      every bag in hands[seat] { not hands[other].has(bag) }
    }
  } by {
    no_bag_has_two_owners(self, other, seat, players, bag)
  }

  hands
}

fn Deal.bags_for(self, seat: Int, players: Int) -> List<Bag> {
  require min_players <= players <= max_players and 0 <= seat < players

  // Neither number depends on the seat.
  claim result.size == 12 / (players + 1) + 16 / (players + 1)
  claim result.count(bag => top_three_rows(@load).has(bag)) == 12 / (players + 1)
  claim every bag: Bag { result.count_of(bag) <= 1 }
  claim every bag: Bag {
    result.count_of(bag)
      == share_of(@exposed, seat, players).count_of(bag)
        + share_of(@buried, seat, players).count_of(bag)
  }

  (exposed, buried) = (share_of(@exposed, seat, players), share_of(@buried, seat, players))
  prove every bag in exposed { top_three_rows(@load).has(bag) }
  prove every bag in buried { not top_three_rows(@load).has(bag) } by {
    count_of_positive(top_three_rows(@load), bag)
  }

  prove exposed.count(bag => top_three_rows(@load).has(bag)) == 12 / (players + 1)
  prove buried.count(bag => top_three_rows(@load).has(bag)) == 0
  bags = exposed + buried
  bags.sorted_by(bag => Int(bag))
}

proof fn no_bag_has_two_owners(deal: Deal, seat: Int, other: Int, players: Int, bag: Bag) {
  require min_players <= players <= max_players and 0 <= seat < other < players
  claim not (deal.bags_for(seat, players).has(bag) and deal.bags_for(other, players).has(bag))

  shares_are_apart(deal.exposed, seat, other, players, bag)
  shares_are_apart(deal.buried, seat, other, players, bag)
  count_of_positive(deal.bags_for(seat, players), bag)
  count_of_positive(deal.bags_for(other, players), bag)
}

proof fn shares_are_apart(bags: [Bag], seat: Int, other: Int, players: Int, bag: Bag) {
  require 0 <= seat < other < players <= max_players and bags.size <= 28
  claim share_of(bags, seat, players).count_of(bag) + share_of(bags, other, players).count_of(bag)
    <= bags.count_of(bag)

  size = bags.size / (players + 1)
  prove (seat + 1) * size <= other * size and (other + 1) * size <= bags.size
  prove bags
    == bags[..seat * size]
      + bags[seat * size..(seat + 1) * size]
      + bags[(seat + 1) * size..other * size]
      + bags[other * size..(other + 1) * size]
      + bags[(other + 1) * size..]
}

// The hitchhiker has a share too, and whatever is left over.
fn share_of(bags: [Bag], seat: Int, players: Int) -> List<Bag> {
  require 0 <= seat < players <= max_players
  claim result.size == bags.size / (players + 1)
  claim every bag: Bag { result.count_of(bag) <= bags.count_of(bag) }

  size = bags.size / (players + 1)
  bags[seat * size..(seat + 1) * size].list()
}

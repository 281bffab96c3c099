// The roof rack, and what a turn and a bump do to it. A trip saves only its load and its turns. The
// server and the page both work out the rest from those, here.
import ./game { Bag, Load, Pile, Turn, bag_count, pile_count, starting_height, trip_miles }
import ./rulebook

// Each pile runs from the bottom up. `fallen` has the bag that was lost in each mile so far.
pub type Rack { pub readonly piles: List<List<Bag>>, pub readonly fallen: List<Bag> }
  claim @piles.size == pile_count and @fallen.size <= trip_miles
  claim @piles[0].size + @piles[1].size + @piles[2].size + @piles[3].size + @fallen.size
    == bag_count
  // A pile grows by at most a bag a mile, so it never has them all.
  claim every pile in 0..pile_count { @piles[pile].size <= starting_height + @fallen.size }

// What happened in one mile.
pub data Mile { turn: Turn, moved: Bag, bumped: Pile, lost: Bag }

pub fn Rack.new(load: Load) -> Rack {
  claim result.fallen.is_empty()
  claim result.piles[0] + result.piles[1] + result.piles[2] + result.piles[3] == load
  claim result.piles == rulebook.piles_after(load, [])

  piles = List.filled_by(pile_count, pile => {
    load[pile * starting_height..(pile + 1) * starting_height].list()
  })

  Rack { piles, fallen: [] }
}

pub fn Rack.after(load: Load, turns: [Turn]) -> Rack {
  claim result.fallen.size == turns.size
  claim result.piles == rulebook.piles_after(load, turns)
  claim every at, turn in turns {
    result.fallen[at] == rulebook.lost_bag(rulebook.piles_after(load, turns[..at]), turn)
  }

  // Whatever the rules say, no bag vanishes or is doubled on the way.
  claim every bag: Bag { result.copies_of(bag) == copies_in(load, bag) }

  var rack = Rack(load)
  for done, turn in turns {
    invariant rack.fallen.size == done and rack.piles == rulebook.piles_after(load, turns[..done])
    invariant every at in 0..done {
      rack.fallen[at] == rulebook.lost_bag(rulebook.piles_after(load, turns[..at]), turns[at])
    }

    invariant every bag: Bag { rack.copies_of(bag) == copies_in(load, bag) }

    _ = rack.drive(turn)
  }

  rack
}

pub fn miles(load: Load, turns: [Turn]) -> List<Mile> {
  claim result.size == turns.size
  claim every at, turn in turns {
    result[at].tells_of(rulebook.piles_after(load, turns[..at]), turn)
  }

  var rack = Rack(load), driven = List<Mile>()
  for done, turn in turns {
    invariant driven.size == done and rack.piles == rulebook.piles_after(load, turns[..done])

    driven.push(rack.drive(turn))
  }

  driven
}

// The log never names one bag as lost while the guesses and the scores go by another. Both
// functions panic on an illegal turn, which `State.rules` keeps from being saved.
pub proof fn the_log_agrees_with_the_roof(load: Load, turns: [Turn]) {
  claim if miles(load, turns) returns log and Rack.after(load, turns) returns roof {
    log.map(mile => mile.lost) == roof.fallen
  }
}

pub fn Rack.allows(self, turn: Turn) -> Bool {
  claim result == (@fallen.size < 10 and @piles[turn.from].size > 0)

  @fallen.size < trip_miles and not @piles[turn.from].is_empty()
}

// Plays a turn, and the bump that follows it.
pub fn Rack.drive(edit self, turn: Turn) -> Mile {
  require @allows(turn)
  claim never panics  // No turns can leave the bump with nothing to take.
  claim result.turn == turn and (old @piles[turn.from]).last() == result.moved

  // The bump takes the tallest pile that isn't strapped, and the rearmost in a tie.
  spec struck = (old self).repacked(turn, result.bumped)
  claim result.bumped != turn.strap
  claim every pile in 0..pile_count {
    spec rival = (old self).repacked(turn, pile)
    pile == turn.strap
      or rival.size < struck.size
      or (rival.size == struck.size and pile >= result.bumped)
  }

  // That pile loses its top bag, and nothing else moves.
  claim @piles[result.bumped] + [result.lost] == struck and @fallen == old @fallen + [result.lost]
  claim every pile in 0..pile_count {
    pile == result.bumped or @piles[pile] == (old self).repacked(turn, pile)
  }

  // Whatever the rules say, a strapped bag is safe, and no bag vanishes or is doubled.
  claim @piles[turn.strap] == (old self).repacked(turn, turn.strap)
  claim every bag: Bag { @copies_of(bag) == (old self).copies_of(bag) }

  claim @piles == rulebook.after_mile(old @piles, turn) and result.tells_of(old @piles, turn)

  moved = take_top(edit @piles, turn.from)
  @piles[turn.to].push(moved)

  bumped = tallest_unstrapped(@piles, turn.strap)
  lost = take_top(edit @piles, bumped)
  @fallen.push(lost)
  Mile { turn, moved, bumped, lost }
}

fn take_top(edit piles: List<List<Bag>>, pile: Pile) -> Bag {
  piles[pile].pop() else panic("the pile has a bag")
}

fn tallest_unstrapped(piles: [List<Bag>], strap: Pile) -> Pile {
  require piles.size == pile_count

  var tallest: Pile = if strap == 0 { 1 } else { 0 }
  for pile in 1..pile_count {
    if pile != strap and piles[pile].size > piles[tallest].size { tallest = pile }
  }

  tallest
}

// Whether this is what the rulebook says happens when `turn` is played on `piles`.
spec fn Mile.tells_of(self, piles: [[Bag]], turn: Turn) -> Bool {
  require piles.size == 4

  @turn == turn
    and @moved == piles[turn.from].last()
    and @bumped == rulebook.bumped_pile(piles, turn)
    and @lost == rulebook.lost_bag(piles, turn)
}

// A pile as it stands between a turn and its bump.
spec fn Rack.repacked(self, turn: Turn, pile: Pile) -> [Bag] {
  source = @piles[turn.from]
  top = source.last() else return @piles[pile]
  if pile == turn.from { return source[..source.size - 1] }
  if pile == turn.to { @piles[pile] + [top] } else { @piles[pile] }
}

spec fn Rack.copies_of(self, bag: Bag) -> Int { copies_on(@piles, bag) + copies_in(@fallen, bag) }

spec fn copies_on(piles: [List<Bag>], bag: Bag) -> Int { piles.sum(pile => copies_in(pile, bag)) }

spec fn copies_in(bags: [Bag], bag: Bag) -> Int { bags.count(other => other == bag) }

// A trip's miles as SPEC.md words them, for proofs. None of this runs, and it shares no code with
// rack.stet, which is proved to agree with it.
import ./game { Bag, Pile, Turn }

// The four piles once these turns, and the bump after each, are over.
pub spec fn piles_after(load: [Bag], turns: [Turn]) -> [[Bag]] {
  require load.size == 28
  claim result.size == 4

  turn = turns.last() else return [load[..7], load[7..14], load[14..21], load[21..]]
  after_mile(piles_after(load, turns[..turns.size - 1]), turn)
}

pub spec fn after_mile(piles: [[Bag]], turn: Turn) -> [[Bag]] {
  require piles.size == 4

  without_top(after_move(piles, turn), bumped_pile(piles, turn))
}

// The tallest pile that isn't strapped once the bag has been moved, and the rearmost in a tie.
pub spec fn bumped_pile(piles: [[Bag]], turn: Turn) -> Pile {
  require piles.size == 4

  moved = after_move(piles, turn)
  if is_tallest_unstrapped(0, moved, turn.strap) { return 0 }
  if is_tallest_unstrapped(1, moved, turn.strap) { return 1 }
  if is_tallest_unstrapped(2, moved, turn.strap) { 2 } else { 3 }
}

pub spec fn lost_bag(piles: [[Bag]], turn: Turn) -> Bag? {
  require piles.size == 4

  after_move(piles, turn)[bumped_pile(piles, turn)].last()
}

spec fn is_tallest_unstrapped(pile: Pile, piles: [[Bag]], strap: Pile) -> Bool {
  require piles.size == 4

  pile != strap and every other in 0..4 { other == strap or piles[other].size <= piles[pile].size }
}

pub spec fn after_move(piles: [[Bag]], turn: Turn) -> [[Bag]] {
  require piles.size == 4

  top = piles[turn.from].last() else return piles
  without_top(piles, turn.from).with_item_at(turn.to, piles[turn.to] + [top])
}

spec fn without_top(piles: [[Bag]], pile: Pile) -> [[Bag]] {
  require piles.size == 4

  piles.with_item_at(pile, piles[pile][..max(piles[pile].size - 1, 0)])
}

// In alphabetical order, the piles' top bags are the clock, the gift, the picnic and the weights.
const load: Load = Bag.all.list()

test "a bag that's moved to make the tallest pile falls, unless it's strapped" {
  expect Rack.after(load, [Turn { from: 0, to: 2, strap: 1 }]).fallen == [:clock]
  expect Rack.after(load, [Turn { from: 0, to: 2, strap: 2 }]).fallen == [:gift]
}

test "a tie goes to the rearmost pile" {
  expect Rack.after(load, [Turn { from: 1, to: 2, strap: 2 }]).fallen == [:clock]
  expect Rack.after(load, [Turn { from: 1, to: 0, strap: 0 }]).fallen == [:picnic]
}

test "players who all heap bags under the strap still lose one each mile" {
  var rack = Rack(load)
  for _ in 0..10 {
    from = rack.piles.find_last_where(pile => not pile.is_empty()) else panic("there are bags left")
    _ = rack.drive(Turn { from, to: 0, strap: 0 })
  }

  expect rack.piles.map(pile => pile.size) == [17, 0, 1, 0] and rack.fallen.size == 10
  expect not rack.allows(Turn { from: 0, to: 1, strap: 0 })
}

test "nothing can be moved from an empty pile" {
  turn = Turn { from: 3, to: 0, strap: 1 }
  rack = Rack.after(load, List.filled(7, turn))
  expect not rack.allows(turn) and rack.allows(Turn { from: 0, to: 3, strap: 3 })
}

test "each mile says what was moved and what was lost" {
  driven = miles(load, [Turn { from: 0, to: 2, strap: 2 }, Turn { from: 3, to: 1, strap: 1 }])
  expect driven.map(mile => (mile.moved, mile.bumped, mile.lost))
    == [(:clock, 1, :gift), (:weights, 2, :clock)]
}

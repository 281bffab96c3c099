test "the autopilot drops the one top bag that isn't its own" (seed: u32) {
  var rng = random.new(seed), roof = Rack(Bag.all.list())
  turn = choose_turn(roof, [:clock, :gift, :picnic], edit rng)
  expect roof.drive(turn).lost is :weights
}

test "the autopilot suspects whoever saved a bag, and not whoever dropped it" (seed: u32) {
  // Seat 1 saves the clock and drops the gift, and then seat 2 drops the clock.
  turns = [Turn { from: 0, to: 2, strap: 2 }, Turn { from: 3, to: 1, strap: 1 }]
  var rng = random.new(seed)
  guesses = choose_guesses(rack.miles(Bag.all.list(), turns), [1, 2], 0, [:gift], edit rng)
  expect guesses == [Guess { bag: :clock, owner: :player(1) }]
}

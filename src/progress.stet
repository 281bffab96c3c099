// All that the others are told of a sheet that hasn't been handed in.

// How many bags have a guess.
pub type Progress = exactly(Int) | at_least(Int)

// Nobody guesses at their own bags, so where a full count ended would tell how many of the lost
// bags were theirs. This one ends at a number that every whole sheet reaches.
pub fn Progress.of(guessed: Int, players: Int) -> Progress {
  limit = fewest_guesses(players)
  if guessed < limit { :exactly(guessed) } else { :at_least(limit) }
}

// How many guesses a player needs if every bag in their hand was lost.
pub table fewest_guesses(players: Int) -> Int {
  5    => 6
  4    => 5
  3    => 3
  else => 1
}

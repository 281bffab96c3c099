// All that the others are told of a sheet that hasn't been handed in.
import ../share/game { Bag, Guess }
import ./sheet_rules

// How many bags have a guess.
pub type Progress = exactly(Int) | at_least(Int)

// Nobody guesses at their own bags, so where a full count ended would tell how many of the lost
// bags were theirs. This one ends at a number that every whole sheet reaches.
pub fn Progress.of(guessed: Int, players: Int) -> Progress {
  // A sheet is never shown as further along than it is, and one that's begun never as not started.
  claim match result {
    :exactly(shown) => shown == guessed
    :at_least(shown) => 1 <= shown <= guessed
  }

  limit = fewest_guesses(players)
  if guessed < limit { :exactly(guessed) } else { :at_least(limit) }
}

// How many guesses a player needs if every bag in their hand was lost. `Deal.hands` proves that.
pub table fewest_guesses(players: Int) -> Int {
  5    => 6
  4    => 5
  3    => 3
  else => 1
}

// Every whole sheet looks the same, whichever bags were lost and whichever are the player's.
pub proof fn a_whole_sheet_reaches_the_limit(
  guesses: [Guess],
  lost: [Bag],
  own_bags: [Bag],
  seat: Int,
  players: Int,
) {
  require lost.size == 10 and lost.all_distinct(bag => bag)
  require own_bags.size + fewest_guesses(players) == 10
  require sheet_rules.sheet_is_whole(guesses, lost, own_bags, seat, players)
  claim Progress.of(guesses.size, players) == :at_least(fewest_guesses(players))

  // The player can't have lost more bags than they had, and each of the rest has a guess.
  pigeonhole(lost.filter(bag => own_bags.has(bag)), bag => bag, own_bags)
  prove lost.count(bag => own_bags.has(bag)) + lost.count(bag => not own_bags.has(bag)) == 10
}

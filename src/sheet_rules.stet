// What makes a guess valid, and a sheet whole. These judge guessing.stet, so never merge the two.
import ../share/game { Bag, Guess }

// Whether the player in `seat` has a guess for each lost bag that isn't theirs, and no others.
pub fn sheet_is_whole(
  guesses: [Guess],
  lost: [Bag],
  own_bags: [Bag],
  seat: Int,
  players: Int,
) -> Bool {
  guesses.size == lost.count(bag => not own_bags.has(bag))
    and lost.all(bag => own_bags.has(bag) or guesses.any(guess => guess.bag == bag))
    and guesses.all(guess => guess_is_valid(guess, lost, own_bags, seat, players))
}

// So nobody can hedge, by naming two owners for one bag.
pub proof fn a_whole_sheet_has_no_bag_twice(
  guesses: [Guess],
  lost: [Bag],
  own_bags: [Bag],
  seat: Int,
  players: Int,
) {
  require lost.all_distinct(bag => bag) and sheet_is_whole(guesses, lost, own_bags, seat, players)
  claim guesses.all_distinct(guess => guess.bag)

  pigeonhole(lost.filter(bag => not own_bags.has(bag)), bag => bag, guesses.map(guess => guess.bag))
}

pub fn guess_is_valid(guess: Guess, lost: [Bag], own_bags: [Bag], seat: Int, players: Int) -> Bool {
  if not lost.has(guess.bag) or own_bags.has(guess.bag) { return false }

  match guess.owner {
    :player(suspect) => 0 <= suspect < players and suspect != seat
    :hitchhiker => true
  }
}

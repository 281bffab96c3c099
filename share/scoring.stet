// The scores, once every secret is out.
import ./game { Bag, Guess, Owner, points_per_bag, points_per_guess }

// What one player kept to themselves. A list of these is in the order of the seats.
pub data Secrets { bags: List<Bag>, guesses: List<Guess> }

pub data Score { bags_saved: Size, right_guesses: Size }

pub fn Score.points(self) -> Int {
  claim result == 2 * @bags_saved + @right_guesses

  @bag_points() + @guess_points()
}

pub fn Score.bag_points(self) -> Int {
  claim result == 2 * @bags_saved

  @bags_saved * points_per_bag
}

pub fn Score.guess_points(self) -> Int {
  claim result == @right_guesses

  @right_guesses * points_per_guess
}

pub fn owner_of(bag: Bag, everyone: [Secrets]) -> Owner {
  claim is_right(Guess { bag, owner: result }, everyone)

  seat = everyone.find_where(player => player.bags.has(bag)) else return :hitchhiker
  :player(seat)
}

pub fn Secrets.suspect(self, bag: Bag) -> Owner? {
  claim if result is some(owner) {
    @guesses.has(Guess { bag, owner })
  } else {
    every guess in @guesses { guess.bag != bag }
  }

  @guesses.first_where(guess => guess.bag == bag)?.owner
}

pub fn scores(everyone: [Secrets], lost: [Bag]) -> List<Score> {
  claim result.size == everyone.size
  claim every seat, player in everyone {
    result[seat].bags_saved == player.bags.size - player.bags.count(bag => lost.has(bag))
  }

  claim every seat, player in everyone {
    if no_bag_is_shared(everyone) and player.guesses.all_distinct(guess => guess.bag) {
      result[seat].right_guesses == lost.count(bag => player.guessed_right(bag, everyone))
    }
  }

  // Whatever is on a sheet, it earns at most a point for each lost bag that was someone else's.
  claim every seat, player in everyone {
    result[seat].right_guesses <= lost.count(bag => not player.bags.has(bag))
  }

  everyone.map(player => Score {
    bags_saved: player.bags.count(bag => not lost.has(bag)),
    right_guesses: lost.count(
      bag => not player.bags.has(bag) and player.suspect(bag) == owner_of(bag, everyone)
    ),
  })
}

// Players with the same points share a place.
pub fn place(score: Score, all: [Score]) -> Int {
  claim result + all.count(other => other.points() <= score.points()) == all.size + 1
  claim (result == 1) == every other in all { other.points() <= score.points() }

  1 + all.count(other => other.points() > score.points())
}

pub proof fn more_points_is_a_better_place(one: Score, other: Score, all: [Score]) {
  require all.has(one) and all.has(other)
  claim (place(one, all) < place(other, all)) == (one.points() > other.points())
}

pub proof fn someone_wins(all: [Score]) {
  require not all.is_empty()
  claim any score in all { place(score, all) == 1 }

  if all.max_by(score => score.points()) is some(best) { prove place(best, all) == 1 }
}

spec fn is_right(guess: Guess, everyone: [Secrets]) -> Bool {
  match guess.owner {
    :player(seat) => everyone.get(seat) is some(player) and player.bags.has(guess.bag)
    :hitchhiker => every player in everyone { not player.bags.has(guess.bag) }
  }
}

spec fn Secrets.guessed_right(self, bag: Bag, everyone: [Secrets]) -> Bool {
  not @bags.has(bag) and any guess in @guesses { guess.bag == bag and is_right(guess, everyone) }
}

spec fn no_bag_is_shared(everyone: [Secrets]) -> Bool {
  every seat, player in everyone {
    every other in 0..seat {
      every bag in player.bags { not everyone[other].bags.has(bag) }
    }
  }
}

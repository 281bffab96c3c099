// The scores, once every secret is out.
import ./game { Bag, Guess, Owner, points_per_bag, points_per_guess }

// What one player kept to themselves. A list of these is in the order of the seats.
pub data Secrets { bags: List<Bag>, guesses: List<Guess> }

pub data Score { bags_saved: Size, right_guesses: Size }

pub fn Score.points(self) -> Int {
  @bags_saved * points_per_bag + @right_guesses * points_per_guess
}

pub fn owner_of(bag: Bag, everyone: [Secrets]) -> Owner {
  seat = everyone.find_where(player => player.bags.has(bag)) else return :hitchhiker
  :player(seat)
}

pub fn Secrets.suspect(self, bag: Bag) -> Owner? {
  @guesses.first_where(guess => guess.bag == bag)?.owner
}

pub fn scores(everyone: [Secrets], lost: [Bag]) -> List<Score> {
  everyone.map(player => Score {
    bags_saved: player.bags.count(bag => not lost.has(bag)),
    right_guesses: lost.count(
      bag => not player.bags.has(bag) and player.suspect(bag) == owner_of(bag, everyone)
    ),
  })
}

// Players with the same points share a place.
pub fn place(score: Score, all: [Score]) -> Int {
  1 + all.count(other => other.points() > score.points())
}

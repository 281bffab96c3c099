// Guessing who owned the lost bags. Nothing here reads another player's hand, so no answer or
// refusal can say whether a guess is right.
import calls
import server/backend { Tx, User }
import server/private_rows { Private }
import ../share/game { Bag, Guess }
import ./access
import ./state { Sheet, State }
import ./trip { Trip }
import ./trip_rules

// Saves a guess that can still be changed.
export mutation pencil_in(user: User, edit db: State, id: Text, guess: Guess) {
  (trip, seat) = access.trip_to(:pencil_in, db, user, id)
  check_guess(guess, mysteries(trip, access.own_bags(db, user, id, seat)), trip, seat)

  var guesses = access.own_guesses(db, user, id, seat)
  guesses.retain(other => other.bag != guess.bag)
  guesses.push(guess)
  db.sheets.put((id, seat), Private(user.id, Sheet { guesses }))
}

// The page sends the whole sheet, so what's handed in is what the player was looking at.
export mutation hand_in(user: User, edit db: State, edit tx: Tx, id: Text, guesses: List<Guess>) {
  var (trip, seat) = access.trip_to(:hand_in, db, user, id)
  check_sheet(guesses, access.own_bags(db, user, id, seat), trip, seat)

  trip.handed_in.push(user.id)
  trip.changed_at = tx.now
  db.sheets.put((id, seat), Private(user.id, Sheet { guesses }))
  db.trips.put(id, trip)
}

// The bags that a player has to guess at.
fn mysteries(trip: Trip, own_bags: [Bag]) -> List<Bag> {
  trip.rack().fallen.filter(bag => not own_bags.has(bag))
}

pub fn check_sheet(guesses: [Guess], own_bags: [Bag], trip: Trip, own_seat: Int) {
  claim succeeds
    == trip_rules.sheet_is_whole(guesses, trip.rack().fallen, own_bags, own_seat, trip.seats.size)

  wanted = mysteries(trip, own_bags)
  if guesses.size != wanted.size or not wanted.all(bag => guesses.any(guess => guess.bag == bag)) {
    fail calls.invalid("Make one guess for each lost bag that isn't yours.")
  }

  for guess in guesses { check_guess(guess, wanted, trip, own_seat) }
}

fn check_guess(guess: Guess, wanted: [Bag], trip: Trip, own_seat: Int) {
  if not wanted.has(guess.bag) {
    fail calls.invalid("You can only guess at a lost bag that isn't yours.")
  }

  if guess.owner is :player(seat) and (seat == own_seat or trip.seats.get(seat) is none) {
    fail calls.invalid("Choose another player, or the hitchhiker.")
  }
}

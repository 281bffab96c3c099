// Guessing who owned the lost bags. Nothing here reads another player's hand, so no answer or
// refusal can say whether a guess is right.
import calls
import server/backend { Now, Tx, User }
import server/private_rows { Private }
import ../share/game { Bag, Guess }
import ./access
import ./sheet_rules
import ./state { Sheet, State }
import ./trip { Trip }

// Saves a guess that can still be changed.
export mutation pencil_in(user: User, edit db: State, now: Now, id: Text, guess: Guess) {
  claim succeeds
    == (still_guessing(old db, user, id) is some((was, own_seat))
      and sheet_rules.guess_is_valid(
        guess,
        was.rack().fallen,
        (old db).bags_of(user.id, id, own_seat),
        own_seat,
        was.seats.size,
      ))

  // It takes the place of any earlier guess at that bag, and the player's other guesses stay.
  claim if succeeds and still_guessing(old db, user, id) is some((_, own_seat)) {
    spec earlier = (old db).guesses_of(user.id, id, own_seat) else []
    db.guesses_of(user.id, id, own_seat) is some(saved)
      and saved == earlier.filter(other => other.bag != guess.bag) + [guess]
  }

  // Changing a guess isn't progress.
  claim if succeeds and still_guessing(old db, user, id) is some((_, own_seat)) {
    spec earlier = (old db).guesses_of(user.id, id, own_seat) else []
    if earlier.any(other => other.bag == guess.bag) {
      db.guesses_of(user.id, id, own_seat) is some(saved) and saved.size <= earlier.size
    }
  }

  // Only a sheet is touched, and not even the trip's time, so nobody's rights change.
  claim identical(db, State { ..old db, sheets: db.sheets })

  (trip, seat) = access.trip_to(:pencil_in, db, user, id, now)
  reader = access.own_reader(user)
  check_guess(guess, mysteries(trip, access.own_bags(db, reader, id, seat)), trip, seat)

  var guesses = access.own_guesses(db, reader, id, seat)
  guesses.retain(other => other.bag != guess.bag)
  guesses.push(guess)
  db.sheets.put((id, seat), Private(user.id, Sheet { guesses }))
}

// The page sends the whole sheet, so what's handed in is what the player was looking at.
export mutation hand_in(user: User, edit db: State, edit tx: Tx, id: Text, guesses: List<Guess>) {
  claim succeeds
    == (still_guessing(old db, user, id) is some((was, own_seat))
      and was.turns.size >= 10
      and not was.napping.has(user.id)
      and sheet_rules.sheet_is_whole(
        guesses,
        was.rack().fallen,
        (old db).bags_of(user.id, id, own_seat),
        own_seat,
        was.seats.size,
      ))

  claim if succeeds and still_guessing(old db, user, id) is some((was, own_seat)) {
    db.guesses_of(user.id, id, own_seat) == guesses
      and db.trips.row(id) is some(saved)
      and saved.handed_in == was.handed_in + [user.id]
      and saved == Trip { ..was, handed_in: saved.handed_in, changed_at: tx.now }
  }

  claim if succeeds {
    db.trips.differs_only_at((old db).trips, id)
      and identical(db, State { ..old db, trips: db.trips, sheets: db.sheets })
  }

  var (trip, seat) = access.trip_to(:hand_in, db, user, id, tx.now)
  check_sheet(guesses, access.own_bags(db, access.own_reader(user), id, seat), trip, seat)

  trip.record_hand_in(user.id, tx.now)
  db.sheets.put((id, seat), Private(user.id, Sheet { guesses }))
  db.trips.put(id, trip)
}

// The trip and the user's seat, if it's under way and they have yet to hand in.
spec fn still_guessing(db: State, user: User, id: Str) -> (Trip, Int)? {
  trip = try db.trips.row(id)
  if trip.departure is none or trip.is_called_off or trip.handed_in.has(user.id) { return none }
  (trip, try trip.seats.find_where(seat => seat.user_id == user.id))
}

// The bags that a player has to guess at.
fn mysteries(trip: Trip, own_bags: [Bag]) -> List<Bag> {
  trip.rack().fallen.filter(bag => not own_bags.has(bag))
}

pub fn check_sheet(guesses: [Guess], own_bags: [Bag], trip: Trip, own_seat: Int) {
  claim succeeds
    == sheet_rules.sheet_is_whole(guesses, trip.rack().fallen, own_bags, own_seat, trip.seats.size)

  wanted = mysteries(trip, own_bags)
  if guesses.size != wanted.size or not wanted.all(bag => guesses.any(guess => guess.bag == bag)) {
    fail calls.invalid("Make one guess for each lost bag that isn't yours.")
  }

  for guess in guesses { check_guess(guess, wanted, trip, own_seat) }
}

fn check_guess(guess: Guess, wanted: [Bag], trip: Trip, own_seat: Int) {
  if not wanted.has(guess.bag) {
    fail calls.invalid("You can only guess at a lost bag that isn't yours.")
  }

  if guess.owner is :player(seat) and (seat == own_seat or trip.seats.get(seat) is none) {
    fail calls.invalid("Choose another player, or the hitchhiker.")
  }
}

// Setting off, and what happens on the road.
import calls
import server/backend { After, Now, Tx, User }
import server/private_rows { Private }
import ../share/game { Bag, Turn, min_players }
import ../share/rulebook
import ./access
import ./deal { Deal }
import ./rights
import ./state { Hand, State }
import ./trip { Departure, Seat, Trip }

// `names` are the players that the host was looking at, since seats can't be changed afterward.
export mutation depart(_user: User, id: Text, names: List<Text>) -> After<Departing, ()> {
  After(Departing { id, names, deal: Deal.draw() })
}

pub type Departing { id: Text, names: List<Text>, deal: Deal }

pub Departing is backend.Change {
  fn save(self, user: User, edit db: State, edit tx: Tx) {
    claim succeeds
      == ((old db).trips.row(@id) is some(was)
        and was.host_id == user.id
        and access.is_aboard(old db, user, @id)
        and was.stage() is :boarding
        and was.seats.size >= 2
        and was.seats.map(seat => seat.name) == @names)

    // What's saved is the deal that was drawn, and each seat's hand is its own player's.
    claim if succeeds {
      db.trips.row(@id) is some(saved)
        and saved.departure is some(departure)
        and departure.load == @deal.load
        and 0 <= departure.first_seat < saved.seats.size
        and db.hands_on(@id, saved.seats) == @deal.hands(saved.seats.size)
    }

    // This sees every hand, so nothing else that it saves may come from one.
    claim if succeeds and (old db).trips.row(@id) is some(was) {
      spec departure = Departure { load: @deal.load, first_seat: @deal.first_seat(was.seats.size) }
      db.trips.row(@id) == Trip { ..was, departure, changed_at: tx.now }
        and db.trips.differs_only_at((old db).trips, @id)
        and identical(db, State { ..old db, trips: db.trips, hands: db.hands })
    }

    var (trip, _) = access.trip_to(:depart, db, user, @id, tx.now)
    if trip.seats.map(seat => seat.name) != @names {
      fail calls.invalid("Someone has got in or out. Take another look at who's in the van.")
    }

    players = trip.seats.size
    if players < min_players { fail calls.invalid("A trip needs at least two players.") }

    hand_out(edit db, @id, trip.seats, @deal.hands(players))
    trip.departure = Departure { load: @deal.load, first_seat: @deal.first_seat(players) }
    trip.changed_at = tx.now
    db.trips.put(@id, trip)
  }
}

fn hand_out(edit db: State, id: Str, seats: [Seat], hands: [List<Bag>]) {
  require hands.size == seats.size
  claim db.hands_on(id, seats) == hands
  claim every key: (Text, Int) {
    if key.0 == id and 0 <= key.1 < seats.size {
      db.hands.row(key) == Private(seats[key.1].user_id, Hand { bags: hands[key.1] })
    } else {
      db.hands.row(key) == (old db).hands.row(key)
    }
  }

  for position, seat in seats {
    invariant every done in 0..position { db.bags_of(seats[done].user_id, id, done) == hands[done] }

    db.hands.insert((id, position), Private(seat.user_id, Hand { bags: hands[position] }))
  }
}

// `mile` is the one that the player was looking at, so that a turn which was chosen on an old
// screen isn't played on different piles.
export mutation take_turn(
  user: User,
  edit db: State,
  edit tx: Tx,
  id: Text,
  mile: Int,
  turn: Turn,
) {
  claim succeeds == ((old db).trips.row(id) is some(was) and is_legal(turn, mile, was, user.id))
  claim if succeeds and (old db).trips.row(id) is some(was) {
    db.trips.row(id) is some(saved)
      and saved.turns == was.turns + [turn]
      and saved == Trip { ..was, turns: saved.turns, changed_at: tx.now }
  }

  claim if succeeds {
    db.trips.differs_only_at((old db).trips, id)
      and identical(db, State { ..old db, trips: db.trips })
  }

  var (trip, _) = access.trip_to(:take_turn, db, user, id, tx.now)
  if mile != trip.turns.size + 1 {
    fail calls.invalid("The van has moved on since you chose that. Take another look at the roof.")
  }

  if not trip.rack().allows(turn) { fail calls.invalid("That pile has no bag to move.") }
  trip.record_turn(user.id, turn, tx.now)
  db.trips.put(id, trip)
}

spec fn is_legal(turn: Turn, mile: Int, trip: Trip, user_id: Str) -> Bool {
  departure = trip.departure else return false
  not trip.is_called_off
    and not trip.napping.has(user_id)
    and mile == trip.turns.size + 1
    and mile <= 10
    and trip.seats.size > 0
    and trip.seats.get((departure.first_seat + mile - 1) % trip.seats.size)?.user_id == user_id
    and rulebook.piles_after(departure.load, trip.turns)[turn.from].size > 0
}

export mutation call_off(user: User, edit db: State, now: Now, id: Text) {
  claim succeeds
    == ((old db).trips.row(id) is some(was)
      and access.is_aboard(old db, user, id)
      and not was.has_ended()
      and rights.may_call_off(was, user.id, now))

  // Nobody can wipe out a game that two people are still playing.
  claim if (old db).trips.row(id) is some(was)
      and was.turns.size > 0
      and now - was.changed_at < 24h {
    every one in was.seats {
      every other in was.seats {
        fails or one.user_id == other.user_id or one.is_robot() or other.is_robot()
      }
    }
  }

  // Nor can someone stall such a game and then end it, whether or not they take a nap first.
  claim if (old db).trips.row(id) is some(was)
      and was.turns.size > 0
      and (any other in was.seats { other.user_id != user.id and not other.is_robot() })
      and (was.napping.has(user.id) or was.is_waiting_for(user.id)) {
    fails
  }

  claim if fails { identical(db, old db) }
  claim if succeeds and (old db).trips.row(id) is some(was) {
    db.trips.row(id) == Trip { ..was, is_called_off: true }
      and db.trips.differs_only_at((old db).trips, id)
      and identical(db, State { ..old db, trips: db.trips })
  }

  var (trip, _) = access.trip_to(:call_off, db, user, id, now)
  trip.is_called_off = true
  db.trips.put(id, trip)
}

// Who may do what. Queries and mutations get their rows from these functions, and don't test the
// user themselves. Write one function for each kind of row.

import calls
import server/backend { User }
import ../share/game { max_players }
import ./codes
import ./state { State }
import ./trip { Trip }

// The trips that `user` has a seat on, with their ids, newest first.
pub fn own_trips(db: State, user: User) -> List<(Text, Trip)> {
  db.trips.all_with_key(it => it.player, user.id).reversed().to_list()
}

// Returns a trip and the user's seat on it. A stranger can't tell that it exists.
pub fn own_trip(db: State, user: User, id: Str) -> (Trip, Int) {
  if db.trips.get(id) is some(trip) and trip.seat_of(user.id) is some(seat) { return (trip, seat) }
  fail calls.not_found("You don't have a seat on that trip.")
}

// ## Codes

// A trip, as it stands for someone who has its code. `refusal` says why they can't take a seat.
pub data Invited { id: Text, trip: Trip, is_aboard: Bool, refusal: Text? }

pub fn by_code(db: State, user: User, code: Str) -> Invited {
  (id, trip) = db.trips.find(it => it.code, codes.tidy(code))
    else fail calls.not_found("No trip has that code. Check it with your host.")

  Invited { id, is_aboard: trip.seat_of(user.id) is not none, refusal: seat_refusal(trip), trip }
}

fn seat_refusal(trip: Trip) -> Text? {
  if trip.seats.size >= max_players { "All five seats are taken." } else { none }
}

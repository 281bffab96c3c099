// The ways in which a trip may change. `State.rules` holds every mutation and job to these. In
// each, `before` is none for a new trip.
import ./trip { Trip }

pub fn seats_are_asked_for(before: Trip?, after: Trip, user_id: Str) -> Bool {
  after.seats.all(seat => {
    seat.user_id == user_id or (before is some(earlier) and earlier.seats.has(seat))
  })
}

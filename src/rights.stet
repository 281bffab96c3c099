// Who may nap, wake, carry on or call off, as NOTES.md puts it. The store's rules and the claims
// use these to judge what access.stet decides, so never merge the two.
import ./trip { ForcedNap, Trip }

// Whether the trip is waiting for this person. It judges `Trip.is_waiting_for`, so never merge
// them.
pub fn holds_up(trip: Trip, user_id: Str) -> Bool {
  is_awake_person = not trip.napping.has(user_id)
    and trip.seats.any(seat => seat.user_id == user_id and not seat.is_robot())
  is_awake_person and match trip.stage() {
    :driving if trip.departure is some(departure) => {
      seat = (i128(departure.first_seat) + trip.turns.size) % trip.seats.size
      trip.seats.get(Int(seat))?.user_id == user_id
    }
    :guessing => not trip.handed_in.has(user_id)
    else => false
  }
}

fn is_kept_waiting(trip: Trip, user_id: Str) -> Bool {
  trip.seat_of(user_id) is not none
    and not trip.napping.has(user_id)
    and not holds_up(trip, user_id)
}

pub fn may_carry_on(trip: Trip, user_id: Str, now: Moment) -> Bool {
  is_kept_waiting(trip, user_id)
    and now - trip.changed_at >= (if trip.pace is :live { 3m } else { 24h })
    and trip.seats.any(seat => holds_up(trip, seat.user_id))
}

pub fn may_nap(trip: Trip, user_id: Str) -> Bool {
  trip.is_under_way()
    and trip.seat_of(user_id) is not none
    and not trip.napping.has(user_id)
    and not trip.handed_in.has(user_id)
}

// It judges `Trip.keeps_napping`, so never merge the two.
pub fn is_too_soon_to_wake(trip: Trip, user_id: Str, now: Moment) -> Bool {
  trip.forced_naps.any(nap => nap.user_id == user_id and still_binds(nap, trip, now))
}

// Whether nothing has been played since this nap began, and its ten seconds aren't up.
pub fn still_binds(nap: ForcedNap, trip: Trip, now: Moment) -> Bool {
  nap.plays == trip.turns.size + trip.handed_in.size and now - nap.since < 10s
}

// For a trip that hasn't ended. It judges `access.call_off_refusal`, so never merge the two.
pub fn may_call_off(trip: Trip, user_id: Str, now: Moment) -> Bool {
  others_are_robots = trip.seats.all(seat => seat.user_id == user_id or seat.is_robot())
  has_stood_still = trip.departure is not none and now - trip.changed_at >= 24h
  (user_id == trip.host_id and (trip.turns.is_empty() or others_are_robots))
    or (is_kept_waiting(trip, user_id) and has_stood_still)
}

// A trip as it's saved. Every player on it may see all of this.

pub type Title = Text
  where not it.is_blank() and it.char_count() <= 40, "Name the trip, in up to 40 characters."

pub data Seat { user_id: Text, name: Text }

pub data Trip { title: Title, host_id: Text, planned_at: Moment, seats: List<Seat> }

// Returns the position of this person's seat, or none if they aren't on the trip.
pub fn Trip.seat_of(self, user_id: Str) -> Int? {
  @seats.find_where(seat => seat.user_id == user_id)
}

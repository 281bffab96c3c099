// A trip as it's saved, with no server around it.

pub fn seat_for(user_id: Str) -> Seat { Seat { user_id, name: user_id } }

// Ann's trip, on which these people have seats. It sets only the fields that have no default.
pub fn bare_trip(user_ids: [Str]) -> Trip {
  seats = user_ids.map(seat_for)
  Trip { title: "Coast", host_id: "ann", code: "K7M2XQ", changed_at: Moment.epoch(), seats }
}

// The store gives an older row these same defaults, and saved/ keeps them from changing.
test "a trip that was saved without a pace is Slow, with nobody napping" {
  saved = bare_trip([])
  expect saved.pace is :slow and saved.napping.is_empty()
  expect saved.stand_in_miles.is_empty() and saved.stand_in_sheets.is_empty()
}

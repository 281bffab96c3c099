// These tests break each rule in `State.rules` on purpose. The mutations never do, so nothing else
// would notice if a rule were weakened or removed. The same works for a rule that you add.

import ./trip { Seat }

fn seat_for(user_id: Str) -> Seat { Seat { user_id, name: user_id } }

// Ann's trip, on which Bo has a seat too.
fn boarding() -> Trip {
  seats: List<Seat> = [seat_for("ann"), seat_for("bo")]
  Trip { title: "Coast", host_id: "ann", code: "K7M2XQ", planned_at: Moment.epoch(), seats }
}

// Returns whether the rules let `user_id` make this edit to `trip`.
fn may_change(user_id: Str, trip: Trip, make_edit: fn(edit Trip)) -> Bool {
  var changed = copy trip
  make_edit(edit changed)
  is_allowed(user_id, trip: trip, current => current.trips.put("1", changed))
}

// Returns whether the rules let `user_id` make this edit, to a State whose trip "1" is `trip`.
fn is_allowed(
  user_id: Str,
  role: Int = 0,
  trip: Trip = boarding(),
  make_edit: fn(edit State),
) -> Bool {
  var before = State {}
  before.trips.insert("1", trip)
  var after = copy before, tx = saved_state.fake_tx(user_id, Moment.epoch(), role)
  make_edit(edit after)
  saved_state.run_rules(before, after, edit tx)
  tx.broken_rule is none  // It's an Error, whose text() is the rule's message, or else its name.
}

test "only staff can set someone else's name" {
  expect is_allowed("ann", current => current.names.put("ann", "Ann"))
  expect not is_allowed("bo", current => current.names.put("ann", "Ann"))
  expect is_allowed("bo", Role.staff.rank(), current => current.names.put("ann", "Ann"))
}

test "a trip's host is whoever planned it" {
  anns = Trip { ..boarding(), code: "222222", seats: [seat_for("ann")] }
  expect is_allowed("ann", current => current.trips.put("2", anns))
  expect not may_change("bo", boarding(), trip => { trip.host_id = "cy" })
}

test "nobody is given a seat without asking for it" {
  expect may_change("cy", boarding(), trip => trip.seats.push(seat_for("cy")))
  expect not may_change("ann", boarding(), trip => trip.seats.push(seat_for("cy")))
}

// robots.tests and stand_ins.tests have the scenes in which the autopilot plays.
import ../share/game { Bag }
import ./parties { usual_turn }
import ./state { Hand }
import ./trip { Departure, bare_trip }

// Every player is told when a robot acted. If that gave them its luck, they could try each possible
// hand against what it did.
test "a robot's choices can't be worked out from the trip, its hand and the time" {
  miles_driven = each(0, 10)
  var db = State {}
  db.hands.insert(("1", 1), Private("robot:Rusty", Hand { bags: [:anchor] }))
  db.trips.insert("1", Trip {
    ..bare_trip(["ann", "robot:Rusty", "bo"]),
    departure: Departure { load: Bag.all.list(), first_seat: 1 },
    turns: List.filled_by(miles_driven, index => usual_turn(index + 1)),
  })

  choices = List.filled_by(30, _ => {
    var tried = copy db
    act(edit tried, saved_state.fake_tx("robot:Rusty", Moment.epoch()), "1")
    (tried.trips.get("1")?.turns, tried.sheets.get(("1", 1)))
  })

  expect choices.any(choice => choice != choices[0])
}

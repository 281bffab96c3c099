// The host can fill an empty seat with a robot, which autopilot.stet then plays for.
import calls
import server/backend { Now, User }
import ./access
import ./state { State }
import ./trip { robot_prefix }

const names: List<Text> = ["Rusty", "Sprocket", "Dynamo", "Gasket"]

export mutation add(user: User, edit db: State, now: Now, id: Text) {
  var (trip, _) = access.trip_to(:arrange_seats, db, user, id, now)
  if access.seat_refusal(trip) is some(reason) { fail calls.forbidden(reason) }

  name = names.first_where(it => trip.seat_of(robot_prefix + it) is none)
    else panic("there's a name for every seat but the host's")
  trip.add_seat(robot_prefix + name, name)
  db.trips.put(id, trip)
}

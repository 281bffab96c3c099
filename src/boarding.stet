// Who gets into the van before it leaves.
import calls
import server/backend { User }
import ./access
import ./account
import ./state { State }
import ./trip { Seat }

// `trip_id` is only given to someone who already has a seat.
pub data Invitation { title: Text, host: Text, trip_id: Text?, refusal: Text? }

export query invitation(user: User, db: State, code: Text) -> Invitation {
  invited = access.by_code(db, user, code)
  Invitation {
    title: invited.trip.title,
    host: account.name_of(db, invited.trip.host_id),
    trip_id: if invited.is_aboard { invited.id } else { none },
    refusal: invited.refusal,
  }
}

// Returns the trip's id. Someone who already has a seat keeps it.
export mutation take_seat(user: User, edit db: State, code: Text) -> Text {
  invited = access.by_code(db, user, code)
  if invited.is_aboard { return invited.id }
  if invited.refusal is some(reason) { fail calls.forbidden(reason) }

  var trip = invited.trip
  name = trip.unused_name(account.name_of(db, user.id))
  trip.seats.push(Seat { user_id: user.id, name })
  db.trips.put(invited.id, trip)
  invited.id
}

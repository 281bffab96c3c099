// Planning a trip, and the list of someone's trips.
import calls
import server/backend { After, Tx, User }
import ./codes
import ./access
import ./account
import ./state { State }
import ./trip { Seat, Title, Trip }

pub data Summary { key id: Text, title: Text, changed_at: Moment, players: List<Text> }

export query list(user: User, db: State) -> List<Summary> {
  access.own_trips(db, user).map(((id, trip)) => Summary {
    id,
    title: trip.title,
    changed_at: trip.changed_at,
    players: trip.seats.map(seat => seat.name),
  })
}

// Returns the new trip's id. A transaction can't draw a random code, so that's done first.
export mutation plan(_user: User, title: Title) -> After<Plan, Text> {
  After(Plan { title, code: codes.draw() })
}

data Plan { title: Title, code: Text }

Plan is backend.Change {
  fn save(self, user: User, edit db: State, edit tx: Tx) -> Text {
    codes.check_unused(db, @code)
    var trip = Trip { title: @title, host_id: user.id, code: @code, changed_at: tx.now, seats: [] }
    trip.add_seat(user.id, account.name_of(db, user.id))
    id = tx.new_id()
    db.trips.insert(id, trip)
    id
  }
}

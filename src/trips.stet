// Planning a trip, and the list of someone's trips.
import server/backend { Tx, User }
import ./access
import ./account
import ./state { State }
import ./trip { Seat, Title, Trip }

pub data Summary { key id: Text, title: Text, planned_at: Moment, players: List<Text> }

export query list(user: User, db: State) -> List<Summary> {
  access.own_trips(db, user).map(((id, trip)) => Summary {
    id,
    title: trip.title,
    planned_at: trip.planned_at,
    players: trip.seats.map(seat => seat.name),
  })
}

export mutation plan(user: User, edit db: State, edit tx: Tx, title: Title) {
  host = Seat { user_id: user.id, name: account.name_of(db, user.id) }
  db.trips.insert(tx.new_id(), Trip { title, host_id: user.id, planned_at: tx.now, seats: [host] })
}

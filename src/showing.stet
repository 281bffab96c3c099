// A trip as one of its players sees it. Everything on a trip's screen comes from here.
import server/backend { User }
import ./access
import ./state { State }
import ./trip { Trip }

pub data Player { seat: Int, key name: Text, is_host: Bool }

pub data TripView { id: Text, title: Text, code: Text, players: List<Player>, my_seat: Int }

export query show(user: User, db: State, id: Text) -> TripView {
  (saved, my_seat) = access.own_trip(db, user, id)
  TripView { id, title: saved.title, code: saved.code, players: players(saved), my_seat }
}

fn players(saved: Trip) -> List<Player> {
  List.filled_by(saved.seats.size, seat => Player {
    seat,
    name: saved.seats[seat].name,
    is_host: saved.seats[seat].user_id == saved.host_id,
  })
}

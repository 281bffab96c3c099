// The lists of someone's trips.
import server/backend { User }
import ../share/game { trip_miles }
import ../share/scoring
import ./access
import ./state { State }
import ./trip { Trip }

pub data Summary {
  key id: Text,
  title: Text,
  changed_at: Moment,
  players: List<Text>,
  status: Text,
  needs_me: Bool,
}

// `older` is what to pass as `before` for the next page of past trips, if there is one. Likewise,
// `older_current` is for `current_before`.
pub data Overview {
  current: List<Summary>,
  past: List<Summary>,
  older: Text?,
  older_current: Text?,
}

const current_page_size = 24
const past_page_size = 12

export query overview(user: User, db: State, before: Text?, current_before: Text?) -> Overview {
  claim if succeeds {
    every listed in result.current + result.past { access.is_aboard(db, user, listed.id) }
  }

  // This runs again after anyone's save, so it mustn't grow with the user's trips.
  claim if succeeds { result.current.size + result.past.size <= 36 }

  current = access.current_trips(db, user, current_before else "", current_page_size)
  past = access.past_trips(db, user, before else "", past_page_size)
  Overview {
    current: current.items.map(((id, trip)) => summary(db, user, id, trip)),
    past: past.items.map(((id, trip)) => summary(db, user, id, trip)),
    older: past.next,
    older_current: current.next,
  }
}

pub fn summary(db: State, user: User, id: Str, trip: Trip) -> Summary {
  needs_me = trip.is_waiting_for(user.id)
  status: Text = match trip.stage() {
    :boarding => "Boarding"
    :driving | :guessing if trip.is_napping(user.id) => "Napping"
    :driving if needs_me => "Your turn"
    :driving => "Mile {trip.turns.size + 1} of {trip_miles}"
    :guessing if needs_me => "Your guesses are due"
    :guessing => "Waiting for guesses"
    :finished => own_result(db, user, id) catch _ { panic("only the user's own trips are listed") }
    :called_off => "Called off"
  }

  players = trip.seats.map(seat => seat.name)
  Summary { id, title: trip.title, changed_at: trip.changed_at, players, status, needs_me }
}

fn own_result(db: State, user: User, id: Str) -> Text {
  (trip, seat) = access.own_trip(db, user, id)
  scores = scoring.scores(access.revealed_secrets(db, user, id), trip.rack().fallen)
  points = scores[seat].points().with_noun("point", "points")
  if scoring.place(scores[seat], scores) == 1 {
    "You won with {points}"
  } else {
    "You scored {points}"
  }
}

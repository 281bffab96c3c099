// Planning a trip, and going again after one.
import server/backend { After, Now, Tx, User }
import ../share/game { Pace }
import ./access
import ./account
import ./allowance
import ./boarding
import ./codes { NewCode }
import ./state { State }
import ./trip { Seat, Title, Trip }

// Returns the new trip's id. A transaction can't draw a random code, so that's done first.
export mutation plan(_user: User, title: Title) -> After<Plan, Text> {
  After(Plan { title, code: codes.draw() })
}

pub type Plan { title: Title, code: NewCode }

pub Plan is backend.Change {
  fn save(self, user: User, edit db: State, edit tx: Tx) -> Text {
    claim if succeeds { db.trips.row(result)?.pace == :live }

    add_trip(edit db, edit tx, user, @title, :live, @code, robots: [])
  }
}

fn add_trip(
  edit db: State,
  edit tx: Tx,
  host: User,
  title: Title,
  pace: Pace,
  code: Str,
  robots: [Seat],
) -> Text {
  codes.check_unused(db, code)
  allowance.spend_on_trip(edit db, tx)
  id = tx.new_id()
  host_seat = Seat { user_id: host.id, name: account.name_of(db, host.id) }
  db.trips.insert(id, new_trip(title, pace, code, tx.now, host_seat, robots))
  id
}

fn new_trip(title: Title, pace: Pace, code: Str, now: Moment, host: Seat, robots: [Seat]) -> Trip {
  claim result.first_code() == code and result.stage() is :boarding and result.pace == pace
  claim result.seats.first()?.user_id == host.user_id

  var trip = Trip { title, pace, host_id: host.user_id, code, changed_at: now, seats: [] }
  trip.add_seat(host.user_id, host.name)
  for robot in robots { trip.add_seat(robot.user_id, robot.name) }
  trip
}

export mutation set_pace(user: User, edit db: State, now: Now, id: Text, pace: Pace) {
  claim succeeds
    == ((old db).trips.row(id) is some(was)
      and access.is_aboard(old db, user, id)
      and was.host_id == user.id
      and was.stage() is :boarding)

  claim if succeeds and (old db).trips.row(id) is some(was) {
    db.trips.row(id) == Trip { ..was, pace }
  }

  var (trip, _) = access.trip_to(:set_pace, db, user, id, now)
  trip.pace = pace
  db.trips.put(id, trip)
}

// Returns the next trip's id. The first player to ask hosts it, and the others take their seats.
export mutation go_again(_user: User, id: Text) -> After<Sequel, Text> {
  After(Sequel { id, code: codes.draw() })
}

pub type Sequel { id: Text, code: NewCode }

pub Sequel is backend.Change {
  fn save(self, user: User, edit db: State, edit tx: Tx) -> Text {
    // Whoever asks gets a seat on the trip that later presses will look for.
    claim if succeeds {
      access.is_boarding_after(db, @id, result) and access.is_aboard(db, user, result)
    }

    // While the next trip is boarding, this leads there and starts no other.
    claim every next_id: Text {
      if access.is_boarding_after(old db, @id, next_id) {
        (fails or result == next_id)
          and db.trips.differs_only_at((old db).trips, next_id)
          and identical(db, State { ..old db, trips: db.trips })
      }
    }

    // It turns a player away only if they have no seat, and were removed or find the van full.
    claim every next_id: Text {
      if access.is_boarding_after(old db, @id, next_id)
          and (old db).trips.row(next_id) is some(next) {
        succeeds
          == (access.is_aboard(old db, user, @id)
            and (old db).trips.row(@id)?.stage() == :finished
            and (access.is_aboard(old db, user, next_id)
              or (not next.removed.has(user.id) and next.seats.size < 5)))
      }
    }

    // A trip that this starts keeps the last one's pace.
    claim if succeeds and (old db).trips.row(result) is none {
      db.trips.row(result)?.pace == (old db).trips.row(@id)?.pace
    }

    (last, _) = access.trip_to(:go_again, db, user, @id, tx.now)
    if access.sequel(db, user, @id) is some(next) { return boarding.accept(edit db, user, next) }

    db.sequels.put(@id, @code)
    add_trip(
      edit db,
      edit tx,
      user,
      last.title,
      last.pace,
      @code,
      robots: last.seats.filter(seat => seat.is_robot()),
    )
  }
}

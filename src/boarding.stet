// Who gets into the van before it leaves.
import calls
import server/backend { After, Now, Tx, User }
import ./access { Invited }
import ./account
import ./codes { NewCode }
import ./state { State }

// `trip_id` is only given to someone who already has a seat.
pub data Invitation { title: Text, host: Text, trip_id: Text?, refusal: Text? }

export query invitation(user: User, db: State, code: Text) -> Invitation {
  invited = access.by_code(db, user, code)
  Invitation {
    title: invited.trip.title,
    host: account.name_of(db, invited.trip.host_id),
    trip_id: if invited.is_aboard { invited.id } else { none },
    refusal: invited.refusal,
  }
}

// Returns the trip's id.
export mutation take_seat(user: User, edit db: State, code: Text) -> Text {
  claim if succeeds {
    (old db).trips.row(result)?.code == codes.tidy(code)
      and db.trips.differs_only_at((old db).trips, result)
  }

  accept(edit db, user, access.by_code(db, user, code))
}

// Returns the trip's id. Someone who already has a seat keeps it.
pub fn accept(edit db: State, user: User, invited: Invited) -> Text {
  if invited.is_aboard { return invited.id }
  if invited.refusal is some(reason) { fail calls.forbidden(reason) }

  var trip = invited.trip
  trip.add_seat(user.id, account.name_of(db, user.id))
  db.trips.put(invited.id, trip)
  invited.id
}

export mutation give_up_seat(user: User, edit db: State, now: Now, id: Text) {
  // Just the user's own seat goes, and the others stay in order.
  claim if succeeds {
    (old db).trips.row(id) is some(was)
      and was.seat_of(user.id) is some(own)
      and db.trips.row(id) is some(saved)
      and saved.seats == was.seats[..own] + was.seats[own + 1..]
  }

  var (trip, seat) = access.trip_to(:give_up_seat, db, user, id, now)
  _ = trip.seats.remove(seat)
  db.trips.put(id, trip)
}

// The trip gets a new code, so that a person can't climb back in with the old one, and
// remembers them, so that they can't by going again.
export mutation remove_player(_user: User, id: Text, name: Text) -> After<Removal, ()> {
  After(Removal { id, name, new_code: codes.draw() })
}

pub type Removal { id: Text, name: Text, new_code: NewCode }

pub Removal is backend.Change {
  fn save(self, user: User, edit db: State, edit tx: Tx) {
    claim if succeeds
        and (old db).trips.row(@id) is some(was)
        and db.trips.row(@id) is some(saved) {
      (saved.code == @new_code and saved.code != was.code)
        or every seat in was.seats { seat.is_robot() or saved.seats.has(seat) }
    }

    var (trip, host_seat) = access.trip_to(:arrange_seats, db, user, @id, tx.now)
    seat =
      trip.seats.find_where(it => it.name == @name) else fail calls.invalid("They've already left.")
    if seat == host_seat { fail calls.forbidden(access.host_stays) }

    player = trip.seats.remove(seat)
    if not player.is_robot() {
      codes.check_unused(db, @new_code)
      if not trip.removed.has(player.user_id) { trip.removed.push(player.user_id) }
      trip.original_code = trip.first_code()
      trip.code = @new_code
    }

    db.trips.put(@id, trip)
  }
}

// Napping, waking and carrying on without someone. None counts as play, so the trip's clock runs
// on.
import server/backend { Now, User }
import ./access
import ./rights
import ./state { State }
import ./trip { ForcedNap, Trip }

export mutation take_nap(user: User, edit db: State, now: Now, id: Text) {
  claim succeeds
    == ((old db).trips.row(id) is some(was)
      and access.is_aboard(old db, user, id)
      and rights.may_nap(was, user.id))

  claim if fails { identical(db, old db) }
  claim if succeeds and (old db).trips.row(id) is some(was) {
    only_naps_differ(old db, db, id)
      and db.trips.row(id)?.napping == was.napping + [user.id]
      and db.trips.row(id)?.forced_naps == was.forced_naps
  }

  var (trip, _) = access.trip_to(:nap, db, user, id, now)
  trip.napping.push(user.id)
  db.trips.put(id, trip)
}

export mutation wake(user: User, edit db: State, now: Now, id: Text) {
  claim succeeds
    == ((old db).trips.row(id) is some(was)
      and access.is_aboard(old db, user, id)
      and was.is_under_way()
      and was.napping.has(user.id)
      and not rights.is_too_soon_to_wake(was, user.id, now))

  claim if fails { identical(db, old db) }
  claim if succeeds and (old db).trips.row(id) is some(was) {
    only_naps_differ(old db, db, id) and db.trips.row(id) is some(saved) and every person: Text {
      saved.napping.has(person) == (was.napping.has(person) and person != user.id)
    }
  }

  var (trip, _) = access.trip_to(:wake, db, user, id, now)
  trip.napping.retain(napper => napper != user.id)
  trip.forced_naps.retain(nap => nap.user_id != user.id)
  db.trips.put(id, trip)
}

export mutation carry_on(user: User, edit db: State, now: Now, id: Text) {
  claim succeeds == ((old db).trips.row(id) is some(was) and rights.may_carry_on(was, user.id, now))

  claim if fails { identical(db, old db) }
  claim if succeeds and (old db).trips.row(id) is some(was) {
    only_naps_differ(old db, db, id) and db.trips.row(id) is some(saved) and every person: Text {
      saved.napping.has(person) == (was.napping.has(person) or rights.holds_up(was, person))
    }
  }

  // Nobody loses their seat to a stand-in in the middle of a game that's moving, or by their own
  // press.
  claim if succeeds and (old db).trips.row(id) is some(was) {
    now - was.changed_at >= 3m and db.trips.row(id)?.napping.has(user.id) == false
  }

  claim if succeeds and (old db).trips.row(id) is some(was) and db.trips.row(id) is some(saved) {
    every nap: ForcedNap {
      saved.forced_naps.has(nap)
        == (was.forced_naps.has(nap)
          or (rights.holds_up(was, nap.user_id)
            and nap.since == now
            and nap.plays == was.turns.size + was.handed_in.size))
    }
  }

  // A staller can't undo it. The server then has a seat to play, and ten seconds in which to do so.
  claim if succeeds and db.trips.row(id) is some(saved) and saved.seat_to_play() returns due {
    due is not none
  }

  claim if succeeds and (old db).trips.row(id) is some(was) and db.trips.row(id) is some(saved) {
    every person: Text, later: Moment {
      if rights.holds_up(was, person) and later - now < 10s {
        rights.is_too_soon_to_wake(saved, person, later)
      }
    }
  }

  var (trip, _) = access.trip_to(:carry_on, db, user, id, now)
  awaited = trip.awaited_people().map(seat => seat.user_id)
  trip.napping += awaited
  trip.forced_naps += awaited.map(user_id => ForcedNap { user_id, since: now, plays: trip.plays() })
  db.trips.put(id, trip)
}

spec fn only_naps_differ(before: State, after: State, id: Str) -> Bool {
  before.trips.row(id) is some(was)
    and after.trips.row(id) is some(saved)
    and saved == Trip { ..was, napping: saved.napping, forced_naps: saved.forced_naps }
    and after.trips.differs_only_at(before.trips, id)
    and identical(after, State { ..before, trips: after.trips })
}

// A trip as one of its players sees it. Everything on a trip's screen comes from here.
import server/backend { Now, User }
import ../share/game { Bag, Guess, Load, Pace, Turn }
import ../share/scoring { Secrets }
import ./access { Action }
import ./progress { Progress }
import ./rights
import ./state { State }
import ./trip { Stage, Trip }

pub data Player {
  seat: Int,
  key name: Text,
  is_host: Bool,
  is_robot: Bool,
  has_handed_in: Bool,
  is_awaited: Bool,
  is_napping: Bool,
  stand_in_handed_in: Bool,
  progress: Progress?,  // Only a person who is guessing after the tenth mile has any.
}

pub data TripView {
  id: Text,
  title: Text,
  code: Text,
  players: List<Player>,
  my_seat: Int,
  stage: Stage,
  pace: Pace,
  allowed: List<Action>,
  load: Load?,
  turns: List<Turn>,
  turn_order: List<Int>,      // A seat for each of the ten miles.
  stand_in_miles: List<Int>,  // These count from 1.
  my_bags: List<Bag>,
  my_guesses: List<Guess>,
  revealed: List<Secrets>,  // This is empty until the trip is finished.
  going_again: List<Text>,  // Those of its people who have a seat on the next trip.
}

export query show(user: User, db: State, now: Now, id: Text) -> TripView {
  claim succeeds == access.is_aboard(db, user, id)

  // A player is sent the trip as it was saved, and the bags that they were dealt.
  claim if succeeds and db.trips.row(id) is some(trip) {
    result.load == trip.departure?.load
      and result.turns == trip.turns
      and result.stand_in_miles == trip.stand_in_miles
      and result.pace == trip.pace
      and trip.seats.get(result.my_seat)?.user_id == user.id
      and result.my_bags == db.bags_of(user.id, id, result.my_seat)
  }

  // The secrets come out once everyone has handed in, each under its own seat.
  claim if succeeds and db.trips.row(id) is some(trip) {
    result.revealed.size == if trip.stage() is :finished { trip.seats.size } else { 0 }
  }

  claim if succeeds {
    every seat, secrets in result.revealed {
      db.hands.row((id, seat)) is some(hand)
        and secrets.bags == db.bags_of(hand.owner, id, seat)
        and secrets.guesses == db.guesses_of(hand.owner, id, seat)
    }
  }

  // Each person's progress is sent under their own seat.
  claim if succeeds {
    every seat, player in result.players { player.progress == access.open_progress(db, id, seat) }
  }

  // The screen names nobody but this trip's own players.
  claim if succeeds and db.trips.row(id) is some(trip) {
    result.players.map(player => player.name) == trip.seats.map(seat => seat.name)
      and every name in result.going_again {
        any seat in trip.seats { seat.name == name }
      }
  }

  // Calling off is offered to just those who may.
  claim if succeeds and db.trips.row(id) is some(trip) {
    result.allowed.has(:call_off)
      == (not trip.has_ended() and rights.may_call_off(trip, user.id, now))
  }

  // So are napping, waking and carrying on.
  claim if succeeds and db.trips.row(id) is some(trip) {
    result.allowed.has(:nap) == rights.may_nap(trip, user.id)
      and result.allowed.has(:wake)
        == (trip.is_under_way()
          and trip.napping.has(user.id)
          and not rights.is_too_soon_to_wake(trip, user.id, now))
      and result.allowed.has(:carry_on) == rights.may_carry_on(trip, user.id, now)
  }

  (saved, my_seat) = access.own_trip(db, user, id)
  reader = access.own_reader(user)
  TripView {
    id,
    title: saved.title,
    code: saved.code,
    players: players(db, user, id, saved),
    my_seat,
    stage: saved.stage(),
    pace: saved.pace,
    allowed: access.allowed_actions(saved, user, now),
    load: saved.departure?.load,
    turns: saved.turns,
    turn_order: saved.turn_order(),
    stand_in_miles: saved.stand_in_miles,
    my_bags: access.own_bags(db, reader, id, my_seat),
    my_guesses: access.own_guesses(db, reader, id, my_seat),
    revealed: access.revealed_secrets(db, user, id),
    going_again: access.sequel(db, user, id).map(next => people_on_both(saved, next.trip)) else [],
  }
}

fn players(db: State, user: User, id: Str, saved: Trip) -> List<Player> {
  List.filled_by(saved.seats.size, seat => Player {
    seat,
    name: saved.seats[seat].name,
    is_host: saved.seats[seat].user_id == saved.host_id,
    is_robot: saved.seats[seat].is_robot(),
    has_handed_in: saved.handed_in.has(saved.seats[seat].user_id),
    is_awaited: saved.is_waiting_for(saved.seats[seat].user_id),
    is_napping: saved.is_under_way() and saved.is_napping(saved.seats[seat].user_id),
    stand_in_handed_in: saved.stand_in_sheets.has(saved.seats[seat].user_id),
    progress: access.sheet_progress(db, user, id, seat),
  })
}

fn people_on_both(saved: Trip, next: Trip) -> List<Text> {
  returning =
    saved.seats.filter(seat => not seat.is_robot() and next.seat_of(seat.user_id) is not none)
  returning.map(seat => seat.name)
}

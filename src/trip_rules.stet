// The ways in which a trip may change. `State.rules` holds every mutation and job to these.
import ../share/game { min_players }
import ./rights
import ./trip { ForcedNap, Trip, robot_prefix }

// ## Boarding

pub fn is_fresh(trip: Trip, user_id: Str) -> Bool {
  trip.host_id == user_id
    and trip.stage() is :boarding
    and trip.turns.is_empty()
    and trip.handed_in.is_empty()
    and trip.napping.is_empty()
    and trip.forced_naps.is_empty()
    and trip.stand_in_miles.is_empty()
    and trip.stand_in_sheets.is_empty()
    and trip.seats.all(seat => seat.user_id == user_id or seat.is_robot())
}

// Anyone can create accounts, so a limit on each one's tries wouldn't protect a shorter code.
pub fn is_too_long_to_guess(code: Str) -> Bool { code.size >= 12 }

pub fn seats_are_asked_for(before: Trip, after: Trip, user_id: Str) -> Bool {
  after.seats.all(seat => seat.user_id == user_id or seat.is_robot() or before.seats.has(seat))
}

pub fn host_is_in_charge(before: Trip, after: Trip, user_id: Str) -> Bool {
  if after.host_id != before.host_id { return false }
  if user_id == before.host_id { return true }

  after.departure == before.departure
    and after.code == before.code
    and after.removed == before.removed
    and after.title == before.title
    and before.seats.all(seat => seat.user_id == user_id or after.seats.has(seat))
    and after.seats.all(seat => seat.user_id == user_id or before.seats.has(seat))
}

// Nobody else could start the trip.
pub fn host_stays_aboard(before: Trip?, after: Trip) -> Bool {
  after.seat_of(after.host_id) is not none
    or (before is some(was) and was.seat_of(was.host_id) is none)
}

pub fn pace_is_set_fairly(before: Trip, after: Trip, user_id: Str) -> Bool {
  after.pace == before.pace or (user_id == before.host_id and before.stage() is :boarding)
}

// ## The road

pub fn departure_is_final(before: Trip, after: Trip) -> Bool {
  if before.departure is none {
    return after.departure is none or after.seats.size >= min_players
  }

  after.departure == before.departure and after.seats == before.seats
}

pub fn turns_are_fair(before: Trip, after: Trip, user_id: Str) -> Bool {
  if after.turns == before.turns { return true }

  after.turns.last() is some(turn)
    and after.turns == before.turns + [turn]
    and before.next_player()?.user_id == user_id
    and before.rack().allows(turn)
}

pub fn only_play_resets_the_clock(before: Trip, after: Trip, now: Moment) -> Bool {
  stood_still = after.departure == before.departure
    and after.turns == before.turns
    and after.handed_in == before.handed_in
  after.changed_at == if stood_still { before.changed_at } else { now }
}

// ## Guesses

pub fn handing_in_is_fair(before: Trip, after: Trip, user_id: Str) -> Bool {
  after.handed_in == before.handed_in
    or (before.stage() is :guessing and after.handed_in == before.handed_in + [Text(user_id)])
}

// ## Naps

pub fn naps_are_fair(before: Trip, after: Trip, user_id: Str, now: Moment) -> Bool {
  after.napping.all(napper => {
    before.napping.has(napper)
      or (napper == user_id and rights.may_nap(before, user_id))
      or (rights.holds_up(before, napper) and rights.may_carry_on(before, user_id, now))
  })
}

pub fn nobody_else_is_woken(before: Trip, after: Trip, user_id: Str) -> Bool {
  before.napping.all(napper => napper == user_id or after.napping.has(napper))
}

// Nobody's ten seconds start again while they nap, and a nap that was chosen has none.
pub fn forced_naps_are_noted(before: Trip, after: Trip, user_id: Str, now: Moment) -> Bool {
  sent = after.napping.filter(napper => napper != user_id and not before.napping.has(napper))
  plays = after.turns.size + after.handed_in.size
  sent.all(napper => after.forced_naps.has(ForcedNap { user_id: napper, since: now, plays }))
    and after.forced_naps.all(nap => {
      before.forced_naps.has(nap) or (sent.has(nap.user_id) and nap.since == now)
    })
}

pub fn forced_naps_last(before: Trip, after: Trip, now: Moment) -> Bool {
  before.forced_naps.all(nap => {
    not rights.still_binds(nap, before, now)
      or (after.forced_naps.has(nap)
        and (after.napping.has(nap.user_id) or not before.napping.has(nap.user_id)))
  })
}

// ## Stand-ins

// A stand-in's change is made in its person's name, and they can't play for themselves meanwhile.
pub fn stand_ins_are_marked(before: Trip, after: Trip, user_id: Str) -> Bool {
  var miles = copy before.stand_in_miles, sheets = copy before.stand_in_sheets
  if before.napping.has(user_id) {
    if after.turns != before.turns { miles.push(after.turns.size) }
    if after.handed_in != before.handed_in { sheets.push(user_id) }
  }

  after.stand_in_miles == miles and after.stand_in_sheets == sheets
}

pub fn stand_ins_go_last(before: Trip, after: Trip, user_id: Str) -> Bool {
  is_stand_in = before.napping.has(user_id) and not user_id.starts_with(robot_prefix)
  if after.handed_in == before.handed_in or not is_stand_in { return true }

  before.seats.all(seat => {
    seat.is_robot() or before.napping.has(seat.user_id) or before.handed_in.has(seat.user_id)
  })
}

// ## Ending

pub fn calling_off_is_fair(before: Trip, after: Trip, user_id: Str, now: Moment) -> Bool {
  after.is_called_off == before.is_called_off or rights.may_call_off(before, user_id, now)
}

pub fn ending_is_final(before: Trip, after: Trip) -> Bool {
  not before.has_ended() or after == before
}

// ## Going again

pub fn keeps_first_code_and_removals(before: Trip, after: Trip, user_id: Str) -> Bool {
  after.first_code() == before.first_code()
    and before.removed.all(removed_id => after.removed.has(removed_id))
    and before.seats.all(seat => {
      seat.user_id == user_id
        or seat.is_robot()
        or after.seats.has(seat)
        or after.removed.has(seat.user_id)
    })
}

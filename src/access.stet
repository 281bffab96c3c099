// Who may see and do what. Queries and mutations get their rows from these functions, and don't
// decide for themselves what the user is allowed.

import calls
import server/backend { Tx, User }
import server/private_rows { Reader }
import server/store
import ../share/game { Bag, Guess, max_players }
import ../share/scoring { Secrets }
import ./codes
import ./progress { Progress }
import ./rights
import ./state { Remark, State }
import ./trip { Stage, Trip }

pub spec fn is_aboard(db: State, user: User, id: Str) -> Bool {
  db.trips.row(id) is some(trip) and any seat in trip.seats { seat.user_id == user.id }
}

// A page of the trips that `user` has a seat on and that haven't ended, with their ids, newest
// first. The first cursor is "".
pub fn current_trips(db: State, user: User, cursor: Str, count: Int) -> store.Page<(Text, Trip)> {
  claim if succeeds {
    every listed in result.items { is_aboard(db, user, listed.0) }
  }

  newest_first = db.trips.all_with_key(it => it.current_player, user.id).reversed()
  newest_first.page(cursor, count, (id, trip) => some((copy id, copy trip)))
}

// The same, for those that have ended.
pub fn past_trips(db: State, user: User, cursor: Str, count: Int) -> store.Page<(Text, Trip)> {
  claim if succeeds {
    every listed in result.items { is_aboard(db, user, listed.0) }
  }

  newest_first = db.trips.all_with_key(it => it.past_player, user.id).reversed()
  newest_first.page(cursor, count, (id, trip) => some((copy id, copy trip)))
}

// Returns a trip and the user's seat on it. A stranger can't tell that it exists.
pub fn own_trip(db: State, user: User, id: Str) -> (Trip, Int) {
  claim succeeds == is_aboard(db, user, id)

  if db.trips.get(id) is some(trip) and trip.seat_of(user.id) is some(seat) { return (trip, seat) }
  fail calls.not_found("You don't have a seat on that trip.")
}

// The latest things that were said on one of the user's trips, with their keys, oldest first.
pub fn latest_remarks(db: State, user: User, id: Str, count: Int) -> List<((Text, Text), Remark)> {
  claim if succeeds {
    is_aboard(db, user, id) and every remark in result { remark.0.0 == id }
  }

  _ = own_trip(db, user, id)
  db.remarks.all().under(id).reversed().limit(count).to_list().reversed()
}

pub type Action =
  | give_up_seat
  | arrange_seats
  | set_pace
  | depart
  | take_turn
  | pencil_in
  | hand_in
  | nap
  | wake
  | carry_on
  | call_off
  | go_again

// Returns a trip and the user's seat on it, if they may do `action` now. Otherwise it says why not.
pub fn trip_to(action: Action, db: State, user: User, id: Str, now: Moment) -> (Trip, Int) {
  (trip, seat) = own_trip(db, user, id)
  if refusal(action, trip, user, now) is some(reason) { fail calls.forbidden(reason) }
  (trip, seat)
}

// The page offers just these, so it never shows a button that the server would refuse.
pub fn allowed_actions(trip: Trip, user: User, now: Moment) -> List<Action> {
  claim if trip.seat_of(user.id) is not none {
    result.has(:nap) == rights.may_nap(trip, user.id)
      and result.has(:carry_on) == rights.may_carry_on(trip, user.id, now)
  }

  Action.all.filter(action => refusal(action, trip, user, now) is none)
}

const only_the_host = "Only the host can do that."
pub const host_stays = "The host can't leave, but can call the trip off."
const already_left = "The van has already left."
const was_called_off = "This trip has been called off."
const while_napping = "You can't do that while you're napping."
const while_awaited = "You can't do that while the trip is waiting for you."
const too_soon_to_wake = "The others carried on without you. You can come back after the next turn or hand-in, or within ten seconds."

fn refusal(action: Action, trip: Trip, user: User, now: Moment) -> Text? {
  if wrong_time(action, trip.stage()) is some(reason) { return reason }

  (is_host, has_handed_in) = (trip.host_id == user.id, trip.handed_in.has(user.id))
  match action {
    :arrange_seats | :set_pace | :depart if not is_host => only_the_host
    :call_off => call_off_refusal(trip, user, now)
    :give_up_seat if is_host => host_stays
    :pencil_in | :hand_in | :nap if has_handed_in => "You've already handed in your guesses."
    :take_turn | :hand_in | :carry_on if trip.is_napping(user.id) => while_napping
    :take_turn if trip.next_player()?.user_id != user.id => "It isn't your turn."
    :nap if trip.is_napping(user.id) => "You're already napping."
    :wake if not trip.is_napping(user.id) => "You aren't napping."
    :wake if trip.keeps_napping(user.id, now) => too_soon_to_wake
    :carry_on => carry_on_refusal(trip, user, now)
    else => none
  }
}

fn carry_on_refusal(trip: Trip, user: User, now: Moment) -> Text? {
  claim if trip.seat_of(user.id) is not none and not trip.napping.has(user.id) {
    (result is none) == rights.may_carry_on(trip, user.id, now)
  }

  if trip.is_waiting_for(user.id) { return while_awaited }
  if now - trip.changed_at < trip.pace.wait {
    return "You can only carry on once the trip has stood still for {trip.pace.wait_in_words}."
  }

  if trip.awaited_people().is_empty() { "The trip isn't waiting for anyone." } else { none }
}

// A trip that has stood still for this long can be called off by those who are kept waiting.
const patience = 24h

fn call_off_refusal(trip: Trip, user: User, now: Moment) -> Str? {
  has_company = trip.seats.any(seat => seat.user_id != trip.host_id and not seat.is_robot())
  if user.id == trip.host_id and (trip.turns.is_empty() or not has_company) { return none }
  if trip.departure is none { return only_the_host }
  if now - trip.changed_at < patience {
    return "You can only call this trip off once it has stood still for 24 hours."
  }

  if trip.is_napping(user.id) { return while_napping }
  if trip.is_waiting_for(user.id) { while_awaited } else { none }
}

// The first row that matches wins.
table wrong_time(action: Action, stage: Stage) -> Str? {
  _          | :called_off => was_called_off
  :go_again  | :finished   => none
  :go_again  | _           => "Finish this trip first."
  _          | :finished   => "This trip is over."
  :give_up_seat or :arrange_seats or :set_pace or :depart | :boarding => none
  :give_up_seat or :arrange_seats or :set_pace or :depart | _ => already_left
  :call_off  | _           => none
  _          | :boarding   => "The van hasn't left yet."
  :take_turn | :driving    => none
  :take_turn | _           => "All ten miles have been driven."
  :hand_in   | :driving    => "Guesses are handed in after the tenth mile."
  :pencil_in or :hand_in or :nap or :wake or :carry_on | _ => none
}

// ## Codes

// A trip, as it stands for someone who has its code or is going again. `refusal` says why they
// can't take a seat.
pub data Invited { id: Text, trip: Trip, is_aboard: Bool, refusal: Text? }

pub fn by_code(db: State, user: User, code: Str) -> Invited {
  claim if succeeds {
    db.trips.row(result.id) == result.trip and result.trip.code == codes.tidy(code)
  }

  (id, trip) = db.trips.find(it => it.code, codes.tidy(code))
    else fail calls.not_found("No trip has that code. Check it with your host.")

  Invited { id, is_aboard: trip.seat_of(user.id) is not none, refusal: seat_refusal(trip), trip }
}

pub spec fn is_boarding_after(db: State, id: Str, next_id: Str) -> Bool {
  db.trips.row(next_id) is some(next)
    and db.sequels.row(id) == next.first_code()
    and next.stage() is :boarding
}

// The trip that one of this one's players has proposed next, for as long as it's boarding.
pub fn sequel(db: State, user: User, id: Str) -> Invited? {
  _ = own_trip(db, user, id)
  (next_id, next) = try db.trips.find(it => it.first_code, try db.sequels.get(id))
  if next.stage() is not :boarding { return none }

  reason: Text? = if next.removed.has(user.id) {
    "The host removed you from the next trip."
  } else {
    seat_refusal(next)
  }

  Invited { id: next_id, is_aboard: next.seat_of(user.id) is not none, refusal: reason, trip: next }
}

pub fn seat_refusal(trip: Trip) -> Text? {
  match trip.stage() {
    :boarding if trip.seats.size < max_players => none
    :boarding => "All five seats are taken."
    :called_off => was_called_off
    else => already_left
  }
}

// ## Secrets

// Opens the user's own hands and sheets, and nobody else's.
pub fn own_reader(user: User) -> Reader {
  claim result.owner == user.id

  private_rows.read_as(user.id)
}

// The same, for whoever a change is made for. Only the autopilot can make one for a robot or for
// someone else.
pub fn actors_reader(tx: Tx) -> Reader {
  claim result.owner == tx.user_id

  private_rows.read_as(tx.user_id)
}

// There are none until the trip leaves.
pub fn own_bags(db: State, reader: Reader, id: Str, seat: Int) -> List<Bag> {
  claim result.is_empty() or db.hands.row((id, seat))?.owner == reader.owner

  db.hands.get((id, seat))?.read(reader)?.bags else []
}

pub fn own_guesses(db: State, reader: Reader, id: Str, seat: Int) -> List<Guess> {
  claim result.is_empty() or db.sheets.row((id, seat))?.owner == reader.owner

  db.sheets.get((id, seat))?.read(reader)?.guesses else []
}

// What a trip's players may know of the sheet in `seat`. It judges `sheet_progress`, so never merge
// the two.
pub spec fn open_progress(db: State, id: Str, seat: Int) -> Progress? {
  trip = try db.trips.row(id)
  guesser = try trip.seats.get(seat)
  if trip.departure is none or trip.turns.size < 10 or trip.is_called_off { return none }
  if guesser.is_robot() or trip.handed_in.has(guesser.user_id) { return none }

  guesses = db.guesses_of(guesser.user_id, id, seat) else []
  limit = progress.fewest_guesses(trip.seats.size)
  if guesses.size >= limit { Progress.at_least(limit) } else { Progress.exactly(guesses.size) }
}

// How far the person in `seat` has got, from the tenth bump until they hand in or the trip ends.
pub fn sheet_progress(db: State, user: User, id: Str, seat: Int) -> Progress? {
  claim result == if is_aboard(db, user, id) { open_progress(db, id, seat) } else { none }

  trip = try db.trips.get(id)
  if trip.stage() is not :guessing or trip.seat_of(user.id) is none { return none }

  guesser = try trip.seats.get(seat)
  if guesser.is_robot() or trip.handed_in.has(guesser.user_id) { return none }

  reader = private_rows.read_as(guesser.user_id)
  guessed = db.sheets.get((id, seat))?.read(reader)?.guesses.size else 0
  Progress.of(guessed, trip.seats.size)
}

// Everyone's bags and guesses, by seat. There are none until the trip is finished.
pub fn revealed_secrets(db: State, user: User, id: Str) -> List<Secrets> {
  (trip, _) = own_trip(db, user, id)
  if trip.stage() is not :finished { return [] }

  List.filled_by(trip.seats.size, seat => {
    unseal(db, user, id, seat) else panic("each player on a finished trip has a hand and a sheet")
  })
}

// This is an export's only way to another player's bags or guesses.
pub fn unseal(db: State, user: User, id: Str, seat: Int) -> Secrets? {
  claim if result is not none {
    db.trips.row(id) is some(saved)
      and (any aboard in saved.seats { aboard.user_id == user.id })
      and (every aboard in saved.seats { saved.handed_in.has(aboard.user_id) })
  }

  trip = try db.trips.get(id)
  if trip.stage() is not :finished or trip.seat_of(user.id) is none { return none }

  (hand, sheet) = (try db.hands.get((id, seat)), try db.sheets.get((id, seat)))
  reader = private_rows.read_as(hand.owner)
  Secrets { bags: (try hand.read(reader)).bags, guesses: (try sheet.read(reader)).guesses }
}

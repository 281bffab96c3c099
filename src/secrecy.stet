// Proofs that a trip keeps its secrets. Nothing calls these. Each makes a call, swaps another
// player's bags and guesses for any others, and claims that the call then ends in the same way.
import server/backend { Now, Tx, User }
import server/private_rows { Private }
import ../share/game { Guess, Pace, Turn }
import ./access
import ./autopilot
import ./boarding { Removal }
import ./chatter
import ./driving { Departing }
import ./guessing
import ./home
import ./naps
import ./robots
import ./showing
import ./state { Hand, RemarkText, Sheet, State }
import ./trip { Trip }
import ./trips { Plan, Sequel }

// Other bags and guesses for one seat of one trip.
pub data Swap { id: Text, seat: Int, hand: Private<Hand>, sheet: Private<Sheet> }

// Whether the swap is of someone else's secrets, on a trip that was called off or where someone has
// yet to hand in.
fn Swap.is_hidden_from(self, user_id: Str, db: State) -> Bool {
  @hand.owner != user_id
    and @sheet.owner != user_id
    and db.hands.get((@id, @seat))?.owner != user_id
    and db.sheets.get((@id, @seat))?.owner != user_id
    and db.trips.get(@id) is some(trip)
    and (trip.is_called_off or trip.seats.any(seat => not trip.handed_in.has(seat.user_id)))
}

fn Swap.make(self, edit db: State) {
  db.hands.put((@id, @seat), @hand)
  db.sheets.put((@id, @seat), @sheet)
}

type Outcome<T, E> = replied(T) | refused(E)

fn outcome<T, E>(call: fn() -> T fails E) -> Outcome<T, E> {
  :replied(call() catch failure { return :refused(failure) })
}

// ## Queries

// The screen tells a sheet's progress and no more, so this is for any swap that leaves that alone.
pub fn the_screen_tells_only_progress(
  edit db: State,
  user: User,
  swap: Swap,
  now: Now,
  id: Text,
) -> ProofOnly<Bool> fails nothing {
  claim result

  if not swap.is_hidden_from(user.id, db) { return proof_only(true) }
  spec progress = access.open_progress(db, swap.id, swap.seat)
  before = outcome(() => showing.show(user, db, now, id))
  swap.make(edit db)
  after = outcome(() => showing.show(user, db, now, id))
  proof_only(
    if access.open_progress(db, swap.id, swap.seat) == progress { identical(before, after) }
  )
}

pub fn the_home_screen_tells_nothing(
  edit db: State,
  user: User,
  swap: Swap,
  cursor: Text?,
  current_cursor: Text?,
) -> ProofOnly<Bool> fails nothing {
  claim result

  if not swap.is_hidden_from(user.id, db) { return proof_only(true) }
  before = outcome(() => home.overview(user, db, cursor, current_cursor))
  swap.make(edit db)

  // The same trips are listed, and each has the same summary.
  prove every id: Text, trip: Trip {
    if access.is_aboard(db, user, id)
        and home.summary(db, user, id, trip) returns swapped
        and home.summary(old db, user, id, trip) returns unswapped {
      identical(unswapped, swapped)
    }
  }

  prove if access.current_trips(db, user, current_cursor else "", 24) returns a
      and access.current_trips(old db, user, current_cursor else "", 24) returns b {
    identical(a, b)
  }

  prove if access.past_trips(db, user, cursor else "", 12) returns a
      and access.past_trips(old db, user, cursor else "", 12) returns b {
    identical(a, b)
  }

  after = outcome(() => home.overview(user, db, cursor, current_cursor))
  proof_only(identical(before, after))
}

pub fn the_chatter_tells_nothing(
  edit db: State,
  user: User,
  swap: Swap,
  id: Text,
) -> ProofOnly<Bool> fails nothing {
  claim result

  if not swap.is_hidden_from(user.id, db) { return proof_only(true) }
  before = outcome(() => chatter.lines(user, db, id))
  swap.make(edit db)
  after = outcome(() => chatter.lines(user, db, id))
  proof_only(identical(before, after))
}

pub fn an_invitation_tells_nothing(
  edit db: State,
  user: User,
  swap: Swap,
  code: Text,
) -> ProofOnly<Bool> fails nothing {
  claim result

  if not swap.is_hidden_from(user.id, db) { return proof_only(true) }
  before = outcome(() => boarding.invitation(user, db, code))
  swap.make(edit db)
  after = outcome(() => boarding.invitation(user, db, code))
  proof_only(identical(before, after))
}

// ## Mutations

// A Tx can't be copied, so each run has its own.
pub type Trial { db: State, swap: Swap, tx: Tx, same_tx: Tx }

// Whether `change` ends in the same way with the swap as without it. It has to save the same rows
// too, or it could copy a secret to where a later query would show it.
fn Trial.tells_nothing<T, E>(
  edit self,
  user: User,
  change: fn(edit State, edit Tx) -> T fails E,
) -> ProofOnly<Bool> fails nothing {
  if not @swap.is_hidden_from(user.id, @db) { return proof_only(true) }
  spec start_alike = identical(@tx, @same_tx)
  var swapped = copy @db

  // allow(lost-edit): the copy is only there to be compared.
  @swap.make(edit swapped)
  before = outcome(() => change(edit @db, edit @tx))
  after = outcome(() => change(edit swapped, edit @same_tx))
  proof_only(
    if start_alike {
      identical(before, after) and @swap.is_all_that_differs(@db, swapped)
    }
  )
}

pub fn planning_tells_nothing(edit trial: Trial, user: User, plan: Plan) -> ProofOnly<Bool>
    fails nothing {
  claim result

  trial.tells_nothing(user, (db, tx) => plan.save(user, edit db, edit tx))
}

pub fn the_pace_tells_nothing(
  edit trial: Trial,
  user: User,
  id: Text,
  pace: Pace,
) -> ProofOnly<Bool> fails nothing {
  claim result

  trial.tells_nothing(user, (db, tx) => trips.set_pace(user, edit db, tx.now, id, pace))
}

pub fn going_again_tells_nothing(edit trial: Trial, user: User, sequel: Sequel) -> ProofOnly<Bool>
    fails nothing {
  claim result

  trial.tells_nothing(user, (db, tx) => sequel.save(user, edit db, edit tx))
}

pub fn taking_a_seat_tells_nothing(edit trial: Trial, user: User, code: Text) -> ProofOnly<Bool>
    fails nothing {
  claim result

  trial.tells_nothing(user, (db, _) => boarding.take_seat(user, edit db, code))
}

pub fn leaving_tells_nothing(edit trial: Trial, user: User, id: Text) -> ProofOnly<Bool>
    fails nothing {
  claim result

  trial.tells_nothing(user, (db, tx) => boarding.give_up_seat(user, edit db, tx.now, id))
}

pub fn a_removal_tells_nothing(edit trial: Trial, user: User, removal: Removal) -> ProofOnly<Bool>
    fails nothing {
  claim result

  trial.tells_nothing(user, (db, tx) => removal.save(user, edit db, edit tx))
}

pub fn adding_a_robot_tells_nothing(edit trial: Trial, user: User, id: Text) -> ProofOnly<Bool>
    fails nothing {
  claim result

  trial.tells_nothing(user, (db, tx) => robots.add(user, edit db, tx.now, id))
}

pub fn setting_off_tells_nothing(
  edit trial: Trial,
  user: User,
  departing: Departing,
) -> ProofOnly<Bool> fails nothing {
  claim result

  trial.tells_nothing(user, (db, tx) => departing.save(user, edit db, edit tx))
}

pub fn a_turn_tells_nothing(
  edit trial: Trial,
  user: User,
  id: Text,
  mile: Int,
  turn: Turn,
) -> ProofOnly<Bool> fails nothing {
  claim result

  trial.tells_nothing(user, (db, tx) => driving.take_turn(user, edit db, edit tx, id, mile, turn))
}

pub fn a_nap_tells_nothing(edit trial: Trial, user: User, id: Text) -> ProofOnly<Bool>
    fails nothing {
  claim result

  trial.tells_nothing(user, (db, tx) => naps.take_nap(user, edit db, tx.now, id))
}

pub fn waking_tells_nothing(edit trial: Trial, user: User, id: Text) -> ProofOnly<Bool>
    fails nothing {
  claim result

  trial.tells_nothing(user, (db, tx) => naps.wake(user, edit db, tx.now, id))
}

pub fn carrying_on_tells_nothing(edit trial: Trial, user: User, id: Text) -> ProofOnly<Bool>
    fails nothing {
  claim result

  trial.tells_nothing(user, (db, tx) => naps.carry_on(user, edit db, tx.now, id))
}

pub fn calling_off_tells_nothing(edit trial: Trial, user: User, id: Text) -> ProofOnly<Bool>
    fails nothing {
  claim result

  trial.tells_nothing(user, (db, tx) => driving.call_off(user, edit db, tx.now, id))
}

pub fn a_remark_tells_nothing(
  edit trial: Trial,
  user: User,
  id: Text,
  text: RemarkText,
) -> ProofOnly<Bool> fails nothing {
  claim result

  trial.tells_nothing(user, (db, tx) => chatter.say(user, edit db, edit tx, id, text))
}

pub fn a_trial_guess_tells_nothing(
  edit trial: Trial,
  user: User,
  id: Text,
  guess: Guess,
) -> ProofOnly<Bool> fails nothing {
  claim result

  trial.tells_nothing(user, (db, tx) => guessing.pencil_in(user, edit db, tx.now, id, guess))
}

pub fn handing_in_tells_nothing(
  edit trial: Trial,
  user: User,
  id: Text,
  guesses: List<Guess>,
) -> ProofOnly<Bool> fails nothing {
  claim result

  trial.tells_nothing(user, (db, tx) => guessing.hand_in(user, edit db, edit tx, id, guesses))
}

// ## Robots and stand-ins

// With the same luck, either plays the same way, whatever anyone else's secrets are.
pub fn the_autopilot_does_not_peek(
  edit db: State,
  tx: Tx,
  swap: Swap,
  id: Text,
  seed: u64,
) -> ProofOnly<Bool> fails nothing {
  claim result

  if not swap.is_hidden_from(tx.user_id, db) { return proof_only(true) }
  var swapped = copy db

  // allow(lost-edit): the copy is only there to be compared.
  swap.make(edit swapped)
  autopilot.act_with_luck(edit db, tx, id, seed)
  autopilot.act_with_luck(edit swapped, tx, id, seed)
  proof_only(swap.is_all_that_differs(db, swapped))
}

spec fn Swap.is_all_that_differs(self, db: State, swapped: State) -> Bool {
  identical(db, State { ..swapped, trips: db.trips, hands: db.hands, sheets: db.sheets })
    and (every id: Text { db.trips.row(id) == swapped.trips.row(id) })
    and every key: (Text, Int) {
      key == (@id, @seat)
        or (identical(db.hands.row(key), swapped.hands.row(key))
          and identical(db.sheets.row(key), swapped.sheets.row(key)))
    }
}

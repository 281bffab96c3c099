// Proofs that a trip keeps its secrets. Nothing calls these. Each makes a call, swaps another
// player's bags and guesses for any others, and claims that the call then ends in the same way.
import server/backend { Tx, User }
import server/private_rows { Private }
import ../share/game { Guess }
import ./guessing
import ./showing
import ./state { Hand, Sheet, State }

// Other bags and guesses for one seat of one trip.
pub data Swap { id: Text, seat: Int, hand: Private<Hand>, sheet: Private<Sheet> }

// Whether the swap is of someone else's secrets, on a trip where someone has yet to hand in.
fn Swap.is_hidden_from(self, user: User, db: State) -> Bool {
  @hand.owner != user.id
    and @sheet.owner != user.id
    and db.hands.get((@id, @seat))?.owner != user.id
    and db.sheets.get((@id, @seat))?.owner != user.id
    and db.trips.get(@id) is some(trip)
    and trip.seats.any(seat => not trip.handed_in.has(seat.user_id))
}

fn Swap.make(self, edit db: State) {
  db.hands.put((@id, @seat), @hand)
  db.sheets.put((@id, @seat), @sheet)
}

type Outcome<T, E> = replied(T) | refused(E)

fn outcome<T, E>(call: fn() -> T fails E) -> Outcome<T, E> {
  :replied(call() catch failure { return :refused(failure) })
}

pub fn the_screen_tells_nothing(edit db: State, user: User, swap: Swap) -> ProofOnly<Bool>
    fails nothing {
  claim result

  if not swap.is_hidden_from(user, db) { return proof_only(true) }
  before = outcome(() => showing.show(user, db, swap.id))
  swap.make(edit db)
  after = outcome(() => showing.show(user, db, swap.id))
  proof_only(identical(before, after))
}

pub fn a_trial_guess_tells_nothing(
  edit db: State,
  user: User,
  swap: Swap,
  guess: Guess,
) -> ProofOnly<Bool> fails nothing {
  claim result

  if not swap.is_hidden_from(user, db) { return proof_only(true) }
  var swapped = copy db

  // allow(lost-edit): only how the call ends is compared.
  swap.make(edit swapped)
  before = outcome(() => guessing.pencil_in(user, edit db, swap.id, guess))
  after = outcome(() => guessing.pencil_in(user, edit swapped, swap.id, guess))
  proof_only(identical(before, after))
}

pub fn handing_in_tells_nothing(
  edit db: State,
  edit tx: Tx,
  user: User,
  swap: Swap,
  guesses: List<Guess>,
) -> ProofOnly<Bool> fails nothing {
  claim result

  if not swap.is_hidden_from(user, db) { return proof_only(true) }
  var swapped = copy db

  // allow(lost-edit): only how the call ends is compared.
  swap.make(edit swapped)
  before = outcome(() => guessing.hand_in(user, edit db, edit tx, swap.id, guesses))
  after = outcome(() => guessing.hand_in(user, edit swapped, edit tx, swap.id, guesses))
  proof_only(identical(before, after))
}

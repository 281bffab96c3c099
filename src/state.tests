// These tests break each rule in `State.rules` on purpose. The mutations never do, so nothing else
// would notice if a rule were weakened or removed.

import ../share/game { Load, Owner, Pace, Turn }
import ./trip { Departure, ForcedNap, bare_trip, seat_for }

// Ann's trip, on which Bo has a seat too.
fn boarding() -> Trip { bare_trip(["ann", "bo"]) }

const today = time.date(Moment.epoch())
const departure = Departure { load: Bag.all.list(), first_seat: 0 }

fn driving() -> Trip { Trip { ..boarding(), departure } }

// Ann has handed in her guesses, and Bo hasn't.
fn guessing() -> Trip {
  turns = List.filled_by(10, mile => Turn { from: mile % 4, to: (mile + 1) % 4, strap: 0 })
  Trip { ..driving(), turns, handed_in: ["ann"] }
}

// Returns whether the rules let `user_id` make this edit to `trip`. If it sets off, it's dealt
// fairly, so that only the edit is judged.
fn may_change(user_id: Str, trip: Trip, make_edit: fn(edit Trip)) -> Bool {
  var changed = copy trip
  make_edit(edit changed)
  is_allowed(user_id, trip: trip, current => {
    current.trips.put("1", changed)
    if trip.departure is none and changed.departure is not none { deal(edit current, "1", changed) }
  })
}

// Adds a trip, and counts it against this person's allowance.
fn add_trip(edit current: State, user_id: Str, trip: Trip) {
  current.trips.put("2", trip)
  current.usage.put(user_id, Usage { day: today, trips: 1 })
}

fn deal(edit current: State, id: Str, trip: Trip) {
  for position, seat in trip.seats {
    current.hands.put((id, position), hand_of(seat.user_id, [Bag.all[position]]))
  }
}

// Returns whether the rules let `user_id` make this edit, to a State whose trip "1" is `trip`. If
// that has left, everyone has a whole sheet ready to hand in.
fn is_allowed(
  user_id: Str,
  role: Int = 0,
  trip: Trip = boarding(),
  make_edit: fn(edit State),
) -> Bool {
  var before = State {}
  before.trips.insert("1", trip)
  if trip.departure is not none {
    guesses = trip.rack().fallen.map(bag => Guess { bag, owner: :hitchhiker })
    for position, seat in trip.seats {
      before.sheets.insert(("1", position), Private(seat.user_id, Sheet { guesses }))
    }
  }

  passes_rules(before, user_id, role, make_edit)
}

fn passes_rules(before: State, user_id: Str, role: Int = 0, make_edit: fn(edit State)) -> Bool {
  var after = copy before, tx = saved_state.fake_tx(user_id, Moment.epoch(), role)
  make_edit(edit after)
  saved_state.run_rules(before, after, edit tx)
  tx.broken_rule is none  // It's an Error, whose text() is the rule's message, or else its name.
}

test "only staff can set someone else's name" {
  expect is_allowed("ann", current => current.names.put("ann", "Ann"))
  expect not is_allowed("bo", current => current.names.put("ann", "Ann"))
  expect is_allowed("bo", Role.staff.rank(), current => current.names.put("ann", "Ann"))
}

test "a trip begins with no person but its host, and is never deleted" {
  anns = Trip { ..boarding(), code: "222222222222", seats: [seat_for("ann")] }
  expect is_allowed("ann", current => add_trip(edit current, "ann", anns))
  expect not is_allowed("bo", current => add_trip(edit current, "bo", anns))
  expect not is_allowed("ann", current => {
    add_trip(edit current, "ann", Trip { ..anns, departure })
    deal(edit current, "2", anns)
  })

  expect not is_allowed("ann", current => add_trip(edit current, "ann", Trip {
    ..boarding(),
    code: anns.code,
  }))

  expect not is_allowed("ann", current => add_trip(edit current, "ann", Trip {
    ..anns,
    napping: ["ann"],
  }))

  expect not is_allowed("ann", current => current.trips.remove("1"))
}

fn change_code(edit trip: Trip, code: Str) {
  trip.original_code = trip.code
  trip.code = code
}

test "a trip's new code is too long to guess, though an older trip may keep a short one" {
  (code, is_long) = each(("22222222222", false), ("222222222222", true))
  anns = Trip { ..boarding(), code, seats: [seat_for("ann")] }
  expect is_allowed("ann", current => add_trip(edit current, "ann", anns)) == is_long
  expect may_change("ann", boarding(), trip => change_code(edit trip, code)) == is_long
  expect may_change("ann", boarding(), trip => { trip.is_called_off = true })
}

test "nobody is given a seat without asking for it" {
  expect may_change("cy", boarding(), trip => trip.seats.push(seat_for("cy")))
  expect not may_change("ann", boarding(), trip => trip.seats.push(seat_for("cy")))
}

test "only the host starts a trip or arranges its seats" {
  (user_id, is_host) = each(("ann", true), ("cy", false))
  full = Trip { ..boarding(), seats: [seat_for("ann"), seat_for("bo"), seat_for("cy")] }
  expect may_change(user_id, full, trip => { trip.departure = departure }) == is_host
  expect may_change(user_id, full, trip => change_code(edit trip, "222222222222")) == is_host
  expect may_change(user_id, full, trip => { trip.title = "Lakes" }) == is_host
  expect may_change(user_id, full, trip => trip.removed.push(trip.seats.remove(1).user_id))
    == is_host
  expect may_change(user_id, full, trip => trip.seats.push(seat_for("robot:1"))) == is_host
  expect may_change(user_id, full, trip => trip.removed.push("bo")) == is_host
  expect may_change(user_id, full, trip => {
    _ = trip.seats.remove(2)
    if is_host { trip.removed.push("cy") }
  })

  expect not may_change(user_id, full, trip => { trip.host_id = "cy" })
}

test "only the host changes the pace, while boarding" {
  expect may_change("ann", boarding(), trip => { trip.pace = :live })
  expect not may_change("bo", boarding(), trip => { trip.pace = :live })
  expect not may_change("ann", each(driving(), guessing()), trip => { trip.pace = :live })
}

test "a person naps by choice, once the van has left and until they hand in" {
  expect may_change("bo", each(driving(), guessing()), trip => trip.napping.push("bo"))
  expect not may_change("bo", boarding(), trip => trip.napping.push("bo"))
  expect not may_change("ann", guessing(), trip => trip.napping.push("ann"))
  expect not may_change("mal", driving(), trip => trip.napping.push("mal"))
  expect not may_change("ann", guessing(), trip => trip.napping.push("bo"))
}

// Those whom the rules let send `napper` to nap, once the trip has stood still for this long.
fn who_may_send_to_nap(napper: Str, trip: Trip, still_for: Duration) -> List<Text> {
  waiting = Trip { ..trip, changed_at: Moment.epoch() - still_for }
  others = ["ann", "bo", "mal"].map(user_id => Text(user_id)).filter(user_id => user_id != napper)
  others.filter(user_id => may_change(user_id, waiting, it => send_to_nap(edit it, napper)))
}

fn send_to_nap(edit trip: Trip, napper: Str, ago: Duration = 0s) {
  trip.napping.push(napper)
  since = Moment.epoch() - ago
  trip.forced_naps.push(ForcedNap { user_id: napper, since, plays: trip.plays() })
}

test "nobody is made to nap until the trip has stood still for its wait, waiting for them" {
  (pace, wait) = each((Pace.live, 3m), (Pace.slow, 24h))
  (anns_turn, bo_guesses) = (Trip { ..driving(), pace }, Trip { ..guessing(), pace })
  expect who_may_send_to_nap("ann", anns_turn, wait) == ["bo"]
  expect who_may_send_to_nap("bo", bo_guesses, wait) == ["ann"]
  expect who_may_send_to_nap("ann", anns_turn, each(wait - 1ms, 0s - wait)).is_empty()
  expect who_may_send_to_nap("bo", anns_turn, wait).is_empty()
  expect who_may_send_to_nap("ann", Trip { ..anns_turn, napping: ["bo"] }, wait).is_empty()
  expect who_may_send_to_nap("bo", Trip { ..bo_guesses, handed_in: [] }, wait).is_empty()
  expect who_may_send_to_nap("bo", Trip { ..boarding(), pace }, wait).is_empty()

  with_robot = Trip { ..bo_guesses, seats: bo_guesses.seats + [seat_for("robot:1")] }
  expect who_may_send_to_nap("robot:1", with_robot, wait).is_empty()
}

test "only the napper ends a nap" {
  bo_naps = Trip { ..driving(), napping: ["bo"] }
  expect may_change("bo", bo_naps, trip => trip.napping.clear())
  expect not may_change("ann", bo_naps, trip => trip.napping.clear())
}

test "a nap that carrying on began lasts until the next play, or for ten seconds" {
  (ago, has_played) = (each(0s, 10s - 1ms, 10s), each(false, true))
  var trip = driving()
  send_to_nap(edit trip, "ann", ago)
  if has_played { trip.turns.push(guessing().turns[0]) }
  is_over = has_played or ago == 10s
  expect trip.keeps_napping("ann", Moment.epoch()) != is_over
  expect may_change("ann", trip, it => it.napping.clear()) == is_over
  expect may_change("ann", trip, it => it.forced_naps.clear()) == is_over
}

test "ten seconds start for just those whom a press sends to nap" {
  waiting = Trip { ..driving(), changed_at: Moment.epoch() - 24h }
  expect may_change("bo", waiting, trip => send_to_nap(edit trip, "ann"))
  expect not may_change("bo", waiting, trip => trip.napping.push("ann"))
  expect not may_change("bo", waiting, trip => send_to_nap(edit trip, "ann", each(1s, 0s - 1s)))
  expect not may_change("ann", waiting, trip => send_to_nap(edit trip, "ann"))
  expect not may_change("bo", Trip { ..waiting, napping: ["ann"] }, trip => {
    trip.napping.clear()
    send_to_nap(edit trip, "ann")
  })
}

// Those whom the rules let call off this trip, once it has stood still for this long.
fn who_may_call_off(trip: Trip, still_for: Duration) -> List<Text> {
  waiting = Trip { ..trip, changed_at: Moment.epoch() - still_for }
  people: List<Text> = ["ann", "bo", "mal"]
  people.filter(user_id => may_change(user_id, waiting, it => { it.is_called_off = true }))
}

test "a trip is only called off by someone who has that right" {
  begun = each(Trip { ..driving(), turns: guessing().turns[..1].list() }, guessing())
  with_robot = Trip { ..begun, seats: [seat_for("ann"), seat_for("robot:1")] }
  mixed = Trip { ..begun, seats: begun.seats + [seat_for("robot:1")] }
  for trip in [boarding(), driving(), with_robot] { expect who_may_call_off(trip, 0s) == ["ann"] }
  for trip in [begun, mixed] { expect who_may_call_off(trip, 24h - 1ms).is_empty() }
  expect who_may_call_off(driving(), 24h) == ["ann", "bo"]

  // The trip is waiting for Bo, and then for Ann.
  for trip in [begun, mixed] { expect who_may_call_off(trip, 24h) == ["ann"] }
  expect who_may_call_off(Trip { ..guessing(), handed_in: ["bo"] }, 24h) == ["bo"]
  expect who_may_call_off(Trip { ..guessing(), handed_in: [] }, 24h).is_empty()

  expect who_may_call_off(Trip { ..begun, napping: ["bo"] }, 24h) == ["ann"]
  expect who_may_call_off(Trip { ..begun, napping: ["bo"] }, 0s).is_empty()
  expect who_may_call_off(Trip { ..begun, napping: ["ann"] }, 24h).is_empty()
  for trip in [driving(), with_robot] {
    expect who_may_call_off(Trip { ..trip, napping: ["ann"] }, 0s) == ["ann"]
  }

  expect who_may_call_off(boarding(), 1000h) == ["ann"]
  expect who_may_call_off(begun, 0s - 48h).is_empty()  // The clock has been put back.
}

test "just setting off, a turn and a hand-in reset a trip's clock" {
  (earlier, is_reset) = (Moment.epoch() - 1h, each(false, true))
  (user_id, before, after, is_play) = each(
    ("ann", boarding(), driving(), true),
    ("ann", driving(), Trip { ..driving(), turns: guessing().turns[..1].list() }, true),
    ("bo", guessing(), Trip { ..guessing(), handed_in: ["ann", "bo"] }, true),
    ("bo", guessing(), guessing(), false),
  )

  is_accepted = may_change(user_id, Trip { ..before, changed_at: earlier }, trip => {
    trip = Trip { ..after, changed_at: if is_reset { Moment.epoch() } else { earlier } }
  })

  expect is_accepted == (is_reset == is_play)
}

test "the host has a seat, and keeps it" {
  empty = Trip { ..boarding(), code: "222222222222", seats: [] }
  expect not is_allowed("ann", current => add_trip(edit current, "ann", empty))
  expect not may_change("ann", boarding(), trip => { _ = trip.seats.remove(0) })
}

test "a trip leaves once, with two or more players who then stay" {
  alone = Trip { ..boarding(), seats: [seat_for("ann")] }
  expect not may_change("ann", alone, trip => { trip.departure = departure })
  expect not may_change("ann", driving(), trip => { trip.departure = none })
  expect not may_change("ann", driving(), trip => trip.seats.reverse())
  expect not may_change("cy", driving(), trip => trip.seats.push(seat_for("cy")))
}

test "each player takes their own turn, which then stands" {
  turn = Turn { from: 3, to: 0, strap: 1 }
  expect may_change("ann", driving(), trip => trip.turns.push(turn))
  expect not may_change("bo", driving(), trip => trip.turns.push(turn))
  expect not may_change("ann", boarding(), trip => trip.turns.push(turn))
  expect not may_change("ann", driving(), trip => trip.turns.extend([turn, turn]))

  // After seven of those the front pile is empty, and it's Bo's turn.
  (later, other) = (Trip { ..driving(), turns: List.filled(7, turn) }, Turn { ..turn, from: 1 })
  expect may_change("bo", later, trip => trip.turns.push(other))
  expect not may_change("bo", later, trip => trip.turns.push(turn))
  expect not may_change(each("ann", "bo"), later, trip => trip.turns.truncate(6))
  expect not may_change(each("ann", "bo"), later, trip => { trip.turns[6] = other })
}

test "a trip that has ended goes no further" {
  finished = Trip { ..guessing(), handed_in: ["ann", "bo"] }
  expect not may_change("ann", finished, trip => { trip.is_called_off = true })

  called_off = Trip { ..boarding(), is_called_off: true }
  expect not may_change("ann", called_off, trip => { trip.is_called_off = false })
  expect not may_change("ann", called_off, trip => { trip.departure = departure })
}

// Returns whether the rules let Ann set off with these hands, which are in the order of the seats.
fn may_deal(hands: [Private<Hand>], load: Load = departure.load) -> Bool {
  is_allowed("ann", current => {
    current.trips.put("1", Trip { ..boarding(), departure: Departure { ..departure, load } })
    for seat, hand in hands { current.hands.put(("1", seat), hand) }
  })
}

fn hand_of(user_id: Str, bags: List<Bag>) -> Private<Hand> { Private(user_id, Hand { bags }) }

test "bags are dealt as a trip leaves, and never change hands" {
  (anns, bos) = (hand_of("ann", [:drum]), hand_of("bo", [:tent]))
  expect may_deal([anns, bos])
  expect not may_deal([bos, anns])
  expect not may_deal([anns, bos, hand_of("cy", [:fern])])
  expect not is_allowed(
    "ann",
    trip: each(boarding(), driving()),
    current => current.hands.put(("1", 1), bos),
  )
}

test "a trip leaves with each bag once, and with equal hands that share no bag" {
  (anns, bos) = (hand_of("ann", [:drum, :fern]), hand_of("bo", [:tent, :cake]))
  expect may_deal([anns, bos], load: Bag.all.reversed())
  expect not may_deal([anns, bos], load: Bag.all[1..] + [Bag.tent])
  expect not may_deal([anns]) and not may_deal([])
  expect not may_deal([anns, hand_of("bo", [:tent])])
  expect not may_deal([anns, hand_of("bo", [:tent, :fern])])
}

test "each player hands in for themselves, after the tenth mile" {
  expect may_change("bo", guessing(), trip => trip.handed_in.push("bo"))
  expect not may_change("ann", guessing(), trip => trip.handed_in.push("bo"))
  expect not may_change("ann", guessing(), trip => trip.handed_in.clear())
  expect not may_change("bo", driving(), trip => trip.handed_in.push("bo"))
}

// Returns whether the rules let the player in the second seat hand in this sheet.
fn may_hand_in(user_id: Str, guesses: List<Guess>?, own_bag: Bag) -> Bool {
  trip = Trip { ..guessing(), seats: [seat_for("ann"), seat_for(user_id)] }
  var before = State {}
  before.trips.insert("1", trip)
  before.hands.insert(("1", 1), hand_of(user_id, [own_bag]))
  passes_rules(before, user_id, current => {
    current.trips.put("1", Trip { ..trip, handed_in: ["ann", user_id] })
    if guesses is some(sent) {
      current.sheets.put(("1", 1), Private(user_id, Sheet { guesses: sent }))
    }
  })
}

test "a player who hands in has a whole, valid sheet" {
  (user_id, lost) = (each("bo", "robot:Rusty"), guessing().rack().fallen)
  (own, mystery, safe) = (lost[0], lost[1], Bag.anchor)
  rest = lost[2..].map(bag => Guess { bag, owner: :hitchhiker })
  expect may_hand_in(user_id, rest + [Guess { bag: mystery, owner: :player(0) }], own)
  expect not may_hand_in(user_id, none, own) and not may_hand_in(user_id, rest, own)
  expect not may_hand_in(user_id, rest + [Guess { bag: mystery, owner: :player(0) }, rest[0]], own)
  for bag in [own, safe, lost[2]] {
    expect not may_hand_in(user_id, rest + [Guess { bag, owner: :player(0) }], own)
  }

  for seat in [-1, 1, 2] {
    expect not may_hand_in(user_id, rest + [Guess { bag: mystery, owner: :player(seat) }], own)
  }
}

test "just what's played for a napper is marked as a stand-in's" {
  (is_napping, is_marked) = (each(false, true), each(false, true))
  napping: List<Text> = if is_napping { ["bo"] } else { [] }
  on_the_road = Trip { ..driving(), turns: guessing().turns[..1].list(), napping }
  may_take_turn = may_change("bo", on_the_road, trip => {
    trip.turns.push(guessing().turns[1])
    if is_marked { trip.stand_in_miles.push(2) }
  })

  may_hand_in = may_change("bo", Trip { ..guessing(), napping }, trip => {
    trip.handed_in.push("bo")
    if is_marked { trip.stand_in_sheets.push("bo") }
  })

  expect may_take_turn == (is_marked == is_napping) and may_hand_in == (is_marked == is_napping)
  expect not may_change("bo", on_the_road, trip => trip.stand_in_miles.push(1))
  expect not may_change(
    "bo",
    Trip { ..on_the_road, stand_in_miles: [1] },
    trip => trip.stand_in_miles.clear(),
  )
}

fn stand_in_hands_in(edit trip: Trip) {
  trip.handed_in.push("bo")
  trip.stand_in_sheets.push("bo")
}

test "a stand-in hands in only when every awake person has" {
  bo_naps = Trip { ..guessing(), handed_in: [], napping: ["bo"] }
  expect not may_change("bo", bo_naps, stand_in_hands_in)
  expect may_change("bo", Trip { ..bo_naps, handed_in: ["ann"] }, stand_in_hands_in)
  expect may_change("bo", Trip { ..bo_naps, napping: ["ann", "bo"] }, stand_in_hands_in)
}

test "a stand-in keeps every guess that its person penciled" {
  (owner, is_kept) = each((Owner.hitchhiker, true), (Owner.player(0), false))
  trip = Trip { ..guessing(), napping: ["bo"] }
  guesses = trip.rack().fallen.map(bag => Guess { bag, owner: :hitchhiker })
  var before = State {}
  before.trips.insert("1", trip)
  before.sheets.insert(("1", 1), Private("bo", Sheet { guesses: [Guess { ..guesses[3], owner }] }))
  is_accepted = passes_rules(before, "bo", current => {
    _ = current.trips.update("1", stand_in_hands_in)
    current.sheets.put(("1", 1), Private("bo", Sheet { guesses }))
  })

  expect is_accepted == is_kept
}

test "a player writes only their own guesses, until they hand them in" {
  (anns, bos) = (Private("ann", Sheet { guesses: [] }), Private("bo", Sheet { guesses: [] }))
  expect is_allowed("bo", trip: guessing(), current => current.sheets.put(("1", 1), bos))
  expect not is_allowed("bo", trip: guessing(), current => current.sheets.put(("1", 0), bos))
  expect not is_allowed("bo", trip: guessing(), current => current.sheets.put(("1", 1), anns))
  expect not is_allowed("ann", trip: guessing(), current => current.sheets.put(("1", 0), anns))
}

test "only a trip's players talk on it, each in their own name" {
  (user_id, author_id) = (each("bo", "mal"), each("bo", "mal"))
  remark = Remark { author_id, name: author_id, text: "Hello" }
  may_talk = is_allowed(user_id, current => {
    current.remarks.put(("1", "a"), remark)
    current.usage.put(user_id, Usage { day: today, remarks: 1 })
  })

  expect may_talk == (user_id == "bo" and author_id == "bo")
}

test "only a finished trip's players can propose another" {
  finished = Trip { ..guessing(), handed_in: ["ann", "bo"] }
  expect is_allowed("bo", trip: finished, current => current.sequels.put("1", "222222"))
  expect not is_allowed("mal", trip: finished, current => current.sequels.put("1", "222222"))
  expect not is_allowed("bo", trip: guessing(), current => current.sequels.put("1", "222222"))
}

test "a trip remembers its first code, and everyone who was removed" {
  without_bo = Trip {
    ..boarding(),
    seats: [seat_for("ann")],
    code: "222222222222",
    original_code: "K7M2XQ",
    removed: ["bo"],
  }

  expect may_change("ann", boarding(), trip => { trip = without_bo })
  for before in [boarding(), without_bo] {
    expect not may_change("ann", before, trip => { trip = Trip { ..without_bo, removed: [] } })
    expect not may_change("ann", before, trip => {
      trip = Trip { ..without_bo, original_code: none }
    })
  }
}

test "the next trip isn't replaced while it's boarding" {
  (next, is_boarding) = each(
    (boarding(), true),
    (driving(), false),
    (Trip { ..boarding(), is_called_off: true }, false),
  )
  var before = State {}
  before.trips.insert("1", Trip { ..guessing(), handed_in: ["ann", "bo"] })
  before.trips.insert("2", Trip { ..next, code: "333333", original_code: "222222" })
  before.sequels.insert("1", "222222")
  expect passes_rules(before, "bo", current => current.sequels.put("1", "444444")) != is_boarding
  expect passes_rules(before, "bo", current => current.sequels.remove("1")) != is_boarding
}

test "each new trip or remark comes out of its maker's daily allowance" {
  (trips, remarks, counted) = (each(199, 200), each(1999, 2000), each((1, 1), (0, 1), (1, 0)))
  var before = State {}
  before.usage.insert("ann", Usage { day: today, trips, remarks })
  may_add = passes_rules(before, "ann", current => {
    current.trips.put("1", Trip { ..boarding(), code: "222222222222", seats: [seat_for("ann")] })
    current.remarks.put(("1", "a"), Remark { author_id: "ann", name: "ann", text: "Hello" })
    current.usage.put("ann", Usage {
      day: today,
      trips: trips + counted.0,
      remarks: remarks + counted.1,
    })
  })

  expect may_add == (trips == 199 and remarks == 1999 and counted == (1, 1))
  expect not passes_rules(before, each("ann", "bo"), current => current.usage.remove("ann"))
}

// The rules that `State.rules` holds every change to, by topic. `before` and `after` are the whole
// State, and `was` and `saved` are one row of each. `keeps_rule` checks a rule on every write, and
// the `proved require` after it shows that no mutation or job can break it.
part of state

// Tests each trip that a change has edited.
fn all_edits(before: State, after: State, is_fair: pure fn(Trip, Trip) -> Bool) -> Bool {
  after.trips.all_changes(before.trips, (_, earlier, later) => {
    (some(was), some(saved)) = (earlier, later) else return true
    is_fair(was, saved)
  })
}

// ## Accounts and chatter

fn keep_account_rules(before: State, after: State, edit tx: Tx) {
  tx.guard_rule(
    "only staff can set someone else's name",
    after.names.all_changes(before.names, (user_id, _, _) => user_id == tx.user_id)
      or tx.role >= Role.staff.rank(),
  )

  kept = tx.keeps_rule(
    "only a trip's players talk on it, each in their own name",
    after.remarks.all_changes(before.remarks, ((id, _), was, saved) => {
      was is none
        and saved?.author_id == tx.user_id
        and after.trips.get(id)?.seat_of(tx.user_id) is not none
    }),
  )
  proved require kept
}

// ## Boarding

fn keep_boarding_rules(before: State, after: State, edit tx: Tx) {
  var kept = tx.keeps_rule(
    "a trip begins with no person but its host, and is never deleted",
    after.trips.all_changes(before.trips, (_, was, saved) => {
      saved is some(trip) and (was is not none or trip_rules.is_fresh(trip, tx.user_id))
    }),
  )
  proved require kept

  kept = tx.keeps_rule(
    "a trip's new code is too long to guess",
    after.trips.all_new_values(
      before.trips,
      trip => trip.code,
      code => trip_rules.is_too_long_to_guess(code),
    ),
  )
  proved require kept

  kept = tx.keeps_rule(
    "nobody is given a seat without asking for it",
    all_edits(before, after, (was, saved) => {
      trip_rules.seats_are_asked_for(was, saved, tx.user_id)
    }),
  )
  proved require kept

  kept = tx.keeps_rule(
    "only the host starts a trip or arranges its seats",
    all_edits(before, after, (was, saved) => trip_rules.host_is_in_charge(was, saved, tx.user_id)),
  )
  proved require kept

  kept = tx.keeps_rule(
    "the host has a seat, and keeps it",
    after.trips.all_changes(before.trips, (_, was, saved) => {
      trip = saved else return true
      trip_rules.host_stays_aboard(was, trip)
    }),
  )
  proved require kept

  kept = tx.keeps_rule(
    "only the host changes the pace, while boarding",
    all_edits(before, after, (was, saved) => trip_rules.pace_is_set_fairly(was, saved, tx.user_id)),
  )
  proved require kept
}

// ## The road

fn keep_road_rules(before: State, after: State, edit tx: Tx) {
  var kept = tx.keeps_rule(
    "a trip leaves once, with two or more players who then stay",
    all_edits(before, after, trip_rules.departure_is_final),
  )
  proved require kept

  kept = tx.keeps_rule(
    "bags are dealt as a trip leaves, and never change hands",
    hands_are_dealt_once(before, after),
  )
  proved require kept

  kept = tx.keeps_rule(
    "a trip leaves with each bag once, and with equal hands that share no bag",
    deals_are_fair(before, after),
  )
  proved require kept

  kept = tx.keeps_rule(
    "each player takes their own turn, which then stands",
    all_edits(before, after, (was, saved) => trip_rules.turns_are_fair(was, saved, tx.user_id)),
  )
  proved require kept

  kept = tx.keeps_rule(
    "just setting off, a turn and a hand-in reset a trip's clock",
    all_edits(before, after, (was, saved) => {
      trip_rules.only_play_resets_the_clock(was, saved, tx.now)
    }),
  )
  proved require kept
}

fn hands_are_dealt_once(before: State, after: State) -> Bool {
  after.hands.all_changes(before.hands, ((id, seat), was, saved) => {
    was is none
      and before.trips.get(id)?.stage() == :boarding
      and after.trips.get(id)?.departure is not none
      and saved is some(hand)
      and after.is_seat_of(id, seat, hand.owner)
  })
}

fn deals_are_fair(before: State, after: State) -> Bool {
  after.trips.all_changes(before.trips, (id, was, saved) => {
    (none, some(trip)) = (was?.departure, saved) else return true
    departure = trip.departure else return true
    deal_rules.has_each_bag_once(departure.load)
      and deal_rules.hands_are_fair(after.hands_on(id, trip.seats))
  })
}

fn State.is_seat_of(self, id: Str, seat: Int, user_id: Str) -> Bool {
  @trips.get(id) is some(trip) and trip.seats.get(seat)?.user_id == user_id
}

// ## Guesses

fn keep_guessing_rules(before: State, after: State, edit tx: Tx) {
  var kept = tx.keeps_rule(
    "a player writes only their own guesses, until they hand them in",
    after.sheets.all_changes(before.sheets, ((id, seat), _, saved) => {
      saved?.owner == tx.user_id
        and before.is_seat_of(id, seat, tx.user_id)
        and before.trips.get(id) is some(trip)
        and not trip.handed_in.has(tx.user_id)
    }),
  )
  proved require kept

  kept = tx.keeps_rule(
    "each player hands in for themselves, after the tenth mile",
    all_edits(before, after, (was, saved) => trip_rules.handing_in_is_fair(was, saved, tx.user_id)),
  )
  proved require kept

  kept = tx.keeps_rule(
    "a player who hands in has a whole, valid sheet",
    after.trips.all_changes(before.trips, (id, earlier, later) => {
      (some(was), some(saved)) = (earlier, later) else return true
      saved.handed_in == was.handed_in or after.has_whole_sheet(tx.user_id, id, was)
    }),
  )
  proved require kept
}

fn State.has_whole_sheet(self, user_id: Str, id: Str, trip: Trip) -> Bool {
  seat = trip.seat_of(user_id) else return false
  guesses = @guesses_of(user_id, id, seat) else return false
  own_bags = @bags_of(user_id, id, seat)
  sheet_rules.sheet_is_whole(guesses, trip.rack().fallen, own_bags, seat, trip.seats.size)
}

// ## Naps

fn keep_nap_rules(before: State, after: State, edit tx: Tx) {
  var kept = tx.keeps_rule(
    "a person naps by choice, or after the trip has waited for them",
    all_edits(before, after, (was, saved) => {
      trip_rules.naps_are_fair(was, saved, tx.user_id, tx.now)
    }),
  )
  proved require kept

  kept = tx.keeps_rule("only the napper ends a nap", all_edits(before, after, (was, saved) => {
    trip_rules.nobody_else_is_woken(was, saved, tx.user_id)
  }))

  proved require kept

  kept = tx.keeps_rule(
    "just a nap that carrying on began lasts until the next play, or for ten seconds",
    all_edits(before, after, (was, saved) => {
      trip_rules.forced_naps_are_noted(was, saved, tx.user_id, tx.now)
        and trip_rules.forced_naps_last(was, saved, tx.now)
    }),
  )
  proved require kept
}

// ## Stand-ins

fn keep_stand_in_rules(before: State, after: State, edit tx: Tx) {
  var kept = tx.keeps_rule(
    "just what's played for a napper is marked as a stand-in's",
    all_edits(before, after, (was, saved) => {
      trip_rules.stand_ins_are_marked(was, saved, tx.user_id)
    }),
  )
  proved require kept

  kept = tx.keeps_rule(
    "a stand-in hands in only when every awake person has",
    all_edits(before, after, (was, saved) => trip_rules.stand_ins_go_last(was, saved, tx.user_id)),
  )
  proved require kept

  kept = tx.keeps_rule(
    "a stand-in keeps every guess that its person penciled",
    hunches_are_kept(before, after, tx.user_id),
  )
  proved require kept
}

fn hunches_are_kept(before: State, after: State, user_id: Str) -> Bool {
  after.sheets.all_changes(before.sheets, ((id, seat), _, _) => {
    (some(was), some(saved)) = (before.trips.get(id), after.trips.get(id)) else return true
    if saved.stand_in_sheets == was.stand_in_sheets { return true }

    penciled = before.guesses_of(user_id, id, seat) else []
    handed_in = after.guesses_of(user_id, id, seat) else []
    penciled.all(guess => handed_in.has(guess))
  })
}

// ## Ending

fn keep_ending_rules(before: State, after: State, edit tx: Tx) {
  var kept = tx.keeps_rule(
    "a trip is only called off by someone who has that right",
    all_edits(before, after, (was, saved) => {
      trip_rules.calling_off_is_fair(was, saved, tx.user_id, tx.now)
    }),
  )
  proved require kept

  kept = tx.keeps_rule(
    "a trip that has ended goes no further",
    all_edits(before, after, trip_rules.ending_is_final),
  )
  proved require kept
}

// ## Going again

fn keep_sequel_rules(before: State, after: State, edit tx: Tx) {
  var kept = tx.keeps_rule(
    "only a finished trip's players can propose another",
    after.sequels.all_changes(before.sequels, (id, _, _) => {
      before.trips.get(id) is some(trip)
        and trip.stage() is :finished
        and trip.seat_of(tx.user_id) is not none
    }),
  )
  proved require kept

  kept = tx.keeps_rule(
    "a trip remembers its first code, and everyone who was removed",
    all_edits(before, after, (was, saved) => {
      trip_rules.keeps_first_code_and_removals(was, saved, tx.user_id)
    }),
  )
  proved require kept

  kept = tx.keeps_rule(
    "the next trip isn't replaced while it's boarding",
    after.sequels.all_old_rows(before.sequels, code => {
      (_, next) = before.trips.find(it => it.first_code, code) else return true
      next.stage() is not :boarding
    }),
  )
  proved require kept
}

// ## The daily allowance

fn is_within_allowance(before: State, after: State, user_id: Str, now: Moment) -> Bool {
  (had_used, has_used) = (before.used_today(user_id, now), after.used_today(user_id, now))
  new_trips = after.trips.size() - before.trips.size()
  new_remarks = after.remarks.size() - before.remarks.size()
  after.usage.all_changes(before.usage, (spender_id, _, _) => spender_id == user_id)
    and is_counted(new_trips, had_used.trips, has_used.trips, allowance.daily_trips)
    and is_counted(new_remarks, had_used.remarks, has_used.remarks, allowance.daily_remarks)
}

fn is_counted(new_rows: Int, old_count: Int, new_count: Int, limit: Int) -> Bool {
  new_count >= old_count + new_rows and (new_rows <= 0 or new_count <= limit)
}

// What the server saves, and the rules that it follows. Rows are held in memory, and each change is
// synced to a log on disk before the reply is sent.
import time
import server/members
import server/private_rows { Private }
import server/saved_state
import server/store
import ../share/game { Bag, Guess }
import ./allowance { Usage }
import ./deal_rules
import ./roles { Role }
import ./sheet_rules
import ./trip { Seat, Trip }
import ./trip_rules

// A form shows the message that follows each `where`.
pub type UserName = Text
  where not it.is_blank() and it.char_count() <= 100, "Enter a name of up to 100 characters."

// A robot or a stand-in waits this long, so that people can watch each bump.
const robot_pause = 4s

pub data TripIndexes {
  code: store.Index<Text>,
  first_code: store.Index<Text>,
  current_player: store.Index<Text>,
  past_player: store.Index<Text>,
  robot_due: store.Due,
}

pub TripIndexes is store.Indexes<Text, Trip> {
  fn add_keys(edit self, _id: Text, trip: Trip) {
    claim every user_id: Text {
      @current_player.has(user_id)
        == ((old @current_player).has(user_id)
          or (not trip.has_ended() and any seat in trip.seats { seat.user_id == user_id }))
    }

    claim every user_id: Text {
      @past_player.has(user_id)
        == ((old @past_player).has(user_id)
          or (trip.has_ended() and any seat in trip.seats { seat.user_id == user_id }))
    }

    claim every code: Text {
      @code.has(code) == ((old @code).has(code) or code == trip.code)
    }

    claim every code: Text {
      @first_code.has(code) == ((old @first_code).has(code) or code == trip.first_code())
    }

    @code.add_unique(trip.code)
    @first_code.add_unique(trip.first_code())
    for seat in trip.seats {
      if trip.has_ended() {
        @past_player.add(seat.user_id)
      } else {
        @current_player.add(seat.user_id)
      }
    }

    if trip.seat_to_play() is not none { @robot_due.add(trip.changed_at + robot_pause) }
  }
}

// The bags that one player owns. Any bag that's in no hand is the hitchhiker's.
pub data Hand { bags: List<Bag> }

// One player's guesses, with at most one for each lost bag.
pub data Sheet { guesses: List<Guess> }

pub type RemarkText = Text
  where not it.is_blank() and it.char_count() <= 200, "Say something, in up to 200 characters."

// `name` is kept in case its author gives up their seat.
pub data Remark { author_id: Text, name: Text, text: RemarkText }

pub type State {
  // By user id. Show these to others, and not email addresses.
  pub names: store.Table<Text, UserName> = store.Table(),
  pub trips: store.Table<Text, Trip, store.InMemory, TripIndexes> = store.Table(),  // by id
  pub remarks: store.Table<(Text, Text), Remark> = store.Table(),  // by trip and id
  pub hands: store.Table<(Text, Int), Private<Hand>> = store.Table(),  // by trip and seat
  pub sheets: store.Table<(Text, Int), Private<Sheet>> = store.Table(),  // by trip and seat

  // By a finished trip's id, the first code of the one that its players are going on next.
  pub sequels: store.Table<Text, Text> = store.Table(),

  // By user id, for the latest day on which they added anything.
  pub usage: store.Table<Text, Usage> = store.Table(),
}

pub State is store.Tables

pub fn State.used_today(self, user_id: Str, now: Moment) -> Usage {
  day = time.date(now)
  if @usage.get(user_id) is some(used) and used.day == day { used } else { Usage { day } }
}

pub const database = saved_state.Database<State>.new()

// Users sign in with an email address that they've shown is theirs. Their session is in a cookie.
pub const store_options: saved_state.Options = saved_state.Options {
  members: members.Options {
    token_transport: :cookie,
    names: :confirmed_emails,
    // So that an admin who leaves can be removed by another. Any admin can then demote or disable
    // the rest, so say that in your README.
    top_role: Role.admin.rank(),
  },
}

pub State is saved_state.Stored {
  keeps_members = true
  keeps_jobs = true
  staff_role = Role.staff.rank()  // The lowest rank for an export that takes `Staff`.

  // This runs after every change, whichever mutation, job or sign-up made it. If a rule is broken,
  // nothing is saved. Each `proved require` shows that nothing can break its rule.
  fn rules(before: State, after: State, edit tx: saved_state.Tx) {
    // A new table won't compile until it's listed here. Give it a rule, or write `name: _`.
    State { names, trips, sequels, remarks, hands, sheets, usage } = after

    only_own_name = names.all_changes(before.names, (member_id, _, _) => member_id == tx.user_id)
    tx.guard_rule(
      "only staff can set someone else's name",
      only_own_name or tx.role >= Role.staff.rank(),
    )

    begins_fresh = trips.all_changes(before.trips, (_, earlier, later) => {
      later is some(trip) and (earlier is not none or trip_rules.is_fresh(trip, tx.user_id))
    })

    kept_begins_fresh =
      tx.keeps_rule("a trip begins with no person but its host, and is never deleted", begins_fresh)
    proved require kept_begins_fresh

    long_code = trips.all_new_values(
      before.trips,
      trip => trip.code,
      code => trip_rules.is_too_long_to_guess(code),
    )
    kept_long_code = tx.keeps_rule("a trip's new code is too long to guess", long_code)
    proved require kept_long_code

    asked_for =
      all_edits(before, after, (was, now) => trip_rules.seats_are_asked_for(was, now, tx.user_id))
    kept_asked_for = tx.keeps_rule("nobody is given a seat without asking for it", asked_for)
    proved require kept_asked_for

    by_host =
      all_edits(before, after, (was, now) => trip_rules.host_is_in_charge(was, now, tx.user_id))
    kept_by_host = tx.keeps_rule("only the host starts a trip or arranges its seats", by_host)
    proved require kept_by_host

    fair_pace =
      all_edits(before, after, (was, now) => trip_rules.pace_is_set_fairly(was, now, tx.user_id))
    kept_fair_pace = tx.keeps_rule("only the host changes the pace, while boarding", fair_pace)
    proved require kept_fair_pace

    fair_naps =
      all_edits(before, after, (was, now) => trip_rules.naps_are_fair(was, now, tx.user_id, tx.now))
    kept_fair_naps =
      tx.keeps_rule("a person naps by choice, or after the trip has waited for them", fair_naps)
    proved require kept_fair_naps

    own_waking =
      all_edits(before, after, (was, now) => trip_rules.nobody_else_is_woken(was, now, tx.user_id))
    kept_own_waking = tx.keeps_rule("only the napper ends a nap", own_waking)
    proved require kept_own_waking

    stays_asleep = all_edits(before, after, (was, now) => {
      trip_rules.forced_naps_are_noted(was, now, tx.user_id, tx.now)
        and trip_rules.forced_naps_last(was, now, tx.now)
    })

    kept_stays_asleep = tx.keeps_rule(
      "just a nap that carrying on began lasts until the next play, or for ten seconds",
      stays_asleep,
    )
    proved require kept_stays_asleep

    called_off_fairly = all_edits(
      before,
      after,
      (was, now) => trip_rules.calling_off_is_fair(was, now, tx.user_id, tx.now),
    )
    kept_called_off_fairly =
      tx.keeps_rule("a trip is only called off by someone who has that right", called_off_fairly)
    proved require kept_called_off_fairly

    true_clock = all_edits(
      before,
      after,
      (was, now) => trip_rules.only_play_resets_the_clock(was, now, tx.now),
    )
    kept_true_clock =
      tx.keeps_rule("just setting off, a turn and a hand-in reset a trip's clock", true_clock)
    proved require kept_true_clock

    host_aboard = trips.all_changes(before.trips, (_, earlier, later) => {
      trip = later else return true
      trip_rules.host_stays_aboard(earlier, trip)
    })

    kept_host_aboard = tx.keeps_rule("the host has a seat, and keeps it", host_aboard)
    proved require kept_host_aboard

    stays_aboard = all_edits(before, after, trip_rules.departure_is_final)
    kept_stays_aboard =
      tx.keeps_rule("a trip leaves once, with two or more players who then stay", stays_aboard)
    proved require kept_stays_aboard

    in_turn =
      all_edits(before, after, (was, now) => trip_rules.turns_are_fair(was, now, tx.user_id))
    kept_in_turn = tx.keeps_rule("each player takes their own turn, which then stands", in_turn)
    proved require kept_in_turn

    own_hand_in =
      all_edits(before, after, (was, now) => trip_rules.handing_in_is_fair(was, now, tx.user_id))
    kept_own_hand_in =
      tx.keeps_rule("each player hands in for themselves, after the tenth mile", own_hand_in)
    proved require kept_own_hand_in

    stays_ended = all_edits(before, after, trip_rules.ending_is_final)
    kept_stays_ended = tx.keeps_rule("a trip that has ended goes no further", stays_ended)
    proved require kept_stays_ended

    by_player = sequels.all_changes(before.sequels, (id, _, _) => {
      before.trips.get(id) is some(trip)
        and trip.stage() is :finished
        and trip.seat_of(tx.user_id) is not none
    })

    kept_by_player = tx.keeps_rule("only a finished trip's players can propose another", by_player)
    proved require kept_by_player

    remembers = all_edits(
      before,
      after,
      (was, now) => trip_rules.keeps_first_code_and_removals(was, now, tx.user_id),
    )
    kept_remembers =
      tx.keeps_rule("a trip remembers its first code, and everyone who was removed", remembers)
    proved require kept_remembers

    one_next_trip = sequels.all_old_rows(before.sequels, code => {
      (_, next) = before.trips.find(it => it.first_code, code) else return true
      next.stage() is not :boarding
    })

    kept_one_next_trip =
      tx.keeps_rule("the next trip isn't replaced while it's boarding", one_next_trip)
    proved require kept_one_next_trip

    own_words = remarks.all_changes(before.remarks, ((id, _), earlier, later) => {
      earlier is none
        and later?.author_id == tx.user_id
        and trips.get(id)?.seat_of(tx.user_id) is not none
    })

    kept_own_words =
      tx.keeps_rule("only a trip's players talk on it, each in their own name", own_words)
    proved require kept_own_words

    dealt_once = hands.all_changes(before.hands, ((id, seat), earlier, later) => {
      earlier is none
        and before.trips.get(id)?.stage() == :boarding
        and trips.get(id)?.departure is not none
        and later is some(hand)
        and after.is_seat_of(id, seat, hand.owner)
    })

    kept_dealt_once =
      tx.keeps_rule("bags are dealt as a trip leaves, and never change hands", dealt_once)
    proved require kept_dealt_once

    dealt_fairly = trips.all_changes(before.trips, (id, earlier, later) => {
      (none, some(trip)) = (earlier?.departure, later) else return true
      departure = trip.departure else return true
      deal_rules.has_each_bag_once(departure.load)
        and deal_rules.hands_are_fair(after.hands_on(id, trip.seats))
    })

    kept_dealt_fairly = tx.keeps_rule(
      "a trip leaves with each bag once, and with equal hands that share no bag",
      dealt_fairly,
    )
    proved require kept_dealt_fairly

    own_sheet = sheets.all_changes(before.sheets, ((id, seat), _, later) => {
      later?.owner == tx.user_id
        and before.is_seat_of(id, seat, tx.user_id)
        and before.trips.get(id) is some(trip)
        and not trip.handed_in.has(tx.user_id)
    })

    kept_own_sheet =
      tx.keeps_rule("a player writes only their own guesses, until they hand them in", own_sheet)
    proved require kept_own_sheet

    whole_sheet = trips.all_changes(before.trips, (id, earlier, later) => {
      (some(was), some(now)) = (earlier, later) else return true
      now.handed_in == was.handed_in or after.has_whole_sheet(tx.user_id, id, was)
    })

    kept_whole_sheet = tx.keeps_rule("a player who hands in has a whole, valid sheet", whole_sheet)
    proved require kept_whole_sheet

    marked =
      all_edits(before, after, (was, now) => trip_rules.stand_ins_are_marked(was, now, tx.user_id))
    kept_marked = tx.keeps_rule("just what's played for a napper is marked as a stand-in's", marked)
    proved require kept_marked

    hands_in_last =
      all_edits(before, after, (was, now) => trip_rules.stand_ins_go_last(was, now, tx.user_id))
    kept_hands_in_last =
      tx.keeps_rule("a stand-in hands in only when every awake person has", hands_in_last)
    proved require kept_hands_in_last

    keeps_hunches = sheets.all_changes(before.sheets, ((id, seat), _, _) => {
      (some(was), some(now)) = (before.trips.get(id), trips.get(id)) else return true
      if now.stand_in_sheets == was.stand_in_sheets { return true }

      penciled = before.guesses_of(tx.user_id, id, seat) else []
      handed_in = after.guesses_of(tx.user_id, id, seat) else []
      penciled.all(guess => handed_in.has(guess))
    })

    kept_keeps_hunches =
      tx.keeps_rule("a stand-in keeps every guess that its person penciled", keeps_hunches)
    proved require kept_keeps_hunches

    // The other tables have at most a few rows for each account or trip.
    (had_used, has_used) =
      (before.used_today(tx.user_id, tx.now), after.used_today(tx.user_id, tx.now))
    within_allowance = usage.all_changes(before.usage, (user_id, _, _) => user_id == tx.user_id)
      and is_counted(
        trips.size() - before.trips.size(),
        had_used.trips,
        has_used.trips,
        allowance.daily_trips,
      )
      and is_counted(
        remarks.size() - before.remarks.size(),
        had_used.remarks,
        has_used.remarks,
        allowance.daily_remarks,
      )
    kept_within_allowance = tx.keeps_rule(
      "each new trip or remark comes out of its maker's daily allowance",
      within_allowance,
    )
    proved require kept_within_allowance
  }
}

fn is_counted(new_rows: Int, old_count: Int, new_count: Int, limit: Int) -> Bool {
  new_count >= old_count + new_rows and (new_rows <= 0 or new_count <= limit)
}

// Tests each trip that a change has edited, as it was and as it is now.
fn all_edits(before: State, after: State, is_fair: pure fn(Trip, Trip) -> Bool) -> Bool {
  after.trips.all_changes(before.trips, (_, earlier, later) => {
    (some(was), some(now)) = (earlier, later) else return true
    is_fair(was, now)
  })
}

fn State.is_seat_of(self, id: Str, seat: Int, user_id: Str) -> Bool {
  @trips.get(id) is some(trip) and trip.seats.get(seat)?.user_id == user_id
}

// The rest of these open private rows, so main.stet lets only `rules` and claims call them.

pub fn State.hands_on(self, id: Str, seats: [Seat]) -> List<List<Bag>> {
  List.filled_by(seats.size, seat => @bags_of(seats[seat].user_id, id, seat))
}

pub fn State.bags_of(self, user_id: Str, id: Str, seat: Int) -> List<Bag> {
  stored = @hands.get((id, seat)) else return []
  stored.read(private_rows.read_as(user_id))?.bags else []
}

pub fn State.guesses_of(self, user_id: Str, id: Str, seat: Int) -> List<Guess>? {
  stored = try @sheets.get((id, seat))
  stored.read(private_rows.read_as(user_id))?.guesses
}

fn State.has_whole_sheet(self, user_id: Str, id: Str, trip: Trip) -> Bool {
  seat = trip.seat_of(user_id) else return false
  guesses = @guesses_of(user_id, id, seat) else return false
  own_bags = @bags_of(user_id, id, seat)
  sheet_rules.sheet_is_whole(guesses, trip.rack().fallen, own_bags, seat, trip.seats.size)
}

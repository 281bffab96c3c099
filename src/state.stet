// What the server saves, and the rules that it follows. Rows are held in memory, and each change is
// synced to a log on disk before the reply is sent.
part state_rules

import time
import server/members
import server/private_rows { Private }
import server/saved_state { Tx }
import server/store
import ../share/game { Bag, Guess }
import ./allowance { Usage }
import ./deal_rules
import ./roles { Role }
import ./sheet_rules
import ./trip { Seat, Trip }
import ./trip_rules

// A form shows the message that follows each `where`.
pub type UserName = Text
  where not it.is_blank() and it.char_count() <= 100, "Enter a name of up to 100 characters."

// A robot or a stand-in waits this long, so that people can watch each bump.
const autopilot_pause = 4s

pub data TripIndexes {
  code: store.Index<Text>,
  first_code: store.Index<Text>,
  current_player: store.Index<Text>,
  past_player: store.Index<Text>,
  autopilot_due: store.Due,
}

pub TripIndexes is store.Indexes<Text, Trip> {
  fn add_keys(edit self, _id: Text, trip: Trip) {
    claim every user_id: Text {
      @current_player.has(user_id)
        == ((old @current_player).has(user_id)
          or (not trip.has_ended() and any seat in trip.seats { seat.user_id == user_id }))
    }

    claim every user_id: Text {
      @past_player.has(user_id)
        == ((old @past_player).has(user_id)
          or (trip.has_ended() and any seat in trip.seats { seat.user_id == user_id }))
    }

    claim every code: Text {
      @code.has(code) == ((old @code).has(code) or code == trip.code)
    }

    claim every code: Text {
      @first_code.has(code) == ((old @first_code).has(code) or code == trip.first_code())
    }

    @code.add_unique(trip.code)
    @first_code.add_unique(trip.first_code())
    for seat in trip.seats {
      if trip.has_ended() {
        @past_player.add(seat.user_id)
      } else {
        @current_player.add(seat.user_id)
      }
    }

    if trip.seat_to_play() is not none { @autopilot_due.add(trip.changed_at + autopilot_pause) }
  }
}

// The bags that one player owns. Any bag that's in no hand is the hitchhiker's.
pub data Hand { bags: List<Bag> }

// One player's guesses, with at most one for each lost bag.
pub data Sheet { guesses: List<Guess> }

pub type RemarkText = Text
  where not it.is_blank() and it.char_count() <= 200, "Say something, in up to 200 characters."

// `name` is kept in case its author gives up their seat.
pub data Remark { author_id: Text, name: Text, text: RemarkText }

pub type State {
  // By user id. Show these to others, and not email addresses.
  pub names: store.Table<Text, UserName> = store.Table(),
  pub trips: store.Table<Text, Trip, store.InMemory, TripIndexes> = store.Table(),  // by id
  pub remarks: store.Table<(Text, Text), Remark> = store.Table(),  // by trip and id
  pub hands: store.Table<(Text, Int), Private<Hand>> = store.Table(),  // by trip and seat
  pub sheets: store.Table<(Text, Int), Private<Sheet>> = store.Table(),  // by trip and seat

  // By a finished trip's id, the first code of the one that its players are going on next.
  pub sequels: store.Table<Text, Text> = store.Table(),

  // By user id, for the latest day on which they added anything.
  pub usage: store.Table<Text, Usage> = store.Table(),
}

pub State is store.Tables

pub fn State.used_today(self, user_id: Str, now: Moment) -> Usage {
  day = time.date(now)
  if @usage.get(user_id) is some(used) and used.day == day { used } else { Usage { day } }
}

pub const database = saved_state.Database<State>.new()

// Users sign in with an email address that they've shown is theirs. Their session is in a cookie.
pub const store_options: saved_state.Options = saved_state.Options {
  members: members.Options {
    token_transport: :cookie,
    names: :confirmed_emails,
    // So that an admin who leaves can be removed by another. Any admin can then demote or disable
    // the rest.
    top_role: Role.admin.rank(),
  },
}

pub State is saved_state.Stored {
  keeps_members = true
  keeps_jobs = true
  staff_role = Role.staff.rank()  // The lowest rank for an export that takes `Staff`.

  // This runs after every change, whichever mutation, job or sign-up made it. If a rule is broken,
  // nothing is saved.
  fn rules(before: State, after: State, edit tx: Tx) {
    // A new table won't compile until it's listed here. Give it a rule in state_rules.stet.
    State { names: _, trips: _, sequels: _, remarks: _, hands: _, sheets: _, usage: _ } = after

    keep_account_rules(before, after, edit tx)
    keep_boarding_rules(before, after, edit tx)
    keep_road_rules(before, after, edit tx)
    keep_guessing_rules(before, after, edit tx)
    keep_nap_rules(before, after, edit tx)
    keep_stand_in_rules(before, after, edit tx)
    keep_ending_rules(before, after, edit tx)
    keep_sequel_rules(before, after, edit tx)

    // The other tables have at most a few rows for each account or trip. One rule has to stay here,
    // since only a function with a `proved require` passes those above on to each change.
    kept = tx.keeps_rule(
      "each new trip or remark comes out of its maker's daily allowance",
      is_within_allowance(before, after, tx.user_id, tx.now),
    )
    proved require kept
  }
}

// These open private rows, so main.stet lets only `rules` and claims call them.

pub fn State.hands_on(self, id: Str, seats: [Seat]) -> List<List<Bag>> {
  List.filled_by(seats.size, seat => @bags_of(seats[seat].user_id, id, seat))
}

pub fn State.bags_of(self, user_id: Str, id: Str, seat: Int) -> List<Bag> {
  stored = @hands.get((id, seat)) else return []
  stored.read(private_rows.read_as(user_id))?.bags else []
}

pub fn State.guesses_of(self, user_id: Str, id: Str, seat: Int) -> List<Guess>? {
  stored = try @sheets.get((id, seat))
  stored.read(private_rows.read_as(user_id))?.guesses
}

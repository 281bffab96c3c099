// A trip as it's saved. Every player on it may see all of this.
import ../share/game { Load, Pace, Turn, max_players, trip_miles }
import ../share/rack { Mile, Rack }
import ./names { appearance, readable }
import ./rights

pub type Title = Text
  where not it.is_blank() and it.char_count() <= 40, "Name the trip, in up to 40 characters."

// A robot has a made-up user id, which no account can have.
pub data Seat { user_id: Text, name: Text }

pub const robot_prefix = "robot:"

pub fn Seat.is_robot(self) -> Bool { @user_id.starts_with(robot_prefix) }

pub type Seats = List<Seat> where it.size <= max_players and has_nobody_twice(it)

fn has_nobody_twice(seats: [Seat]) -> Bool {
  seats.all(seat => seats.count(other => other.user_id == seat.user_id) <= 1)
}

pub data Departure { load: Load, first_seat: Int }

// A nap that carrying on began. `plays` is how many turns and hand-ins there had been by then.
pub data ForcedNap { user_id: Text, since: Moment, plays: Int }

// A stand-in needs less than this, but may be kept waiting by someone else who has woken.
const forced_nap_time = 10s

pub data Trip {
  title: Title,
  host_id: Text,
  code: Text,
  changed_at: Moment,  // When it was planned or set off, or someone last took a turn or handed in.
  seats: Seats,
  departure: Departure? = none,
  turns: List<Turn> = [],
  handed_in: List<Text> = [],  // The ids of the players whose guesses are final.
  is_called_off: Bool = false,
  removed: List<Text> = [],  // The ids of the people whom the host has ever removed.
  original_code: Text? = none,  // It's none until a removal changes the code.
  pace: Pace = :slow,  // The default is for trips that were saved without one.
  napping: List<Text> = [],  // The ids of the people who are napping, or were when it ended.
  forced_naps: List<ForcedNap> = [],  // One for each napper who didn't choose to nap.
  stand_in_miles: List<Int> = [],  // The miles that a stand-in took, counting from 1.
  stand_in_sheets: List<Text> = [],  // The ids of the people whose stand-in handed in.
}

// A finished trip knows the next one by this, since it outlasts a removal.
pub fn Trip.first_code(self) -> Text { @original_code else @code }

pub type Stage = boarding | driving | guessing | finished | called_off

pub fn Trip.stage(self) -> Stage {
  // The rules and the mutations both call this, so only these claims would notice a mistake in it.
  claim if result is :driving { @turns.size < 10 }
  claim if result is :guessing | :finished { @turns.size >= 10 }
  claim if result is :finished {
    every seat in @seats { @handed_in.has(seat.user_id) }
  }

  claim if @departure is not none and not @is_called_off and @turns.size >= 10 {
    (result is :finished) == every seat in @seats { @handed_in.has(seat.user_id) }
  }

  claim (result is :called_off) == @is_called_off
  claim (result is :boarding) == (@departure is none and not @is_called_off)

  if @is_called_off { return :called_off }
  if @departure is none { return :boarding }
  if @turns.size < trip_miles { return :driving }
  if @seats.all(seat => @handed_in.has(seat.user_id)) { :finished } else { :guessing }
}

pub fn Trip.has_ended(self) -> Bool { @stage() is :finished | :called_off }

pub fn Trip.is_under_way(self) -> Bool { @stage() is :driving | :guessing }

fn Trip.load(self) -> Load {
  @departure?.load else panic("the roof is loaded as the trip leaves")
}

pub fn Trip.rack(self) -> Rack { Rack.after(@load(), @turns) }
pub fn Trip.miles(self) -> List<Mile> { rack.miles(@load(), @turns) }

// The seat that has the turn in each mile. It's empty until the trip leaves.
pub fn Trip.turn_order(self) -> List<Int> {
  departure = @departure else return []
  List.filled_by(trip_miles, index => (departure.first_seat + index) % @seats.size)
}

// Whose turn it is, while the van is on the road.
pub fn Trip.next_player(self) -> Seat? {
  // The turn goes round the seats in order.
  claim if result is some(seat) {
    @departure is some(departure)
      and @seats.get((departure.first_seat + @turns.size) % @seats.size) == seat
  }

  if @stage() is not :driving { return none }
  @seats[@turn_order()[@turns.size]]
}

pub fn Trip.is_napping(self, user_id: Str) -> Bool { @napping.has(user_id) }

pub fn Trip.plays(self) -> Int { @turns.size + @handed_in.size }

// A napper can't play for themselves, so these two mark what's played for one as a stand-in's.
pub fn Trip.record_turn(edit self, user_id: Str, turn: Turn, now: Moment) {
  @turns.push(turn)
  if @is_napping(user_id) { @stand_in_miles.push(@turns.size) }
  @changed_at = now
}

pub fn Trip.record_hand_in(edit self, user_id: Str, now: Moment) {
  @handed_in.push(user_id)
  if @is_napping(user_id) { @stand_in_sheets.push(user_id) }
  @changed_at = now
}

// Whether carrying on sent this person to nap too recently for them to wake.
pub fn Trip.keeps_napping(self, user_id: Str, now: Moment) -> Bool {
  @forced_naps.any(nap => {
    nap.user_id == user_id and nap.plays == @plays() and now - nap.since < forced_nap_time
  })
}

// Whether this player has a turn to take, or guesses to hand in.
fn Trip.is_up(self, user_id: Str) -> Bool {
  @next_player()?.user_id == user_id or (@stage() is :guessing and not @handed_in.has(user_id))
}

// It never waits for a robot, or for someone who is napping.
pub fn Trip.is_waiting_for(self, user_id: Str) -> Bool {
  claim if @seat_of(user_id) is not none { result == rights.holds_up(self, user_id) }

  not user_id.starts_with(robot_prefix) and not @is_napping(user_id) and @is_up(user_id)
}

pub fn Trip.awaited_people(self) -> List<Seat> {
  claim result.is_empty() == every seat in @seats { not rights.holds_up(self, seat.user_id) }
  claim every user_id: Text {
    (any seat in result { seat.user_id == user_id }) == rights.holds_up(self, user_id)
  }

  @seats.filter(seat => @is_waiting_for(seat.user_id))
}

// The robot or the napper whom the server should play for next. A stand-in hands in last, so that
// its person has time to come back.
pub fn Trip.seat_to_play(self) -> Seat? {
  claim if result is some(seat) { seat.is_robot() or @napping.has(seat.user_id) }

  // A trip is never left stuck, with neither a person nor the server due to play.
  claim if @is_under_way() and not @seats.is_empty() and result is none {
    any seat in @seats { rights.holds_up(self, seat.user_id) }
  }

  if @seats.first_where(seat => seat.is_robot() and @is_up(seat.user_id)) is some(robot) {
    return robot
  }

  if not @awaited_people().is_empty() { return none }
  @seats.first_where(seat => @is_napping(seat.user_id) and @is_up(seat.user_id))
}

// Returns the position of this person's seat, or none if they aren't on the trip.
pub fn Trip.seat_of(self, user_id: Str) -> Int? {
  @seats.find_where(seat => seat.user_id == user_id)
}

pub fn Trip.add_seat(edit self, user_id: Str, name: Str) {
  @seats.push(Seat { user_id, name: @unused_name(name) })
}

// A guess names a player, so a second Sam on the same trip is called "Sam 2".
fn Trip.unused_name(self, wanted: Str) -> Text {
  taken = @seats.map(seat => appearance(seat.name)) + [Text("hitchhiker")]
  var name = readable(wanted), number = 1
  while taken.has(appearance(name)) {
    number += 1
    name = "{readable(wanted)} {number}"
  }

  name
}

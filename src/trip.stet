// A trip as it's saved. Every player on it may see all of this.
import unicode
import ../share/game { Load, max_players }

pub type Title = Text
  where not it.is_blank() and it.char_count() <= 40, "Name the trip, in up to 40 characters."

pub data Seat { user_id: Text, name: Text }

pub type Seats = List<Seat> where it.size <= max_players and has_nobody_twice(it)

fn has_nobody_twice(seats: [Seat]) -> Bool {
  seats.all(seat => seats.count(other => other.user_id == seat.user_id) <= 1)
}

pub data Departure { load: Load, first_seat: Int }

pub data Trip {
  title: Title,
  host_id: Text,
  code: Text,
  planned_at: Moment,
  seats: Seats,
  departure: Departure? = none,
  is_called_off: Bool = false,
}

pub type Stage = boarding | driving | called_off

pub fn Trip.stage(self) -> Stage {
  if @is_called_off { return :called_off }
  if @departure is none { :boarding } else { :driving }
}

// Returns the position of this person's seat, or none if they aren't on the trip.
pub fn Trip.seat_of(self, user_id: Str) -> Int? {
  @seats.find_where(seat => seat.user_id == user_id)
}

// A guess names a player, so a second Sam on the same trip is called "Sam 2".
pub fn Trip.unused_name(self, wanted: Str) -> Text {
  taken = @seats.map(seat => unicode.name_key(seat.name))
  var name = Text(unicode.trim(wanted)), number = 1
  while taken.has(unicode.name_key(name)) {
    number += 1
    name = "{unicode.trim(wanted)} {number}"
  }

  name
}

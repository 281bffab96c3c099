// A trip as it's saved, with no server around it.

pub fn seat_for(user_id: Str) -> Seat { Seat { user_id, name: user_id } }

// Ann's trip, on which these people have seats. It sets only the fields that have no default.
pub fn bare_trip(user_ids: [Str]) -> Trip {
  seats = user_ids.map(seat_for)
  Trip { title: "Coast", host_id: "ann", code: "K7M2XQ", changed_at: Moment.epoch(), seats }
}

test "people who share a name can be told apart" {
  trip = bare_trip(["Sam", "Sam 2"])
  expect trip.unused_name("sam ") == "sam 3"
  expect trip.unused_name("Hitchhiker") == "Hitchhiker 2"
  expect trip.unused_name("Samira") == "Samira"
}

// The names on a trip that people with these names board in turn.
fn seated(names: [Text]) -> List<Text> {
  var trip = bare_trip([])
  for position, name in names { trip.add_seat("{position}", name) }
  trip.seats.map(seat => seat.name)
}

test "a name that only differs in what the page doesn't show is numbered too" {
  expect seated(["Mary Ann", "Mary  Ann"]) == ["Mary Ann", "Mary Ann 2"]
  expect seated(["Hitch\u{ad}hiker"]) == ["Hitch\u{ad}hiker 2"]
}

test "a name can be seen, and doesn't turn the rest of its line backward" {
  expect seated(["\u{3164}", "Sam\u{202e}"]) == ["Player", "Sam"]
}

test "the Braille blank counts as a space" {
  expect seated(["Sam", "Sam\u{2800}", "\u{2800}", "Hitchhiker\u{2800}"])
    == ["Sam", "Sam 2", "Player", "Hitchhiker 2"]
}

const plain_names: List<Text> = ["Sam", "sam 2", "Mary Ann", "Hitchhiker", "Player", ""]
const gaps: List<Text> = [" ", "  ", "\t", "\n", "\u{a0}", "\u{2003} ", "\u{2800}"]

const unseen: List<Text> = [
  "\u{1}",
  "\u{ad}",
  "\u{200b}",
  "\u{200d}",
  "\u{200e}",
  "\u{202e}",
  "\u{2067}",
  "\u{3164}",
  "\u{fe0f}",
  "\u{feff}",
]

data Disguise { name: u8, gap: u8, mark: u8, place: u8 }

fn pick(choices: [Text], number: u8) -> Text { choices[Int(number) % choices.size] }

fn Disguise.text(self) -> Text {
  name = pick(plain_names, @name)
  at = Int(@place) % (name.size + 1)
  "{name[..at]}{pick(unseen, @mark)}{name[at..]} ".replace(" ", pick(gaps, @gap))
}

fn as_seen(name: Str) -> Text {
  var seen = Text(name)
  for mark in unseen { seen = seen.replace(mark, "") }
  seen.lower_ascii()
}

test "however names are spaced or padded, each suspect on a sheet looks different" (
  disguises: [Disguise; 5],
) {
  seen = seated(disguises.map(disguise => disguise.text())).map(name => as_seen(name))
  expect Set.of(seen + ["hitchhiker", ""]).size == 7
  expect seen == seated(disguises.map(it => pick(plain_names, it.name))).map(name => as_seen(name))
}

test "a seat that was saved untidied keeps its name, and a newcomer who looks the same is numbered" (
  disguise: Disguise,
) {
  (saved, plain) = (disguise.text(), pick(plain_names, disguise.name))
  var trip = Trip { ..bare_trip([]), seats: [Seat { user_id: "0", name: saved }] }
  trip.add_seat("1", plain)
  expect trip.seats.map(seat => seat.name)
    == [saved, if plain == "" { "Player" } else { "{plain} 2" }]
}

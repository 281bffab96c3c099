// How an account's name is shown, on a trip and outside one.
import test_tabs { BrowserTab, css }
import unicode
import server/scenarios { TestClient }
import ./account { UserName, joined, signed_in }
import ./boarding
import ./main { play }
import ./parties { Party, arrived }
import ./trip { Seat, Trip, bare_trip }
import ./trips

// The names on a trip that people with these names board in turn.
fn seated(names: [Text]) -> List<Text> {
  var trip = bare_trip([])
  for position, name in names { trip.add_seat("{position}", name) }
  trip.seats.map(seat => seat.name)
}

test "people who share a name can be told apart" {
  expect seated(["Sam", "Sam 2", "sam ", "Hitchhiker", "Samira"])
    == ["Sam", "Sam 2", "sam 3", "Hitchhiker 2", "Samira"]
}

test "a name that only differs in what the page doesn't show is numbered too" {
  expect seated(["Mary Ann", "Mary  Ann"]) == ["Mary Ann", "Mary Ann 2"]
  expect seated(["Hitch\u{ad}hiker"]) == ["Hitch\u{ad}hiker 2"]
}

test "a name can be seen, and doesn't turn the rest of its line backward" {
  expect seated(["\u{3164}", "Sam\u{202e}"]) == ["Player", "Sam"]
}

test "the Braille blank counts as a space" {
  expect seated(["Sam", "Sam\u{2800}", "\u{2800}", "Hitchhiker\u{2800}"])
    == ["Sam", "Sam 2", "Player", "Hitchhiker 2"]
}

const plain_names: List<Text> = ["Sam", "sam 2", "Mary Ann", "Hitchhiker", "Player", ""]
const gaps: List<Text> = [" ", "  ", "\t", "\n", "\u{a0}", "\u{2003} ", "\u{2800}"]

const unseen: List<Text> = [
  "\u{1}",
  "\u{ad}",
  "\u{200b}",
  "\u{200d}",
  "\u{200e}",
  "\u{202e}",
  "\u{2067}",
  "\u{3164}",
  "\u{fe0f}",
  "\u{feff}",
]

data Disguise { name: u8, gap: u8, mark: u8, place: u8 }

fn pick(choices: [Text], number: u8) -> Text { choices[Int(number) % choices.size] }

fn Disguise.text(self) -> Text {
  name = pick(plain_names, @name)
  at = Int(@place) % (name.size + 1)
  "{name[..at]}{pick(unseen, @mark)}{name[at..]} ".replace(" ", pick(gaps, @gap))
}

fn as_seen(name: Str) -> Text {
  var seen = Text(name)
  for mark in unseen { seen = seen.replace(mark, "") }
  seen.lower_ascii()
}

test "however names are spaced or padded, each suspect on a sheet looks different" (
  disguises: [Disguise; 5],
) {
  seen = seated(disguises.map(disguise => disguise.text())).map(name => as_seen(name))
  expect Set.of(seen + ["hitchhiker", ""]).size == 7
  expect seen == seated(disguises.map(it => pick(plain_names, it.name))).map(name => as_seen(name))
}

test "a seat that was saved untidied keeps its name, and a newcomer who looks the same is numbered" (
  disguise: Disguise,
) {
  (saved, plain) = (disguise.text(), pick(plain_names, disguise.name))
  var trip = Trip { ..bare_trip([]), seats: [Seat { user_id: "0", name: saved }] }
  trip.add_seat("1", plain)
  expect trip.seats.map(seat => seat.name)
    == [saved, if plain == "" { "Player" } else { "{plain} 2" }]
}

test "a name has an initial to show, and keeps what its script or an emoji needs" {
  expect readable("\u{3164}Ann \u{ad}Lee") == "Ann Lee" and readable("\u{316}") == "Player"
  for name in ["Zoe\u{308}", "\u{645}\u{6cc}\u{200c}\u{631}", "\u{1f469}\u{200d}\u{1f527}"] {
    expect readable(name) == name
  }
}

// ## Through the page

fn planned_by(host: TestClient) -> Party {
  Party { id: host.send(Server.trips.plan("The seaside")), players: [host] }
}

// Each name in People is drawn in a box of its own, which no address shares.
fn expect_addresses_set_apart(people: BrowserTab) {
  names = people.bounding_boxes(css(".person-name"))
  for address in people.bounding_boxes(css(".person-email")) {
    expect not names.any(name => name.overlaps(address))
  }

  for part in ["html", ".list"] { expect not people.overflows_horizontally(css(part)) }
}

test "People shows each account's real address, apart from its name" with scenarios, test_tabs {
  width = each(1280, 390)
  play(() => {
    _ = joined("Ed Smith \u{202e}", "moc.elpmaxe@htims.de")
    _ = joined("Ed Smith", "ed.smith@example.com")
    _ = joined("Ed Smith (ed.smith@example.com)", "mal@example.com")
    people = signed_in("admin").open_tab("/people")
    people.resize(width, 800)

    expect not people.screen().contains("\u{202e}")
    expect people.texts(css(".person-email"))
      == ["admin@example.com", "moc.elpmaxe@htims.de", "ed.smith@example.com", "mal@example.com"]
    expect people.texts(css(".person-name"))
      == ["Admin", "Ed Smith", "Ed Smith", "Ed Smith (ed.smith@example.com)"]
    expect_addresses_set_apart(people)
  })
}

test "on a phone, no kind of name pushes an address aside or runs into it"
    with scenarios, test_tabs {
  set_time_limit(2m)
  play(() => {
    for piece in Piece.all {
      _ = joined("Ed{piece.text.repeat(98 / piece.text.char_count())}", "{piece.name}@example.com")
    }

    people = signed_in("admin").open_tab("/people")
    people.resize(390, 800)
    expect_addresses_set_apart(people)
  })
}

test "an invitation and People tidy a name as a trip does" with scenarios, test_tabs {
  (name, shown) = each(("\u{ad}", "Player"), ("\u{202e}Ann", "Ann"))
  play(() => {
    party = planned_by(joined(name, "host@example.com"))
    expect joined("bo").open_tab("/join/{party.code()}").is_visible("A road trip with {shown}")
    people = signed_in("admin").open_tab("/people")
    expect people.texts(css(".person-name")) == ["Admin", shown, "bo"]
  })
}

test "a trip's screen shows no blank or doubled name" with scenarios, test_tabs {
  play(() => {
    party = planned_by(joined("Sam", "sam@example.com"))
    for position, name in ["Sam\u{2800}", "\u{2800}", "Hitchhiker\u{2800}"] {
      _ = joined(name, "{position}@example.com").send(Server.boarding.take_seat(party.code()))
    }

    expect party.open(0).texts(css(".player .name")) == ["Sam", "Sam 2", "Player", "Hitchhiker 2"]
  })
}

test "on any phone, a napping host's badges leave room for their name" with scenarios, test_tabs {
  play(() => {
    party = arrived(["annabelle", "bartholomew-fitzgerald-montgomery", "christabel"])
    for seat in [0, 1] { party.nap(seat) }
    tab = party.open(0)
    for width in [320, 340, 360, 390] {
      tab.resize(width, 800)
      for name in tab.bounding_boxes(css(".player .name")) { expect name.width >= 30.0 }
      expect not tab.overflows_horizontally(css(".players"))
    }
  })
}

// What a name may be made of: things to read, things to turn them round, and things that don't
// show.
table Piece   | text: Str {
  word        | "Ed"
  hebrew      | "\u{5d0}\u{5d1}"
  address     | "(ed@example.com)"
  wide        | "WWWWWWWWWWWWWWWWWWWW"
  space       | " "
  blank       | "\u{2800}"
  line_break  | "\n"
  wide_space  | "\u{2003}"
  override    | "\u{202e}"
  isolate     | "\u{2067}"
  arabic_mark | "\u{61c}"
  soft_hyphen | "\u{ad}"
  filler      | "\u{3164}"
  accent      | "\u{316}"
}

fn can_be_seen(text: Str) -> Bool {
  text.chars.any(
    c => not c.is_space()
      and not unicode.is_default_ignorable(c)
      and c is not '\u{316}' | '\u{2800}'
  )
}

test "whatever an account is named, each screen shows the name that its trip does" (
  pieces: [Piece; 4],
) with scenarios, test_tabs {
  set_time_limit(2m)
  name = UserName.of(pieces.map(piece => piece.text).join("")) else return
  play(() => {
    party = planned_by(joined(name, "1@example.com"))
    (host, admin, shown) = (party.players[0], signed_in("admin"), party.names()[0])
    expect can_be_seen(shown) and not shown.chars.any(c => c.is_unsafe_to_print())
    expect host.send(Server.account.my_name()) == shown
    expect admin.send(Server.boarding.invitation(party.code())).host == shown

    tab = admin.open_tab("/people")
    expect tab.texts(css(".person-name")) == ["Admin", shown]
    expect tab.texts(css(".person-email")) == ["admin@example.com", "1@example.com"]
    expect can_be_seen(host.open_tab("/account").texts(css(".account"))[0])
  })
}

test "people who share a name can be told apart" {
  seats: List<Seat> = [Seat { user_id: "1", name: "Sam" }, Seat { user_id: "2", name: "Sam 2" }]
  trip = Trip { title: "Coast", host_id: "1", code: "", changed_at: Moment.epoch(), seats }
  expect trip.unused_name("sam ") == "sam 3"
  expect trip.unused_name("Hitchhiker") == "Hitchhiker 2"
  expect trip.unused_name("Samira") == "Samira"
}

// The names on a trip that people with these names board in turn.
fn seated(names: [Text]) -> List<Text> {
  var trip = Trip { title: "Coast", host_id: "0", code: "", changed_at: Moment.epoch(), seats: [] }
  for position, name in names { trip.add_seat("{position}", name) }
  trip.seats.map(seat => seat.name)
}

test "a name that only differs in what the page doesn't show is numbered too" {
  expect seated(["Mary Ann", "Mary  Ann"]) == ["Mary Ann", "Mary Ann 2"]
  expect seated(["Hitch\u{ad}hiker"]) == ["Hitch\u{ad}hiker 2"]
}

test "a name can be seen, and doesn't turn the rest of its line backward" {
  expect seated(["\u{3164}", "Sam\u{202e}"]) == ["Player", "Sam"]
}

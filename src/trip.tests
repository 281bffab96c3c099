test "people who share a name can be told apart" {
  seats: List<Seat> = [Seat { user_id: "1", name: "Sam" }, Seat { user_id: "2", name: "Sam 2" }]
  trip = Trip { title: "Coast", host_id: "1", code: "", changed_at: Moment.epoch(), seats }
  expect trip.unused_name("sam ") == "sam 3"
  expect trip.unused_name("Hitchhiker") == "Hitchhiker 2"
  expect trip.unused_name("Samira") == "Samira"
}

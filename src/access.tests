import server/access_test { Customer }
import server/request_search
import server/scenarios { Reply, TestClient, anonymous, wait }
import server/two_worlds
import ../share/game { Pace }
import ./account { joined, signed_in }
import ./boarding
import ./chatter
import ./deal { Dice, LoadedDice, fix_next_deal }
import ./driving
import ./guessing
import ./main { play }
import ./naps
import ./parties { Party, arrived, boarded, departed }
import ./trips
import ./people { invited }

// This fails if a user can see or change what's another's, or use what's only for staff. It finds
// each export by itself. A trip's code is meant to work for whoever has it.
test "each route keeps users apart" with scenarios, Dice = LoadedDice { seed: 1 } {
  set_time_limit(5m)
  access_test.run(play, set_up_users, [
    :shared("/_calls/account/join"),
    :shared("/_calls/reset/*"),
    :shared_input("/_calls/boarding/invitation", "code"),
    :shared_input("/_calls/boarding/take_seat", "code"),
  ])
}

test "neither a stranger nor an admin can play on someone else's trip" with scenarios {
  play(() => {
    party = departed(["ann", "bo"])
    party.drive_through(9)
    attempts = [
      party.turn_call(10),
      Server.guessing.pencil_in(party.id, party.sheet_naming(0, :hitchhiker)[0]),
      Server.guessing.hand_in(party.id, party.sheet_naming(0, :hitchhiker)),
      Server.driving.call_off(party.id),
      Server.naps.take_nap(party.id),
      Server.naps.wake(party.id),
      Server.naps.carry_on(party.id),
    ]

    for outsider in [joined("mal"), signed_in("admin")] {
      for attempt in attempts {
        expect outsider.send(attempt) fails e and e.kind is :not_found
      }
    }
  })
}

test "no request breaks a rule" (seed: request_search.Seed) with scenarios {
  set_time_limit(10m)
  with Dice = LoadedDice { seed: Int(seed) } { request_search.run(play, seed, set_up_users) }
}

// Each of the next seven plays a scene twice, changing only a secret, and fails if any route then
// sends an outsider something different.
test "nobody can tell who owns a bag that isn't theirs" with scenarios {
  set_time_limit(5m)
  (miles, handed_in, is_called_off) = each((6, 0, false), (10, 2, false), (10, 2, true))
  two_worlds.run(play, worlds => {
    party = boarded(["ann", "bo", "cy"])
    (ann, bo) = (party.players[0], party.players[1])
    _ = worlds.secretly_either(
      owner: bo,
      outsiders: [ann, signed_in("admin")],
      () => set_off(party, is_traded: false),
      () => set_off(party, is_traded: true),
    )

    party.drive_through(miles)
    for guess in party.sheet_naming(0, :player(1)) {
      ann.send(Server.guessing.pencil_in(party.id, guess))
    }

    for seat in 0..handed_in { party.hand_in(seat, :player(2)) }
    if is_called_off {
      wait(24h)
      ann.send(Server.driving.call_off(party.id))
    }
  })
}

test "nobody can tell that a player has a hunch, on the road or if it's called off there"
    with scenarios {
  set_time_limit(5m)
  is_called_off = each(false, true)
  two_worlds.run(play, worlds => {
    party = departed(["ann", "bo"])
    party.drive_through(8)
    (bo, hunch) = (party.players[1], party.sheet_naming(1, :player(0))[0])
    _ = worlds.secretly(
      owner: bo,
      outsiders: [party.players[0], signed_in("admin")],
      () => bo.post_call(Server.guessing.pencil_in(party.id, hunch)),
    )

    party.drive_through(9)
    if is_called_off {
      wait(24h)
      party.players[party.seat_for(9)].send(Server.driving.call_off(party.id))
    }
  })
}

test "progress doesn't tell which bag a hunch is about, or whom it names" with scenarios {
  set_time_limit(5m)
  two_worlds.run(play, worlds => {
    party = departed(["ann", "bo", "cy"])
    party.drive_through(9)
    bo = party.players[1]
    (first, second) = (party.sheet_naming(1, :player(0))[0], party.sheet_naming(1, :player(2))[1])
    _ = worlds.secretly_either(
      owner: bo,
      outsiders: [party.players[0], signed_in("admin")],
      () => bo.post_call(Server.guessing.pencil_in(party.id, first)),
      () => bo.post_call(Server.guessing.pencil_in(party.id, second)),
    )

    party.drive_through(10)
  })
}

test "progress doesn't tell how many of the lost bags are a player's" with scenarios {
  set_time_limit(5m)
  is_whole = each(false, true)
  two_worlds.run(play, worlds => {
    party = boarded(["ann", "bo", "cy"])
    _ = worlds.secretly_either(
      owner: party.players[1],
      outsiders: [party.players[0], signed_in("admin")],
      () => set_off(party, is_traded: false),
      () => set_off(party, is_traded: true),
    )

    party.drive_through(10)
    for seat in [1, 2] {
      party.pencil_in(seat, if is_whole { party.sheet_naming(seat, :hitchhiker).size } else { 2 })
    }
  })
}

test "nobody can tell what a player handed in while a sheet is missing" with scenarios {
  set_time_limit(5m)
  two_worlds.run(play, worlds => {
    party = arrived(["ann", "bo", "cy"])
    bo = party.players[1]
    (first, second) = (party.sheet_naming(1, :player(0)), party.sheet_naming(1, :player(2)))
    _ = worlds.secretly_either(
      owner: bo,
      outsiders: [party.players[0], signed_in("admin")],
      () => bo.post_call(Server.guessing.hand_in(party.id, first)),
      () => bo.post_call(Server.guessing.hand_in(party.id, second)),
    )

    party.hand_in(0)
  })
}

test "nobody can tell what a napper penciled, even once their stand-in has handed in"
    with scenarios {
  set_time_limit(5m)
  two_worlds.run(play, worlds => {
    party = arrived(["ann", "bo", "cy"])
    bo = party.players[1]
    (first, second) = (party.sheet_naming(1, :player(0))[0], party.sheet_naming(1, :player(2))[0])
    party.nap(1)
    _ = worlds.secretly_either(
      owner: bo,
      outsiders: [party.players[0], signed_in("admin")],
      () => bo.post_call(Server.guessing.pencil_in(party.id, first)),
      () => bo.post_call(Server.guessing.pencil_in(party.id, second)),
    )

    // Cy is back before his own stand-in's pause is over.
    party.nap(2)
    party.hand_in(0)
    wait(5s)
    party.wake(2)
    expect party.seen_by(0).players.map(player => player.has_handed_in) == [true, true, false]
  })
}

test "only staff can tell what a member's email address is" with scenarios {
  set_time_limit(5m)
  two_worlds.run(play, worlds => {
    (admin, (bo, _)) = (signed_in("admin"), invited("bo"))
    _ = worlds.secretly_either(
      owner: admin,
      outsiders: [bo, anonymous()],
      () => admin.post_call(Server.people.invite("Ann", "ann@example.com", :member)),
      () => admin.post_call(Server.people.invite("Ann", "amy@example.com", :member)),
    )
  })
}

fn set_off(party: Party, is_traded: Bool) -> Reply {
  fix_next_deal(is_traded)
  party.players[0].post_call(party.depart_call())
}

// What staff may use comes after `except`, so that a route that's added later is refused too.
const only_for_admins = """
  /_calls/people/* except /_calls/people/list /_calls/people/invite /_calls/people/withdraw
  /_calls/people/set_disabled
  """

// This is called for each of two users, on one server. If the test can't make an export work, it
// prints a line to add here, and a release waits for that.
fn set_up_users(name: Str) -> Customer {
  (user, signed_out, admin) = (joined(name), joined("old-{name}"), signed_in("admin"))
  expect signed_out.post("/_calls/sign_out", "").status() == 204
  ((_, clerk_id), (leaver, leaver_id)) = (invited("clerk-{name}"), invited("left-{name}", :staff))
  admin.send(Server.people.set_role(clerk_id, :staff))  // So that the search gets to give a role.
  (clerk, friend) = (signed_in("clerk-{name}"), joined("friend-{name}"))
  travel_together(user, friend, name)
  Customer {
    people: [user, friend],
    staff: [copy admin, copy clerk],  // They may see every user's data.
    staff_only: ["/_calls/people/*"],
    refused: [(signed_out, "/_calls/account/my_name"), (clerk, only_for_admins)],
    leavers: [(leaver, admin.new_call(Server.people.set_disabled(leaver_id, true)))],
  }
}

// Goes through every stage of a trip, and leaves a second one on the road.
fn travel_together(host: TestClient, friend: TestClient, name: Str) {
  party = Party { id: host.send(Server.trips.plan("To see {name}")), players: [host, friend] }
  _ = friend.send(Server.boarding.take_seat(party.code()))
  friend.send(Server.boarding.give_up_seat(party.id))
  _ = friend.send(Server.boarding.take_seat(party.code()))
  host.send(Server.boarding.remove_player(party.id, "friend-{name}"))
  _ = friend.send(Server.boarding.take_seat(party.code()))
  friend.send(Server.chatter.say(party.id, "Are we there yet, {name}?"))

  for pace in Pace.all.reversed() { host.send(Server.trips.set_pace(party.id, pace)) }
  host.send(party.depart_call())
  party.drive_through(10)
  party.nap(1)
  party.wake(1)
  host.send(Server.guessing.pencil_in(party.id, party.sheet_naming(0, :hitchhiker)[0]))
  party.hand_in(0)
  wait(3m)
  party.carry_on(0)
  wait(5s)

  _ = host.send(Server.trips.go_again(party.id))
  next = Party { ..party, id: friend.send(Server.trips.go_again(party.id)) }
  host.send(next.depart_call())
}

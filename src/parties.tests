// Helpers that take a party of players to the point in a trip where a scene begins.
import calls { ExportCall }
import test_tabs { BrowserTab }
import server/scenarios { TestClient, checkpoint, wait }
import ../share/game { Bag, Guess, Owner, Pace, Turn }
import ../share/rack { Rack }
import ./account { joined }
import ./boarding
import ./deal { fix_next_first_seat }
import ./driving
import ./guessing
import ./naps
import ./robots
import ./showing { TripView }
import ./trips

// A trip in a scene. Its players are in the order of their seats, so the host is first.
pub data Party { id: Text, players: List<TestClient> }

// The first of `names` plans a trip, and the others take their seats.
pub fn boarded(names: [Str]) -> Party {
  players = names.map(name => joined(name))
  party = Party { id: players[0].send(Server.trips.plan("The seaside")), players }
  for player in party.players[1..] { _ = player.send(Server.boarding.take_seat(party.code())) }
  party
}

pub fn Party.seen_by(self, seat: Int) -> TripView { @players[seat].send(Server.showing.show(@id)) }
pub fn Party.code(self) -> Text { @seen_by(0).code }
pub fn Party.address(self) -> Text { "/trips/{@id}" }
pub fn Party.open(self, seat: Int) -> BrowserTab { @players[seat].open_tab(@address()) }
pub fn Party.names(self) -> List<Text> { @seen_by(0).players.map(player => player.name) }

// Sends a call that should be refused, and returns what the player is told.
pub fn Party.refusal(self, seat: Int, call: ExportCall<()>) -> Text {
  @players[seat].send(call) catch refused { return refused.message }
  panic("the call wasn't refused")
}

pub fn Party.depart_call(self) -> ExportCall<()> { Server.driving.depart(@id, @names()) }

// Any robots have the last seats, and aren't among the party's `players`.
pub fn departed(names: [Str], pace: Pace = :live, robots: Int = 0) -> Party {
  party = boarded(names)
  for _ in 0..robots { party.players[0].send(Server.robots.add(party.id)) }
  if pace != :live { party.players[0].send(Server.trips.set_pace(party.id, pace)) }
  party.players[0].send(party.depart_call())
  party
}

// Ann, Bo and Cy set off, and Bo has miles 1, 4, 7 and 10. They own piles A, B and C.
pub fn departed_with_bo_first(pace: Pace = :live) -> Party {
  fix_next_first_seat(1)
  departed(["ann", "bo", "cy"], pace)
}

// The piles take it in turns to give a bag to their neighbor, so none of them runs out.
pub fn usual_turn(mile: Int) -> Turn {
  Turn { from: (mile - 1) % 4, to: mile % 4, strap: mile % 4 }
}

pub fn Party.seat_for(self, mile: Int) -> Int { @seen_by(0).turn_order[mile - 1] }

pub fn Party.turn_call(self, mile: Int) -> ExportCall<()> {
  Server.driving.take_turn(@id, mile, usual_turn(mile))
}

pub fn Party.drive_through(self, last_mile: Int) {
  seen = @seen_by(0)
  for mile in seen.turns.size + 1..=last_mile {
    @players[seen.turn_order[mile - 1]].send(@turn_call(mile))
  }
}

pub fn arrived(names: [Str]) -> Party {
  party = departed(names)
  party.drive_through(10)
  party
}

pub fn finished(names: [Str]) -> Party {
  party = arrived(names)
  for seat in 0..names.size { party.hand_in(seat) }
  party
}

// The bags' names as they were loaded. The piles' top bags are at 6, 13, 20 and 27.
pub fn Party.loaded(self) -> List<Text> {
  (@seen_by(0).load else panic("the trip has left")).map(bag => Text(bag.name))
}

pub fn Party.lost_bags(self) -> List<Bag> {
  seen = @seen_by(0)
  Rack.after(seen.load else panic("the trip has left"), seen.turns).fallen
}

// A whole sheet for the player in `seat`, which says that every lost bag was `owner`'s.
pub fn Party.sheet_naming(self, seat: Int, owner: Owner) -> List<Guess> {
  own = @seen_by(seat).my_bags
  @lost_bags().filter(bag => not own.has(bag)).map(bag => Guess { bag, owner })
}

// Pencils in a guess for each of the first `count` lost bags that aren't this player's.
pub fn Party.pencil_in(self, seat: Int, count: Int, owner: Owner = :hitchhiker) {
  for guess in @sheet_naming(seat, owner)[..count] {
    @players[seat].send(Server.guessing.pencil_in(@id, guess))
  }
}

pub fn Party.hand_in(self, seat: Int, owner: Owner = :hitchhiker) {
  @players[seat].send(Server.guessing.hand_in(@id, @sheet_naming(seat, owner)))
}

pub fn Party.nap(self, seat: Int) { @players[seat].send(Server.naps.take_nap(@id)) }
pub fn Party.wake(self, seat: Int) { @players[seat].send(Server.naps.wake(@id)) }
pub fn Party.carry_on(self, seat: Int) { @players[seat].send(Server.naps.carry_on(@id)) }

pub fn Party.nappers(self) -> List<Text> {
  @seen_by(0).players.filter(player => player.is_napping).map(player => player.name)
}

pub fn server_time() -> Moment { Moment.epoch() + Duration.from_ms(checkpoint().at) }
pub fn wait_until(moment: Moment) { wait(moment - server_time()) }

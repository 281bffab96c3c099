// People nap, wake, play and wait in any order. This compares what the server then allows and does
// with a plain model of the rules.
import calls { ExportCall }
import server/scenarios
import ../share/game { Pace, Turn }
import ../share/rack { Rack }
import ./access { Action }
import ./deal { fix_next_first_seat }
import ./driving
import ./guessing
import ./main { play }
import ./naps
import ./parties { Party, departed, server_time, wait_until }

// They're in the order of their seats, and a robot has the fourth.
type Person = ann | bo | cy
const robot = 3

type Request = nap | wake | carry_on | play
type Step = ask(Person, Request) | move_on | pause | long_wait

// Lengths of time are in seconds, and a request takes none.
data Model {
  whole_wait: Int,
  now: Moment,
  miles: Int = 0,
  still_for: Int = 0,
  napping: Set<Int> = Set(),
  handed_in: Set<Int> = Set(),
  stand_in_miles: List<Int> = [],
  stand_in_sheets: Set<Int> = Set(),
}

fn Model.is_over(self) -> Bool { @handed_in.size == 4 }

fn Model.seats_up(self) -> List<Int> {
  if @miles < 10 { [@miles % 4] } else { [robot, 0, 1, 2].filter(seat => not @handed_in.has(seat)) }
}

fn Model.awaited(self) -> List<Int> {
  @seats_up().filter(seat => seat != robot and not @napping.has(seat))
}

fn Model.allows(self, seat: Int, request: Request) -> Bool {
  not @is_over() and match request {
    :nap => not @napping.has(seat) and not @handed_in.has(seat)
    :wake => @napping.has(seat)
    :carry_on => @is_kept_waiting(seat, @whole_wait) and not @awaited().is_empty()
    :play => @awaited().has(seat)
  }
}

fn Model.is_kept_waiting(self, seat: Int, seconds: Int) -> Bool {
  @still_for >= seconds and not @napping.has(seat) and not @awaited().has(seat)
}

fn Model.may_call_off(self, seat: Int) -> Bool {
  not @is_over() and ((seat == 0 and @miles == 0) or @is_kept_waiting(seat, 86_400))
}

fn Model.play(edit self, seat: Int) {
  if @miles < 10 {
    @miles += 1
    if @napping.has(seat) { @stand_in_miles.push(@miles) }
  } else {
    _ = @handed_in.add(seat)
    if @napping.has(seat) { _ = @stand_in_sheets.add(seat) }
  }

  @still_for = 0
}

fn Model.due_seat(self) -> Int? {
  seat = try @seats_up().first()
  if seat == robot or @awaited().is_empty() { seat } else { none }
}

// Waits this long, and then until it's midway between two deadlines, since a job can be a second
// late.
fn Model.pass(edit self, seconds: Int) {
  var left = seconds
  loop {
    if @still_for >= 4 and @due_seat() is some(seat) { @play(seat) }
    if left <= 0 and @still_for % 4 == 2 { break }

    stride = if @due_seat() is none { max(left, 1) } else { 1 }
    @still_for += stride
    @now += 1s * stride
    left -= stride
  }

  wait_until(@now)
}

fn call_for(request: Request, seat: Int, party: Party) -> ExportCall<()> {
  seen = party.seen_by(seat)
  match request {
    :nap => Server.naps.take_nap(party.id)
    :wake => Server.naps.wake(party.id)
    :carry_on => Server.naps.carry_on(party.id)
    :play if seen.turns.size == 10 => {
      Server.guessing.hand_in(party.id, party.sheet_naming(seat, :hitchhiker))
    }
    :play => {
      roof = Rack.after(seen.load else panic("the trip has left"), seen.turns)
      from = roof.piles.find_where(pile => not pile.is_empty()) else panic("some bags are left")
      turn = Turn { from, to: (from + 1) % 4, strap: 0 }
      Server.driving.take_turn(party.id, seen.turns.size + 1, turn)
    }
  }
}

fn Model.ask(edit self, seat: Int, request: Request, party: Party) {
  reply = party.players[seat].post_call(call_for(request, seat, party))
  expect reply.status() == if @allows(seat, request) { 200 } else { 403 }
  if reply.status() != 200 { return }

  match request {
    :nap => _ = @napping.add(seat)
    :wake => _ = @napping.swap_remove(seat)
    :carry_on => for awaited in @awaited() {
      _ = @napping.add(awaited)
      @expect_no_waking_until_play(awaited, party)
    }
    :play => @play(seat)
  }
}

// The server is about to play, and may have. It always has by the next step, so nobody has to sit
// out the ten seconds here.
fn Model.expect_no_waking_until_play(self, seat: Int, party: Party) {
  seen = party.seen_by(seat)
  has_played =
    seen.turns.size > @miles or seen.players.count(player => player.has_handed_in) > @handed_in.size
  expect seen.allowed.has(:wake) == (has_played and seen.stage is not :finished)
}

// Drives a few miles or hands in a sheet, so that a run gets to the end of the trip.
fn Model.move_on(edit self, party: Party) {
  for _ in 0..3 {
    if @awaited().first() is some(seat) { @ask(seat, :play, party) } else { @pass(4) }
    if @miles == 10 { return }
  }
}

fn Model.expect_screens_to_agree(self, party: Party) {
  for seat in 0..3 {
    seen = party.seen_by(seat)
    expect seen.turns.size == @miles and seen.stand_in_miles == @stand_in_miles
    expect seen.revealed.is_empty() != @is_over()
    expect [Action.nap, Action.wake, Action.carry_on].map(action => seen.allowed.has(action))
      == [Request.nap, Request.wake, Request.carry_on].map(request => @allows(seat, request))
    expect seen.allowed.has(:call_off) == @may_call_off(seat)
    for player in seen.players {
      expect player.is_napping == (@napping.has(player.seat) and not @is_over())
      expect player.is_awaited == @awaited().has(player.seat)
      expect player.has_handed_in == @handed_in.has(player.seat)
      expect player.stand_in_handed_in == @stand_in_sheets.has(player.seat)
    }
  }
}

test "naps and stand-ins follow the rules, whoever comes and goes" (pace: Pace, steps: [Step; 50])
    with scenarios {
  set_time_limit(5m)
  play(() => {
    fix_next_first_seat(0)
    party = departed(["ann", "bo", "cy"], pace, robots: 1)
    var model = Model { whole_wait: if pace is :live { 180 } else { 86_400 }, now: server_time() }
    for step in steps {
      match step {
        :ask(person, request) => model.ask(Int(person), request, party)
        :move_on => model.move_on(party)
        :pause => model.pass(4)
        :long_wait => {
          model.pass(80)  // The server has then played all that it can.
          model.pass(model.whole_wait - 80)
        }
      }

      if model.still_for >= 4 and model.due_seat() is not none { model.pass(0) }
      model.expect_screens_to_agree(party)
    }
  })
}

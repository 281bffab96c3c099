// The job that plays for robots, and as the stand-in of anyone who is napping. Each change is made
// in that player's name, under the same rules as everyone else's.
import random
import tasks
import server/backend { Tx }
import server/jobs
import server/private_rows { Private }
import server/saved_state { Operator }
import ../share/game { Guess }
import ./access
import ./guessing
import ./state { database, Sheet, State }
import ./tactics
import ./trip { Trip, robot_prefix }

// `when_due` looks as it starts, and then once a second. A staller could wake for each look, and
// nap in between so that nobody can carry on. So it's started afresh at times that they can't
// foresee.
pub fn add_job(edit router: backend.Router) {
  database.background(edit router, operator => {
    while not tasks.is_canceled() {
      tasks.limit_waits(time_until_restart(), () => play_when_due(operator))
    }
  })
}

const soonest_restart = 1s
const latest_restart = 10s

fn time_until_restart() -> Duration {
  soonest_restart + 1ms * Random.below((latest_restart - soonest_restart).ms())
}

fn play_when_due(operator: Operator) {
  jobs.when_due(
    database,
    db => db.trips.times(it => it.autopilot_due),
    (db, tx, id) => {
      seat = db.trips.get(id)?.seat_to_play() else panic("a trip that's due has a seat to play")
      tx.act_for(operator, seat.user_id)
      act(edit db, tx, id)
    },
  )
}

// Takes a turn or hands in guesses, for the robot or the napper that `tx` is for.
fn act(edit db: State, tx: Tx, id: Str) {
  // The server never plays for a person who is awake.
  proved require db.trips.row(id) is some(trip)
    and (tx.user_id.starts_with(robot_prefix) or trip.napping.has(tx.user_id))

  // Anyone who knew the seed could try each possible hand against what the autopilot then does.
  act_with_luck(edit db, tx, id, seed: Random.bytes(8).load_le64(0))
}

pub fn act_with_luck(edit db: State, tx: Tx, id: Str, seed: u64) {
  // All that the other players see of its hand is the turn that it chooses.
  claim (old db).trips.row(id) is some(was)
    and db.trips.row(id) is some(saved)
    and saved == Trip {
      ..was,
      turns: saved.turns,
      handed_in: saved.handed_in,
      stand_in_miles: saved.stand_in_miles,
      stand_in_sheets: saved.stand_in_sheets,
      changed_at: tx.now,
    }

  claim db.trips.differs_only_at((old db).trips, id)
  claim identical(db, State { ..old db, trips: db.trips, sheets: db.sheets })

  // Whether it takes a turn or hands in, its person's hunches stay on their sheet.
  claim every key: (Text, Int) {
    spec hunches = (old db).guesses_of(tx.user_id, key.0, key.1) else []
    spec guesses = db.guesses_of(tx.user_id, key.0, key.1) else []
    hunches.all(hunch => guesses.has(hunch))
  }

  var trip = db.trips.get(id) else panic("a trip that's due is there")
  seat = trip.seat_of(tx.user_id) else panic("the player has a seat")
  reader = access.actors_reader(tx)
  bags = db.hands.get((id, seat))?.read(reader)?.bags else panic("the player was dealt a hand")
  var rng = random.new(seed)

  if trip.stage() is :driving {
    turn = tactics.choose_turn(trip.rack(), bags, edit rng)
    trip.record_turn(tx.user_id, turn, tx.now)
  } else {
    chosen = tactics.choose_guesses(trip.miles(), trip.turn_order(), seat, bags, edit rng)
    guesses = filled_in(access.own_guesses(db, reader, id, seat), chosen)
    guessing.check_sheet(guesses, bags, trip, seat) catch _ {
      panic("the autopilot's sheet is whole")
    }

    db.sheets.put((id, seat), Private(tx.user_id, Sheet { guesses }))
    trip.record_hand_in(tx.user_id, tx.now)
  }

  db.trips.put(id, trip)
}

fn filled_in(hunches: [Guess], chosen: [Guess]) -> List<Guess> {
  hunches + chosen.filter(guess => not hunches.any(hunch => hunch.bag == guess.bag))
}

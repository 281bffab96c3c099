// Robots fill empty seats. A job plays for them, under the same rules as everyone else.
import calls
import random
import server/backend { Now, Tx, User }
import server/jobs
import server/private_rows { Private }
import ./access
import ./guessing
import ./state { database, Sheet, State }
import ./tactics
import ./trip { Seat, Trip, robot_prefix }

const names: List<Text> = ["Rusty", "Sprocket", "Dynamo", "Gasket"]

export mutation add(user: User, edit db: State, now: Now, id: Text) {
  var (trip, _) = access.trip_to(:arrange_seats, db, user, id, now)
  if access.seat_refusal(trip) is some(reason) { fail calls.forbidden(reason) }

  name = names.first_where(it => trip.seat_of(robot_prefix + it) is none)
    else panic("there's a name for every seat but the host's")
  trip.add_seat(robot_prefix + name, name)
  db.trips.put(id, trip)
}

pub fn add_job(edit router: backend.Router) {
  database.background(edit router, operator => {
    jobs.when_due(
      database,
      db => db.trips.times(it => it.robot_due),
      (db, tx, id) => {
        robot =
          db.trips.get(id)?.awaited_robot() else panic("a trip that's due is waiting for a robot")
        tx.act_for(operator, robot.user_id)
        act(edit db, tx, id)
      },
    )
  })
}

// Takes a turn or hands in guesses, as the robot that `tx` is for.
fn act(edit db: State, tx: Tx, id: Str) {
  // Anyone who knew the seed could try each possible hand against what the robot then does.
  act_with_luck(edit db, tx, id, seed: Random.bytes(8).load_le64(0))
}

pub fn act_with_luck(edit db: State, tx: Tx, id: Str, seed: u64) {
  // All that the other players see of its hand is the turn that it chooses.
  claim (old db).trips.row(id) is some(was)
    and db.trips.row(id) is some(now)
    and now == Trip { ..was, turns: now.turns, handed_in: now.handed_in, changed_at: tx.now }
  claim db.trips.differs_only_at((old db).trips, id)
  claim identical(db, State { ..old db, trips: db.trips, sheets: db.sheets })

  var trip = db.trips.get(id) else panic("a trip that's due is there")
  seat = trip.seat_of(tx.user_id) else panic("the robot has a seat")
  hand = db.hands.get((id, seat)) else panic("every seat was dealt a hand")
  bags = access.actors_bags(tx, hand) else panic("that hand is the robot's")
  var rng = random.new(seed)

  if trip.stage() is :driving {
    trip.turns.push(tactics.choose_turn(trip.rack(), bags, edit rng))
  } else {
    guesses = tactics.choose_guesses(trip.miles(), trip.turn_order(), seat, bags, edit rng)
    guessing.check_sheet(guesses, bags, trip, seat) catch _ { panic("a robot's sheet is whole") }
    db.sheets.put((id, seat), Private(tx.user_id, Sheet { guesses }))
    trip.handed_in.push(tx.user_id)
  }

  trip.changed_at = tx.now
  db.trips.put(id, trip)
}

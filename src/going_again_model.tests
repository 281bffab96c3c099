// After a trip, people come and go in any order. This compares where "Go again" leads with a plain
// model, which knows nothing of codes.
import server/scenarios
import ./account { joined }
import ./boarding
import ./driving
import ./home
import ./main { play }
import ./parties { Party, finished }
import ./robots
import ./trips

// All but Zed were on the finished trip.
type Person = ann | bo | cy | zed

type Step =
  | press(Person)
  | join_by_code(Person)
  | leave(Person)
  | remove(Person)
  | add_robot
  | set_off
  | call_off

// A trip that "Go again" started. Its host is the first of its people.
data Van {
  id: Text,
  people: List<Person>,
  robots: Int = 0,
  removed: List<Person> = [],
  has_left: Bool = false,
  is_called_off: Bool = false,
}

fn Van.is_boarding(self) -> Bool { not @has_left and not @is_called_off }
fn Van.riders(self) -> Int { @people.size + @robots }

// Takes a step on the server and in the model, unless it makes no sense for this van.
fn Van.follow(edit self, step: Step, last: Party) {
  host = last.players[Int(@people[0])]
  hosted = Party { id: @id, players: [host] }
  match step {
    :press(person) if person != :zed => @press(person, last)
    :join_by_code(person) if not @people.has(person) and @riders() < 5 => {
      expect last.players[Int(person)].send(Server.boarding.take_seat(hosted.code())) == @id
      @people.push(person)
    }
    :leave(person) if @people[1..].has(person) => {
      last.players[Int(person)].send(Server.boarding.give_up_seat(@id))
      @people.retain(other => other != person)
    }
    :remove(person) if @people[1..].has(person) => {
      host.send(Server.boarding.remove_player(@id, person.name))
      @people.retain(other => other != person)
      @removed.push(person)
    }
    :add_robot if @riders() < 5 => {
      host.send(Server.robots.add(@id))
      @robots += 1
    }
    :set_off if @riders() >= 2 => {
      host.send(hosted.depart_call())
      @has_left = true
    }
    :call_off => {
      host.send(Server.driving.call_off(@id))
      @is_called_off = true
    }
    else => {}
  }
}

fn Van.press(edit self, person: Person, last: Party) {
  (player, again) = (last.players[Int(person)], Server.trips.go_again(last.id))
  if @people.has(person) {
    expect player.send(again) == @id
  } else if @removed.has(person) {
    expect player.send(again) fails e and e.message == "The host removed you from the next trip."
  } else if @riders() == 5 {
    expect player.send(again) fails e and e.message == "All five seats are taken."
  } else {
    expect player.send(again) == @id
    @people.push(person)
  }
}

fn expect_screens_to_show(vans: [Van], last: Party) {
  for person in Person.all {
    listed = last.players[Int(person)].send(Server.home.overview(none, none)).current
    own = vans.filter(van => van.people.has(person) and not van.is_called_off).reversed()
    expect listed.map(trip => (trip.id, trip.players.filter_map(name => Person.from_name(name))))
      == own.map(van => (van.id, van.people))
  }

  returning = [Person.ann, Person.bo, Person.cy].filter(
    person => vans.any(van => van.is_boarding() and van.people.has(person))
  )
  for seat in 0..3 {
    expect last.seen_by(seat).going_again == returning.map(person => Text(person.name))
  }
}

test "going again leads to the van that's boarding, whoever has come and gone" (steps: [Step; 40])
    with scenarios {
  set_time_limit(2m)
  play(() => {
    var last = finished(["ann", "bo", "cy"]), vans = List<Van>()
    last.players.push(joined("zed"))
    for step in steps {
      if vans.find_where(van => van.is_boarding()) is some(next) {
        vans[next].follow(step, last)
      } else if step is :press(person) and person != :zed {
        id = last.players[Int(person)].send(Server.trips.go_again(last.id))
        vans.push(Van { id, people: [person] })
      }

      expect_screens_to_show(vans, last)
    }
  })
}

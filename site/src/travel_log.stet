// How far the van has come, and what everyone did on the way. That's the evidence for the guesses.
import ../../share/game { Load, trip_miles }
import ../../share/rack { Mile }
import ../../src/showing { TripView }
import ./picture { letter }

pub view MileMarkers(trip: TripView) {
  <ol class="markers" aria-label="{trip.turns.size} of {trip_miles} miles driven">
    for index, seat in trip.turn_order key index {
      <li
        class="marker seat-{seat}"
        class.passed={index < trip.turns.size}
        aria-current={if index == trip.turns.size { "step" }}
      >
        "{index + 1}"
        <span class="sr-only">" is {trip.players[seat].name}'s"</span>
      </li>
    }
  </ol>
}

pub view TravelLog(trip: TripView, load: Load) {
  live driven = rack.miles(load, trip.turns)

  <section class="card stack">
    <h2>"Travel log"</h2>
    if @driven.is_empty() {
      <p class="muted">"Every turn is written down here. Watch who protects what."</p>
    } else {
      <ol class="log">
        for back, mile in @driven.reversed() key mile.lost {
          index = @driven.size - 1 - back
          <li>
            <span class="marker passed seat-{trip.turn_order[index]}">"{index + 1}"</span>
            <p>{describe(trip, index, mile)}</p>
          </li>
        }
      </ol>
    }
  </section>
}

pub fn latest(trip: TripView, load: Load) -> Text {
  mile = rack.miles(load, trip.turns).last()
    else return "The {trip.my_bags.size} tagged bags are yours. Nobody else can see those tags."
  describe(trip, trip.turns.size - 1, mile)
}

pub fn describe(trip: TripView, index: Int, mile: Mile) -> Text {
  name = trip.players[trip.turn_order[index]].name
  player = if trip.stand_in_miles.has(index + 1) { "{name}'s stand-in" } else { name }
  moving = "moved the {mile.moved.name} from {letter(mile.turn.from)} to {letter(mile.turn.to)}"
  losing = "The {mile.lost.name} fell off {letter(mile.bumped)}"
  "{player} {moving} and strapped {letter(mile.turn.strap)}. {losing}."
}

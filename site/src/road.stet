// The van on the road, and the reader's turns.
import ../../share/game { Load, Turn }
import ../../share/rack
import ../../src/driving
import ../../src/showing { TripView }
import ./choice { Choice }
import ./luggage { Tag }
import ./picture { Picture, letter }
import ./players { Face }
import ./roof { Roof }
import ./scene { Scene }
import ./seats { whose_turn }
import ./travel_log

pub view Road(trip: TripView, load: Load) {
  // A choice is kept with its mile, so it's dropped if the turn is taken on another device.
  var chosen = (0, Choice.nothing_yet)

  live mile = trip.turns.size + 1
  live is_my_turn = trip.allowed.has(:take_turn)
  live choice: Choice = if @is_my_turn and @chosen.0 == @mile { @chosen.1 } else { :nothing_yet }
  live tags = trip.my_bags.map(bag => Tag { bag, seat: trip.my_seat, owner: "yours" })

  <Scene riders={trip.players.size} is_moving={trip.stage is :driving} bumps={trip.turns.size}>
    <Roof
      shown={Picture.of(load, trip.turns, @choice)}
      tags={@tags}
      choice={if @is_my_turn { some(@choice) } else { none }}
      on.press={@chosen = (@mile, @choice.after_pressing(value))}
    />
  </Scene>
  <section class="card prompt" class.mine={@is_my_turn} tabindex="-1">
    if whose_turn(trip) is some(player) { <Face player={player}/> }
    <div role="status">
      if @is_my_turn {
        <TurnAdvice trip={trip} load={load} choice={@choice}/>
      } else {
        <News trip={trip} load={load}/>
      }
    </div>
    if @choice is not :nothing_yet {
      <button on.click={@chosen = (@mile, :nothing_yet)}>"Start over"</button>
    }
    if @choice is :strapped(turn) {
      <button class="primary" on.click={await Server.driving.take_turn(trip.id, @mile, turn)}>
        "Drive on"
      </button>
    }
  </section>
}

view TurnAdvice(trip: TripView, load: Load, choice: Choice) {
  match choice {
    :nothing_yet => {
      <h2>"Your turn: take a top bag"</h2>
      <p>{travel_log.latest(trip, load)}</p>
    }
    :lifted(_) => {
      <h2>"Put it on another pile"</h2>
      <p>"Only a top bag can fall, so it covers the one below."</p>
    }
    :moved(_, _) => {
      <h2>"Now strap one pile"</h2>
      <p>"The bump hits the tallest of the other three, or the rearmost in a tie."</p>
    }
    :strapped(turn) => <Forecast trip={trip} load={load} turn={turn}/>
  }
}

view Forecast(trip: TripView, load: Load, turn: Turn) {
  coming = rack.miles(load, trip.turns + [turn]).last() else return

  <h2>"The {coming.lost.name} will fall off {letter(coming.bumped)}"</h2>
  if trip.my_bags.has(coming.lost) {
    <p class="danger">"That's one of yours!"</p>
  } else {
    <p>"That isn't one of yours."</p>
  }
}

view News(trip: TripView, load: Load) {
  if whose_turn(trip) is some(player) {
    if player.is_napping {
      <h2>"A stand-in is taking {player.name}'s turn"</h2>
    } else {
      <h2>"It's {player.name}'s turn"</h2>
    }
  } else {
    <h2>"You've arrived. Whose were the lost bags?"</h2>
  }
  <p>{travel_log.latest(trip, load)}</p>
}

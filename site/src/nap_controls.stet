// Taking a nap, coming back from one, and carrying on without someone.
import icons { Icon }
import ../../src/naps
import ../../src/showing { Player, TripView }
import ./words

pub view NapButton(trip: TripView) {
  if trip.allowed.has(:nap) {
    <button class="ghost small" on.click={await Server.naps.take_nap(trip.id)}>
      <Icon name={icons.moon}/>"Take a nap"
    </button>
  }
}

pub view NapBar(trip: TripView) {
  live awaited = trip.players.filter(player => player.is_awaited).map(name_and_progress)

  if trip.players[trip.my_seat].is_napping {
    <section class="card nap-bar">
      <p role="status"><strong>"You're napping. "</strong>"A stand-in is playing your seat."</p>
      if trip.allowed.has(:wake) {
        <button class="primary" on.click={await Server.naps.wake(trip.id)}>"I'm back"</button>
      } else {
        <p class="muted">"The others carried on, so you can come back in a few seconds."</p>
      }
    </section>
  } else if trip.allowed.has(:carry_on) {
    <section class="card nap-bar">
      <p role="status">
        <strong>"Still waiting for {words.listed(@awaited)}. "</strong>
        "A stand-in can play while they nap."
      </p>
      <button class="primary" on.click={await Server.naps.carry_on(trip.id)}>
        "Carry on without them"
      </button>
    </section>
  }
}

fn name_and_progress(player: Player) -> Text {
  progress = player.progress else return player.name
  "{player.name} ({words.how_far(progress)})"
}

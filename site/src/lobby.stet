// What players see while they wait for the trip to leave.
import browser { window }
import icons { Icon }
import router
import widgets/toasts
import ../../share/game { Pace, max_players, min_players }
import ../../src/boarding
import ../../src/driving
import ../../src/robots
import ../../src/showing { TripView }
import ../../src/trips
import ./scene { Driveway }

pub view Lobby(trip: TripView) {
  <Driveway riders={trip.players.size}/>
  <section class="card stack">
    <h2>"Who's coming?"</h2>
    <p class="muted">"There's room for two to five. Read out the code, or send the link."</p>
    <div class="row">
      <strong class="license-plate">
        for index, group in trip.code.bytes.chunks(4) key index {
          <span>{group.utf8_lossy()}</span>
        }
      </strong>
      <button on.click={await copy_link(trip.code)}>
        <Icon name={icons.link}/>"Copy the invitation link"
      </button>
    </div>
    <hr/>
    <PaceChoice trip={trip}/>
    <hr/>
    <SetOff trip={trip}/>
  </section>
}

view PaceChoice(trip: TripView) {
  <div class="row">
    if trip.allowed.has(:set_pace) {
      <div class="segmented" role="group" aria-label="Pace">
        for pace in Pace.all {
          <button
            aria-pressed={pace == trip.pace}
            on.click={await Server.trips.set_pace(trip.id, pace)}
          >
            {pace.title}
          </button>
        }
      </div>
    }
    <p class="muted">
      "A {trip.pace.title} trip waits {trip.pace.wait_in_words} for someone who has gone."
    </p>
  </div>
}

view SetOff(trip: TripView) {
  live is_alone = trip.players.size < min_players
  live names = trip.players.map(player => player.name)

  <div class="row">
    if trip.allowed.has(:depart) {
      <button
        class="primary"
        disabled={@is_alone}
        on.click={await Server.driving.depart(trip.id, @names)}
      >
        "Load up and go"
      </button>
      if trip.players.size < max_players {
        <button on.click={await Server.robots.add(trip.id)}>
          <Icon name={icons.bot}/>"Add a robot"
        </button>
      }
      if @is_alone {
        <p class="muted">"You need one more player. A robot will do."</p>
      }
    } else {
      <p>"Waiting for the host to set off."</p>
    }
    if trip.allowed.has(:give_up_seat) {
      <button class="end" on.click={give_up_seat(trip.id)}>"Give up my seat"</button>
    }
  </div>
}

// This outlives the trip's screen, which is refused as soon as the seat is gone.
action give_up_seat(id: Text) {
  skip if running

  await Server.boarding.give_up_seat(id)
  router.replace("/")
}

fn copy_link(code: Str) {
  if await Clipboard.write("{window.location.origin}/join/{code}") {
    toasts.show("The link is copied.", kind: :success)
  } else {
    toasts.show("Your browser wouldn't copy the link. Send the code instead.", kind: :error)
  }
}

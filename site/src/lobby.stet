// What players see while they wait for the trip to leave.
import browser { window }
import icons { Icon }
import widgets/toasts
import ../../src/showing { TripView }

pub view Lobby(trip: TripView) {
  <section class="card stack">
    <h2>"Who's coming?"</h2>
    <p class="muted">"There's room for two to five. Read out the code, or send the link."</p>
    <div class="row">
      <strong class="license-plate">{trip.code}</strong>
      <button on.click={await copy_link(trip.code)}>
        <Icon name={icons.link}/>"Copy the invitation link"
      </button>
    </div>
  </section>
}

fn copy_link(code: Str) {
  if await Clipboard.write("{window.location.origin}/join/{code}") {
    toasts.show("The link is copied.", kind: :success)
  } else {
    toasts.show("Your browser wouldn't copy the link. Send the code instead.", kind: :error)
  }
}

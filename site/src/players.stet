// The people in the van.
import avatar { Avatar }
import ../../share/game { bag_count }
import ../../src/boarding
import ../../src/progress { Progress }
import ../../src/showing { Player, TripView }
import ./nap_controls { NapButton }
import ./seats { whose_turn }
import ./words

// A player's initials, in the color of their seat.
pub view Face(player: Player) {
  <Avatar name={player.name} class="face seat-{player.seat}"/>
}

pub view PlayerList(trip: TripView) {
  <section class="card stack">
    <div class="row">
      <h2>"In the van"</h2>
      <span class="badge pace end">"{trip.pace.title} pace"</span>
    </div>
    <ul class="players" tabindex="-1">
      for player in trip.players { <PlayerRow trip={trip} player={player}/> }
    </ul>
    if not trip.my_bags.is_empty() {
      share = trip.my_bags.size
      <small class="muted">
        "You each packed {share} bags. The other {bag_count - share * trip.players.size} are a hitchhiker's."
      </small>
    }
    <NapButton trip={trip}/>
  </section>
}

view PlayerRow(trip: TripView, player: Player) {
  <li class="player">
    <Face player={player}/>
    <span class="name">{player.name}</span>
    if player.seat == trip.my_seat { <small class="muted">"you"</small> }
    if player.is_robot { <small class="muted">"robot"</small> }
    if player.is_host { <small class="muted">"host"</small> }
    <Badges status={status_of(trip, player)} progress={player.progress}/>
    if trip.allowed.has(:arrange_seats) and not player.is_host {
      <button
        class="ghost small end"
        aria-label="Remove {player.name}"
        on.click={await Server.boarding.remove_player(trip.id, player.name)}
      >
        "Remove"
      </button>
    }
  </li>
}

table Status | label: Str      | look: Literal {
  napping    | "Napping"       | "warning"
  has_strap  | "Has the strap" | "primary"
  handed_in  | "Handed in"     | "success"
  guessing   | "Guessing"      | ""
}

// A person who is awake and guessing has none, since their progress says so.
fn status_of(trip: TripView, player: Player) -> Status? {
  if player.is_napping { return :napping }
  if whose_turn(trip)?.seat == player.seat { return :has_strap }
  if trip.stage is not :guessing { return none }
  if player.has_handed_in { return :handed_in }
  if player.is_robot { :guessing } else { none }
}

// Whichever badge comes first moves them both to the end of the row.
view Badges(status: Status?, progress: Progress?) {
  if status is some(shown) { <span class="badge end {shown.look}">{shown.label}</span> }
  if progress is some(so_far) {
    <span class="badge progress" class.end={status is none}>{words.how_far(so_far)}</span>
  }
}

// The people in the van.
import avatar { Avatar }
import ../../share/game { Owner, bag_count }
import ../../src/boarding
import ../../src/robots
import ../../src/showing { Player, TripView }
import ./nap_controls { NapButton }
import ./words

pub fn seat_of(owner: Owner) -> Int? {
  if owner is :player(seat) { seat } else { none }
}

pub fn name_of(trip: TripView, owner: Owner) -> Text {
  if owner is :player(seat) { trip.players[seat].name } else { "Hitchhiker" }
}

// A player's initials, in the color of their seat.
pub view Face(player: Player) {
  <Avatar name={player.name} class="face seat-{player.seat}"/>
}

pub view PlayerList(trip: TripView) {
  <section class="card stack">
    <div class="row">
      <h2>"In the van"</h2>
      <span class="badge pace end">"{trip.pace.title} pace"</span>
    </div>
    <ul class="players" tabindex="-1">
      for player in trip.players { <PlayerRow trip={trip} player={player}/> }
    </ul>
    if not trip.my_bags.is_empty() {
      share = trip.my_bags.size
      <small class="muted">
        "You each packed {share} bags. The other {bag_count - share * trip.players.size} are a hitchhiker's."
      </small>
    }
    <NapButton trip={trip}/>
  </section>
}

view PlayerRow(trip: TripView, player: Player) {
  <li class="player">
    <Face player={player}/>
    <span class="name">{player.name}</span>
    if player.seat == trip.my_seat { <small class="muted">"you"</small> }
    if player.is_robot { <small class="muted">"robot"</small> }
    if player.is_host { <small class="muted">"host"</small> }
    if player.is_napping {
      <span class="badge warning end">"Napping"</span>
    } else if trip.stage is :guessing {
      if player.has_handed_in {
        <span class="badge success end">"Handed in"</span>
      } else if player.is_robot {
        <span class="badge end">"Guessing"</span>
      }
    } else if trip.stage is :driving and trip.turn_order.get(trip.turns.size) == player.seat {
      <span class="badge primary end">"Has the strap"</span>
    }
    if player.progress is some(progress) {
      <span class="badge progress" class.end={not player.is_napping}>
        {words.how_far(progress)}
      </span>
    }
    if trip.allowed.has(:arrange_seats) and not player.is_host {
      <button
        class="ghost small end"
        aria-label="Remove {player.name}"
        on.click={await Server.boarding.remove_player(trip.id, player.name)}
      >
        "Remove"
      </button>
    }
  </li>
}

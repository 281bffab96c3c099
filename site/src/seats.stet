// Who is in which seat of a trip, as the page shows it.
import ../../share/game { Owner }
import ../../src/showing { Player, TripView }

// The class `seat-N` gives something a player's color. style.css has none for this number, so what
// belongs to the hitchhiker, to an unknown owner or to someone who has left keeps its plain color.
pub const no_seat = -1

pub fn owners_seat(owner: Owner) -> Int? {
  if owner is :player(seat) { seat } else { none }
}

pub fn owners_name(trip: TripView, owner: Owner) -> Text {
  if owner is :player(seat) { trip.players[seat].name } else { "Hitchhiker" }
}

// It's none unless the van is on the road.
pub fn whose_turn(trip: TripView) -> Player? {
  if trip.stage is :driving { trip.players[trip.turn_order[trip.turns.size]] } else { none }
}

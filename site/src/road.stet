// The ten miles.
import ../../share/game { Load }
import ../../src/showing { TripView }
import ./luggage { Tag }
import ./picture { Picture }
import ./roof { Roof }
import ./scene { Scene }

pub view Road(trip: TripView, load: Load) {
  live tags = trip.my_bags.map(bag => Tag { bag, seat: trip.my_seat, owner: "yours" })

  <Scene riders={trip.players.size} is_moving={true}>
    <Roof shown={Picture.of(load)} tags={@tags}/>
  </Scene>
}

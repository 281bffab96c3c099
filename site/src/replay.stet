// The trip again, a mile at a time, now that everyone's bags can be seen.
import icons { Icon }
import ../../share/game { Load, trip_miles }
import ../../share/rack
import ../../src/showing { TripView }
import ./luggage { Tag }
import ./picture { Picture }
import ./roof { Roof }
import ./scene { Scene }
import ./travel_log

pub view Replay(trip: TripView, load: Load, tags: [Tag]) {
  var miles = 0
  live turns = trip.turns[..@miles].list()

  <div class="stack">
    <div class="controls">
      <button class="icon" aria-label="Previous mile" disabled={@miles == 0} on.click={@miles -= 1}>
        <Icon name={icons.chevron_left}/>
      </button>
      <input type="range" aria-label="Mile" min="0" max={trip_miles} value={edit @miles}/>
      <button
        class="icon"
        aria-label="Next mile"
        disabled={@miles == trip_miles}
        on.click={@miles += 1}
      >
        <Icon name={icons.chevron_right}/>
      </button>
    </div>
    <p class="caption" role="status">
      if rack.miles(load, @turns).last() is some(mile) {
        "Mile {@miles}: {travel_log.describe(trip, @miles - 1, mile)}"
      } else {
        "This is how the roof was loaded. The bags with no tag are the hitchhiker's."
      }
    </p>
    <Scene riders={trip.players.size} bumps={@miles}>
      <Roof shown={Picture.of(load, @turns)} tags={tags}/>
    </Scene>
  </div>
}

// The end of a trip: the scores, and who owned what.
import icons { Icon }
import router
import widgets/tabs
import ../../share/game { Bag, Load }
import ../../share/rack { Rack }
import ../../share/scoring
import ../../src/showing { TripView }
import ../../src/trips
import ./luggage { Luggage, Tag }
import ./replay { Replay }
import ./scoreboard { Scoreboard }
import ./seats { owners_name, owners_seat }
import ./words

table Part | title: Str {
  answers  | "Whose were the lost bags?"
  replay   | "Replay"
}

pub view Results(trip: TripView, load: Load) {
  var open_part = Part.answers
  live players_tags = Bag.all.map(bag => tag_for(trip, bag)).filter(tag => tag.seat is not none)
  live lost = Rack.after(load, trip.turns).fallen

  <Scoreboard trip={trip} lost={@lost}><GoAgain trip={trip}/></Scoreboard>
  <section class="card stack">
    <tabs.Tabs
      id="results"
      aria-label="Results"
      items={Part.all}
      selected={@open_part}
      on.select={@open_part = value}
    >
      view label(tab) { {tab.title} }
    </tabs.Tabs>
    <tabs.Panel id="results">
      if @open_part is :answers {
        <ul class="answers">
          for bag in @lost key bag { <Answer trip={trip} bag={bag}/> }
        </ul>
      } else {
        <Replay trip={trip} load={load} tags={@players_tags}/>
      }
    </tabs.Panel>
  </section>
}

view GoAgain(trip: TripView) {
  <div class="row">
    <button
      class="primary"
      on.click={
        id = await Server.trips.go_again(trip.id)
        router.push("/trips/{id}")
      }
    >
      "Go again"
    </button>
    if not trip.going_again.is_empty() {
      <p>"Already back in the van: {words.listed(trip.going_again)}"</p>
    }
  </div>
}

fn tag_for(trip: TripView, bag: Bag) -> Tag {
  owner = scoring.owner_of(bag, trip.revealed)
  Tag { bag, seat: owners_seat(owner), owner: owners_name(trip, owner) }
}

view Answer(trip: TripView, bag: Bag) {
  live owner = scoring.owner_of(bag, trip.revealed)

  <li>
    <Luggage bag={bag} tag={tag_for(trip, bag)}/>
    <div class="verdicts">
      for player in trip.players {
        suspect = trip.revealed[player.seat].suspect(bag) else continue
        <span class="badge" class.success={suspect == @owner}>
          if suspect == @owner {
            <Icon name={icons.check}/>
            "{player.name} got it"
          } else {
            "{player.name} said {owners_name(trip, suspect)}"
          }
        </span>
      }
    </div>
  </li>
}

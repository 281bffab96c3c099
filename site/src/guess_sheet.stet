// The bags that have fallen, and the reader's guesses at whose they were.
import ../../share/game { Bag, Guess, Load, Owner }
import ../../share/rack { Rack }
import ../../src/guessing
import ../../src/showing { TripView }
import ./luggage { Luggage }
import ./seats { no_seat, owners_name, owners_seat }
import ./words

// Its buttons do nothing while `is_paused`.
pub view GuessSheet(trip: TripView, load: Load, is_paused: Bool) {
  live lost = Rack.after(load, trip.turns).fallen
  live mysteries = @lost.filter(bag => not trip.my_bags.has(bag))
  live sheet = latest_guesses(trip, @mysteries)

  <Heading trip={trip}/>
  if not @lost.is_empty() {
    <ul class="lost" class.paused={is_paused}>
      for index, bag in @lost key bag {
        <LostBag
          trip={trip}
          bag={bag}
          mile={index + 1}
          suspect={@sheet.first_where(guess => guess.bag == bag)?.owner}
          is_paused={is_paused}
        />
      }
    </ul>
  }
  if trip.stage is :guessing {
    <HandIn
      trip={trip}
      sheet={@sheet}
      missing={@mysteries.size - @sheet.size}
      is_paused={is_paused}
    />
  }
}

// A guess shows at once, while it's still on its way to the server.
fn latest_guesses(trip: TripView, bags: [Bag]) -> List<Guess> {
  unsaved = Server.guessing.pencil_in.pending.filter(call => call.args.id == trip.id)
  written = trip.my_guesses + unsaved.map(call => call.args.guess)
  bags.filter_map(bag => written.last_where(guess => guess.bag == bag))
}

view Heading(trip: TripView) {
  <hgroup>
    <h2>"Lost on the road"</h2>
    if trip.turns.is_empty() {
      <p>"Nothing has fallen yet. It will."</p>
    } else if trip.stage is :driving {
      <p>"Pencil in whose you think each was. Only you can see your hunches."</p>
    } else {
      <p>"Each right guess is a point. The owners are shown once everyone has handed in."</p>
    }
  </hgroup>
}

view LostBag(trip: TripView, bag: Bag, mile: Int, suspect: Owner?, is_paused: Bool) {
  <li id="lost-{mile}">
    <Luggage bag={bag}/>
    if trip.my_bags.has(bag) {
      <p class="muted">"Yours. Keep a straight face."</p>
    } else {
      <div class="suspects">
        for owner in suspects(trip) key owners_name(trip, owner) {
          <button
            class="small seat-{owners_seat(owner) else no_seat}"
            aria-label="The {bag.name}: {owners_name(trip, owner)}"
            aria-pressed={suspect == owner}
            disabled={is_paused or not trip.allowed.has(:pencil_in)}
            on.click={Server.guessing.pencil_in(trip.id, Guess { bag, owner })}
          >
            {owners_name(trip, owner)}
          </button>
        }
      </div>
    }
    <small class="muted wide-only">
      "Mile {mile}, on {trip.players[trip.turn_order[mile - 1]].name}'s turn"
    </small>
  </li>
}

fn suspects(trip: TripView) -> List<Owner> {
  others = trip.players.filter(player => player.seat != trip.my_seat)
  others.map(player => Owner.player(player.seat)) + [Owner.hitchhiker]
}

view HandIn(trip: TripView, sheet: List<Guess>, missing: Int, is_paused: Bool) {
  live awaited = trip.players.filter(player => player.is_awaited).map(player => player.name)

  <div class="row" tabindex="-1">
    if trip.allowed.has(:hand_in) {
      <button
        class="primary"
        disabled={is_paused or missing > 0}
        on.click={await Server.guessing.hand_in(trip.id, sheet)}
      >
        "Hand in my guesses"
      </button>
      <p class="muted">
        if missing > 0 {
          "{missing.with_noun("bag still needs", "bags still need")} a guess."
        } else {
          "You can't change them afterward."
        }
      </p>
    } else if not trip.players[trip.my_seat].has_handed_in {
      <p class="muted">
        "Your stand-in hands in once everyone who is awake has, and keeps what you've penciled."
      </p>
    } else {
      <span class="badge success">"Yours are in"</span>
      <p role="status">
        if @awaited.is_empty() {
          "The last sheets are on their way."
        } else {
          "Waiting for {words.listed(@awaited)}."
        }
      </p>
    }
  </div>
}

// The card that holds the guess sheet. It moves above the van once the last bump has played.
import ../../share/game { Load }
import ../../src/showing { TripView }
import ./guess_sheet { GuessSheet }

// How long a bump takes to play, as `.falling` in roof.css has it.
const bump_time = 2.1s

// A finger may be on its way to where a button was before the sheet moved.
const pause_after_move = 1s

pub view LostBags(trip: TripView, load: Load) {
  var is_above_van = trip.stage is :guessing
  var is_paused = false

  // After the tenth mile there's nothing else to do, but an open screen shows the bump first.
  task bring_into_view {
    run while trip.stage is :guessing

    if not @is_above_van {
      await sleep(bump_time)
      @is_above_van = true
      @is_paused = true
    }

    if trip.players[trip.my_seat].has_handed_in { return }

    await next_draw()
    scroll_to_first_rows()
  }

  task end_pause {
    run while @is_paused

    await sleep(pause_after_move)
    @is_paused = false
  }

  <section class="card stack" class.above-van={@is_above_van}>
    <GuessSheet trip={trip} load={load} is_paused={@is_paused}/>
  </section>
}

// Long names can make the rows very tall, so the top of the page may not show three of them.
fn scroll_to_first_rows() {
  Window.scroll("html", 0, 0)
  Window.scroll_into_view("lost-3")
}

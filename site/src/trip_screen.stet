// One trip, from its first seat to its scores.
import tab
import widgets/dialog
import ../../src/chatter
import ../../src/driving
import ../../src/showing { TripView }
import ./back_seat { BackSeat }
import ./layout { Shell }
import ./lobby { Lobby }
import ./lost_bags { LostBags }
import ./nap_controls { NapBar }
import ./players { PlayerList }
import ./results { Results }
import ./road { Road }
import ./travel_log { MileMarkers, TravelLog }

view TripScreen(id: Text) at "/trips/{id}" in Shell {
  live trip = await Server.showing.show(id)
  live lines = await Server.chatter.lines(id)

  // The page stops following changes while it's hidden, but its title still shows.
  task refresh_title {
    run while not tab.visible and @trip.stage is :boarding | :driving | :guessing

    loop {
      await sleep(30s)
      Server.refresh()
    }
  }

  <title>{tab_title(@trip)}</title>
  <main class="trip">
    <header>
      <h1>{@trip.title}</h1>
      if @trip.stage is :driving | :guessing { <MileMarkers trip={@trip}/> }
    </header>
    <div class="stack"><Board trip={@trip}/></div>
    <aside class="stack">
      <PlayerList trip={@trip}/>
      <BackSeat id={id} lines={@lines}/>
      if @trip.load is some(load) {
        <TravelLog trip={@trip} load={load}/>
      }
      if @trip.allowed.has(:call_off) { <CallOffButton id={id}/> }
    </aside>
  </main>
}

fn tab_title(trip: TripView) -> Text {
  if trip.allowed.has(:take_turn) { return "Your turn · {trip.title}" }
  if trip.allowed.has(:hand_in) { "Your guesses are due · {trip.title}" } else { trip.title }
}

view Board(trip: TripView) {
  match (trip.stage, trip.load) {
    (:called_off, _) => <p class="card empty">
      "This trip was called off, so nobody finds out who owned what."
    </p>
    (_, none) => <Lobby trip={trip}/>
    (:finished, some(load)) => <Results trip={trip} load={load}/>
    (_, some(load)) => {
      <Road trip={trip} load={load}/>
      <LostBags trip={trip} load={load}/>
      <NapBar trip={trip}/>
    }
  }
}

view CallOffButton(id: Str) {
  <button
    class="ghost small"
    on.click={
      is_sure = await dialog.confirm(
        "Call off this trip?",
        detail: "It ends for everyone, with no scores, and the bags' owners stay secret.",
        accept: "Call it off",
        decline: "Keep going",
        is_destructive: true,
      )
      if is_sure { await Server.driving.call_off(id) }
    }
  >
    "Call off the trip"
  </button>
}

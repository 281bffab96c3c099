// One trip, from its first seat to its scores.
import ../../src/showing
import ./layout { Shell }
import ./lobby { Lobby }
import ./players { PlayerList }

view TripScreen(id: Text) at "/trips/{id}" in Shell {
  live trip = await Server.showing.show(id)

  <title>{@trip.title}</title>
  <main class="trip">
    <header><h1>{@trip.title}</h1></header>
    <div class="stack"><Lobby trip={@trip}/></div>
    <aside class="stack"><PlayerList trip={@trip}/></aside>
  </main>
}

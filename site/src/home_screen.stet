// The first screen, where someone plans a trip or goes back to one.
import widgets/relative_time { RelativeTime }
import ../../src/trips { Summary }
import ./layout { Field, Shell }

view HomeScreen() at "/" in Shell {
  live under_way = await Server.trips.list()

  <main class="flow">
    <form class="card" on.submit={await Server.trips.plan(form)}>
      <Field label="Where to?" name="title" placeholder="The seaside" required autocomplete="off"/>
      <button class="primary">"Plan a trip"</button>
    </form>
    <h2>"Your trips"</h2>
    <ul class="trip-cards">
      for summary in @under_way { <TripCard summary={summary}/> }
    </ul>
  </main>
}

view TripCard(summary: Summary) {
  <li class="card trip-card">
    <h3>{summary.title}</h3>
    <p>{summary.players.join(", ")}</p>
    <small class="muted">"Planned " <RelativeTime at={summary.planned_at} is_past={true}/></small>
  </li>
}

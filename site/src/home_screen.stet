// The first screen, where someone plans a trip or goes back to one.
import router
import widgets/relative_time { RelativeTime }
import ../../src/boarding
import ../../src/trips { Summary }
import ./layout { Field, Shell }

view HomeScreen() at "/" in Shell {
  live under_way = await Server.trips.list()

  <main class="flow">
    <div class="columns"><PlanForm/><CodeForm/></div>
    <h2>"Your trips"</h2>
    <ul class="trip-cards">
      for summary in @under_way { <TripCard summary={summary}/> }
    </ul>
  </main>
}

view PlanForm() {
  <form
    class="card"
    on.submit={
      id = await Server.trips.plan(form)
      router.push("/trips/{id}")
    }
  >
    <h2>"Host a trip"</h2>
    <Field label="Where to?" name="title" placeholder="The seaside" required autocomplete="off"/>
    <button class="primary">"Plan a trip"</button>
  </form>
}

view CodeForm() {
  <form
    class="card"
    on.submit={
      id = await Server.boarding.take_seat(form)
      router.push("/trips/{id}")
    }
  >
    <h2>"Join your friends"</h2>
    <Field
      label="Trip code"
      name="code"
      placeholder="K7M2XQ"
      required
      autocomplete="off"
      autocapitalize="characters"
    />
    <button>"Hop in"</button>
  </form>
}

view TripCard(summary: Summary) {
  <li class="card trip-card">
    <h3><a href="/trips/{summary.id}">{summary.title}</a></h3>
    <p>{summary.players.join(", ")}</p>
    <small class="muted"><RelativeTime at={summary.changed_at} is_past={true}/></small>
  </li>
}

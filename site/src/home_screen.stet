// The first screen, where someone plans a trip, joins one or goes back to one.
import router
import widgets/relative_time { RelativeTime }
import ../../src/boarding
import ../../src/home { Summary }
import ../../src/trips
import ./how_to_play { HowToPlay }
import ./layout { Field, Shell }
import ./poster { Poster }
import ./words

view HomeScreen(before: Text? = none, current_before: Text? = none) at "/" in Shell {
  live overview = await Server.home.overview(before, current_before)

  <main class="flow">
    if not @overview.current.is_empty() {
      <div class="stack under-way">
        <h2>"Under way"</h2><TripCards summaries={@overview.current}/>
        if @overview.older_current is some(cursor) {
          <a href="/?current_before={cursor}">"More trips under way"</a>
        }
      </div>
    }
    if before is none { <Poster><PlanForm/><CodeForm/></Poster> }
    if @overview.past.is_empty() {
      <section><h2>"New to the road?"</h2><HowToPlay/></section>
    } else {
      <section>
        <h2>"Past trips"</h2>
        <TripCards summaries={@overview.past}/>
        if @overview.older is some(cursor) { <a href="/?before={cursor}">"Older trips"</a> }
      </section>
    }
  </main>
}

view PlanForm() {
  <form
    class="card"
    on.submit={
      id = await Server.trips.plan(form)
      router.push("/trips/{id}")
    }
  >
    <h2>"Host your friends, or play with robots"</h2>
    <div class="one-line">
      <Field label="Where to?" name="title" placeholder="The seaside" required autocomplete="off"/>
      <button class="primary">"Plan a trip"</button>
    </div>
  </form>
}

view CodeForm() {
  <form
    class="card"
    on.submit={
      id = await Server.boarding.take_seat(form)
      router.push("/trips/{id}")
    }
  >
    <h2>"Been invited?"</h2>
    <div class="one-line">
      <Field
        label="Trip code"
        name="code"
        placeholder="K7M2 XQ4B 9TDR"
        required
        autocomplete="off"
        autocapitalize="characters"
      />
      <button>"Hop in"</button>
    </div>
  </form>
}

view TripCards(summaries: [Summary]) {
  <ul class="trip-cards">
    for summary in summaries {
      <li class="card trip-card" class.needs-me={summary.needs_me}>
        <h3><a href="/trips/{summary.id}">{summary.title}</a></h3>
        <p class="muted">{words.listed(summary.players)}</p>
        <div class="row">
          <span class="badge" class.primary={summary.needs_me}>{summary.status}</span>
          <small class="muted end"><RelativeTime at={summary.changed_at} is_past={true}/></small>
        </div>
      </li>
    }
  </ul>
}

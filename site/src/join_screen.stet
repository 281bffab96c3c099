// Where an invitation link leads.
import router
import ../../src/boarding
import ./layout { Shell }
import ./scene { Driveway }

view JoinScreen(code: Text) at "/join/{code}" in Shell {
  live invitation = await Server.boarding.invitation(code)

  <title>"Join {@invitation.title}"</title>
  <main class="flow narrow">
    <Driveway riders={1}/>
    <div class="card stack">
      <hgroup>
        <h1>{@invitation.title}</h1>
        <p>"A road trip with {@invitation.host}"</p>
      </hgroup>
      if @invitation.trip_id is some(id) {
        <a class="button primary" href="/trips/{id}">"Back to your seat"</a>
      } else if @invitation.refusal is some(reason) {
        <p class="alert warning">{reason}</p>
      } else {
        <button
          class="primary"
          on.click={
            id = await Server.boarding.take_seat(code)
            router.replace("/trips/{id}")
          }
        >
          "Hop in"
        </button>
      }
    </div>
  </main>
}

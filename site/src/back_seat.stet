// Where players plead, bargain and bluff.
import icons { Icon }
import ../../src/chatter { Line }
import ./seats { no_seat }

pub view BackSeat(id: Str, lines: [Line]) {
  var sent_count = 0

  <section class="card stack">
    <h2>"Back-seat chatter"</h2>
    <div class="lines" role="log" aria-label="Chatter" tabindex="0" follow={@sent_count}>
      if lines.is_empty() {
        <p class="muted">"Plead, bargain and bluff. None of it has to be true."</p>
      }
      for line in lines {
        <p class="line seat-{line.seat else no_seat}">
          <strong>{line.name}</strong> " {line.text}"
        </p>
      }
    </div>
    <form
      class="row"
      on.submit={
        await Server.chatter.say(id, form)
        form.reset()
        @sent_count += 1
      }
    >
      <div>
        <input
          name="text"
          aria-label="Say something"
          placeholder="Say something"
          required
          autocomplete="off"
        />
      </div>
      <button class="icon" aria-label="Send"><Icon name={icons.send}/></button>
    </form>
  </section>
}

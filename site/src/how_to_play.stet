// The rules, for the people who play.
import icons { Icon }
import widgets/dialog
import ../../share/game { Pace, points_per_bag, points_per_guess }

pub view HowToPlay() {
  <ol class="steps">
    <Step icon={icons.tag} title="Keep a secret">
      "Some of the bags on the roof are yours, and only you know which. The rest belong to your friends, or to a hitchhiker who isn't playing."
    </Step>
    <Step icon={icons.luggage} title="Move one, strap one">
      "On your turn, move one top bag to another pile. Then put the only strap on any pile you like."
    </Step>
    <Step icon={icons.zap} title="Hit the bump">
      "The tallest pile that isn't strapped loses its top bag. In a tie, it's the one nearest the rear."
    </Step>
    <Step icon={icons.trophy} title="Point the finger">
      "After ten miles, guess who owned the lost bags. Score {points_per_bag} for each of your bags that arrives, and {points_per_guess} for each right guess."
    </Step>
  </ol>
  <p class="muted small-print">
    <strong>"Napping. "</strong>
    "Once the van has left, you can take a nap, and a stand-in plays your seat until you press \"I'm back\". "
    "It knows only what you know, hands in last, and keeps every guess that you've penciled. What it does stands, and the score is still yours."
  </p>
  <p class="muted small-print">
    <strong>"If someone has gone. "</strong>
    "A Live trip waits {Pace.live.wait_in_words} for a turn or a hand-in, and a Slow one {Pace.slow.wait_in_words}. The host picks the pace while boarding. "
    "After that wait, anyone who is awake and isn't holding things up can carry on without those who are, and they then nap at least until the next turn or hand-in, or for ten seconds if that's sooner. "
    "From the tenth bump, everyone sees roughly how far along each person's guess sheet is, but not what's on it."
  </p>
  <p class="muted small-print">
    <strong>"Calling off. "</strong>
    "The host can call a trip off until its first turn is taken, or at any time before it finishes if all the other players are robots. "
    "Once the van has left, anyone aboard can call off an unfinished trip that has stood still for 24 hours, unless they're napping or it's waiting for them. Each turn or hand-in starts that count again. "
    "A called-off trip has no scores, and the bags' owners stay secret."
  </p>
}

view Step(icon: icons.Drawing, title: Str, children: view()) {
  <li>
    <Icon name={icon} class="picture"/>
    <div><strong>{title}</strong><p class="muted">children()</p></div>
  </li>
}

pub view HowToPlayButton() {
  var is_open = false

  <button class="ghost" on.click={@is_open = true}>"How to play"</button>
  if @is_open {
    <dialog.Dialog aria-label="The rules" on.close={@is_open = false}>
      <div class="stack">
        // With the focus on the button, a phone would open these at their end.
        <h2 tabindex="-1" autofocus>"Rules of the road"</h2>
        <HowToPlay/>
        <button class="primary" on.click={@is_open = false}>"Got it"</button>
      </div>
    </dialog.Dialog>
  }
}

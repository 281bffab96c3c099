// The game's pitch and a picture of it, beside whatever the reader should do next.
import ../../share/game { Bag }
import ./luggage { Tag }
import ./picture { Picture }
import ./roof { Roof }
import ./scene { Scene }

const close_call = Picture {
  piles: [
    [:cooler, :boots, :tent, :radio, :guitar, :cake],
    [:anchor, :laundry, :fern, :camera],
    [:books, :tackle, :picnic, :records, :drum, :gift, :trophy],
    [:tools, :games, :cookies, :lamp, :parasol],
  ],
  strap: 2,
  doomed: Bag.cake,
}

const own_bags: List<Bag> = [:guitar, :trophy, :cookies]

pub view Poster(children: view()) {
  <div class="poster">
    <hgroup>
      <h1>"Four piles. Ten bumps. " <em>"One good strap."</em></h1>
      <p>
        "A road trip for two to five friends. Save your luggage without letting on that it's yours."
      </p>
    </hgroup>
    <div class="stack">children()</div>
    <div class="art" aria-hidden="true">
      <Scene riders={4} is_moving={true}>
        <Roof shown={close_call} tags={own_bags.map(bag => Tag { bag, seat: 0, owner: "yours" })}/>
      </Scene>
    </div>
  </div>
}

// The four piles on the roof rack.
import ../../share/game { Bag, Pile }
import ./choice { Choice }
import ./luggage { Luggage, Tag }
import ./picture { Picture, letter }

// The piles can be pressed if there's a `choice`, which is when it's the reader's turn.
pub view Roof(shown: Picture, tags: [Tag] = [], choice: Choice? = none, on.press: Pile) {
  live row_percent = 100.0 / F64(shown.levels())

  // Bags are squeezed as a pile grows, but only so far. After that the drawing gets taller.
  <div class="roof" style.min-height="{shown.levels() * 28}px">
    <div class="bags" aria-hidden="true">
      for placed in shown.placed() {
        <div
          class="bag pile-{placed.pile}"
          class.lifted={shown.lifted == placed.bag}
          class.doomed={shown.doomed == placed.bag}
          class.falling={shown.falling == placed}
          style.bottom="{F64(placed.level) * @row_percent}%"
          style.height="{@row_percent}%"
          style.z-index={shown.levels() - placed.level}
        >
          <Luggage bag={placed.bag} tag={tag_on(placed.bag, tags)}/>
        </div>
      }
      if shown.strap is some(pile) {
        <div
          class="strap pile-{pile}"
          style.height="{F64(shown.piles[pile].size) * @row_percent}%"
        ></div>
      }
    </div>
    for pile, bags in shown.piles key pile {
      <div class="pile pile-{pile}" class.strapped={shown.strap == pile}>
        <PileLabel pile={pile} contents={in_words(bags, tags)} is_strapped={shown.strap == pile}/>
        if choice is some(so_far) {
          <button
            class="plain"
            disabled={so_far is :nothing_yet and bags.is_empty()}
            on.click={on.press(pile)}
          >
            <span>"{so_far.verb(pile)} {letter(pile)}"</span>
          </button>
        }
      </div>
    }
  </div>
}

view PileLabel(pile: Pile, contents: Str, is_strapped: Bool) {
  <span class="letter" aria-hidden="true">
    {letter(pile)}
    if pile == 0 { " · rear" }
    if pile == 3 { " · front" }
  </span>
  <p class="sr-only">
    "Pile {letter(pile)}"
    if is_strapped { ", strapped" }
    ", from the top: {contents}"
  </p>
}

fn tag_on(bag: Bag, tags: [Tag]) -> Tag? { tags.first_where(tag => tag.bag == bag) }

fn in_words(bags: [Bag], tags: [Tag]) -> Text {
  if bags.is_empty() { return "nothing" }
  names = bags.reversed().map(bag => {
    if tag_on(bag, tags) is some(tag) { "{bag.name} ({tag.owner})" } else { Text(bag.name) }
  })

  names.join(", ")
}

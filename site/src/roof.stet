// The four piles on the roof rack.
import ../../share/game { Bag }
import ./luggage { Luggage, Tag }
import ./picture { Picture, letter }

pub view Roof(shown: Picture, tags: [Tag] = []) {
  live row_percent = 100.0 / F64(shown.levels())

  <div class="roof">
    <div class="bags" aria-hidden="true">
      for placed in shown.placed() {
        <div
          class="bag pile-{placed.pile}"
          style.bottom="{F64(placed.level) * @row_percent}%"
          style.height="{@row_percent}%"
          style.z-index={shown.levels() - placed.level}
        >
          <Luggage bag={placed.bag} tag={tag_on(placed.bag, tags)}/>
        </div>
      }
    </div>
    for pile, bags in shown.piles key pile {
      <div class="pile pile-{pile}">
        <span class="letter" aria-hidden="true">
          {letter(pile)}
          if pile == 0 { " · rear" }
          if pile == 3 { " · front" }
        </span>
        <p class="sr-only">"Pile {letter(pile)}, from the top: {in_words(bags, tags)}"</p>
      </div>
    }
  </div>
}

fn tag_on(bag: Bag, tags: [Tag]) -> Tag? { tags.first_where(tag => tag.bag == bag) }

fn in_words(bags: [Bag], tags: [Tag]) -> Text {
  if bags.is_empty() { return "nothing" }
  names = bags.reversed().map(bag => {
    if tag_on(bag, tags) is some(tag) { "{bag.name} ({tag.owner})" } else { Text(bag.name) }
  })

  names.join(", ")
}

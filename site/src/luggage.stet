// How each bag looks. That's the same on every trip, so it says nothing about its owner.
import icons { Icon }
import ../../share/game { Bag }
import ./seats { no_seat }

// A luggage tag, for a bag whose owner the reader knows. `seat` is none for the hitchhiker.
pub data Tag { bag: Bag, seat: Int?, owner: Text }

pub view Luggage(bag: Bag, tag: Tag? = none) {
  <span
    class="luggage shape-{Int(bag) % 4} cloth-{Int(bag) % 7} seat-{tag?.seat else no_seat}"
    class.owned={tag?.seat is not none}
  >
    <Icon name={sticker(bag)}/>
    <span class="contents">{bag.name}</span>
    if tag is some(known) {
      <span class="tag">{known.owner}</span>
    }
  </span>
}

table sticker(bag: Bag) -> icons.Drawing {
  :anchor  => icons.anchor
  :books   => icons.book_open
  :boots   => icons.footprints
  :cake    => icons.cake
  :camera  => icons.camera
  :carrots => icons.carrot
  :clock   => icons.alarm_clock
  :coffee  => icons.coffee
  :cookies => icons.cookie
  :cooler  => icons.snowflake
  :drum    => icons.drum
  :fern    => icons.sprout
  :games   => icons.dice_5
  :gift    => icons.gift
  :globe   => icons.globe
  :guitar  => icons.guitar
  :lamp    => icons.lamp
  :laundry => icons.shirt
  :paints  => icons.palette
  :parasol => icons.umbrella
  :picnic  => icons.sandwich
  :radio   => icons.boom_box
  :records => icons.disc_3
  :tackle  => icons.fish
  :tent    => icons.tent
  :tools   => icons.wrench
  :trophy  => icons.trophy
  :weights => icons.dumbbell
}

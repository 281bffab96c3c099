// What's drawn on the roof at one moment.
import ../../share/game { Bag, Load, Pile, starting_height }
import ../../share/rack { Rack }

pub data Picture { piles: List<List<Bag>> }

pub fn Picture.of(load: Load) -> Picture { Picture { piles: Rack(load).piles } }

pub data Placed { key bag: Bag, pile: Pile, level: Int }

// The bags are always in the same order, so that one which is moved keeps its element, and slides.
pub fn Picture.placed(self) -> List<Placed> {
  var all = List<Placed>()
  for pile, bags in @piles {
    for level, bag in bags { all.push(Placed { bag, pile, level }) }
  }

  all.sorted_by(it => Int(it.bag))
}

// How many bags high the drawing is. It leaves room to lift one.
pub fn Picture.levels(self) -> Int {
  tallest = @piles.map(pile => pile.size).max() else 0
  max(tallest + 1, starting_height + 2)
}

pub table letter(pile: Pile) -> Str {
  0    => "A"
  1    => "B"
  2    => "C"
  else => "D"
}

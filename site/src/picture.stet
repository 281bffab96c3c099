// What's drawn on the roof at one moment.
import ../../share/game { Bag, Load, Pile, Turn, starting_height }
import ../../share/rack { Rack }
import ./choice { Choice }

// `doomed` would fall if the player went ahead. `falling` was lost in the latest mile, and is no
// longer in a pile.
pub data Picture {
  piles: List<List<Bag>>,
  strap: Pile? = none,
  lifted: Bag? = none,
  doomed: Bag? = none,
  falling: Placed? = none,
}

pub data Placed { key bag: Bag, pile: Pile, level: Int }

pub fn Picture.of(load: Load, turns: [Turn], choice: Choice = :nothing_yet) -> Picture {
  var current = Rack.after(load, turns)
  var picture = Picture { piles: current.piles }
  if rack.miles(load, turns).last() is some(mile) {
    picture.strap = mile.turn.strap
    picture.falling = Placed {
      bag: mile.lost,
      pile: mile.bumped,
      level: current.piles[mile.bumped].size,
    }
  }

  match choice {
    :nothing_yet => {}
    :lifted(from) => picture.lifted = current.piles[from].last()
    :moved(from, to) => picture.repack(from, to, strap: none)
    :strapped(turn) => {
      picture.repack(turn.from, turn.to, strap: turn.strap)
      picture.doomed = current.drive(turn).lost
    }
  }

  picture
}

fn Picture.repack(edit self, from: Pile, to: Pile, strap: Pile?) {
  bag = @piles[from].pop() else panic("an empty pile can't be taken from")
  @piles[to].push(bag)
  @strap = strap
}

// The bags are always in the same order, so that one which is moved keeps its element, and slides.
pub fn Picture.placed(self) -> List<Placed> {
  var all = List<Placed>()
  for pile, bags in @piles {
    for level, bag in bags { all.push(Placed { bag, pile, level }) }
  }

  if @falling is some(lost) { all.push(lost) }
  all.sorted_by(it => Int(it.bag))
}

// How many bags high the drawing is. It leaves room to lift one.
pub fn Picture.levels(self) -> Int {
  tallest = @piles.map(pile => pile.size).max() else 0
  max(tallest + 1, starting_height + 2)
}

pub table letter(pile: Pile) -> Str {
  0    => "A"
  1    => "B"
  2    => "C"
  else => "D"
}

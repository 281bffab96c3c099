// The terms of the game, which the server and the page both use.

pub const min_players = 2
pub const max_players = 5
pub const trip_miles = 10
pub const points_per_bag = 2
pub const points_per_guess = 1

pub const pile_count = 4

// At this height there's always a bag outside the strap for a bump to take. `Rack.drive` proves
// that.
pub const starting_height = 7
pub const bag_count = pile_count * starting_height

// A bag is known by what's in it.
pub type Bag =
  | anchor
  | books
  | boots
  | cake
  | camera
  | carrots
  | clock
  | coffee
  | cookies
  | cooler
  | drum
  | fern
  | games
  | gift
  | globe
  | guitar
  | lamp
  | laundry
  | paints
  | parasol
  | picnic
  | radio
  | records
  | tackle
  | tent
  | tools
  | trophy
  | weights

expect Bag.all.size == bag_count

// The bags as they're first stacked, a pile at a time, from the rear and from the bottom.
pub type Load = List<Bag> where it.size == bag_count

// Pile 0 is at the rear of the van.
pub type Pile = Int where 0 <= it < pile_count, "Choose one of the four piles."

pub data Turn { from: Pile, to: Pile, strap: Pile }
  where from != to, "Move the bag to a different pile."

pub type Owner = player(seat: Int) | hitchhiker

pub data Guess { bag: Bag, owner: Owner }

// `wait` is how long a trip has to stand still before it can carry on without someone.
pub table Pace | title: Str | wait: Duration | wait_in_words: Str {
  live         | "Live"     | 3m             | "3 minutes"
  slow         | "Slow"     | 24h            | "24 hours"
}

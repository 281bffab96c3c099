// Loading the roof, and deciding who owns what.
import ../share/game { Bag, Load, starting_height }

// Bags in the top three rows are far likelier to fall, so those are shared out by themselves.
const exposed_rows = 3

// Every possible number of players divides this, so each player is as likely to go first.
const lot_count = 60

// All the luck in a trip. It's drawn before the transaction, so it suits any number of players.
pub type Deal { pub readonly load: Load, exposed: List<Bag>, buried: List<Bag>, lot: Int }

pub fn Deal.draw() -> Deal {
  load = shuffled(Bag.all)
  var exposed = List<Bag>(), buried = List<Bag>()
  for pile in load.chunks(starting_height) {
    buried.extend(pile[..starting_height - exposed_rows])
    exposed.extend(pile[starting_height - exposed_rows..])
  }

  Deal { load, exposed: shuffled(exposed), buried: shuffled(buried), lot: Random.below(lot_count) }
}

// This doesn't use a seeded generator, since the load, which everyone sees, could give its seed
// away.
fn shuffled(bags: [Bag]) -> List<Bag> {
  var order = bags.list()
  for last in reverse 1..order.size { order.swap(last, Random.below(last + 1)) }
  order
}

pub fn Deal.first_seat(self, players: Int) -> Int { @lot % players }

pub fn Deal.bags_for(self, seat: Int, players: Int) -> List<Bag> {
  bags = share_of(@exposed, seat, players) + share_of(@buried, seat, players)
  bags.sorted_by(bag => Int(bag))
}

// The hitchhiker has a share too, and whatever is left over.
fn share_of(bags: [Bag], seat: Int, players: Int) -> List<Bag> {
  size = bags.size / (players + 1)
  bags[seat * size..(seat + 1) * size].list()
}

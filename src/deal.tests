import random

// With these, every trip gets the same deal, so a turn or a sheet that worked once can be replayed.
pub data LoadedDice { seed: Int }

pub LoadedDice is Dice {
  fn below(self, limit: Int) -> Int {
    var rng = random.stream(@seed, limit)
    rng.below(limit)
  }
}

// Fixes the next deal, for three players. `is_traded` changes who owns the second and third seats'
// bags and the hitchhiker's. The load, the first seat's bags and who goes first stay the same.
pub fn fix_next_deal(is_traded: Bool, first_seat: Int = 0) {
  fix_shuffle(28, kept: 28)
  fix_shuffle(12, kept: if is_traded { 3 } else { 12 })
  fix_shuffle(16, kept: if is_traded { 4 } else { 16 })
  Dice.below.answer_next(first_seat)
}

pub fn fix_next_first_seat(seat: Int) { fix_next_deal(is_traded: false, first_seat: seat) }

// The shuffle leaves its first `kept` bags where they are, and reverses the rest.
fn fix_shuffle(size: Int, kept: Int) {
  for last in reverse 1..size { Dice.below.answer_next(min(last, kept + size - 1 - last)) }
}

test "players get equal shares, equally exposed, and no bag has two owners" {
  (players, owned, exposed) = each((2, 9, 4), (3, 7, 3), (4, 5, 2), (5, 4, 2))
  for _ in 0..20 {
    deal = Deal.draw()
    expect deal.load.sorted_by(bag => Int(bag)) == Bag.all

    var dealt = List<Bag>()
    for seat in 0..players {
      bags = deal.bags_for(seat, players)
      expect bags.size == owned
      expect bags.count(bag => deal.load.find(bag) is some(at) and at % 7 >= 4) == exposed
      dealt += bags
    }

    expect dealt.all(bag => dealt.count(other => other == bag) == 1)
  }
}

test "anyone may go first, and a bag's place doesn't say whose it is" {
  deals = List.filled_by(200, _ => Deal.draw())
  for seat in 0..5 {
    expect deals.any(deal => deal.first_seat(5) == seat)
    for place in 0..28 {
      expect deals.any(deal => deal.bags_for(seat, 5).has(deal.load[place]))
    }
  }
}

// In these two, each bound is over six standard deviations from an even share.
test "no place on the roof favors one player" {
  var counts = Map<(Int, Int), Int>()
  for _ in 0..20_000 {
    deal = Deal.draw()
    for seat, hand in deal.hands(3) {
      for place, bag in deal.load {
        if hand.has(bag) { counts.get_or_insert((place, seat), 0) += 1 }
      }
    }
  }

  expect counts.size == 28 * 3
  for _, count in counts { expect 4600 <= count <= 5400 }
}

test "each order of four bags is as likely as any other" {
  var counts = Map<List<Bag>, Int>()
  for _ in 0..24_000 { counts.get_or_insert(shuffled(Bag.all[..4]), 0) += 1 }
  expect counts.size == 24
  for _, count in counts { expect 800 <= count <= 1200 }
}

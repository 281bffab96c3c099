// What makes a deal fair. These judge deal.stet, so never merge the two.
import ../share/game { Bag, Load }

pub fn has_each_bag_once(load: Load) -> Bool {
  claim result == every bag: Bag { load.count_of(bag) == 1 }

  prove every bag: Bag { Bag.all.has(bag) }
  prove every bag: Bag { load.count_of(bag) == load.count(other => other == bag) }
  Bag.all.all(bag => load.count(other => other == bag) == 1)
}

// `hands` has the bags of each seat.
pub fn hands_are_fair(hands: [List<Bag>]) -> Bool {
  every seat, hand in hands {
    not hand.is_empty() and every other in 0..seat {
      hands[other].size == hand.size and hand.all(bag => not hands[other].has(bag))
    }
  }
}

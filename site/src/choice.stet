// A turn that a player is putting together. It takes three presses, each on a pile.
import ../../share/game { Pile, Turn }

pub type Choice = nothing_yet | lifted(from: Pile) | moved(from: Pile, to: Pile) | strapped(Turn)

pub fn Choice.after_pressing(self, pile: Pile) -> Choice {
  match self {
    :nothing_yet => :lifted(pile)
    :lifted(from) if from == pile => :nothing_yet
    :lifted(from) => :moved(from, pile)
    :moved(from, to) => :strapped(Turn { from, to, strap: pile })
    :strapped(turn) => :strapped(Turn { ..turn, strap: pile })
  }
}

// What pressing this pile would do.
pub fn Choice.verb(self, pile: Pile) -> Text {
  match self {
    :nothing_yet => "Take from"
    :lifted(from) if from == pile => "Put back on"
    :lifted(_) => "Put on"
    else => "Strap"
  }
}

// The code that lets someone take a seat. It can be read out across a room, but not guessed.
import calls
import ./state { State }
import ./trip_rules

// There are no vowels, so that a code spells nothing, and no 0, 1 or L, which are easily misread.
const alphabet = "23456789BCDFGHJKMNPQRSTVWXYZ"
const length = 12

pub type NewCode = Text where trip_rules.is_too_long_to_guess(it)

pub fn draw() -> NewCode {
  var code = ""
  for _ in 0..length { code.push(alphabet[Random.below(alphabet.size)]) }
  code
}

pub fn check_unused(db: State, code: Str) {
  if db.trips.find(it => it.code, code) is not none
      or db.trips.find(it => it.first_code, code) is not none {
    fail calls.invalid("By bad luck, that drew another trip's code. Try again.")
  }
}

// Forgives lower case, spaces and hyphens in a code that someone typed.
pub fn tidy(typed: Str) -> Text { typed.upper_ascii().replace(" ", "").replace("-", "") }

expect tidy(" k7m-2xq ") == "K7M2XQ"

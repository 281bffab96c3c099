import ../../src/progress { Progress }

// Joins names as a sentence would.
pub fn listed(names: [Text]) -> Text {
  last = names.last() else return ""
  if names.size == 1 { last } else { "{names[..names.size - 1].join(", ")} and {last}" }
}

expect listed(["Ann"]) == "Ann"
expect listed(["Ann", "Bo", "Cy"]) == "Ann, Bo and Cy"

pub fn how_far(progress: Progress) -> Text {
  match progress {
    :exactly(0) => "Not started"
    :exactly(count) => "{count} guessed"
    :at_least(count) => "{count}+ guessed"
  }
}

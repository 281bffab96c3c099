import test_tabs { css }
import server/scenarios
import ./account { joined }
import ./boarding
import ./main { play }
import ./parties { boarded }

// One client can try 100,000 codes a second, and any trip's will do.
test "a stranger who tries codes for a day is very unlikely to hit one of 10,000 trips"
    with scenarios {
  play(() => {
    possible_codes = alphabet.size.pow(tidy(boarded(["ann"]).code()).size)
    expected_hits = 100_000.0 * 86_400.0 * 10_000.0 / F64(possible_codes)
    expect expected_hits < 0.001
  })
}

test "a code fits a phone in three groups, and can be typed that way" with scenarios, test_tabs {
  play(() => {
    party = boarded(["ann"])
    tab = party.open(0)
    tab.resize(320, 700)
    groups = tab.texts(css(".license-plate span"))
    expect groups.size == 3 and not tab.overflows_horizontally(css(".row:has(.license-plate)"))
    expect joined("bo").send(Server.boarding.take_seat(groups.join(" "))) == party.id
  })
}

test "any character can come at any place in a code" {
  drawn = List.filled_by(1000, _ => draw())
  for place in 0..12 { expect Set.of(drawn.map(code => code[place])).size == 28 }
}

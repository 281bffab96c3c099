import server/scenarios
import ./main { play }
import ./parties { boarded }

// One client can try 100,000 codes a second, and any trip's will do.
test "a stranger who tries codes for a day is very unlikely to hit one of 10,000 trips"
    with scenarios {
  play(() => {
    possible_codes = alphabet.size.pow(tidy(boarded(["ann"]).code()).size)
    expected_hits = 100_000.0 * 86_400.0 * 10_000.0 / F64(possible_codes)
    expect expected_hits < 0.001
  })
}

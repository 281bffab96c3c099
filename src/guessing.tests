import tasks
import test_tabs { BoundingBox, BrowserTab, css }
import server/scenarios { becomes_true, wait }
import ./deal { fix_next_first_seat }
import ./driving
import ./main { play }
import ./parties { Party, arrived, departed, departed_with_bo_first, server_time }

test "a guess has to be at someone else's lost bag, and name someone else" with scenarios {
  play(() => {
    party = departed(["ann", "bo"])
    party.drive_through(9)
    (own, lost) = (party.seen_by(0).my_bags, party.lost_bags())
    for bag in Bag.all.filter(it => own.has(it) or not lost.has(it)) {
      call = Server.guessing.pencil_in(party.id, Guess { bag, owner: :hitchhiker })
      expect party.refusal(0, call) == "You can only guess at a lost bag that isn't yours."
    }

    for seat in [-1, 0, 2] {
      call = Server.guessing.pencil_in(party.id, party.sheet_naming(0, :player(seat))[0])
      expect party.refusal(0, call) == "Choose another player, or the hitchhiker."
    }
  })
}

test "a sheet is handed in whole, after the tenth mile, and is then final" with scenarios {
  play(() => {
    party = departed(["ann", "bo"])
    party.drive_through(9)
    early = Server.guessing.hand_in(party.id, party.sheet_naming(0, :hitchhiker))
    expect party.refusal(0, early) == "Guesses are handed in after the tenth mile."

    party.drive_through(10)
    sheet = party.sheet_naming(0, :player(1))
    for uneven in [sheet[1..].list(), sheet + sheet[..1], sheet[1..] + sheet[1..2]] {
      expect party.refusal(0, Server.guessing.hand_in(party.id, uneven))
        .starts_with("Make one guess")
    }

    expect party.hand_in(0, :player(0)) fails e and e.message.starts_with("Choose another player")

    party.hand_in(0)
    for call in [
      Server.guessing.hand_in(party.id, sheet),
      Server.guessing.pencil_in(party.id, sheet[0]),
    ] {
      expect party.refusal(0, call) == "You've already handed in your guesses."
    }
  })
}

test "the owners are shown once the last sheet is in, even if the last two come together"
    with scenarios {
  play(() => {
    party = arrived(["ann", "bo", "cy"])
    party.hand_in(0)
    for seat in 0..3 { expect party.seen_by(seat).revealed.is_empty() }

    calls_at_once =
      [1, 2].map(seat => Server.guessing.hand_in(party.id, party.sheet_naming(seat, :player(0))))
    replies = tasks.map_index(2, i => party.players[i + 1].post_call(calls_at_once[i]))
    expect replies.all(reply => reply.status() == 200)
    expect party.seen_by(0).revealed.map(secrets => secrets.bags)
      == [0, 1, 2].map(seat => party.seen_by(seat).my_bags)
    expect party.refusal(0, Server.driving.call_off(party.id)) == "This trip is over."
  })
}

// ## Through the page

fn choice_of(guess: Guess, name: Str) -> Text { "The {guess.bag.name}: {name}" }

test "a hunch on the road is kept, can be changed, and is handed in with the rest"
    with scenarios, test_tabs {
  play(() => {
    party = departed(["ann", "bo", "cy"])
    party.drive_through(6)
    (ann, bo, hunch) = (party.open(0), party.open(1), party.sheet_naming(0, :player(2))[0])
    ann.click(choice_of(hunch, "Hitchhiker"))
    ann.click(choice_of(hunch, "cy"))
    ann.reload()
    expect ann.texts(css(".suspects [aria-pressed=true]")) == ["cy"]
    expect not ann.is_visible("Hand in my guesses")

    party.drive_through(10)
    ann.reload()
    expect ann.texts(css(".lost .contents")) == party.lost_bags().map(bag => Text(bag.name))
    rest = party.sheet_naming(0, :player(1))[1..].list()
    expect ann.is_visible("{rest.size} bags still need a guess.")
    for guess in rest {
      expect ann.is_disabled("Hand in my guesses")
      ann.click(choice_of(guess, "bo"))
    }

    ann.click("Hand in my guesses")
    expect party.seen_by(0).my_guesses == [hunch] + rest
    expect ann.is_disabled(choice_of(hunch, "bo")) and ann.is_visible("Waiting for bo and cy.")
    expect becomes_true(2s, () => bo.texts(css(".player:has(.success) .name")) == ["ann"])
    expect bo.count(css(".suspects [aria-pressed=true]")) == 0
  })
}

test "a guess shows at once, while it's on its way to the server" with scenarios, test_tabs {
  play(() => {
    party = arrived(["ann", "bo"])
    (tab, hunch) = (party.open(0), party.sheet_naming(0, :player(1))[0])
    tab.set_network(:late_request(5s))
    tab.click(choice_of(hunch, "bo"))
    expect tab.texts(css(".suspects [aria-pressed=true]")) == ["bo"]
    expect party.seen_by(0).my_guesses.is_empty()
    tab.set_network(:ok)
    wait(10s)
    expect party.seen_by(0).my_guesses == [hunch]
  })
}

test "on a phone, a guess shows the whole of a long name, since only its end may differ"
    with scenarios, test_tabs {
  play(() => {
    long_name = "bartholomew-fitzgerald-montgomery-wellington"
    party = arrived(["ann", long_name])
    tab = party.open(0)
    tab.resize(360, 700)
    expect not tab.overflows_horizontally(
      choice_of(party.sheet_naming(0, :player(1))[0], long_name)
    )
    expect not tab.overflows_horizontally(css("html"))
  })
}

// Whether the first three rows lie between the page's header and its foot or the nap bar.
fn first_rows_are_in_view(tab: BrowserTab) -> Bool {
  header = tab.bounding_box(css(".shell > header"))
  foot = if tab.is_visible("I'm back") { tab.bounding_box(css(".nap-bar")).y } else { 800.0 }
  tab.bounding_boxes(css(".lost li"))[..3].all(row => {
    row.y >= max(0.0, header.y + header.height) and row.y + row.height <= foot
  })
}

test "once the tenth bump has played, the sheet's first rows are in view"
    with scenarios, test_tabs {
  set_time_limit(2m)
  (width, is_napping) = (each(1280, 390), each(false, true))
  play(() => {
    fix_next_first_seat(0)
    party = departed(["annabelle", "bartholomew", "christabel", "demetrius", "evangeline"])
    party.drive_through(9)
    if is_napping { party.nap(0) }
    tab = party.open(0)
    tab.resize(width, 800)
    tab.scroll_by(css("html"), 0.0, each(0.0, 5000.0))
    party.drive_through(10)
    wait(1s)
    expect tab.bounding_box(css(".scene")).y < tab.bounding_box(css(".lost")).y
    wait(2s)
    expect first_rows_are_in_view(tab)

    tab.visit("/")
    tab.visit(party.address())
    expect first_rows_are_in_view(tab) and not tab.overflows_horizontally(css("html"))
    hunch = party.sheet_naming(0, :hitchhiker)[0]
    tab.click(choice_of(hunch, "Hitchhiker"))
    expect becomes_true(2s, () => party.seen_by(0).my_guesses == [hunch])

    // It's brought into view once, and not again with each bit of news.
    tab.scroll_by(css("html"), 0.0, 5000.0)
    party.hand_in(1)
    wait(3s)
    expect not first_rows_are_in_view(tab)
  })
}

// Ann has a hunch for each bag that has fallen and isn't hers, and is looking at her sheet.
fn penciling_before_the_tenth_bump(width: Int) -> (Party, BrowserTab) {
  party = departed_with_bo_first()
  party.drive_through(9)
  party.pencil_in(0, party.sheet_naming(0, :hitchhiker).size)
  tab = party.open(0)
  tab.resize(width, 800)
  tab.scroll_by(css("html"), 0.0, tab.bounding_box(css(".lost")).y - 460.0)
  (party, tab)
}

// This goes by position, since `tap` refuses a button that's disabled.
fn put_a_finger_on(tab: BrowserTab, label: Str) {
  (sheet, button) = (tab.bounding_box(css(".lost")), tab.bounding_box(label))
  tab.finger_down(css(".lost"), button.x - sheet.x + 8.0, button.y - sheet.y + 8.0)
  tab.finger_up()
}

test "a tap just after the sheet has moved does nothing, and a second later it's saved"
    with scenarios, test_tabs {
  set_time_limit(2m)
  play(() => {
    (party, tab) = penciling_before_the_tenth_bump(390)
    party.drive_through(10)
    party.pencil_in(0, party.sheet_naming(0, :hitchhiker).size)
    (hunches, change) = (party.seen_by(0).my_guesses, party.sheet_naming(0, :player(1))[0])
    expect becomes_true(3s, () => tab.count(css(".above-van")) == 1)

    wait(500ms)
    put_a_finger_on(tab, choice_of(change, "bo"))
    wait(1s)
    expect party.seen_by(0).my_guesses == hunches
    put_a_finger_on(tab, choice_of(change, "bo"))
    expect becomes_true(1s, () => party.seen_by(0).my_guesses == hunches[1..] + [change])
    expect tab.is_enabled("Hand in my guesses")
  })
}

const sheet_buttons = ".card:has(.lost) button"

fn first_row(tab: BrowserTab) -> BoundingBox { tab.bounding_box(css(".lost li:first-child")) }

test "the sheet takes no press for a second after any jump, and takes them at every other time"
    with scenarios, test_tabs {
  set_time_limit(3m)
  (width, is_napping) = (each(390, 1280), each(false, true))
  play(() => {
    (party, tab) = penciling_before_the_tenth_bump(width)
    if is_napping { party.nap(0) }
    wait(1s)
    var (row, jumped_at) = (first_row(tab), Moment.epoch())
    party.drive_through(10)
    party.pencil_in(0, party.sheet_naming(0, :hitchhiker).size)
    for _ in 0..45 {
      wait(100ms)
      if (first_row(tab).y - row.y).abs() > row.height { jumped_at = server_time() }
      row = first_row(tab)
      since_jump = server_time() - jumped_at
      if since_jump < 900ms { expect tab.count(css("{sheet_buttons}:enabled")) == 0 }
      if since_jump > 1s { expect tab.count(css(".suspects :disabled")) == 0 }
    }

    expect jumped_at != Moment.epoch()

    // Nothing jumps on a screen that's opened now.
    expect party.open(0).count(css("{sheet_buttons}:disabled")) == 0
  })
}

const sheet_status = ".card:has(.lost) [role=status]"

test "a sheet that's in names just those whom the trip is waiting for" with scenarios, test_tabs {
  play(() => {
    party = arrived(["Ann", "Bo", "Cy", "Di", "Ed"])
    party.nap(2)
    party.hand_in(0)
    ann = party.open(0)
    expect ann.texts(css(sheet_status)) == ["Waiting for Bo, Di and Ed."]

    for seat in [1, 3, 4] { party.hand_in(seat) }
    wait(3s)
    expect ann.texts(css(sheet_status)) == ["The last sheets are on their way."]
    expect becomes_true(3s, () => ann.count(css(".scoreboard")) == 1)
  })
}

type Guesser = awake | napping | handed_in

test "whoever is awake, napping or done, the sheet and the offer name the same people"
    with scenarios, test_tabs {
  set_time_limit(3m)
  guessers = [each(Guesser.all), each(Guesser.all)]
  play(() => {
    fix_next_first_seat(0)  // The robot has miles 4 and 8.
    party = departed(["ann", "bo", "cy"], robots: 1)
    for last_mile in [3, 7, 10] {
      wait(6s)
      party.drive_through(last_mile)
    }

    party.hand_in(0)
    var awake = List<Text>()
    for index, guesser in guessers {
      match guesser {
        :awake => awake.push(party.names()[index + 1])
        :napping => party.nap(index + 1)
        :handed_in => party.hand_in(index + 1)
      }
    }

    // The robot has yet to hand in.
    ann = party.open(0)
    if awake.is_empty() {
      expect ann.texts(css(sheet_status)) == ["The last sheets are on their way."]
      return
    }

    expect ann.texts(css(sheet_status)) == ["Waiting for {awake.join(" and ")}."]
    wait(3m + 10s)
    offer = ann.texts(css(".nap-bar strong"))[0].replace(" (Not started)", "")
    expect [offer.replace("Still waiting", "Waiting")] == ann.texts(css(sheet_status))
  })
}

import calls { ExportCall }
import tasks
import test_tabs { BrowserTab, css, open_tab }
import server/scenarios { TestClient, anonymous, becomes_true }
import ./account { join_by_form, joined, signed_in }
import ./driving
import ./main { play }
import ./parties { boarded }
import ./showing

test "a newcomer follows the host's link, creates an account and takes a seat"
    with scenarios, test_tabs {
  play(() => {
    party = boarded(["ann"])
    host = party.players[0].open_tab(party.address())
    host.click("Copy the invitation link")
    expect host.is_visible(party.code())
    expect host.copied() is some(link)
      and link.starts_with("http")
      and link.ends_with("/join/{party.code()}")

    guest = open_tab("/join/{party.code()}", browser: "phone")
    join_by_form(guest, "bo")
    expect guest.is_visible("A road trip with ann") and guest.is_visible("The seaside")
    guest.click("Hop in")
    expect guest.address() == party.address()
    expect becomes_true(2s, () => host.texts(css(".player .name")) == ["ann", "bo"])
  })
}

test "an invitation leads a player back to their seat, and tells anyone else why they can't come"
    with scenarios, test_tabs {
  play(() => {
    party = boarded(["ann", "bo", "cy", "di", "ed"])
    (host, link) = (party.players[0], "/join/{party.code()}")
    bo = party.players[1].open_tab(link)
    expect not bo.is_visible("Hop in")
    bo.click("Back to your seat")
    expect bo.address() == party.address()

    flo = joined("flo").open_tab(link)
    expect_turned_away(flo, "All five seats are taken.")
    host.send(party.depart_call())
    expect_turned_away(flo, "The van has already left.")
    host.send(Server.driving.call_off(party.id))
    expect_turned_away(flo, "This trip has been called off.")
  })
}

fn expect_turned_away(invitation: BrowserTab, reason: Str) {
  expect becomes_true(2s, () => invitation.is_visible(reason))
  expect not invitation.is_visible("Hop in") and not invitation.is_visible("Back to your seat")
}

test "a typed code may be untidy, and a wrong one is explained" with scenarios, test_tabs {
  play(() => {
    (party, tab) = (boarded(["ann"]), joined("bo").open_tab("/"))
    tab.type("Trip code", "AAAAAA")
    tab.click("Hop in")
    expect tab.is_visible("No trip has that code. Check it with your host.")
    tab.type("Trip code", " {party.code().lower_ascii()} ")
    tab.click("Hop in")
    expect tab.address() == party.address()
  })
}

test "nobody gets two seats" with scenarios {
  play(() => {
    party = boarded(["ann", "bo"])
    expect party.players[1].send(Server.boarding.take_seat(party.code())) == party.id
    expect party.names() == ["ann", "bo"]
  })
}

test "of three people who race for the last seat, one gets it" with scenarios {
  play(() => {
    party = boarded(["ann", "bo", "cy", "di"])
    (late, code) = (["ed", "flo", "gus"].map(name => joined(name)), party.code())
    replies = tasks.map_index(3, i => late[i].post_call(Server.boarding.take_seat(code)))
    expect replies.count(reply => reply.status() == 200) == 1
    expect replies.count(reply => reply.contains("All five seats are taken.")) == 2
    expect party.names().size == 5
  })
}

test "only its players can see a trip" with scenarios {
  play(() => {
    show = Server.showing.show(boarded(["ann"]).id)
    expect anonymous().send(show) fails e and e.kind is :signed_out
    expect joined("mal").send(show) fails e and e.kind is :not_found
    expect signed_in("admin").send(show) fails e and e.kind is :not_found
  })
}

test "a player can give up their seat and come back, but the host can't leave" with scenarios {
  play(() => {
    party = boarded(["ann", "bo", "cy"])
    party.players[1].send(Server.boarding.give_up_seat(party.id))
    expect party.names() == ["ann", "cy"]
    expect party.seen_by(1) fails e and e.kind is :not_found
    _ = party.players[1].send(Server.boarding.take_seat(party.code()))
    expect party.names() == ["ann", "cy", "bo"]
    expect party.refusal(0, Server.boarding.give_up_seat(party.id)).starts_with("The host can't")
    expect party.refusal(0, Server.boarding.remove_player(party.id, "ann"))
      .starts_with("The host can't")
  })
}

test "when a player leaves or is removed, the others stay in order" with scenarios {
  is_removed = each(false, true)
  play(() => {
    party = boarded(["ann", "bo", "cy", "di"])
    if is_removed {
      party.players[0].send(Server.boarding.remove_player(party.id, "bo"))
    } else {
      party.players[1].send(Server.boarding.give_up_seat(party.id))
    }

    expect party.names() == ["ann", "cy", "di"]
  })
}

test "only the host removes a player, whose code then stops working" with scenarios {
  play(() => {
    party = boarded(["ann", "bo", "cy"])
    (code, removal) = (party.code(), Server.boarding.remove_player(party.id, "bo"))
    expect party.refusal(2, removal) == "Only the host can do that."
    party.players[0].send(removal)
    expect party.refusal(0, removal) == "They've already left."
    expect party.names() == ["ann", "cy"]
    expect party.players[1].send(Server.boarding.take_seat(code)) fails e and e.kind is :not_found
  })
}

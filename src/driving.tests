import test_tabs { css }
import server/scenarios { becomes_true, wait }
import ./account { joined }
import ./boarding { Party, boarded }
import ./main { play }

pub fn departed(names: [Str]) -> Party {
  party = boarded(names)
  party.players[0].send(Server.driving.depart(party.id))
  party
}

test "as the van leaves, each player learns of their own bags" with scenarios {
  play(() => {
    party = departed(["ann", "bo"])
    (anns, bos) = (party.seen_by(0), party.seen_by(1))
    expect anns.stage is :driving and anns.load is not none and anns.load == bos.load
    expect anns.my_bags.size == 9 and bos.my_bags.size == 9
    expect not anns.my_bags.any(bag => bos.my_bags.has(bag))
  })
}

test "only the host sets off, once, and not alone" with scenarios {
  play(() => {
    alone = boarded(["cy"])
    expect alone.refusal(0, Server.driving.depart(alone.id)) == "A trip needs at least two players."

    party = boarded(["ann", "bo"])
    setting_off = Server.driving.depart(party.id)
    expect party.refusal(1, setting_off) == "Only the host can do that."
    party.players[0].send(setting_off)
    expect party.refusal(0, setting_off) == "The van has already left."
  })
}

test "nobody gets in or out of a moving van" with scenarios {
  play(() => {
    (party, too_late) = (departed(["ann", "bo"]), "The van has already left.")
    expect joined("cy").send(Server.boarding.take_seat(party.code())) fails e
      and e.message == too_late
    expect party.refusal(1, Server.boarding.give_up_seat(party.id)) == too_late
    expect party.refusal(0, Server.boarding.remove_player(party.id, "bo")) == too_late
  })
}

test "only the host calls a trip off, and then it goes nowhere" with scenarios {
  play(() => {
    (party, ended) = (boarded(["ann", "bo"]), "This trip has been called off.")
    expect party.refusal(1, Server.driving.call_off(party.id)) == "Only the host can do that."
    party.players[0].send(Server.driving.call_off(party.id))
    expect party.refusal(0, Server.driving.depart(party.id)) == ended
    expect joined("cy").send(Server.boarding.take_seat(party.code())) fails e and e.message == ended
  })
}

// ## Through the page

test "the host clears a seat and sets off, and each player sees tags on just their own bags"
    with scenarios, test_tabs {
  play(() => {
    party = boarded(["ann", "bo", "cy", "di"])
    (ann, bo, cy) = (party.open(0), party.open(1), party.open(2))
    expect not bo.is_visible("Load up and go") and not bo.is_visible("Remove di")
    cy.click("Give up my seat")
    expect cy.address() == "/"
    wait(2s)
    ann.click("Remove di")
    ann.click("Load up and go")
    expect becomes_true(2s, () => bo.count(css(".bag")) == 28)
    expect party.names() == ["ann", "bo"]

    for seat, tab in [ann, bo] {
      own = party.seen_by(seat).my_bags.map(bag => Text(bag.name))
      expect tab.texts(css(".bag:has(.tag) .contents")) == own
    }
  })
}

test "calling a trip off asks first, and then tells everyone" with scenarios, test_tabs {
  play(() => {
    party = departed(["ann", "bo"])
    (ann, bo) = (party.open(0), party.open(1))
    expect not bo.is_visible("Call off the trip")
    ann.click("Call off the trip")
    ann.click("Keep going")
    expect party.seen_by(0).stage is :driving
    ann.click("Call off the trip")
    ann.click("Call it off")
    expect becomes_true(2s, () => bo.has_text(css("main"), "The host called this trip off"))
  })
}

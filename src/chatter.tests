import test_tabs { css }
import server/scenarios { becomes_true }
import ./boarding
import ./main { play }
import ./parties { boarded }

test "players hear each other in order, and nobody in another van does" with scenarios, test_tabs {
  play(() => {
    (party, other) = (boarded(["ann", "bo"]), boarded(["mal"]))
    (ann, bo, mal) = (party.open(0), party.open(1), other.players[0])
    mal.send(Server.chatter.say(other.id, "Anyone there?"))
    ann.type("Say something", "Not my tent.")
    ann.click("Send")
    party.players[1].send(Server.chatter.say(party.id, "Liar."))
    expect becomes_true(2s, () => bo.texts(css(".lines p")) == ["ann Not my tent.", "bo Liar."])
    expect ann.value("Say something") == ""

    expect mal.send(Server.chatter.lines(party.id)) fails e and e.kind is :not_found
    expect mal.send(Server.chatter.say(party.id, "Boo")) fails e and e.kind is :not_found
  })
}

test "a long conversation shows its end" with scenarios {
  play(() => {
    party = boarded(["ann"])
    for number in 1..=102 {
      party.players[0].send(Server.chatter.say(party.id, "{number}"))
    }

    shown = party.players[0].send(Server.chatter.lines(party.id))
    expect shown.size == 100 and shown[0].text == "3" and shown[99].text == "102"
  })
}

test "a remark outlasts its author's seat, and has the color of the seat that they have now"
    with scenarios, test_tabs {
  play(() => {
    party = boarded(["Ann", "Bo", "Cy"])
    party.players[1].send(Server.chatter.say(party.id, "Bye"))
    party.players[2].send(Server.chatter.say(party.id, "Hello"))
    party.players[1].send(Server.boarding.give_up_seat(party.id))

    tab = party.open(0)
    expect tab.texts(css(".line")) == ["Bo Bye", "Cy Hello"]
    for seat in 0..5 {
      expect tab.texts(css(".line.seat-{seat}"))
        == if seat == 1 { ["Cy Hello"] } else { List<Text>() }
    }
  })
}

test "a remark has up to 200 characters, however many bytes they take" with scenarios, test_tabs {
  play(() => {
    (party, too_long) = (boarded(["ann"]), "a".repeat(201))
    (tab, reason) = (party.open(0), "Say something, in up to 200 characters.")
    tab.type("Say something", too_long)
    tab.click("Send")
    expect tab.is_visible(reason)
    body = `{"id":"` + party.id + `","text":"` + too_long + `"}`
    expect party.players[0].post("/_calls/chatter/say", body).contains(reason)

    tab.type("Say something", "é".repeat(200))
    tab.click("Send")
    expect tab.texts(css(".line")) == ["ann {"é".repeat(200)}"]
  })
}

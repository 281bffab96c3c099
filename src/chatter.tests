import test_tabs { css }
import server/scenarios { becomes_true }
import ./main { play }
import ./parties { boarded }

test "players hear each other in order, and nobody in another van does" with scenarios, test_tabs {
  play(() => {
    (party, other) = (boarded(["ann", "bo"]), boarded(["mal"]))
    (ann, bo, mal) = (party.open(0), party.open(1), other.players[0])
    mal.send(Server.chatter.say(other.id, "Anyone there?"))
    ann.type("Say something", "Not my tent.")
    ann.click("Send")
    party.players[1].send(Server.chatter.say(party.id, "Liar."))
    expect becomes_true(2s, () => bo.texts(css(".lines p")) == ["ann Not my tent.", "bo Liar."])
    expect ann.value("Say something") == ""

    expect mal.send(Server.chatter.lines(party.id)) fails e and e.kind is :not_found
    expect mal.send(Server.chatter.say(party.id, "Boo")) fails e and e.kind is :not_found
  })
}

test "a long conversation shows its end" with scenarios {
  play(() => {
    party = boarded(["ann"])
    for number in 1..=102 {
      party.players[0].send(Server.chatter.say(party.id, "{number}"))
    }

    shown = party.players[0].send(Server.chatter.lines(party.id))
    expect shown.size == 100 and shown[0].text == "3" and shown[99].text == "102"
  })
}

import server/scenarios
import ./account { joined }
import ./chatter
import ./main { play }
import ./parties { boarded }
import ./trips

test "someone can host 200 trips in a day, and no more" with scenarios {
  play(() => {
    (mal, planning) = (joined("mal"), Server.trips.plan("Nowhere"))
    for _ in 0..200 { _ = mal.send(planning) }
    expect mal.send(planning) fails e and e.kind is :forbidden
    _ = joined("ann").send(planning)
  })
}

test "someone can make 2,000 remarks in a day, and no more" with scenarios {
  set_time_limit(2m)
  play(() => {
    party = boarded(["ann", "mal"])
    remark = Server.chatter.say(party.id, "🚐".repeat(200))
    for _ in 0..2000 { party.players[1].send(remark) }
    expect party.players[1].send(remark) fails e and e.kind is :forbidden
    party.players[0].send(remark)
  })
}

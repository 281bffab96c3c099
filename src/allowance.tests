import tasks
import server/scenarios { kill, start, wait }
import ./account { joined }
import ./chatter
import ./main { play }
import ./parties { boarded, finished }
import ./trips

test "someone can host 200 trips in a day, and no more" with scenarios {
  play(() => {
    (mal, planning) = (joined("mal"), Server.trips.plan("Nowhere"))
    for _ in 0..200 { _ = mal.send(planning) }
    expect mal.send(planning) fails e and e.kind is :forbidden
    _ = joined("ann").send(planning)

    kill()
    start([])
    expect mal.send(planning) fails e and e.kind is :forbidden
    wait(24h)
    _ = mal.send(planning)
  })
}

test "someone can make 2,000 remarks in a day, and no more" with scenarios {
  set_time_limit(2m)
  play(() => {
    party = boarded(["ann", "mal"])
    remark = Server.chatter.say(party.id, "🚐".repeat(200))
    for _ in 0..2000 { party.players[1].send(remark) }
    expect party.players[1].send(remark) fails e and e.kind is :forbidden
    party.players[0].send(remark)
    wait(24h)
    party.players[1].send(remark)
  })
}

test "of three requests for the day's last trip one is granted, and a friend can host the next"
    with scenarios {
  play(() => {
    (party, planning) = (finished(["ann", "bo"]), Server.trips.plan("Nowhere"))
    (ann, bo, again) = (party.players[0], party.players[1], Server.trips.go_again(party.id))
    for _ in 0..198 { _ = ann.send(planning) }
    replies = tasks.map_index(3, _ => ann.post_call(planning))
    expect replies.map(reply => reply.status()).sorted() == [200, 403, 403]

    expect ann.send(again) fails e and e.message.starts_with("You've hosted as many")
    next = bo.send(again)
    expect ann.send(again) == next
  })
}

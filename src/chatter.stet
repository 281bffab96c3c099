// Table talk, for friends who aren't in the same room.
import server/backend { Tx, User }
import ./access
import ./allowance
import ./state { Remark, State }

pub type RemarkText = state.RemarkText

// `seat` is none if its author has left.
pub data Line { key id: Text, seat: Int?, name: Text, text: Text }

const lines_shown = 100

export query lines(user: User, db: State, id: Text) -> List<Line> {
  claim succeeds == access.is_aboard(db, user, id)

  (trip, _) = access.own_trip(db, user, id)
  access.latest_remarks(db, user, id, lines_shown).map(((key, remark)) => Line {
    id: key.1,
    seat: trip.seat_of(remark.author_id),
    name: remark.name,
    text: remark.text,
  })
}

export mutation say(user: User, edit db: State, edit tx: Tx, id: Text, text: RemarkText) {
  (trip, seat) = access.own_trip(db, user, id)
  allowance.spend_on_remark(edit db, tx)
  db.remarks.insert((id, tx.new_id()), Remark {
    author_id: user.id,
    name: trip.seats[seat].name,
    text,
  })
}

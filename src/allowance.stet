// How much one person may add to the store in a day. Trips and remarks are kept for good, so with
// no limit one account could fill the server, and stop everyone's games.
import calls
import time
import server/backend { Tx }
import ./state { State }

pub const daily_trips = 200
pub const daily_remarks = 2000

// What someone added on one day, in UTC.
pub data Usage { day: time.Date, trips: Int = 0, remarks: Int = 0 }

pub fn spend_on_trip(edit db: State, tx: Tx) {
  claim succeeds == ((old db).used_today(tx.user_id, tx.now).trips < 200)

  used = db.used_today(tx.user_id, tx.now)
  if used.trips >= daily_trips {
    fail calls.forbidden("You've hosted as many trips as anyone can in a day. Try again tomorrow.")
  }

  db.usage.put(tx.user_id, Usage { ..used, trips: used.trips + 1 })
}

pub fn spend_on_remark(edit db: State, tx: Tx) {
  claim succeeds == ((old db).used_today(tx.user_id, tx.now).remarks < 2000)

  used = db.used_today(tx.user_id, tx.now)
  if used.remarks >= daily_remarks {
    fail calls.forbidden("You've said as much as anyone can in a day. Try again tomorrow.")
  }

  db.usage.put(tx.user_id, Usage { ..used, remarks: used.remarks + 1 })
}

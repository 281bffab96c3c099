// How much one person may add to the store in a day. Trips and remarks are kept for good, so with
// no limit one account could fill the server, and stop everyone's games.
import time

pub const daily_trips = 200
pub const daily_remarks = 2000

// What someone added on one day, in UTC.
pub data Usage { day: time.Date, trips: Int = 0, remarks: Int = 0 }

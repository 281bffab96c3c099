// Who may do what. Queries and mutations get their rows from these functions, and don't test the
// user themselves. Write one function for each kind of row.

import server/backend { User }
import ./state { State }
import ./trip { Trip }

// The trips that `user` has a seat on, with their ids, newest first.
pub fn own_trips(db: State, user: User) -> List<(Text, Trip)> {
  db.trips.all_with_key(it => it.player, user.id).reversed().to_list()
}

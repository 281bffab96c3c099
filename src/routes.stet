// The server's routes.
import server/backend
import server/http
import ./account
import ./account_mail
import ./autopilot
import ./boarding
import ./chatter
import ./driving
import ./guessing
import ./home
import ./naps
import ./people
import ./reset
import ./robots
import ./showing
import ./state { database }
import ./trips

// Requests aren't throttled. It's allowance.stet that keeps one user from filling the server.
pub fn config() -> http.Config {
  http.Config {
    logged_params: ["id"],  // The log shows each mutation's id, so it mustn't be a secret.
  }
}

// A file's add_routes serves its queries and mutations.
pub fn add(edit router: backend.Router) {
  account.add_routes(edit router)
  boarding.add_routes(edit router)
  chatter.add_routes(edit router)
  driving.add_routes(edit router)
  guessing.add_routes(edit router)
  home.add_routes(edit router)
  naps.add_routes(edit router)
  people.add_routes(edit router)
  reset.add_routes(edit router)
  robots.add_routes(edit router)
  showing.add_routes(edit router)
  trips.add_routes(edit router)
  backend.add_sign_out(edit router, database)
  autopilot.add_job(edit router)
  router.background(() => account_mail.send_codes(database))
  router.background(() => account_mail.send_links(database))
}

// Says who sent each request.
pub fn identify(request: backend.Credentials) -> backend.Identity {
  backend.identify(request, database.members())
}

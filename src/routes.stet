// The server's routes.
import server/backend
import server/http
import ./account
import ./account_mail
import ./archive
import ./doubts
import ./forecast
import ./hiding
import ./history
import ./library
import ./office
import ./pages
import ./passes
import ./people
import ./queue
import ./reset
import ./reviews
import ./state { database }
import ./topics

pub fn config() -> http.Config {
  http.Config {
    logged_params: ["id"],  // This is a page's or an account's id, which is no secret.
  }
}

pub fn add(edit router: backend.Router) {
  account.add_routes(edit router)
  archive.add_routes(edit router)
  doubts.add_routes(edit router)
  forecast.add_routes(edit router)
  hiding.add_routes(edit router)
  history.add_routes(edit router)
  library.add_routes(edit router)
  office.add_routes(edit router)
  pages.add_routes(edit router)
  passes.add_routes(edit router)
  people.add_routes(edit router)
  queue.add_routes(edit router)
  reset.add_routes(edit router)
  reviews.add_routes(edit router)
  topics.add_routes(edit router)
  backend.add_sign_out(edit router, database)
  router.background(() => account_mail.send_links(database))
}

// Says who sent each request.
pub fn identify(request: backend.Credentials) -> backend.Identity {
  backend.identify(request, database.members())
}

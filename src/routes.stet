// The server's routes.
import server/backend
import server/http
import ./account
import ./account_mail
import ./appeal
import ./desk
import ./donor_import
import ./donors
import ./gift_import
import ./gifts
import ./payments
import ./people
import ./pledges
import ./reset
import ./state { database }
import ./statements

// To keep one user from filling the server, add `calls_per_tenant` (`stet doc OVERLOAD`).
pub fn config() -> http.Config {
  http.Config {
    logged_params: ["id"],  // The log shows each mutation's id, so it mustn't be a secret.
  }
}

// 5,000 rows of the longest values take about 6 MB, and saving their matches about 8 MB a pledge.
const import_limits = http.Options { max_body: 16 << 20, memory: 1 << 30, cpu: 30s }

// A file's add_routes serves its queries and mutations.
pub fn add(edit router: backend.Router) {
  account.add_routes(edit router)
  appeal.add_routes(edit router)
  desk.add_routes(edit router)
  donors.add_routes(edit router)
  gifts.add_routes(edit router)
  payments.add_routes(edit router)
  pledges.add_routes(edit router)
  people.add_routes(edit router)
  statements.add_routes(edit router)
  reset.add_routes(edit router)
  router.with(import_limits, group => {
    donor_import.add_routes(edit group)
    gift_import.add_routes(edit group)
  })

  backend.add_sign_out(edit router, database)
  router.background(() => account_mail.send_links(database))
}

// Says who sent each request.
pub fn identify(request: backend.Credentials) -> backend.Identity {
  backend.identify(request, database.members())
}

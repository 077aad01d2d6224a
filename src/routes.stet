// The server's routes.
import server/backend
import server/http
import server/verbs { Verbs }
import ./account
import ./account_mail
import ./case_file
import ./case_mail
import ./docket
import ./evidence
import ./intake
import ./judging
import ./lockouts
import ./other_cases
import ./people
import ./procedure
import ./providers
import ./reset
import ./state { database }
import ./statements

pub fn config() -> http.Config {
  http.Config {
    logged_params: ["id"],  // The log shows each mutation's id, so it mustn't be a secret.
  }
}

// A file's add_routes serves its queries and mutations.
pub fn add(edit router: backend.Router) {
  account.add_routes(edit router)
  case_file.add_routes(edit router)
  docket.add_routes(edit router)
  evidence.add_routes(edit router)
  intake.add_routes(edit router)
  judging.add_routes(edit router)
  lockouts.add_routes(edit router)
  other_cases.add_routes(edit router)
  people.add_routes(edit router)
  procedure.add_routes(edit router)
  providers.add_routes(edit router)
  reset.add_routes(edit router)
  statements.add_routes(edit router)
  router.stream("GET /evidence/:id/:exhibit_id", evidence.send)
  backend.add_sign_out(edit router, database)
  router.background(() => account_mail.send_codes(database))
  router.background(() => account_mail.send_links(database))
  router.background(() => case_mail.send_notices())
  router.background(() => case_mail.send_agent_changes())
}

// Says who sent each request.
pub fn identify(request: backend.Credentials) -> backend.Identity {
  backend.identify(request, database.members())
}

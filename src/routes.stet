// The server's routes.
import server/backend
import server/http
import server/jobs
import server/verbs { Verbs }
import ./account
import ./account_mail
import ./answers
import ./entries
import ./gallery
import ./people
import ./questions
import ./reset
import ./results
import ./spreadsheet
import ./state { database }
import ./surveys
import ./visits

pub fn config() -> http.Config {
  http.Config {
    logged_params: ["id"],  // The log shows each mutation's id, so it mustn't be a secret.
  }
}

// A file's add_routes serves its queries and mutations.
pub fn add(edit router: backend.Router) {
  account.add_routes(edit router)
  answers.add_routes(edit router)
  entries.add_routes(edit router)
  gallery.add_routes(edit router)
  people.add_routes(edit router)
  questions.add_routes(edit router)
  reset.add_routes(edit router)
  results.add_routes(edit router)
  surveys.add_routes(edit router)
  visits.add_routes(edit router)
  router.stream("GET /surveys/:id/visits.csv", spreadsheet.download)
  backend.add_sign_out(edit router, database)
  router.background(() => {
    jobs.when_due(database, db => db.visits.times(it => it.deadline), gallery.expire)
  })

  router.background(() => account_mail.send_links(database))
}

// Says who sent each request.
pub fn identify(request: backend.Credentials) -> backend.Identity {
  backend.identify(request, database.members())
}

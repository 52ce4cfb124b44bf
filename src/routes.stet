// The server's routes.
import server/backend
import server/http
import server/verbs { Verbs }
import ./account
import ./account_mail
import ./amending
import ./asking
import ./board
import ./closing
import ./field_notes
import ./people
import ./photos
import ./reading
import ./remarks
import ./replies
import ./reset
import ./state { database }

pub fn config() -> http.Config {
  http.Config {
    logged_params: ["id"],  // The log shows each mutation's id, so it mustn't be a secret.
  }
}

// A file's add_routes serves its queries and mutations.
pub fn add(edit router: backend.Router) {
  account.add_routes(edit router)
  amending.add_routes(edit router)
  asking.add_routes(edit router)
  board.add_routes(edit router)
  closing.add_routes(edit router)
  field_notes.add_routes(edit router)
  people.add_routes(edit router)
  photos.add_routes(edit router)
  reading.add_routes(edit router)
  remarks.add_routes(edit router)
  replies.add_routes(edit router)
  reset.add_routes(edit router)
  router.stream("GET /photos/:id/:photo_id", photos.send)
  backend.add_sign_out(edit router, database)
  router.background(() => account_mail.send_codes(database))
  router.background(() => account_mail.send_links(database))
}

// Says who sent each request.
pub fn identify(request: backend.Credentials) -> backend.Identity {
  backend.identify(request, database.members())
}

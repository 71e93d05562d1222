// Tells whoever watches the service whether it can reach its database.
import tasks
import server/db
import server/http
import ./access { Bearer }

pub fn add_routes(edit router: http.Router<Bearer>) {
  router.health("/healthz", () => database_answers())
}

// A database that has gone silent gives no error, so this doesn't wait long for it.
fn database_answers() -> Bool {
  answer = tasks.limit_waits(2s, () => db.one<Int>("select 1")) catch _ { return false }
  answer == 1
}

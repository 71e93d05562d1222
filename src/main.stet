// A neighborhood generator's billing service. It matches the stubs of numbered paper receipts to
// households' bills, and to the cash that each collector hands in. NOTES.md lists its rules.

import cores
import keys
import settings
import system
import server/config
import server/db { Db }
import server/http
import ./access { Bearer, Role }
import ./accounts
import ./bills
import ./books
import ./cash
import ./closing
import ./corrections
import ./database
import ./exchanges
import ./handovers
import ./health
import ./households
import ./ledger
import ./rates
import ./receipts
import ./stubs
import ./tariffs
import ./withdrawals
import ./write_offs

fn add_routes(edit router: http.Router<Bearer>) {
  accounts.add_routes(edit router)
  rates.add_routes(edit router)
  households.add_routes(edit router)
  tariffs.add_routes(edit router)
  bills.add_routes(edit router)
  books.add_routes(edit router)
  stubs.add_routes(edit router)
  closing.add_routes(edit router)
  receipts.add_routes(edit router)
  ledger.add_routes(edit router)
  handovers.add_routes(edit router)
  exchanges.add_routes(edit router)
  write_offs.add_routes(edit router)
  cash.add_routes(edit router)
  withdrawals.add_routes(edit router)
  corrections.add_routes(edit router)
  health.add_routes(edit router)
}

// HOSTS lists the names that the server answers to, and DATABASE_URL names the database.
fn main() {
  system.private_file_modes()  // so that this machine's other users can't read what it saves
  host = settings.host("HOST") else "127.0.0.1"
  port = settings.port("PORT") else 8080
  admin_token = Keys.get("ADMIN_TOKEN") else fail config.invalid("ADMIN_TOKEN", "it isn't set")
  if not keys.has_min_size(admin_token, 16) {
    fail config.invalid("ADMIN_TOKEN", "it's under 16 bytes, so it could be guessed")
  }

  http_config = http.Config { max_body: 65_536, staff_role: Int(Role.operator) }

  // Check the settings first, since a migration can't be undone.
  http_config.validate(host)

  // Transactions behave as if they ran one at a time, across all copies of the server. So what a
  // handler has checked is still true when it commits.
  var opened = db.open_from_settings(db.all_serializable())

  // A transaction that keeps conflicting gets to run alone, but only if it fits in this time. A
  // rate's correction takes seconds, and other writes will wait for half of their 30.
  opened.max_write_pause = 15s
  opened.migrate<database.Migrations>()

  // Up to four cores serve requests. They share what's created above, and the database's
  // connections. Each has its own copy of anything that's created inside this call.
  cores.each(config.core_count(port), _ => {
    with Db = opened {
      http.serve(
        host,
        port,
        http_config,
        request => access.sign_in(request, admin_token),
        http.json_errors,
        add_routes,
      )
    }
  })
}

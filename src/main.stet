// A furniture cooperative's service, which follows each piece of an order from its workshop into a
// matching set, and onto a pay statement. Any number of copies can share the database.
//
// NOTES.md lists the rules that must always hold. database.stet has the tables and the constraints
// that keep those rules, and access.stet says who may reach which rows.

import cores
import keys
import settings
import system
import server/config
import server/db { Db, Tx }
import server/http
import ./access { Bearer }
import ./accounts
import ./batches
import ./database
import ./shortages
import ./statements
import ./releases
import ./inspections
import ./deliveries
import ./pieces
import ./assignments
import ./orders
import ./outlook
import ./write_offs

fn add_routes(edit router: http.Router<Bearer>) {
  accounts.add_routes(edit router)
  batches.add_routes(edit router)
  orders.add_routes(edit router)
  assignments.add_routes(edit router)
  pieces.add_routes(edit router)
  deliveries.add_routes(edit router)
  inspections.add_routes(edit router)
  write_offs.add_routes(edit router)
  releases.add_routes(edit router)
  statements.add_routes(edit router)
  shortages.add_routes(edit router)
  outlook.add_routes(edit router)
  router.health("/healthz", () => true)
}

// HOSTS lists the names that the server answers to, and DATABASE_URL names the database.
pub fn main() {
  system.private_file_modes()  // so that this machine's other users can't read what it saves
  host = settings.host("HOST") else "127.0.0.1"
  port = settings.port("PORT") else 8080
  admin_token = Keys.get("ADMIN_TOKEN") else fail config.invalid("ADMIN_TOKEN", "it isn't set")
  if not keys.has_min_size(admin_token, 16) {
    fail config.invalid("ADMIN_TOKEN", "it's under 16 bytes, so it could be guessed")
  }

  http_config = http.Config { max_body: 65_536 }

  // Check the settings first, since a migration can't be undone.
  http_config.validate(host)

  // A handler locks what it checks, so a write only waits for another that has the same rows.
  // Serializable transactions would let one workshop's deliveries undo another's pay statement.
  var opened = db.open_from_settings(db.all_read_committed())
  opened.migrate<database.Migrations>()

  // Up to four cores serve requests. They share what's created above, and the database's
  // connections. Each has its own copy of anything that's created inside this call.
  cores.each(config.core_count(port), _ => {
    with Db = opened {
      http.serve(
        host,
        port,
        http_config,
        request => access.sign_in(request, admin_token),
        http.json_errors,
        add_routes,
      )
    }
  })
}

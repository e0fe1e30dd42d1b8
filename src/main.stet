// A patent docket: an HTTP service that derives filing deadlines from office rules, closures,
// notices and filings. Any number of copies can share the database. NOTES.md lists the rules that
// must always hold.

import cores
import keys
import settings
import system
import server/config
import server/db { Db, Tx }
import server/http
import ./access
import ./accounts
import ./cases
import ./database
import ./deadlines
import ./events
import ./history
import ./offices
import ./recalculation
import ./rules
import ./upgrade
import ./worklist

// No route commits a change to what deadlines depend on without a recalculation. The router calls
// `Tx.record` once a handler has succeeded.
claim before db.Tx.record inside db.change {
  recalculation.run returned _
    or not (access.editable_office called
      or access.editable_closures called
      or access.editable_rules called
      or access.editable_versions called
      or access.editable_cases called
      or access.editable_events called)
}

// Those writes need a turn. None is taken outside the transactions that the claim above covers,
// except at startup, by a function that claims to make no such write.
claim before access.take_turn inside db.change { true }
claim never uses access.take_turn_to_refresh except [upgrade.refresh_old_offices]

// These two writes move no deadline.
claim never uses access.openable_cases except [cases.open_case]
claim never uses access.reassignable_cases except [cases.reassign]

fn add_routes(edit router: http.Router<Text>) {
  accounts.add_routes(edit router)
  offices.add_routes(edit router)
  rules.add_routes(edit router)
  cases.add_routes(edit router)
  events.add_routes(edit router)
  deadlines.add_routes(edit router)
  history.add_routes(edit router)
  worklist.add_routes(edit router)
  router.health("/healthz", () => true)
}

// HOSTS lists the names that the server answers to, and DATABASE_URL names the database.
pub fn main() {
  system.private_file_modes()  // so that this machine's other users can't read what it saves
  host = settings.host("HOST") else "127.0.0.1"
  port = settings.port("PORT") else 8080
  admin_token = Keys.get("ADMIN_TOKEN") else fail config.invalid("ADMIN_TOKEN", "it isn't set")
  if not keys.has_min_size(admin_token, 16) {
    fail config.invalid("ADMIN_TOKEN", "it's under 16 bytes, so it could be guessed")
  }

  http_config = http.Config { max_body: 65_536 }

  // Check the settings first, since a migration can't be undone.
  http_config.validate(host)

  // Writers take turns by office (access.take_turn). At the serializable level, a clerk's small
  // write could make a whole office's recalculation start again.
  var opened = db.open_from_settings(db.all_read_committed())
  opened.migrate<database.Migrations>()
  with Db = opened { upgrade.refresh_old_offices() }

  // Up to four cores serve requests. They share what's created above, and the database's
  // connections. Each has its own copy of anything that's created inside this call.
  cores.each(config.core_count(port), _ => {
    with Db = opened {
      http.serve(
        host,
        port,
        http_config,
        request => access.sign_in(request, admin_token),
        http.json_errors,
        add_routes,
      )
    }
  })
}

// An HTTP service that works out who ultimately owns and controls a company. Any number of copies
// can share its database. NOTES.md lists the rules, and README.md says what checks each of them.

import cores
import keys
import settings
import system
import server/config
import server/db { Db }
import server/http
import ./access { Role }
import ./accounts
import ./companies
import ./database
import ./people
import ./share_classes
import ./holdings
import ./merges
import ./thresholds
import ./exemptions
import ./control_report
import ./owners_report
import ./disclosure_report
import ./signing
import ./sign_offs
import ./sign_off_changes

fn add_routes(edit router: http.Router<Text>) {
  // A stranger can only ask whether the service is up.
  claim before http.Router.adds(_, route, _) {
    route.entry is :credential | :staff or route.text == "GET /healthz"
  }

  accounts.add_routes(edit router)
  companies.add_routes(edit router)
  people.add_routes(edit router)
  share_classes.add_routes(edit router)
  holdings.add_routes(edit router)
  merges.add_routes(edit router)
  thresholds.add_routes(edit router)
  exemptions.add_routes(edit router)
  control_report.add_routes(edit router)
  owners_report.add_routes(edit router)
  disclosure_report.add_routes(edit router)
  signing.add_routes(edit router)
  sign_offs.add_routes(edit router)
  sign_off_changes.add_routes(edit router)
  router.health("/healthz", () => true)
}

// HOSTS lists the names that the server answers to, and DATABASE_URL names the database.
fn main() {
  system.private_file_modes()  // so that this machine's other users can't read what it saves
  host = settings.host("HOST") else "127.0.0.1"
  port = settings.port("PORT") else 8080
  admin_token = Keys.get("ADMIN_TOKEN") else fail config.invalid("ADMIN_TOKEN", "it isn't set")
  if not keys.has_min_size(admin_token, 16) {
    fail config.invalid("ADMIN_TOKEN", "it's under 16 bytes, so it could be guessed")
  }

  http_config = http.Config { max_body: 65_536, staff_role: Int(Role.admin) }

  // Check the settings first, since a migration can't be undone.
  http_config.validate(host)

  // The database enforces every rule about saved rows, so no handler needs a stricter level.
  var opened = db.open_from_settings(db.all_read_committed())
  opened.migrate<database.Migrations>()

  // Up to four cores serve requests, and share the database's connections.
  cores.each(config.core_count(port), _ => {
    with Db = opened {
      http.serve(
        host,
        port,
        http_config,
        request => access.sign_in(request, admin_token),
        http.json_errors,
        add_routes,
      )
    }
  })
}

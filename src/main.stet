// A graphics desk's service, which puts revised tables under the charts that used the old ones.
// Any number of copies can share the database. NOTES.md lists the rules that must always hold.

import cores
import keys
import settings
import system
import server/config
import server/db { Db, Tx }
import server/http
import ./access { Identity, Role }
import ./accounts
import ./charts
import ./corrections
import ./database
import ./datasets
import ./drawing
import ./refusals
import ./review
import ./updates
import ./uploads

// A chart is only changed by the functions whose claims say who may do that, and to what.
claim never uses charts.save except [
  charts.rewrite_chart,
  updates.update_chart,
  updates.update_dataset,
]

claim never uses access.charts_to_change except [charts.insert, charts.save, charts.delete_chart]
claim never uses access.charts_for_editor except [charts.set_published]

fn add_routes(edit router: http.Router<Identity>) {
  accounts.add_routes(edit router)
  datasets.add_routes(edit router)
  uploads.add_routes(edit router)
  charts.add_routes(edit router)
  drawing.add_routes(edit router)
  corrections.add_routes(edit router)
  review.add_routes(edit router)
  updates.add_routes(edit router)
  router.health("/healthz", () => true)
}

// HOSTS lists the names that the server answers to, and DATABASE_URL names the database.
fn main() {
  system.private_file_modes()  // so that this machine's other users can't read what it saves
  host = settings.host("HOST") else "127.0.0.1"
  port = settings.port("PORT") else 8080
  admin_token = Keys.get("ADMIN_TOKEN") else fail config.invalid("ADMIN_TOKEN", "it isn't set")
  if not keys.has_min_size(admin_token, 16) {
    fail config.invalid("ADMIN_TOKEN", "it's under 16 bytes, so it could be guessed")
  }

  // Most routes read a table or two, and the largest come too near the usual limits.
  http_config = http.Config {
    max_body: 500_000,
    cpu: 20s,
    memory: 512 << 20,
    staff_role: Int(Role.editor),
  }

  // Check the settings first, since a migration can't be undone.
  http_config.validate(host)

  // Transactions behave as if they ran one at a time, across all copies of the server. So what a
  // handler has checked is still true when it commits.
  var opened = db.open_from_settings(db.all_serializable())

  // A request reads and matches tables between its statements, and waits for others on its core.
  opened.idle_transaction_timeout = http_config.time_limit

  // A transaction that keeps conflicting gets to run alone, but only for this long. With less, a
  // large update of a dataset would lose to other people's writes every time.
  opened.max_write_pause = updates.working_time + 5s
  opened.migrate<database.Migrations>()

  cores.each(config.core_count(port), _ => {
    with Db = opened {
      http.serve(
        host,
        port,
        http_config,
        request => access.sign_in(request, admin_token),
        refusals.respond,
        add_routes,
      )
    }
  })
}

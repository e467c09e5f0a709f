// A sales credit service on Postgres. Any number of copies can share the database. rules/ has the
// decisions, database.stet has the tables, access.stet says who may do what, and the other modules
// have the routes. NOTES.md lists the rules that must always hold.

import cores
import keys
import settings
import system
import server/config
import server/db { Db }
import server/http
import ./access { Role }
import ./accounts
import ./adjustments
import ./api
import ./credits
import ./database
import ./deals
import ./ledger
import ./people
import ./previews
import ./redraws
import ./rules/guarantees
import ./rules/vetting
import ./schedule
import ./statements
import ./targets
import ./territory_map

// Credits are only saved by a win or an adjustment.
claim never uses access.edit_credits except [credits.win, adjustments.book]
claim never uses adjustments.book except [credits.correct, adjustments.settle]

// A redraw is only saved once it has been vetted in the same transaction, and only by the handler
// that goes on to settle the won deals. Nothing else writes its changes, so they only go when the
// whole redraw does.
claim before schedule.save(_, _, saved) inside db.change {
  any vetting.with_redraw(_, vetted) returned _ { identical(vetted, saved) }
}

claim never uses schedule.save except [redraws.publish]
claim never uses access.edit_redraws except [schedule.save, redraws.withdraw]
claim never uses access.edit_territories except [schedule.save]
claim never uses access.edit_retirements except [schedule.save]
claim never uses access.edit_assignments except [schedule.save]
claim never uses access.edit_exceptions except [schedule.save]
claim never uses access.edit_reclassifications except [schedule.save]

// Once an account has been added, only the handler that settles its won deals can change it.
claim never uses access.edit_accounts except [accounts.add_account, accounts.save]
claim never uses accounts.save except [accounts.fix_account]

// Those checks and a win's reads only stay true until the commit at this level.
claim before db.open_from_settings(level, _) { identical(level, db.all_serializable()) }

// Targets are only read by the statements, and by handlers that take an administrator.
claim never uses access.targets except [targets.list_targets, targets.during]
claim never uses access.edit_targets except [targets.add_target, targets.remove_target]

claim never uses targets.during except [
  targets.add_target,
  previews.preview,
  statements.list_statements,
]

fn add_routes(edit router: http.Router<Text>) {
  // Only an administrator may call a route that writes.
  claim before http.Router.adds(_, route, _) { route.entry is :staff or not route.writes }

  people.add_routes(edit router)
  accounts.add_routes(edit router)
  redraws.add_routes(edit router)
  territory_map.add_routes(edit router)
  deals.add_routes(edit router)
  credits.add_routes(edit router)
  targets.add_routes(edit router)
  statements.add_routes(edit router)
  ledger.add_routes(edit router)
  previews.add_routes(edit router)
  router.health("/healthz", () => true)
}

// HOSTS lists the names that the server answers to, and DATABASE_URL names the database.
pub fn main() {
  system.private_file_modes()  // so that this machine's other users can't read what it saves
  host = settings.host("HOST") else "127.0.0.1"
  port = settings.port("PORT") else 8080
  admin_token = Keys.get("ADMIN_TOKEN") else fail config.invalid("ADMIN_TOKEN", "it isn't set")
  if not keys.has_min_size(admin_token, 16) {
    fail config.invalid("ADMIN_TOKEN", "it's under 16 bytes, so it could be guessed")
  }

  http_config = http.Config { max_body: 65_536, staff_role: Int(Role.admin) }

  // Check the settings first, since a migration can't be undone.
  http_config.validate(host)

  // Transactions behave as if they ran one at a time, across all copies of the server. So what a
  // handler has checked is still true when it commits.
  var opened = db.open_from_settings(db.all_serializable())
  opened.idle_transaction_timeout = 15s  // A redraw is vetted inside its transaction.

  // Any win can make a redraw start over. After a few tries, other writes wait for it, but only if
  // a try takes less time than this.
  opened.max_write_pause = 10s
  opened.migrate<database.Migrations>()

  // Up to four cores serve requests. They share what's created above, and the database's
  // connections. Each has its own copy of anything that's created inside this call.
  cores.each(config.core_count(port), _ => {
    with Db = opened {
      http.serve(
        host,
        port,
        http_config,
        request => access.sign_in(request, admin_token),
        api.error_response,
        add_routes,
      )
    }
  })
}

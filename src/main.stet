// A service that follows a markdown through a store's price rules. Any number of copies can share
// the database. NOTES.md lists the rules that must always hold, and README.md says what checks
// each.

import cores
import keys
import settings
import system
import server/config
import server/db { Db }
import server/http
import ./access { Role }
import ./accounts
import ./database
import ./endings
import ./items
import ./markdowns
import ./price_checks
import ./refusals
import ./repricing
import ./restorations
import ./retagging
import ./rules
import ./turns

// A markdown's or a restoration's prices are only saved by accepting it.
claim never uses markdowns.apply except [markdowns.accept_proposal]
claim never uses restorations.apply except [restorations.accept_proposal]
claim never uses repricing.set_prices except [markdowns.apply, restorations.apply]

// A buyer can only change the items by adding or revising one, and neither lowers a price.
claim never uses access.items_to_edit except [items.add, items.revise]

// A regular price is only overridden by a manager's correction.
claim never uses access.corrections_for except [price_checks.add_correction]

// A change waits for its turn before it reads or writes anything.
claim before Db.write inside turns.in_turn { turns.lock returned _ }

// A new way to write has to be listed here, so check then that it keeps the rules in NOTES.md.
claim never uses Db.write except [
  accounts.add_account,
  accounts.replace_token,
  endings.replace_all,
  items.add,
  items.revise,
  items.remove,
  price_checks.add_correction,
  rules.add,
  rules.remove,
  markdowns.add_proposal,
  markdowns.accept_proposal,
  markdowns.withdraw,
  restorations.add_proposal,
  restorations.accept_proposal,
  restorations.withdraw,
]

fn add_routes(edit router: http.Router<Text>) {
  // No write needs a key to be retried: a repeat is either refused or changes no price.
  router.ignore_idempotency_keys()

  accounts.add_routes(edit router)
  endings.add_routes(edit router)
  items.add_routes(edit router)
  price_checks.add_routes(edit router)
  rules.add_routes(edit router)
  markdowns.add_routes(edit router)
  restorations.add_routes(edit router)
  retagging.add_routes(edit router)
  router.health("/healthz", () => true)
}

// HOSTS lists the names that the server answers to, and DATABASE_URL names the database.
fn main() {
  system.private_file_modes()  // so that this machine's other users can't read what it saves
  host = settings.host("HOST") else "127.0.0.1"
  port = settings.port("PORT") else 8080
  admin_token = Keys.get("ADMIN_TOKEN") else fail config.invalid("ADMIN_TOKEN", "it isn't set")
  if not keys.has_min_size(admin_token, 16) {
    fail config.invalid("ADMIN_TOKEN", "it's under 16 bytes, so it could be guessed")
  }

  http_config = http.Config { max_body: 65_536, staff_role: Int(Role.admin) }

  // Check the settings first, since a migration can't be undone.
  http_config.validate(host)

  // At this level, a change that has waited for its turn sees what those ahead of it saved.
  var opened = db.open_from_settings(db.all_read_committed())
  opened.migrate<database.Migrations>()

  // Up to four cores serve requests. They share what's created above, and the database's
  // connections. Each has its own copy of anything that's created inside `cores.each`.
  with turns.Line = turns.new_line() {
    cores.each(config.core_count(port), _ => {
      with Db = opened {
        http.serve(
          host,
          port,
          http_config,
          request => access.sign_in(request, admin_token),
          refusals.render,
          add_routes,
        )
      }
    })
  }
}

// A service that keeps the records of homebrew games. Any number of copies can share the database.
// NOTES.md lists the rules that must always hold.

import cores
import settings
import system
import server/config
import server/db { Db }
import server/http
import server/members
import server/members_sql
import server/session
import server/session_sql
import ./access { Role }
import ./accounts
import ./categories
import ./champions
import ./corrections
import ./database
import ./games
import ./guarantees  // So that a release proves them.
import ./history
import ./revisions
import ./rules
import ./runs
import ./verdicts

// In every route, a category's rules, or the status or score of its runs, can only be written
// during a revision of that category, before its records are rebuilt.
claim before access.LockedCategory.rules(category) inside champions.revise {
  access.lock_category(_, _, category.id) returned _ and not champions.rebuild called
}

claim before access.LockedCategory.runs(category) inside champions.revise {
  access.lock_category(_, _, category.id) returned _ and not champions.rebuild called
}

fn add_routes(edit router: http.Router<Text>) {
  accounts.add_routes(edit router)
  games.add_routes(edit router)
  categories.add_routes(edit router)
  runs.add_routes(edit router)

  // These read all of a category's evidence, or all of its history.
  router.with(http.Options { cpu: 5s }, group => {
    rules.add_routes(edit group)
    verdicts.add_routes(edit group)
    corrections.add_routes(edit group)
    history.add_routes(edit group)
    revisions.add_routes(edit group)
  })

  router.health("/healthz", () => true)
}

// HOSTS lists the names that the server answers to, and DATABASE_URL names the database. ADMIN_NAME
// and ADMIN_PASSWORD add the first admin.
pub fn main() {
  system.private_file_modes()
  host = settings.host("HOST") else "127.0.0.1"
  port = settings.port("PORT") else 8080
  http_config = http.Config { max_body: 65_536, staff_role: Int(Role.admin) }

  // Check the settings first, since a migration can't be undone.
  http_config.validate(host)

  // A write that depends on what it has read takes a lock first, so busy writers wait for their
  // turn and aren't rolled back.
  var opened = db.open_from_settings(db.all_read_committed())
  opened.migrate<database.Migrations>()
  with Db = opened {
    members.add_admin_from_env("ADMIN_NAME", "ADMIN_PASSWORD", database.accounts, Int(Role.admin))
    revisions.carry_over()
  }

  cores.each(config.core_count(port), _ => {
    with Db = opened, session.Sessions = session_sql.in_db() {
      http.serve(
        host,
        port,
        http_config,
        request => members_sql.identify_caller(request, database.accounts),
        http.json_errors,
        add_routes,
      )
    }
  })
}

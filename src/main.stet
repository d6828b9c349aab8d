// Tells a martial arts school who is ready for promotion. Any number of copies can share the
// database. NOTES.md lists the rules that must always hold, and README.md says what checks each.

import cores
import settings
import system
import server/account
import server/config
import server/db { Db }
import server/http
import server/members_sql
import server/session
import server/session_sql
import ./database
import ./eligibility
import ./gradings
import ./instructors { accounts, head_role }
import ./ranks
import ./roster
import ./rule
import ./students

// Every change to an existing record goes through safeguards.stet.
claim never uses Db.write except [
  roster.add,
  roster.update,
  roster.merge,
  roster.remove,
  gradings.save,
  gradings.undo_grading,
  ranks.save_rank,
  ranks.remove_rank,
  ranks.set_rule,
]

// A rule is only saved once it has been read, since one that can't be would lose the whole list.
claim before ranks.set_rule(_, _, text) {
  if text is some(saved) { rule.parse(saved) returned _ }
}

fn add_routes(edit router: http.Router<Text>) {
  // A stranger can only log in, or ask whether the server is up.
  claim before http.Router.adds(_, route, _) {
    route.entry is :credential | :staff or route.text is "POST /login" | "GET /healthz"
  }

  // Only the head instructor sees the accounts, or changes anything but these.
  claim before http.Router.adds(_, route, _) {
    route.entry is :staff
      or if route.writes {
        route.text is "POST /login" | "POST /logout" | "POST /password"
          | "POST /students/:id/classes" | "DELETE /students/:id/classes/:class_id"
          | "POST /students/:id/suspensions" | "PUT /students/:id/suspensions/:suspension_id"
          | "DELETE /students/:id/suspensions/:suspension_id"
      } else {
        route.text != "GET /instructors"
      }
  }

  instructors.add_routes(edit router)
  ranks.add_routes(edit router)

  // A full record takes about 80 ms of CPU time at a stretch, and a list of 20,000 students more
  // than the usual limit of 250 ms.
  router.with(http.Options { cpu: 1s }, group => students.add_routes(edit group))
  router.with(http.Options { cpu: 5s }, group => eligibility.add_routes(edit group))
  router.with(http.Options { cpu: 5s }, group => gradings.add_routes(edit group))
  router.health("/healthz", () => true)
}

// HOSTS lists the names that the server answers to, and DATABASE_URL names the database.
fn main() {
  system.private_file_modes()  // so that this machine's other users can't read what it saves
  host = settings.host("HOST") else "127.0.0.1"
  port = settings.port("PORT") else 8080
  http_config = http.Config { max_body: 65_536, staff_role: head_role }
  account.reserve_hash_memory()
  session.bearer_only()

  // Check the settings first, since a migration can't be undone.
  http_config.validate(host)

  // Transactions behave as if they ran one at a time, across all copies of the server. So what a
  // handler has checked is still true when it commits.
  var opened = db.open_from_settings(db.all_serializable())
  opened.migrate<database.Migrations>()

  with Db = opened, session.Sessions = session_sql.in_db() {
    instructors.settle_head()
    cores.each(config.core_count(port), _ => {
      http.serve(
        host,
        port,
        http_config,
        request => members_sql.identify_caller(request, accounts),
        http.json_errors,
        add_routes,
      )
    })
  }
}

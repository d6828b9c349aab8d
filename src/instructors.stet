// Instructors' accounts and sessions.
import error
import json { Json }
import settings
import sql
import server/account
import server/db { Tx }
import server/http { Anyone, NoLimit, Request, Response, SignedIn, Staff }
import server/members
import server/members_sql
import server/verbs { Verbs }

pub const accounts = members_sql.Accounts {}

const ordinary_role = 0
pub const head_role = 1

// Leaves the school with one head instructor, who is the one that the settings add, if they do.
pub fn settle_head() {
  // A new head takes over as they're added, so it doesn't matter if this machine's clock is behind.
  members.add_admin_from_env_with(
    "HEAD_NAME",
    "HEAD_PASSWORD",
    accounts,
    head_role,
    (tx, added) => {
      retire(edit tx, head_ids(edit tx).filter(id => id != added.id))
    },
  )

  // There may be several in an earlier version's data.
  db.transaction(tx => {
    var heads = head_ids(edit tx)
    _ = heads.pop() else fail settings.invalid("HEAD_NAME", "has to be set at the first start")
    retire(edit tx, heads)
  })
}

data Rights is sql.Row { id: Text, role: Int, disabled: Bool }

// Returns every account, in the order that they joined, by the clocks of the machines that added
// them. members_sql only reads outside a transaction, where the answer could go stale before it's
// used.
fn all_rights(edit tx: Tx) -> List<Rights> {
  tx.all<Rights>(db.unchecked(`select id, role, disabled from st_member order by id collate "C"`))
}

fn head_ids(edit tx: Tx) -> List<Text> {
  all_rights(edit tx).filter(member => member.role >= head_role).map(member => member.id)
}

// Makes each an ordinary instructor, and disables them, which ends their sessions.
fn retire(edit tx: Tx, ids: [Text]) {
  for id in ids {
    members.set_role(edit tx, id, ordinary_role, members.allowed_by_app(), accounts)
    members.disable(edit tx, id, members.allowed_by_app(), accounts)
  }
}

pub fn add_routes(edit router: http.Router<Text>) {
  router.with(members.slow, group => {
    group.write("POST /login", log_in)
    group.write("POST /password", change_password)
    group.write("POST /instructors", add_instructor)
  })

  router.write("POST /logout", log_out)
  router.read("GET /instructors", list_instructors)
  router.change("POST /instructors/:id/disable", disable)
  router.change("POST /instructors/:id/enable", enable)
  router.change("POST /instructors/:id/make_head", make_head)
}

fn log_in(_: Anyone<NoLimit>, request: Request) -> Response {
  members.log_in_by_name(request, accounts)
}

fn log_out(caller: SignedIn<Text>, request: Request) -> Response {
  members.log_out(request, caller, accounts)
}

data Passwords is Json { old_password: account.Password, new_password: account.Password }

// This ends all of the caller's sessions, and the reply has a new token.
fn change_password(caller: SignedIn<Text>, request: Request, sent: Passwords) -> Response {
  members.new_password(
    request,
    caller,
    sent.old_password,
    sent.new_password,
    accounts,
    (_, member) => { member.to_response() },
  )
}

fn add_instructor(_: Staff<Text>, request: Request) -> Response {
  members.sign_up(request, members.login_in(request, "name"), accounts, (_, added) => {
    added.to_member().to_response(201)
  })
}

data Instructor { id: Text, name: Text, role: Int, disabled: Bool }
data Instructors is Json { items: List<Instructor> }

fn list_instructors(_: Staff<Text>) -> Instructors {
  Instructors {
    items: members_sql.list().items.map(member => Instructor {
      id: member.id,
      name: member.name,
      role: member.role,
      disabled: member.disabled,
    }),
  }
}

fn disable(head: Staff<Text>, edit tx: Tx, id: Str) {
  members.disable(edit tx, id, members.as_staff(head), accounts)
}

fn enable(head: Staff<Text>, edit tx: Tx, id: Str) {
  members.enable(edit tx, id, members.as_staff(head), accounts)
}

// The library checks the caller's role again in the transaction, so of two at once, one is refused.
fn make_head(head: Staff<Text>, edit tx: Tx, id: Str) {
  if id == head.id { return }
  heir = all_rights(edit tx).first_where(member => member.id == id) else fail error.not_found()
  if heir.disabled {
    fail error.conflict("That instructor is disabled.", code: "disabled")
  }

  members.set_role(edit tx, id, head_role, members.as_staff(head), accounts)

  // A staff caller's own permission doesn't let them step down.
  members.set_role(edit tx, head.id, ordinary_role, members.allowed_by_app(), accounts)
}

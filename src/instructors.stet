// Instructors' accounts and sessions.
import json { Json }
import settings
import server/account
import server/db { Tx }
import server/http { Anyone, NoLimit, Request, Response, SignedIn, Staff }
import server/members
import server/members_sql
import server/verbs { Verbs }

pub const accounts = members_sql.Accounts {}

// Every other instructor has role 0.
pub const head_role = 1

// Leaves the school with one head instructor, who is the one that the settings added last.
pub fn settle_head() {
  // A new head takes over as they're added, so it doesn't matter if this machine's clock is behind.
  former = head_ids()
  members.add_admin_from_env_with("HEAD_NAME", "HEAD_PASSWORD", accounts, head_role, (tx, _) => {
    retire(edit tx, former)
  })

  // There may be several in an earlier version's data, or if two copies have each just added one.
  var heads = head_ids()
  _ = heads.pop() else fail settings.invalid("HEAD_NAME", "has to be set at the first start")
  if not heads.is_empty() { db.transaction(tx => retire(edit tx, heads)) }
}

// In the order that they joined, by the clocks of the machines that added them.
fn head_ids() -> List<Text> {
  members_sql.list().items.filter(member => member.role >= head_role).map(member => member.id)
}

// Makes each an ordinary instructor, and disables them, which ends their sessions.
fn retire(edit tx: Tx, ids: [Text]) {
  for id in ids {
    members.set_role(edit tx, id, 0, members.allowed_by_app(), accounts)
    members.disable(edit tx, id, members.allowed_by_app(), accounts)
  }
}

pub fn add_routes(edit router: http.Router<Text>) {
  router.with(members.slow, group => {
    group.write("POST /login", log_in)
    group.write("POST /password", change_password)
    group.write("POST /instructors", add_instructor)
  })

  router.write("POST /logout", log_out)
  router.read("GET /instructors", list_instructors)
  router.change("POST /instructors/:id/disable", disable)
  router.change("POST /instructors/:id/enable", enable)
}

fn log_in(_: Anyone<NoLimit>, request: Request) -> Response {
  members.log_in_by_name(request, accounts)
}

fn log_out(caller: SignedIn<Text>, request: Request) -> Response {
  members.log_out(request, caller, accounts)
}

data Passwords is Json { old_password: account.Password, new_password: account.Password }

// This ends all of the caller's sessions, and the reply has a new token.
fn change_password(caller: SignedIn<Text>, request: Request, sent: Passwords) -> Response {
  members.new_password(
    request,
    caller,
    sent.old_password,
    sent.new_password,
    accounts,
    (_, member) => { member.to_response() },
  )
}

fn add_instructor(_: Staff<Text>, request: Request) -> Response {
  members.sign_up(request, members.login_in(request, "name"), accounts, (_, added) => {
    added.to_member().to_response(201)
  })
}

data Instructor { id: Text, name: Text, role: Int, disabled: Bool }
data Instructors is Json { items: List<Instructor> }

fn list_instructors(_: Staff<Text>) -> Instructors {
  Instructors {
    items: members_sql.list().items.map(member => Instructor {
      id: member.id,
      name: member.name,
      role: member.role,
      disabled: member.disabled,
    }),
  }
}

fn disable(head: Staff<Text>, edit tx: Tx, id: Str) {
  members.disable(edit tx, id, members.as_staff(head), accounts)
}

fn enable(head: Staff<Text>, edit tx: Tx, id: Str) {
  members.enable(edit tx, id, members.as_staff(head), accounts)
}

import keys
import server/db
import server/scenarios { TestClient, start }
import server/test_db
import ./school {
  attend, credentials, details, enrolled, hire, open_school, password_of, put_rule, school_keys,
  signed_in, try_login, with_server,
}

with scenarios
with Keys, keys.KeyChecks = school_keys()

test "the head instructor logs in with the password from the settings" {
  with_server(() => {
    expect try_login("sensei", password_of("sensei")).int_at("role") == head_role
    expect try_login("sensei", "a wrong guess").status() == 401
    expect try_login("nobody", password_of("sensei")).status() == 401
  })
}

test "only the head instructor adds instructors" {
  with_server(() => {
    head = signed_in("sensei")
    ana = hire(head, "ana")
    bo = credentials("bo", password_of("bo"))
    expect scenarios.anonymous().post("/instructors", bo).status() == 401
    expect ana.post("/instructors", bo).status() == 403
    expect head.post("/instructors", credentials("Ana", password_of("bo"))).status() == 409

    listed = head.get("/instructors")
    expect listed.int_at("items.size") == 2
    expect listed.text_at("items.1.name") == "ana" and listed.int_at("items.1.role") == 0
  })
}

test "a disabled instructor is kept out until they're enabled" {
  with_server(() => {
    head = signed_in("sensei")
    ana = hire(head, "ana")
    path = "/instructors/{head.get("/instructors").text_at("items.1.id")}"
    expect ana.post("{path}/disable", "").status() == 403
    expect head.post("{path}/disable", "").status() == 204
    expect ana.post("/logout", "").status() == 401
    expect try_login("ana", password_of("ana")).status() == 403
    expect head.post("{path}/enable", "").status() == 204
    expect try_login("ana", password_of("ana")).status() == 200
  })
}

test "logging out ends a session, and a new password ends them all" {
  with_server(() => {
    (phone, desk, laptop) = (signed_in("sensei"), signed_in("sensei"), signed_in("sensei"))
    expect phone.post("/logout", "").status() == 204
    expect phone.get("/instructors").status() == 401 and desk.get("/instructors").status() == 200

    passwords = `{"old_password": "the password of sensei", "new_password": "a much better one"}`
    expect laptop.post("/password", passwords).status() == 200
    expect desk.get("/instructors").status() == 401
    expect try_login("sensei", password_of("sensei")).status() == 401
    expect try_login("sensei", "a much better one").status() == 200
  })
}

fn restart_with_head(name: Str) {
  start(["HEAD_NAME={name}", "HEAD_PASSWORD={password_of(name)}"])
}

// Returns each account as "name role", followed by "disabled" if it is.
fn staff_list(head: TestClient) -> List<Text> {
  listed = head.get("/instructors")
  expect listed.status() == 200
  List.filled_by(listed.int_at("items.size"), i => {
    mark = if listed.json_at("items.{i}.disabled") == "true" { " disabled" } else { "" }
    "{listed.text_at("items.{i}.name")} {listed.int_at("items.{i}.role")}{mark}"
  })
}

test "a new head instructor shuts out the former one, and may take them back as an instructor" {
  with_server(() => {
    sensei = open_school()
    (ana, kim) = (hire(sensei, "ana"), enrolled(sensei, details("Kim")))
    restart_with_head("shihan")
    expect put_rule(sensei, 10, "age >= 12").status() == 401
    expect try_login("sensei", password_of("sensei")).status() == 403
    expect ana.get("/students").status() == 200
    shihan = signed_in("shihan")
    expect staff_list(shihan) == ["sensei 0 disabled", "ana 0", "shihan 1"]

    listed = shihan.get("/instructors")
    expect shihan.post("/instructors/{listed.text_at("items.2.id")}/disable", "").status() == 403
    expect shihan.post("/instructors/{listed.text_at("items.0.id")}/enable", "").status() == 204
    expect sensei.get("/students").status() == 401  // The old session doesn't come back.
    returned = signed_in("sensei")
    expect attend(returned, kim, "2026-01-05").status() == 201
    expect put_rule(returned, 10, "age >= 12").status() == 403

    for name in ["sensei", "ana"] {
      restart_with_head(name)
      expect staff_list(shihan) == ["sensei 0", "ana 0", "shihan 1"]
    }
  })
}

test "data that has several heads keeps only the latest, whichever of them the settings name" {
  named = each("sensei", "shihan")
  with_server(() => {
    sensei = open_school()
    (kyoshi, shihan, ana) = (hire(sensei, "kyoshi"), hire(sensei, "shihan"), hire(sensei, "ana"))
    with db.Pool = db.new_pool(), db.Db = test_db.of_scene() {
      _ = db.execute("update st_member set role = 1 where name in ('kyoshi', 'shihan')")
    }

    restart_with_head(named)
    expect staff_list(shihan) == ["sensei 0 disabled", "kyoshi 0 disabled", "shihan 1", "ana 0"]
    expect [sensei, kyoshi, ana].map(client => client.get("/students").status()) == [401, 401, 200]
  })
}

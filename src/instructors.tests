import keys
import server/scenarios
import ./school { credentials, hire, signed_in, password_of, school_keys, try_login, with_server }

with scenarios
with Keys, keys.KeyChecks = school_keys()

test "the head instructor logs in with the password from the settings" {
  with_server(() => {
    expect try_login("sensei", password_of("sensei")).int_at("role") == head_role
    expect try_login("sensei", "a wrong guess").status() == 401
    expect try_login("nobody", password_of("sensei")).status() == 401
  })
}

test "only the head instructor adds instructors" {
  with_server(() => {
    head = signed_in("sensei")
    ana = hire(head, "ana")
    bo = credentials("bo", password_of("bo"))
    expect scenarios.anonymous().post("/instructors", bo).status() == 401
    expect ana.post("/instructors", bo).status() == 403
    expect head.post("/instructors", credentials("Ana", password_of("bo"))).status() == 409

    listed = head.get("/instructors")
    expect listed.int_at("items.size") == 2
    expect listed.text_at("items.1.name") == "ana" and listed.int_at("items.1.role") == 0
  })
}

test "a disabled instructor is kept out until they're enabled" {
  with_server(() => {
    head = signed_in("sensei")
    ana = hire(head, "ana")
    path = "/instructors/{head.get("/instructors").text_at("items.1.id")}"
    expect ana.post("{path}/disable", "").status() == 403
    expect head.post("{path}/disable", "").status() == 204
    expect ana.post("/logout", "").status() == 401
    expect try_login("ana", password_of("ana")).status() == 403
    expect head.post("{path}/enable", "").status() == 204
    expect try_login("ana", password_of("ana")).status() == 200
  })
}

test "logging out ends a session, and a new password ends them all" {
  with_server(() => {
    (phone, desk, laptop) = (signed_in("sensei"), signed_in("sensei"), signed_in("sensei"))
    expect phone.post("/logout", "").status() == 204
    expect phone.get("/instructors").status() == 401 and desk.get("/instructors").status() == 200

    passwords = `{"old_password": "the password of sensei", "new_password": "a much better one"}`
    expect laptop.post("/password", passwords).status() == 200
    expect desk.get("/instructors").status() == 401
    expect try_login("sensei", password_of("sensei")).status() == 401
    expect try_login("sensei", "a much better one").status() == 200
  })
}

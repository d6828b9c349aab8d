import keys
import random
import server/db { Schema }
import server/scenarios { TestClient, move_clock, run_command, start, start_command, wait }
import server/test_db
import ./database
import ./main
import ./school {
  attend, credentials, details, enrolled, hire, is_refused, open_school, password_of, put_rule,
  race, run_sql, school_keys, signed_in, try_login, with_server,
}

with scenarios
with Keys, keys.KeyChecks = school_keys()

test "the head instructor logs in with the password from the settings" {
  with_server(() => {
    expect try_login("sensei", password_of("sensei")).int_at("role") == head_role
    expect try_login("sensei", "a wrong guess").status() == 401
    expect try_login("nobody", password_of("sensei")).status() == 401
  })
}

test "only the head instructor adds instructors" {
  with_server(() => {
    head = signed_in("sensei")
    ana = hire(head, "ana")
    bo = credentials("bo", password_of("bo"))
    expect scenarios.anonymous().post("/instructors", bo).status() == 401
    expect ana.post("/instructors", bo).status() == 403
    expect head.post("/instructors", credentials("Ana", password_of("bo"))).status() == 409

    listed = head.get("/instructors")
    expect listed.int_at("items.size") == 2
    expect listed.text_at("items.1.name") == "ana" and listed.int_at("items.1.role") == 0
  })
}

test "a disabled instructor is kept out until they're enabled" {
  with_server(() => {
    head = signed_in("sensei")
    ana = hire(head, "ana")
    path = "/instructors/{head.get("/instructors").text_at("items.1.id")}"
    expect ana.post("{path}/disable", "").status() == 403
    expect head.post("{path}/disable", "").status() == 204
    expect ana.post("/logout", "").status() == 401
    expect try_login("ana", password_of("ana")).status() == 403
    expect head.post("{path}/enable", "").status() == 204
    expect try_login("ana", password_of("ana")).status() == 200
  })
}

test "logging out ends a session, and a new password ends them all" {
  with_server(() => {
    (phone, desk, laptop) = (signed_in("sensei"), signed_in("sensei"), signed_in("sensei"))
    expect phone.post("/logout", "").status() == 204
    expect phone.get("/instructors").status() == 401 and desk.get("/instructors").status() == 200

    passwords = `{"old_password": "the password of sensei", "new_password": "a much better one"}`
    expect laptop.post("/password", passwords).status() == 200
    expect desk.get("/instructors").status() == 401
    expect try_login("sensei", password_of("sensei")).status() == 401
    expect try_login("sensei", "a much better one").status() == 200
  })
}

test "a wrong old password changes nothing, and ends no session" {
  with_server(() => {
    ana = hire(open_school(), "ana")
    passwords = `{"old_password": "a wrong guess", "new_password": "a much better one"}`
    expect is_refused(ana.post("/password", passwords), 403, "bad_password")
    expect ana.get("/ranks").status() == 200
    expect try_login("ana", password_of("ana")).status() == 200
  })
}

fn restart_with_head(name: Str) {
  start(["HEAD_NAME={name}", "HEAD_PASSWORD={password_of(name)}"])
}

// Returns each account as "name role", followed by "disabled" if it is.
fn staff_list(head: TestClient) -> List<Text> {
  listed = head.get("/instructors")
  expect listed.status() == 200
  List.filled_by(listed.int_at("items.size"), i => {
    mark = if listed.json_at("items.{i}.disabled") == "true" { " disabled" } else { "" }
    "{listed.text_at("items.{i}.name")} {listed.int_at("items.{i}.role")}{mark}"
  })
}

test "a new head instructor shuts out the former one, and may take them back as an instructor" {
  with_server(() => {
    sensei = open_school()
    (ana, kim) = (hire(sensei, "ana"), enrolled(sensei, details("Kim")))
    restart_with_head("shihan")
    expect put_rule(sensei, 10, "age >= 12").status() == 401
    expect try_login("sensei", password_of("sensei")).status() == 403
    expect ana.get("/students").status() == 200
    shihan = signed_in("shihan")
    expect staff_list(shihan) == ["sensei 0 disabled", "ana 0", "shihan 1"]

    expect shihan.post("{path_of(shihan, "shihan")}/disable", "").status() == 403
    expect shihan.post("{path_of(shihan, "sensei")}/enable", "").status() == 204
    expect sensei.get("/students").status() == 401  // The old session doesn't come back.
    returned = signed_in("sensei")
    expect attend(returned, kim, "2026-01-05").status() == 201
    expect put_rule(returned, 10, "age >= 12").status() == 403

    for name in ["sensei", "ana"] {
      restart_with_head(name)
      expect staff_list(shihan) == ["sensei 0", "ana 0", "shihan 1"]
    }
  })
}

test "a head who was retired by a mistyped name can be made the head again" {
  with_server(() => {
    _ = open_school()
    restart_with_head("sensie")
    sensie = signed_in("sensie")
    (own, former) = (path_of(sensie, "sensie"), path_of(sensie, "sensei"))
    expect is_refused(sensie.post("{former}/make_head", ""), 409, "disabled")
    expect sensie.post("{former}/enable", "").status() == 204
    expect sensie.post("{former}/make_head", "").status() == 204
    expect put_rule(sensie, 10, "age >= 12").status() == 403
      and sensie.get("/ranks").status() == 200

    sensei = signed_in("sensei")
    expect put_rule(sensei, 10, "age >= 12").status() == 200
    expect sensei.post("{own}/disable", "").status() == 204
    for name in ["sensie", "sensei"] {
      restart_with_head(name)
      expect staff_list(sensei) == ["sensei 1", "sensie 0 disabled"]
    }
  })
}

test "only the head hands over, and it applies at once to those who are signed in" {
  with_server(() => {
    sensei = open_school()
    ana = hire(sensei, "ana")
    expect ana.post("{path_of(sensei, "ana")}/make_head", "").status() == 403
    expect sensei.post("/instructors/nobody/make_head", "").status() == 404
    expect sensei.post("{path_of(sensei, "sensei")}/make_head", "").status() == 204
    expect staff_list(sensei) == ["sensei 1", "ana 0"]

    (keyed, path) = (sensei.with_header("idempotency-key", "k"), path_of(sensei, "ana"))
    expect keyed.post("{path}/make_head", "").status() == 204
    expect keyed.post("{path}/make_head", "").status() == 403
    expect staff_list(ana) == ["sensei 0", "ana 1"]
    expect sensei.get("/instructors").status() == 403 and sensei.get("/ranks").status() == 200
  })
}

test "data that has several heads keeps only the latest, whichever of them the settings name" {
  named = each("sensei", "shihan")
  with_server(() => {
    sensei = open_school()
    (kyoshi, shihan, ana) = (hire(sensei, "kyoshi"), hire(sensei, "shihan"), hire(sensei, "ana"))
    run_sql("update st_member set role = 1 where name in ('kyoshi', 'shihan')")
    restart_with_head(named)
    expect staff_list(shihan) == ["sensei 0 disabled", "kyoshi 0 disabled", "shihan 1", "ana 0"]
    expect [sensei, kyoshi, ana].map(client => client.get("/students").status()) == [401, 401, 200]
  })
}

test "the head is whoever was added or named last, and any account can take over" (seed: u32) {
  set_time_limit(2m)
  with_server(() => {
    var rng = random.new(seed), head = "sensei", expected = Map<Text, Text>()
    expected[head] = "sensei 1"
    for _ in 0..8 {
      name = ["sensei", "shihan", "kyoshi", "ana", "bo"][rng.below(5)]
      if rng.below(2) == 0 {
        move_clock(1h * (rng.below(3) - 1))  // The next start may be on a machine that's behind.
        restart_with_head(name)
        if not expected.has(name) {
          expected[head] = "{head} 0 disabled"
          expected[name] = "{name} 1"
          head = name
        }
      } else if expected.has(name) {
        (client, verb) = (signed_in(head), ["enable", "disable", "make_head"][rng.below(3)])
        status = client.post("{path_of(client, name)}/{verb}", "").status()
        if name == head {
          expect status == if verb == "make_head" { 204 } else { 403 }
        } else if verb != "make_head" {
          expect status == 204
          expected[name] = if verb == "enable" { "{name} 0" } else { "{name} 0 disabled" }
        } else if expected[name].ends_with("disabled") {
          expect status == 409
        } else {
          expect status == 204
          expected[head] = "{head} 0"
          expected[name] = "{name} 1"
          head = name
        }
      } else {
        _ = hire(signed_in(head), name)
        expected[name] = "{name} 0"
      }

      expect staff_list(signed_in(head)).sorted() == expected.values().sorted()
    }

    // Whatever has happened, nobody has lost the role for good.
    (client, heir) = (signed_in(head), expected.keys()[rng.below(expected.size)])
    if heir != head {
      expect client.post("{path_of(client, heir)}/enable", "").status() == 204
    }

    expect client.post("{path_of(client, heir)}/make_head", "").status() == 204
    expect staff_list(signed_in(heir)).filter(line => line.contains(" 1")) == ["{heir} 1"]
  })
}

fn path_of(head: TestClient, name: Str) -> Text {
  at = staff_list(head).find_where(line => line.starts_with("{name} ")) else panic("not listed")
  "/instructors/{head.get("/instructors").text_at("items.{at}.id")}"
}

// What sensei may send while they hand over to ana.
type Rival = name_ben | name_ana | name_sensei | disable_ana

// The handover's status, the rival's, and then the accounts.
table outcome(rival: Rival, is_handover_first: Bool) -> Str {
  _            | true  => "204, 403, sensei 0, ana 1, ben 0"
  :name_ben    | false => "403, 204, sensei 0, ana 0, ben 1"
  :name_ana    | false => "403, 204, sensei 0, ana 1, ben 0"
  :name_sensei | false => "204, 204, sensei 0, ana 1, ben 0"
  :disable_ana | false => "409, 204, sensei 1, ana 0 disabled, ben 0"
}

test "a handover that races another change ends as if one of them had come first" {
  set_time_limit(3m)
  rival = each(Rival.all)
  with_server(() => {
    sensei = signed_in("sensei")
    clients = [sensei, hire(sensei, "ana"), hire(sensei, "ben")]
    handover = "{path_of(sensei, "ana")}/make_head"
    other = match rival {
      :name_ben => "{path_of(sensei, "ben")}/make_head"
      :name_ana => handover
      :name_sensei => "{path_of(sensei, "sensei")}/make_head"
      :disable_ana => "{path_of(sensei, "ana")}/disable"
    }

    replies = race(() => sensei.post(handover, ""), () => sensei.post(other, ""))
    head = clients.first_where(client => client.get("/instructors").status() == 200)
      else panic("there's no head")
    ended = (replies.map(reply => "{reply.status()}") + staff_list(head)).join(", ")
    expect ended == outcome(rival, true) or ended == outcome(rival, false)
  })
}

test "a start with a new head retires whoever is the head by then" {
  set_time_limit(3m)
  delay = 40ms * each(0..8)
  with_server(() => {
    sensei = signed_in("sensei")
    _ = hire(sensei, "ana")
    path = "{path_of(sensei, "ana")}/make_head"
    status = simulate(only: [], () => {
      _ = start_command("HEAD_NAME=shihan HEAD_PASSWORD='{password_of("shihan")}' PORT=9000")
      wait(delay)
      sensei.post(path, "").status()
    })

    wait(1m)
    expect status is 204 | 401 | 403
    expect staff_list(signed_in("shihan"))
      == if status == 204 {
        ["sensei 0", "ana 0 disabled", "shihan 1"]
      } else {
        ["sensei 0 disabled", "ana 0", "shihan 1"]
      }
  })
}

test "when copies start at once with different new heads, one head is left" {
  with_server(() => {
    names = ["kyoshi", "sensei", "shihan"]
    copies = List.filled_by(names.size, i => {
      start_command("HEAD_NAME={names[i]} HEAD_PASSWORD='{password_of(names[i])}' PORT={9000 + i}")
    })

    wait(1m)
    expect copies.all(process => process.exit_code() is none)
    head = names.first_where(name => try_login(name, password_of(name)).status() == 200)
      else panic("no head can log in")
    expect head != "sensei"
    expect staff_list(signed_in(head)).sorted() == names.map(name => {
      if name == head { "{name} 1" } else { "{name} 0 disabled" }
    })
  })
}

test "the server doesn't start without a head instructor" {
  test_db.run(main.main, database.Migrations.steps, autostart: false, () => {
    ended = run_command("")
    expect ended.exit_code == 2 and ended.stderr.contains("HEAD_NAME")
  })
}

test "the settings needn't name a head instructor who has been added" {
  with_server(() => {
    start(["HEAD_NAME=", "HEAD_PASSWORD="])
    expect staff_list(signed_in("sensei")) == ["sensei 1"]
  })
}

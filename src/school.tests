// Helpers for scenes, which run the real server beside an empty database, on a simulated network.
// The clock starts on 2027-03-01.
import json
import keys { FakeKeys }
import sql
import tasks
import server/db { Schema }
import server/scenarios { Reply, TestClient, anonymous, as_user }
import server/test_db
import ./database
import ./main

// The test database accepts any client, so its password is empty.
pub fn school_keys() -> FakeKeys { FakeKeys.with_keys([("DATABASE_URL", "".bytes)]) }

pub fn with_server(scene: fn()) {
  settings: [Str] = ["HEAD_NAME=sensei", "HEAD_PASSWORD={password_of("sensei")}"]
  test_db.run(main.main, database.Migrations.steps, settings: settings, scene)
}

pub fn password_of(name: Str) -> Text { "the password of {name}" }

pub fn credentials(name: Str, password: Str) -> Text {
  json.object().put("name", name).put("password", password).finish()
}

pub fn try_login(name: Str, password: Str) -> Reply {
  anonymous().post("/login", credentials(name, password))
}

pub fn signed_in(name: Str) -> TestClient {
  as_user(name).with_login(try_login(name, password_of(name)))
}

pub fn hire(head: TestClient, name: Str) -> TestClient {
  expect head.post("/instructors", credentials(name, password_of(name))).status() == 201
  signed_in(name)
}

// Adds the ranks White, Yellow and Green at levels 10, 20 and 30, and returns the head instructor.
pub fn open_school() -> TestClient {
  head = signed_in("sensei")
  for (level, name) in [(10, "White"), (20, "Yellow"), (30, "Green")] {
    expect head.put("/ranks/{level}", json.object().put("name", name).finish()).status() == 200
  }

  head
}

pub fn details(
  name: Str,
  born_on: Str = "2010-05-01",
  started_on: Str = "2026-01-01",
  level: Int = 10,
) -> Text {
  json.object()
    .put("name", name)
    .put("born_on", born_on)
    .put("started_on", started_on)
    .put("first_level", level)
    .finish()
}

// Returns the student's path.
pub fn enrolled(head: TestClient, student: Str) -> Text {
  added = head.post("/students", student)
  expect added.status() == 201
  "/students/{added.int_at("id")}"
}

pub fn attend(client: TestClient, student: Str, day: Str, starts_at: Str = "18:00") -> Reply {
  client.post(
    "{student}/classes",
    json.object().put("day", day).put("starts_at", starts_at).finish(),
  )
}

pub fn span(first_day: Str, last_day: Str? = none) -> Text {
  body = json.object().put("first_day", first_day)
  if last_day is some(day) { body.put("last_day", day).finish() } else { body.finish() }
}

pub fn suspended(client: TestClient, student: Str, first_day: Str, last_day: Str? = none) -> Reply {
  client.post("{student}/suspensions", span(first_day, last_day))
}

pub fn promoted(client: TestClient, student: Str, day: Str, level: Int) -> Reply {
  client.post("{student}/promotions", json.object().put("day", day).put("level", level).finish())
}

pub fn put_rule(client: TestClient, level: Int, rule: Str) -> Reply {
  client.put("/ranks/{level}/rule", json.object().put("rule", rule).finish())
}

pub fn id_of(student: Str) -> Int {
  student.trim_prefix("/students/").to_int() else panic("no id")
}

pub fn merged(client: TestClient, student: Str, duplicate: Str) -> Reply {
  client.post("{student}/merge", json.object().put("duplicate", id_of(duplicate)).finish())
}

pub fn passes(student: Str, level: Int? = none, reason: Str? = none) -> Text {
  var sent = json.object().put("student", id_of(student)).put("outcome", "passed")
  if level is some(named) { sent = sent.put("level", named) }
  if reason is some(given) { sent = sent.put("reason", given) }
  sent.finish()
}

pub fn flunks(student: Str) -> Text {
  json.object().put("student", id_of(student)).put("outcome", "failed").finish()
}

pub fn graded(client: TestClient, day: Str, results: [Text]) -> Reply {
  client.post("/gradings", "\{\"day\": \"{day}\", \"results\": [{results.join(", ")}]}")
}

pub fn is_refused(reply: Reply, status: Int, code: Str) -> Bool {
  reply.status() == status and reply.text_at("code") == code
}

// Returns the fields of each item of a list in the reply, joined by `|`.
pub fn rows_at(reply: Reply, list: Str, fields: [Str]) -> List<Text> {
  List.filled_by(reply.int_at("{list}.size"), i => {
    fields.map(field => value_at(reply, "{list}.{i}.{field}")).join("|")
  })
}

// Returns a string's text, or any other value's JSON.
fn value_at(reply: Reply, path: Str) -> Text {
  value = reply.json_at(path)
  if value.starts_with("\"") { reply.text_at(path) } else { value }
}

// Returns these fields of each line of the eligibility list, joined by `|`.
pub fn listed(
  client: TestClient,
  query: Str,
  fields: [Str] = ["name", "rank", "status"],
) -> List<Text> {
  reply = client.get("/eligibility?{query}")
  expect reply.status() == 200
  rows_at(reply, "students", fields)
}

// Sends two requests at once, and returns their replies in the order given. The test is run again
// for each order of events that's tried.
pub fn race(first: concurrent fn() -> Reply, second: concurrent fn() -> Reply) -> List<Reply> {
  simulate(only: [], () => tasks.map_index(2, i => if i == 0 { first() } else { second() }))
}

pub fn statuses_of(replies: [Reply]) -> List<Int> { replies.map(reply => reply.status()) }

// Runs a statement on the scene's database, behind the server's back.
pub fn run_sql(statement: Sql) {
  with db.Pool = db.new_pool(), db.Db = test_db.of_scene() {
    _ = db.execute(db.unchecked(statement))
  }
}

// Scenes for merging a student who was enrolled twice.
import csv
import keys
import server/scenarios { Reply, TestClient }
import ./school {
  attend, details, enrolled, flunks, graded, hire, id_of, is_refused, listed, merged, open_school,
  promoted, put_rule, race, rows_at, statuses_of, school_keys, span, suspended, with_server,
}

with scenarios
with keys.Keys, KeyChecks = school_keys()

fn with_school(scene: fn(TestClient)) {
  with_server(() => {
    head = open_school()
    expect head.delete("/ranks/30").status() == 204
    expect put_rule(head, 10, "classes >= 4 and months_in_grade >= 3").status() == 200
    scene(head)
  })
}

// Enrolls a student with a class on each of these days, and returns their path.
fn student(
  head: TestClient,
  name: Str,
  days: [Str],
  started_on: Str = "2026-01-01",
  born_on: Str = "2012-05-01",
) -> Text {
  path = enrolled(head, details(name, born_on, started_on))
  for day in days { expect attend(head, path, day).status() == 201 }
  path
}

fn class_days(head: TestClient, path: Str) -> List<Text> {
  rows_at(head.get(path), "classes", ["day"])
}

fn suspensions(head: TestClient, path: Str) -> List<Text> {
  rows_at(head.get(path), "suspensions", ["first_day", "last_day"])
}

// Expects the merge to get 409 with this code, and to leave both records as they were.
fn expect_refusal(head: TestClient, kept: Str, duplicate: Str, code: Str) {
  before = (head.get(kept).body, head.get(duplicate).body)
  expect is_refused(merged(head, kept, duplicate), 409, code)
  expect (head.get(kept).body, head.get(duplicate).body) == before
}

test "a student who was close on two lines is eligible on one" {
  with_school(head => {
    kim = student(head, "Kim", ["2026-01-05", "2026-02-09"])
    twin = student(head, "Kimberly", ["2026-01-12", "2026-02-02"], "2026-01-10", "2012-01-05")
    _ = suspended(head, twin, "2026-03-01", "2026-03-10")
    expect listed(head, "date=2026-04-25", ["name", "status"]) == ["Kim|close", "Kimberly|close"]

    expect merged(head, kim, twin).status() == 204 and head.get(twin).status() == 404
    shown = head.get(kim)
    expect ["name", "born_on", "started_on"].map(field => shown.text_at(field))
      == ["Kim", "2012-05-01", "2026-01-01"]
    expect shown.int_at("id") == id_of(kim) and shown.int_at("first_level") == 10
    expect class_days(head, kim) == ["2026-01-05", "2026-01-12", "2026-02-02", "2026-02-09"]
    expect suspensions(head, kim) == ["2026-03-01|2026-03-10"]

    expect listed(head, "date=2026-04-25", [
      "name", "status", "figures.classes", "figures.days_in_grade", "figures.months_in_grade",
      "figures.age",
    ]) == ["Kim|eligible|4|104|3|13"]
    sheet = csv.rows(head.get("/eligibility.csv?date=2026-04-25").body, ',')[1..]
    expect sheet.map(cells => cells[1..10].join("|"))
      == ["Kim|White|eligible|no|2026-01-01|4|104|3|13"]
  })
}

test "what's moved counts at the rank that the student held on its day" {
  with_school(head => {
    (lee, twin) = (student(head, "Lee", []), student(head, "Lee", ["2026-02-20", "2026-03-05"]))
    _ = (promoted(head, lee, "2026-03-01", 20), suspended(head, twin, "2026-04-20"))
    expect merged(head, lee, twin).status() == 204
    expect suspensions(head, lee) == ["2026-04-20|null"]
    expect listed(head, "date=2026-04-25", [
      "rank", "since", "suspended", "figures.classes", "figures.days_in_grade",
    ]) == ["Yellow|2026-03-01|true|1|50"]
    expect listed(head, "date=2026-02-28", ["rank", "figures.classes"]) == ["White|1"]
  })
}

test "nothing is moved to before the student's start" {
  with_school(head => {
    max = student(head, "Max", [], started_on: "2026-03-01")
    twin = student(head, "Max", ["2026-02-02", "2026-03-09"])
    expect_refusal(head, max, twin, "before_start")
    expect head.put(max, details("Max", "2012-05-01", "2026-02-02")).status() == 204
    expect merged(head, max, twin).status() == 204
    expect class_days(head, max) == ["2026-02-02", "2026-03-09"]
  })
}

test "a record with a promotion or a result can be kept, but can't be the duplicate" {
  with_school(head => {
    (ada, twin) = (student(head, "Ada", []), student(head, "Ada", ["2026-02-02"]))
    lee = student(head, "Lee", [])
    _ = promoted(head, lee, "2026-03-01", 20)
    grading = "/gradings/{graded(head, "2026-04-25", [flunks(ada)]).int_at("id")}"
    seen = head.get(grading).body
    for duplicate in [ada, lee] { expect_refusal(head, twin, duplicate, "has_history") }

    expect merged(head, ada, twin).status() == 204
    expect listed(head, "date=2026-04-26", ["name", "figures.classes", "last_failed"])
      == ["Ada|1|2026-04-25", "Lee|0|null"]
    expect head.get(grading).body == seen
  })
}

test "a merge needs two records and the head instructor, and is safe to repeat with a key" {
  with_school(head => {
    kim = student(head, "Kim", ["2026-01-05", "2026-01-12", "2026-02-02", "2026-02-09"])
    nobody = "/students/999999"
    expect merged(head, kim, kim).status() == 400 and merged(head, nobody, nobody).status() == 400
    expect merged(head, nobody, kim).status() == 404 and merged(head, kim, nobody).status() == 404

    twin = student(head, "Kim", ["2026-05-04"])
    expect merged(hire(head, "ana"), kim, twin).status() == 403
    keyed = head.with_header("idempotency-key", "k")
    expect merged(keyed, kim, twin).status() == 204 and merged(keyed, kim, twin).status() == 204
    expect merged(head, kim, twin).status() == 404
    expect class_days(head, kim).size == 5
  })
}

test "of two merges in opposite directions at once, one is saved" {
  with_school(head => {
    neds = [student(head, "Ned", ["2026-01-05"]), student(head, "Ned", ["2026-01-12"])]
    statuses =
      statuses_of(race(() => merged(head, neds[0], neds[1]), () => merged(head, neds[1], neds[0])))
    expect statuses.sorted() == [204, 404]
    left = if statuses[0] == 204 { 0 } else { 1 }
    expect class_days(head, neds[left]) == ["2026-01-05", "2026-01-12"]
    expect head.get(neds[1 - left]).status() == 404
  })
}

test "a merge never counts a class twice, or loses one" {
  with_school(head => {
    (kim, twin) = (student(head, "Kim", ["2026-01-05"]), student(head, "Kim", ["2026-01-12"]))
    _ = attend(head, twin, "2026-01-05", "18:15")
    early = attend(head, twin, "2026-01-05", "17:45").int_at("id")
    expect_refusal(head, kim, twin, "unclear_classes")

    expect head.delete("{twin}/classes/{early}").status() == 204
    expect merged(head, kim, twin).status() == 204
    expect rows_at(head.get(kim), "classes", ["day", "starts_at"])
      == ["2026-01-05|18:00:00", "2026-01-12|18:00:00"]
  })
}

test "a suspension that's in both records only has to be ended once" {
  with_school(head => {
    (kim, twin) = (student(head, "Kim", []), student(head, "Kim", []))
    own = suspended(head, kim, "2026-03-01").int_at("id")
    _ = suspended(head, twin, "2026-03-01")
    expect merged(head, kim, twin).status() == 204
    expect rows_at(head.get(kim), "suspensions", ["id"]) == ["{own}"]

    expect head.put("{kim}/suspensions/{own}", span("2026-03-01", "2026-03-10")).status() == 204
    expect listed(head, "date=2026-04-25", ["suspended", "figures.days_in_grade"]) == ["false|104"]

    third = student(head, "Kim", [])
    _ = suspended(head, third, "2026-03-01", "2026-03-12")
    expect merged(head, kim, third).status() == 204
    expect suspensions(head, kim) == ["2026-03-01|2026-03-10", "2026-03-01|2026-03-12"]
    expect listed(head, "date=2026-04-25", ["suspended", "figures.days_in_grade"]) == ["false|102"]
  })
}

test "a merge never puts a promotion inside a suspension" {
  with_school(head => {
    (lee, twin) = (student(head, "Lee", []), student(head, "Lee", ["2026-01-05"]))
    _ = (promoted(head, lee, "2026-03-01", 20), suspended(head, twin, "2026-02-20", "2026-03-01"))
    expect_refusal(head, lee, twin, "suspended")
  })
}

// Each is sent for the duplicate, unless it names the student.
type Rival =
  | attend
  | suspend
  | promote
  | grade
  | remove
  | merge_elsewhere
  | student_attends
  | promote_student
  | remove_student

// Kim has three records, and only the second has a suspension.
fn three_records(head: TestClient) -> List<Text> {
  paths = ["2026-01-05", "2026-01-12", "2026-01-19"].map(day => student(head, "Kim", [day]))
  _ = suspended(head, paths[1], "2026-03-01", "2026-03-10")
  paths
}

fn send(head: TestClient, paths: [Text], rival: Rival) -> Reply {
  [kim, twin, third] = paths else panic("three records")
  match rival {
    :attend => attend(head, twin, "2026-02-02")
    :suspend => suspended(head, twin, "2026-04-01")
    :promote => promoted(head, twin, "2026-04-01", 20)
    :grade => graded(head, "2026-04-01", [flunks(twin)])
    :remove => head.delete(twin)
    :merge_elsewhere => merged(head, third, twin)
    :student_attends => attend(head, kim, "2026-01-12", "18:10")
    :promote_student => promoted(head, kim, "2026-03-05", 20)
    :remove_student => head.delete(kim)
  }
}

// Says what a record holds, as in "2 classes, 1 suspension", or that it's "gone".
fn contents(head: TestClient, path: Str) -> Text {
  shown = head.get(path)
  if shown.status() == 404 { return "gone" }
  var counts = List<Text>()
  for (one, many) in [
    ("class", "classes"),
    ("suspension", "suspensions"),
    ("promotion", "promotions"),
    ("result", "results"),
  ] {
    size = shown.int_at("{many}.size")
    if size > 0 { counts.push(size.with_noun(one, many)) }
  }

  counts.join(", ")
}

// The merge's status, the rival's, and then the `contents` of each of the three records.
table outcome(rival: Rival, is_merge_first: Bool) -> Str {
  :attend          | true  => "204; 404; 2 classes, 1 suspension; gone; 1 class"
  :attend          | false => "204; 201; 3 classes, 1 suspension; gone; 1 class"
  :suspend         | true  => "204; 404; 2 classes, 1 suspension; gone; 1 class"
  :suspend         | false => "204; 201; 2 classes, 2 suspensions; gone; 1 class"
  :promote         | true  => "204; 404; 2 classes, 1 suspension; gone; 1 class"
  :promote         | false => "409; 201; 1 class; 1 class, 1 suspension, 1 promotion; 1 class"
  :grade           | true  => "204; 409; 2 classes, 1 suspension; gone; 1 class"
  :grade           | false => "409; 201; 1 class; 1 class, 1 suspension, 1 result; 1 class"
  :remove          | true  => "204; 404; 2 classes, 1 suspension; gone; 1 class"
  :remove          | false => "404; 204; 1 class; gone; 1 class"
  :merge_elsewhere | true  => "204; 404; 2 classes, 1 suspension; gone; 1 class"
  :merge_elsewhere | false => "404; 204; 1 class; gone; 2 classes, 1 suspension"
  :student_attends | true  => "204; 409; 2 classes, 1 suspension; gone; 1 class"
  :student_attends | false => "204; 201; 2 classes, 1 suspension; gone; 1 class"
  :promote_student | true  => "204; 409; 2 classes, 1 suspension; gone; 1 class"
  :promote_student | false => "409; 201; 1 class, 1 promotion; 1 class, 1 suspension; 1 class"
  :remove_student  | true  => "204; 204; gone; gone; 1 class"
  :remove_student  | false => "404; 204; gone; 1 class, 1 suspension; 1 class"
}

test "a merge that races another change ends as if one of them had come first" {
  set_time_limit(3m)
  rival = each(Rival.all)
  with_school(head => {
    paths = three_records(head)
    replies = race(() => merged(head, paths[0], paths[1]), () => send(head, paths, rival))
    statuses = replies.map(reply => "{reply.status()}")
    ended = (statuses + paths.map(path => contents(head, path))).join("; ")
    expect ended == outcome(rival, true) or ended == outcome(rival, false)
  })
}

test "a merge whose reply is lost is whole, and a retry with its key gets 204" {
  with_school(head => {
    (paths, keyed) = (three_records(head), head.with_header("idempotency-key", "k"))
    _ = simulate(only: [:lost_reply], () => merged(keyed, paths[0], paths[1]))
    expect merged(keyed, paths[0], paths[1]).status() == 204
    expect paths.map(path => contents(head, path)) == ["2 classes, 1 suspension", "gone", "1 class"]
  })
}

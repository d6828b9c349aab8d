import csv
import keys
import server/scenarios { Reply, TestClient, kill, start }
import ./school {
  attend, details, enrolled, flunks, graded, hire, id_of, is_refused, listed, open_school, passes,
  promoted, put_rule, race, rows_at, run_sql, school_keys, statuses_of, suspended, with_server,
}

with scenarios
with keys.Keys, KeyChecks = school_keys()

const white_rule = "classes >= 2 and months_in_grade >= 3"

// Each student's path.
data Club { head: TestClient, kim: Text, lee: Text, max: Text, ada: Text, ned: Text }

fn open_club() -> Club {
  head = open_school()
  _ = (head.put("/ranks/30", `{"name": "Orange"}`), put_rule(head, 10, white_rule))
  [kim, lee, max, ada, ned] = ["Kim", "Lee", "Max", "Ada", "Ned"].map(
    name => enrolled(head, details(name, born_on: "2012-05-01"))
  ) else panic("five names")
  for student in [kim, lee, max] { _ = attend(head, student, "2026-01-05") }
  for student in [kim, lee] { _ = attend(head, student, "2026-01-12") }
  _ = suspended(head, ada, "2026-05-01", "2026-05-31")
  Club { head, kim, lee, max, ada, ned }
}

// Passes Kim and Max and fails Lee, and returns the grading's path.
fn Club.grade_in_april(self) -> Text {
  results = [passes(@kim), flunks(@lee), passes(@max, 30, "Trained at another club")]
  reply = graded(@head, "2026-04-25", results)
  expect reply.status() == 201
  "/gradings/{reply.int_at("id")}"
}

// Changes the rule, the ranks and Kim's record under the April grading.
fn Club.change_everything(self) {
  replies = [
    put_rule(@head, 10, "classes >= 48"),
    @head.put("/ranks/20", `{"name": "Gold"}`),
    @head.put(@kim, details("Kimberly", born_on: "2012-05-01")),
    @head.delete("{@kim}/classes/{@head.get(@kim).int_at("classes.0.id")}"),
    suspended(@head, @kim, "2026-02-01", "2026-02-10"),
  ]
  expect statuses_of(replies) == [200, 200, 204, 204, 201]
}

fn Club.gradings(self) -> List<Text> {
  rows_at(@head.get("/gradings"), "items", ["day", "passed", "failed"])
}

fn refusals(reply: Reply) -> List<Text> {
  expect is_refused(reply, 409, "results_refused")
  rows_at(reply, "refused", ["student", "code"])
}

test "a grading that passes someone who isn't eligible, with no reason, saves nothing" {
  with_server(() => {
    club = open_club()
    results = [passes(club.kim), flunks(club.lee), passes(club.max, 30)]
    expect refusals(graded(club.head, "2026-04-25", results)) == ["3|needs_reason"]
    expect club.gradings().is_empty()
    expect club.head.get(club.kim).int_at("promotions.size") == 0
  })
}

test "a pass promotes, and a failure only shows on the next list" {
  with_server(() => {
    club = open_club()
    _ = club.grade_in_april()
    expect club.gradings() == ["2026-04-25|2|1"]
    fields = ["name", "rank", "status", "figures.classes", "figures.days_in_grade", "last_failed"]
    expect listed(club.head, "date=2026-04-26", fields) == [
      "Lee|White|eligible|2|115|2026-04-25", "Ada|White|close|0|115|null",
      "Ned|White|close|0|115|null", "Kim|Yellow|no_rule|0|1|null", "Max|Orange|no_rule|0|1|null",
    ]
    expect club.head.get("/eligibility.csv?date=2026-04-26")
      .contains("2,Lee,White,eligible,no,2026-01-01,2,115,3,13,,2026-04-25\r\n")
    expect listed(club.head, "date=2026-04-24", ["name", "last_failed"]).has("Lee|null")
  })
}

test "a grading keeps what the panel saw, whatever changes later" {
  with_server(() => {
    club = open_club()
    path = club.grade_in_april()
    shown = club.head.get(path)
    expect shown.text_at("day") == "2026-04-25" and "/gradings/{shown.int_at("id")}" == path
    expect rows_at(shown, "results", [
      "rank", "level", "rule", "since", "suspended", "figures.days_in_grade",
      "figures.months_in_grade", "figures.age", "last_failed",
    ]) == List.filled(3, "White|10|{white_rule}|2026-01-01|false|114|3|13|null")
    expect rows_at(shown, "results", [
      "id", "name", "status", "figures.classes", "lacks", "outcome", "new_level", "new_rank",
      "reason",
    ])
      == [
        "1|Kim|eligible|2|[]|passed|20|Yellow|null",
        "2|Lee|eligible|2|[]|failed|null|null|null",
        `3|Max|close|1|["1 more class (has 1 of 2)"]|passed|30|Orange|Trained at another club`,
      ]

    sheet = club.head.get("{path}/results.csv")
    expect sheet.header("content-disposition").contains("results-2026-04-25.csv")
    expect csv.rows(sheet.body, ',').map(cells => cells.join("|")) == [
      "id|name|rank|status|suspended|since|classes|days_in_grade|months_in_grade|age|lacks|last_failed|rule|outcome|new_rank|reason",
      "1|Kim|White|eligible|no|2026-01-01|2|114|3|13|||{white_rule}|passed|Yellow|",
      "2|Lee|White|eligible|no|2026-01-01|2|114|3|13|||{white_rule}|failed||",
      "3|Max|White|close|no|2026-01-01|1|114|3|13|1 more class (has 1 of 2)||{white_rule}|passed|Orange|Trained at another club",
    ]

    club.change_everything()
    kill()
    start([])
    expect club.head.get(path).body == shown.body
    expect club.head.get("{path}/results.csv").body == sheet.body
  })
}

test "each result that's refused is named with its code, in the order sent" {
  with_server(() => {
    club = open_club()
    path = club.grade_in_april()
    club.change_everything()
    expect refusals(graded(club.head, "2026-05-10", [
      passes(club.ada),
      passes(club.max),
      flunks("/students/999999"),
      flunks(club.lee),
      flunks(club.lee),
      passes(club.kim, 20),
    ]))
      == [
        "4|suspended", "3|no_such_rank", "999999|no_such_student", "2|already_graded",
        "1|out_of_order",
      ]
    expect rows_at(club.head.get(club.lee), "results", ["grading", "day", "outcome"])
      == ["{path.trim_prefix("/gradings/")}|2026-04-25|failed"]

    twice = [flunks("/students/-1"), flunks(club.ned), flunks("/students/-1"), flunks(club.ned)]
    expect refusals(graded(club.head, "2025-12-31", twice))
      == ["-1|no_such_student", "5|before_start", "-1|no_such_student", "5|already_graded"]
  })
}

test "a grading's promotion can't be removed or suspended over, and a failure is no obstacle" {
  with_server(() => {
    club = open_club()
    _ = club.grade_in_april()
    promotion = club.head.get(club.kim).int_at("promotions.0.id")
    expect is_refused(club.head.delete("{club.kim}/promotions/{promotion}"), 409, "from_grading")
    expect is_refused(suspended(club.head, club.kim, "2026-04-20", "2026-04-30"), 409, "suspended")
    expect suspended(club.head, club.lee, "2026-04-20", "2026-04-30").status() == 201
  })
}

test "a grading that isn't well formed gets 400" {
  with_server(() => {
    club = open_club()
    expect is_refused(graded(club.head, "2999-01-01", [flunks(club.ned)]), 400, "in_the_future")
    for results in [
      List<Text>(),
      List.filled(301, flunks(club.ned)),
      [`{"student": 5, "outcome": "failed", "level": 20}`],
      [`{"student": 5, "outcome": "absent"}`],
      [`{"student": 5}`],
      [passes(club.kim, reason: " \u{a0}")],
      [passes(club.kim, reason: "é".repeat(201))],
      [passes(club.kim, reason: "a\u{0}")],
    ] {
      expect graded(club.head, "2026-04-25", results).status() == 400
    }

    expect graded(club.head, "2026-04-25", [passes(club.kim, reason: "é".repeat(200))]).status()
      == 201
  })
}

test "a retry doesn't record a grading twice, even if a reply is lost" {
  with_server(() => {
    club = open_club()
    (head, results) = (club.head.with_header("idempotency-key", "k"), [passes(club.kim)])
    expect graded(head, "2026-01-02", results).status() == 409
    _ = simulate(only: [:lost_reply], () => graded(head, "2026-04-25", results))
    again = graded(head, "2026-04-25", results)
    expect again.status() == 201
    expect rows_at(club.head.get(club.kim), "results", ["grading"]) == [again.json_at("id")]
    expect is_refused(graded(head, "2026-04-26", results), 409, "key_reused")
  })
}

test "a reason can't run as a formula" {
  with_server(() => {
    club = open_club()
    id = graded(club.head, "2026-04-25", [passes(club.ned, reason: "=1+1")]).int_at("id")
    expect csv.rows(club.head.get("/gradings/{id}/results.csv").body, ',')[1][15] == "'=1+1"
  })
}

test "gradings are listed in pages from the latest, and a student's results from the oldest" {
  with_server(() => {
    club = open_club()
    for (day, student) in [
      ("03-01", club.ned),
      ("02-01", club.ned),
      ("03-01", club.lee),
      ("04-01", club.ned),
    ] {
      expect graded(club.head, "2026-{day}", [flunks(student)]).status() == 201
    }

    first = club.head.get("/gradings?limit=2")
    second = club.head.get("/gradings?limit=2&after={first.text_at("next")}")
    expect [first, second].map(page => rows_at(page, "items", ["id"]).join(" ")) == ["4 3", "1 2"]
    expect rows_at(club.head.get(club.ned), "results", ["grading"]) == ["2", "1", "4"]

    // The line has the failure before this one.
    expect club.head.get("/gradings/4").text_at("results.0.last_failed") == "2026-03-01"
    expect ["/gradings/5", "/gradings/5/results.csv"].all(
      path => club.head.get(path).status() == 404
    )
  })
}

test "undoing a grading removes its results and its promotions, and no others" {
  with_server(() => {
    club = open_club()
    (head, path) = (club.head, club.grade_in_april())
    club.change_everything()
    expect promoted(head, club.kim, "2026-09-01", 30).status() == 201
    expect head.delete(path).status() == 204
    expect head.get(path).status() == 404 and head.delete(path).status() == 404
    expect club.gradings().is_empty() and head.get(club.lee).int_at("results.size") == 0
    expect head.get(club.max).int_at("promotions.size") == 0
    expect rows_at(head.get(club.kim), "promotions", ["day"]) == ["2026-09-01"]
    expect listed(club.head, "date=2026-04-26", ["rank", "since", "last_failed"])
      == List.filled(5, "White|2026-01-01|null")
  })
}

test "a later grading stays as it was when an earlier one is undone, and its rank is removed" {
  with_server(() => {
    club = open_club()
    (head, april) = (club.head, club.grade_in_april())
    id = graded(head, "2026-10-01", [passes(club.kim, reason: "Ready")]).int_at("id")
    shown = head.get("/gradings/{id}")
    expect rows_at(shown, "results", ["rank", "status", "rule", "new_rank"])
      == ["Yellow|no_rule|null|Orange"]

    expect head.delete(april).status() == 204 and head.delete("/ranks/20").status() == 204
    expect head.get("/gradings/{id}").body == shown.body
    expect rows_at(head.get(club.kim), "promotions", ["day", "level"]) == ["2026-10-01|30"]
  })
}

test "removing a student removes their results, and the grading stays" {
  with_server(() => {
    club = open_club()
    (head, path) = (club.head, club.grade_in_april())
    expect head.delete(club.kim).status() == 204
    expect rows_at(head.get(path), "results", ["name"]) == ["Lee", "Max"]
    for student in [club.lee, club.max] { expect head.delete(student).status() == 204 }
    expect club.gradings() == ["2026-04-25|0|0"] and head.get(path).json_at("results") == "[]"
    expect head.delete(path).status() == 204
  })
}

test "any instructor reads gradings, and only the head instructor records or undoes one" {
  with_server(() => {
    club = open_club()
    (ana, path) = (hire(club.head, "ana"), club.grade_in_april())
    expect ["/gradings", path, "{path}/results.csv"].all(shown => ana.get(shown).status() == 200)
    expect graded(ana, "2026-06-01", [flunks(club.ned)]).status() == 403
    expect ana.delete(path).status() == 403
  })
}

test "of two copies of a grading that are sent at once, one is saved" {
  with_server(() => {
    club = open_club()
    (head, ned) = (club.head, club.ned)
    _ = club.grade_in_april()
    results = [flunks(ned)]
    replies = race(
      () => graded(head, "2026-06-01", results),
      () => graded(head, "2026-06-01", results),
    ).sorted_by(reply => reply.status())
    expect replies[0].status() == 201 and refusals(replies[1]) == ["5|already_graded"]

    later = details("Ned", born_on: "2012-05-01", started_on: "2026-06-02")
    expect is_refused(head.put(ned, later), 409, "before_start")
    expect promoted(head, ned, "2026-06-10", 20).status() == 201
    expect listed(club.head, "date=2026-06-09", ["name", "last_failed"]).has("Ned|2026-06-01")
    expect listed(club.head, "date=2026-06-10", ["name", "last_failed"]).has("Ned|null")
    expect head.delete(ned).status() == 204
    expect club.gradings() == ["2026-06-01|0|0", "2026-04-25|2|1"]
  })
}

type Rival = suspend | promote | start_later | remove_student | remove_rank | grade_in_reverse

fn Club.send(self, rival: Rival) -> Reply {
  match rival {
    :suspend => suspended(@head, @ned, "2026-04-01")
    :promote => promoted(@head, @ned, "2026-04-25", 30)
    :start_later => @head.put(@ned, details("Ned", started_on: "2026-05-01"))
    :remove_student => @head.delete(@ned)
    :remove_rank => @head.delete("/ranks/20")
    :grade_in_reverse => graded(@head, "2026-04-25", [flunks(@ned), flunks(@kim)])
  }
}

test "a grading that races a change which clashes with it is saved whole or not at all" {
  set_time_limit(3m)
  rival = each(Rival.all)
  with_server(() => {
    club = open_club()
    results = [passes(club.kim, 20), passes(club.ned, 20, "Ready")]
    statuses =
      statuses_of(race(() => graded(club.head, "2026-04-25", results), () => club.send(rival)))
    expect statuses[0] is 201 | 409
    is_saved = statuses[0] == 201
    expect statuses[1] == match rival {
      :remove_student => 204
      :start_later | :remove_rank => if is_saved { 409 } else { 204 }
      else => if is_saved { 409 } else { 201 }
    }

    expect club.head.get(club.kim).int_at("promotions.size") == Int(is_saved)
    expect club.gradings() == match rival {
      :remove_student if is_saved => ["2026-04-25|1|0"]
      _ if is_saved => ["2026-04-25|2|0"]
      :grade_in_reverse => ["2026-04-25|0|2"]
      else => List<Text>()
    }
  })
}

test "a grading is undone once, and whole, if that's asked for twice at once" {
  with_server(() => {
    club = open_club()
    path = club.grade_in_april()
    replies = race(() => club.head.delete(path), () => club.head.delete(path))
    expect statuses_of(replies).sorted() == [204, 404]
    expect listed(club.head, "date=2026-04-26", ["rank", "last_failed"])
      == List.filled(5, "White|null")
  })
}

fn refusal_of(statement: Sql) -> Text {
  run_sql(statement) catch e { return e.operator_message() }
  ""
}

test "the database keeps a grading's rules, whoever writes to it" {
  with_server(() => {
    club = open_club()
    path = club.grade_in_april()
    _ = graded(club.head, "2026-02-01", [flunks(club.ned)])
    shown = club.head.get(path).body
    expect refusal_of("delete from promotion").contains("pass_has_its_promotion")
    expect refusal_of("update promotion set level = 30").contains("pass_has_its_promotion")
    expect refusal_of("delete from grading").contains("result_day_grading_id_fkey")
    expect refusal_of("update graded_line set name = 'Someone'").contains("graded_line_is_final")
    expect refusal_of("update graded_line set reason = null").contains("pass_is_explained")
    expect refusal_of("update student set started_on = '2026-02-02' where id = 5")
      .contains("start_precedes_results")
    expect club.head.get(path).body == shown
  })
}

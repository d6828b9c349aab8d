import json
import keys
import server/access_test { Customer }
import server/scenarios
import server/test_db
import ./school {
  attend, details, enrolled, flunks, graded, hire, merged, passes, promoted, put_rule, school_keys,
  signed_in, span, suspended, with_server,
}

with scenarios
with keys.Keys, KeyChecks = school_keys()

fn with_ranks(scene: fn()) {
  with_server(() => {
    _ = school.open_school()
    scene()
  })
}

fn set_up_instructor(name: Str) -> Customer {
  head = signed_in("sensei")
  passwords = json.object()
    .put("old_password", school.password_of(name))
    .put("new_password", "a much better one")
  instructor =
    scenarios.as_user(name).with_login(hire(head, name).post("/password", passwords.finish()))
  _ = head.post("/instructors/{head.get("/instructors").text_at("items.0.id")}/make_head", "")
  student = enrolled(head, details(name))
  _ = (head.put("/ranks/40", `{"name": "Blue"}`), head.delete("/ranks/40"))
  _ = put_rule(head, 10, "classes >= 48")
  _ = attend(instructor, student, "2026-02-01")
  suspension = suspended(instructor, student, "2026-03-01").int_at("id")
  _ = instructor.put("{student}/suspensions/{suspension}", span("2026-03-01", "2026-03-10"))
  _ = merged(head, student, enrolled(head, details(name)))
  _ = promoted(head, student, "2026-06-01", 20)
  grading = graded(head, "2026-06-20", [flunks(student)]).int_at("id")
  undone = graded(head, "2026-06-21", [passes(student, 30, "Ready")]).int_at("id")
  _ = instructor.get("/gradings?after={instructor.get("/gradings?limit=1").text_at("next")}")
  _ = head.delete("/gradings/{undone}")
  for path in ["", "/{grading}", "/{grading}/results.csv"] { _ = instructor.get("/gradings{path}") }
  for path in ["/eligibility", "/eligibility.csv"] { _ = instructor.get("{path}?date=2026-07-01") }

  Customer {
    people: [instructor],
    staff: [head],
    never_changes: [
      ([instructor], "select * from rank"),
      ([instructor], "select * from student"),
      ([instructor], "select * from promotion"),
      ([instructor], "select * from grading"),
      ([instructor], "select * from graded_line"),
    ],
    refused: [(instructor, "/instructors/*")],
  }
}

// This finds each route by itself, including any that's added later.
test "strangers are kept out, and instructors can't do the head instructor's work" {
  set_time_limit(5m)
  access_test.run(with_ranks, set_up_instructor, [:shared("/*")], read_rows: test_db.rows)
}

import keys
import tasks
import server/scenarios
import ./school {
  attend, details, enrolled, hire, is_refused, open_school, promoted, race, rows_at, run_sql,
  school_keys, span, statuses_of, suspended, with_server,
}

with scenarios
with keys.Keys, KeyChecks = school_keys()

test "the head instructor enrolls and removes students" {
  with_server(() => {
    head = open_school()
    ana = hire(head, "ana")
    expect ana.post("/students", details("Kim")).status() == 403
    kim = enrolled(head, details("Kim"))
    expect ana.get("/students").text_at("items.0.name") == "Kim"
    expect head.delete("/ranks/10").status() == 409

    expect ana.delete(kim).status() == 403
    expect head.delete(kim).status() == 204 and head.delete(kim).status() == 404
    expect ana.get("/students").int_at("items.size") == 0
  })
}

test "students are listed in pages, in the order that they were enrolled" {
  with_server(() => {
    head = open_school()
    for name in ["Kim", "Ada", "Lee"] { _ = enrolled(head, details(name)) }
    first = head.get("/students?limit=2")
    expect rows_at(first, "items", ["name"]) == ["Kim", "Ada"]

    last = head.get("/students?limit=2&after={first.text_at("next")}")
    expect rows_at(last, "items", ["name"]) == ["Lee"] and not last.body.contains("next")
  })
}

test "a name has up to 200 characters" {
  with_server(() => {
    head = open_school()
    expect head.post("/students", details("é".repeat(200))).status() == 201
    expect head.post("/students", details("é".repeat(201))).status() == 400
  })
}

test "details that can't be true are refused" {
  with_server(() => {
    head = open_school()
    expect head.post("/students", details("Kim", born_on: "2026-01-02")).status() == 400
    expect head.post("/students", details("Kim", born_on: "0000-01-01")).status() == 400
    expect head.post("/students", details("Kim\u{0}")).status() == 400
    expect is_refused(head.post("/students", details("Kim", level: 11)), 400, "no_such_rank")
    early = details("Kim", started_on: "2027-03-02")
    expect is_refused(head.post("/students", early), 400, "in_the_future")
  })
}

test "a retry doesn't enroll a student twice, even if a reply is lost" {
  with_server(() => {
    head = open_school().with_header("idempotency-key", "k")
    _ = simulate(only: [:lost_reply], () => head.post("/students", details("Kim")))
    expect head.post("/students", details("Kim")).status() == 201
    expect head.get("/students").int_at("items.size") == 1
  })
}

test "a class is recorded once, and can be taken back" {
  with_server(() => {
    head = open_school()
    (ana, kim, lee) =
      (hire(head, "ana"), enrolled(head, details("Kim")), enrolled(head, details("Lee")))
    evening = attend(ana, kim, "2026-02-01", "18:00").int_at("id")
    expect attend(ana, kim, "2026-02-01", "09:30").status() == 201
    expect is_refused(attend(ana, kim, "2026-02-01", "18:00:00"), 409, "already_recorded")
    expect ana.get(kim).int_at("classes.1.id") == evening

    expect ana.delete("{lee}/classes/{evening}").status() == 404
    expect ana.delete("{kim}/classes/{evening}").status() == 204
    expect ana.get(kim).int_at("classes.size") == 1
  })
}

test "a class that's sent again with its key gets the first reply, and the key fits no other" {
  with_server(() => {
    head = open_school()
    (keyed, kim) = (head.with_header("idempotency-key", "k"), enrolled(head, details("Kim")))
    (first, again) = (attend(keyed, kim, "2026-03-05"), attend(keyed, kim, "2026-03-05"))
    expect first.status() == 201 and again.status() == 201
    expect again.int_at("id") == first.int_at("id")

    expect is_refused(attend(head, kim, "2026-03-05"), 409, "already_recorded")
    expect is_refused(attend(keyed, kim, "2026-03-06"), 409, "key_reused")
    expect head.get(kim).int_at("classes.size") == 1
  })
}

test "a class that starts within 30 minutes of another that day is the same class" {
  with_server(() => {
    head = open_school()
    (kim, lee) = (enrolled(head, details("Kim")), enrolled(head, details("Lee")))
    expect attend(head, kim, "2026-01-05", "18:00").status() == 201
    for time in ["18:01", "17:31", "18:29:59", "17:30:00.001"] {
      expect is_refused(attend(head, kim, "2026-01-05", time), 409, "already_recorded")
    }

    for time in ["18:30", "17:30"] { expect attend(head, kim, "2026-01-05", time).status() == 201 }
    expect head.get(kim).int_at("classes.size") == 3

    // Another student's class, or another day's, is never in the way.
    expect attend(head, lee, "2026-01-05", "18:01").status() == 201
    expect attend(head, lee, "2026-01-05", "23:50").status() == 201
    expect attend(head, lee, "2026-01-06", "00:05").status() == 201
  })
}

test "classes that an earlier version saved a minute apart still count, and block nothing" {
  with_server(() => {
    head = open_school()
    kim = enrolled(head, details("Kim"))
    run_sql("""
      insert into attendance (student_id, day, starts_at)
      values (1, '2026-01-05', '18:00'), (1, '2026-01-05', '18:01')
      """)

    expect head.get("/eligibility?date=2026-02-01").int_at("students.0.figures.classes") == 2
    expect attend(head, kim, "2026-01-05", "19:00").status() == 201
    expect suspended(head, kim, "2026-03-01", "2026-03-10").status() == 201
    expect promoted(head, kim, "2026-06-01", 20).status() == 201
    expect head.put(kim, details("Kimberly")).status() == 204
    expect head.delete("{kim}/classes/{head.get(kim).int_at("classes.1.id")}").status() == 204
    expect head.get(kim).int_at("classes.size") == 2
  })
}

test "a class has to be between the student's start and today" {
  with_server(() => {
    head = open_school()
    kim = enrolled(head, details("Kim"))
    expect is_refused(attend(head, kim, "2025-12-31"), 409, "before_start")
    expect is_refused(attend(head, kim, "2027-03-02"), 400, "in_the_future")
    expect attend(head, kim, "2026-01-01").status() == 201
    expect attend(head, kim, "2027-03-01").status() == 201
    expect attend(head, "/students/99", "2027-03-01").status() == 404
  })
}

test "when instructors take the roll at once, each class is recorded once" {
  with_server(() => {
    head = open_school()
    (staff, kim) = ([hire(head, "ana"), hire(head, "bo")], enrolled(head, details("Kim")))
    days = ["2026-02-01", "2026-02-02"]
    statuses = tasks.map_index(4, i => attend(staff[i % 2], kim, days[i / 2]).status())
    expect statuses.sorted() == [201, 201, 409, 409]
    expect head.get(kim).int_at("classes.size") == 2
  })
}

test "a student's details can be corrected, if they still fit the record" {
  with_server(() => {
    head = open_school()
    kim = enrolled(head, details("Kym"))
    _ = attend(head, kim, "2026-02-01")
    expect is_refused(head.put(kim, details("Kim", started_on: "2026-02-02")), 409, "before_start")
    expect head.put(kim, details("Kim", started_on: "2026-02-01")).status() == 204
    expect head.get(kim).text_at("name") == "Kim"
  })
}

test "a suspension can be open, given an end later, and taken back" {
  with_server(() => {
    head = open_school()
    (ana, kim) = (hire(head, "ana"), enrolled(head, details("Kim")))
    path = "{kim}/suspensions/{suspended(ana, kim, "2026-03-01").int_at("id")}"
    expect ana.get(kim).json_at("suspensions.0.last_day") == "null"
    expect ana.put(path, span("2026-03-01", "2026-03-10")).status() == 204
    expect ana.get(kim).text_at("suspensions.0.last_day") == "2026-03-10"

    expect ana.delete(path).status() == 204
    expect ana.put(path, span("2026-03-01")).status() == 404
    expect ana.get(kim).int_at("suspensions.size") == 0
  })
}

test "a suspension lasts at least a day, and can't begin before the student's start" {
  with_server(() => {
    head = open_school()
    kim = enrolled(head, details("Kim"))
    expect suspended(head, kim, "2026-03-02", "2026-03-01").status() == 400
    expect is_refused(suspended(head, kim, "2025-12-31", "2026-03-01"), 409, "before_start")
    expect suspended(head, kim, "2026-03-01", "2026-03-01").status() == 201
    expect is_refused(head.put(kim, details("Kim", started_on: "2026-03-02")), 409, "before_start")
  })
}

test "a suspension can't be moved to before the start, or reached under another student's id" {
  with_server(() => {
    head = open_school()
    (kim, lee) = (enrolled(head, details("Kim")), enrolled(head, details("Lee")))
    id = suspended(head, kim, "2026-03-01", "2026-03-10").int_at("id")
    early = span("2025-12-31", "2026-03-10")
    expect is_refused(head.put("{kim}/suspensions/{id}", early), 409, "before_start")
    expect head.put("{lee}/suspensions/{id}", span("2026-03-02", "2026-03-10")).status() == 404
    expect head.delete("{lee}/suspensions/{id}").status() == 404
    expect rows_at(head.get(kim), "suspensions", ["id", "first_day", "last_day"])
      == ["{id}|2026-03-01|2026-03-10"]
  })
}

test "a promotion can't be dated inside a suspension, whichever comes first" {
  with_server(() => {
    head = open_school()
    kim = enrolled(head, details("Kim"))
    path = "{kim}/suspensions/{suspended(head, kim, "2026-03-01", "2026-03-10").int_at("id")}"
    for day in ["2026-03-01", "2026-03-05", "2026-03-10"] {
      expect is_refused(promoted(head, kim, day, 20), 409, "suspended")
    }

    expect promoted(head, kim, "2026-02-28", 20).status() == 201
    expect promoted(head, kim, "2026-03-11", 30).status() == 201
    expect is_refused(suspended(head, kim, "2026-03-11", "2026-03-11"), 409, "suspended")
    expect is_refused(head.put(path, span("2026-02-28", "2026-03-10")), 409, "suspended")
    expect is_refused(head.put(path, span("2026-03-01")), 409, "suspended")
  })
}

test "when a promotion and a suspension that clash are sent at once, only one is saved" {
  with_server(() => {
    head = open_school()
    (ana, kim) = (hire(head, "ana"), enrolled(head, details("Kim")))
    replies =
      race(() => promoted(head, kim, "2026-03-05", 20), () => suspended(ana, kim, "2026-03-01"))
    expect statuses_of(replies).sorted() == [201, 409]
    saved = head.get(kim)
    expect saved.int_at("promotions.size") + saved.int_at("suspensions.size") == 1
  })
}

test "only the head instructor promotes, and only up the ladder" {
  with_server(() => {
    head = open_school()
    (ana, kim) = (hire(head, "ana"), enrolled(head, details("Kim")))
    expect promoted(ana, kim, "2026-06-01", 20).status() == 403
    expect is_refused(promoted(head, kim, "2026-06-01", 25), 400, "no_such_rank")
    expect is_refused(promoted(head, kim, "2027-03-02", 20), 400, "in_the_future")
    expect is_refused(promoted(head, kim, "2026-06-01", 10), 409, "out_of_order")
    expect is_refused(promoted(head, kim, "2026-01-01", 20), 409, "out_of_order")

    green = promoted(head, kim, "2026-12-01", 30).int_at("id")
    expect is_refused(promoted(head, kim, "2026-12-01", 30), 409, "out_of_order")
    expect is_refused(promoted(head, kim, "2026-12-02", 20), 409, "out_of_order")
    expect promoted(head, kim, "2026-06-01", 20).status() == 201
    expect is_refused(head.put(kim, details("Kim", level: 20)), 409, "out_of_order")

    expect ana.delete("{kim}/promotions/{green}").status() == 403
    expect head.delete("{kim}/promotions/{green}").status() == 204
    expect head.get(kim).int_at("promotions.size") == 1
  })
}

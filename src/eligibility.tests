import csv
import keys
import server/scenarios { kill, start }
import ./school {
  attend, details, enrolled, flunks, graded, listed, open_school, promoted, put_rule, school_keys,
  span, suspended, with_server,
}

with scenarios
with keys.Keys, KeyChecks = school_keys()

test "overlapping suspensions put eligibility off by just the days that they cover" {
  with_server(() => {
    head = open_school()
    _ = put_rule(head, 10, "classes >= 2 and months_in_grade >= 6 and age >= 12")
    kim = enrolled(head, details("Kim"))
    for day in ["2026-01-01", "2026-04-01"] { _ = attend(head, kim, day) }
    expect listed(head, "date=2026-07-01") == ["Kim|White|eligible"]

    _ = suspended(head, kim, "2026-02-01", "2026-03-10")
    _ = suspended(head, kim, "2026-03-01", "2026-03-22")
    kill()
    start([])
    expect listed(head, "date=2026-07-01") == ["Kim|White|not_yet"]
    expect listed(head, "date=2026-08-20") == ["Kim|White|eligible"]

    reply = head.get("/eligibility?date=2026-08-19")
    expect reply.int_at("students.0.figures.days_in_grade") == 180
    expect reply.json_at("students.0.lacks") == `["1 more month in grade (has 5 of 6)"]`
  })
}

test "a promotion starts the student again under the next rank's rule" {
  with_server(() => {
    head = open_school()
    _ = (
      put_rule(head, 10, "classes >= 1"),
      put_rule(head, 20, "classes >= 1 and days_in_grade >= 90"),
    )
    kim = enrolled(head, details("Kim"))
    for day in ["2026-02-01", "2026-06-01", "2026-08-30"] { _ = attend(head, kim, day) }
    promotion = promoted(head, kim, "2026-06-01", 20).int_at("id")

    expect listed(head, "date=2025-12-31").is_empty()
    expect listed(head, "date=2026-05-31") == ["Kim|White|eligible"]
    expect listed(head, "date=2026-08-30") == ["Kim|Yellow|eligible"]
    expect head.get("/eligibility?date=2026-06-01").json_at("students.0.lacks")
      == `["1 more class (has 0 of 1)","90 more days in grade (has 0 of 90)"]`

    _ = head.delete("{kim}/promotions/{promotion}")
    expect head.get("/eligibility?date=2026-08-30").int_at("students.0.figures.classes") == 3
  })
}

test "the list follows the rule that's saved now, and marks a student who is suspended" {
  with_server(() => {
    head = open_school()
    _ = suspended(head, enrolled(head, details("Kim")), "2026-06-01")
    expect listed(head, "date=2026-07-01") == ["Kim|White|no_rule"]
    _ = put_rule(head, 10, "age >= 21")
    expect listed(head, "date=2026-07-01") == ["Kim|White|not_yet"]
    _ = put_rule(head, 10, "age >= 16")
    expect listed(head, "date=2026-07-01") == ["Kim|White|eligible"]
    expect head.get("/eligibility?date=2026-07-01").json_at("students.0.suspended") == "true"
    expect head.get("/eligibility?date=2026-05-31").json_at("students.0.suspended") == "false"
  })
}

test "the list is in order of status, rank and name" {
  with_server(() => {
    head = open_school()
    for level in [10, 20] { _ = put_rule(head, level, "age >= 12") }
    for student in [
      details("Al", level: 30),
      details("Bo", born_on: "2020-01-01"),
      details("Cy", level: 20),
      details("Eve"),
      details("di"),
    ] {
      _ = enrolled(head, student)
    }

    expect listed(head, "date=2026-07-01") == [
      "di|White|eligible", "Eve|White|eligible", "Cy|Yellow|eligible", "Bo|White|not_yet",
      "Al|Green|no_rule",
    ]
  })
}

test "a name with an accent is listed under its letter" {
  with_server(() => {
    head = open_school()
    names = ["Álvaro", "Bo", "Émile", "Emma", "Łukasz", "Øyvind", "Renée", "Reno", "Zoe"]
    for name in reverse names { _ = enrolled(head, details(name)) }
    expect listed(head, "date=2026-07-01") == names.map(name => "{name}|White|no_rule")
  })
}

test "a name's case, and spaces around it, don't change its place in the list" {
  with_server(() => {
    head = open_school()
    for name in ["kim", " Lee", "Kim", "Ada"] { _ = enrolled(head, details(name)) }
    expect listed(head, "date=2026-04-25", ["name"]) == ["Ada", "kim", "Kim", " Lee"]
  })
}

test "the grading date has to be given, and be a real one" {
  with_server(() => {
    head = open_school()
    for query in ["", "date=", "date=2026-02-30", "date=9999-12-31"] {
      expect head.get("/eligibility?{query}").status() == 400
    }
  })
}

test "a student is close if 5 more classes and 30 more days would make up all that they lack" {
  with_server(() => {
    head = open_school()
    _ = enrolled(head, details("Kim", born_on: "2014-07-01"))

    // On June 1 she has no classes, and is 30 days from six months in grade and from turning 12.
    for (text, query, status) in [
      ("classes >= 5", "date=2026-06-01", "close"),
      ("classes >= 6", "date=2026-06-01", "not_yet"),
      ("classes >= 6", "date=2026-06-01&close_classes=6", "close"),
      ("days_in_grade >= 181", "date=2026-06-01", "close"),
      ("days_in_grade >= 182", "date=2026-06-01", "not_yet"),
      ("months_in_grade >= 6", "date=2026-06-01", "close"),
      ("months_in_grade >= 6", "date=2026-05-31", "not_yet"),
      ("age >= 12", "date=2026-06-01", "close"),
      ("age >= 12", "date=2026-06-01&close_days=29", "not_yet"),
      ("classes >= 1 and age >= 13", "date=2026-06-01", "not_yet"),
      ("classes >= 1 or age >= 13", "date=2026-06-01", "close"),
      ("classes >= 1 and age < 12", "date=2026-06-01", "close"),
      ("age < 11", "date=2026-06-01", "not_yet"),
      ("classes >= 1", "date=2999-12-31&close_days=3660", "close"),
    ] {
      _ = put_rule(head, 10, text)
      expect listed(head, query) == ["Kim|White|{status}"]
    }

    expect head.get("/eligibility?date=2026-06-01&close_days=-1").status() == 400
  })
}

test "a margin has up to 1,000 classes and 3,660 days" {
  with_server(() => {
    head = open_school()
    _ = (put_rule(head, 10, "classes >= 1000"), enrolled(head, details("Kim")))
    expect listed(head, "date=2026-04-25&close_classes=1000") == ["Kim|White|close"]
    expect listed(head, "date=2026-04-25&close_classes=999") == ["Kim|White|not_yet"]
    for margin in ["close_classes=1001", "close_days=3661"] {
      expect head.get("/eligibility?date=2026-04-25&{margin}").status() == 400
    }
  })
}

test "a student isn't close on days that they'll spend suspended" {
  with_server(() => {
    head = open_school()
    _ = put_rule(head, 10, "days_in_grade >= 180")
    kim = enrolled(head, details("Kim", born_on: "2012-05-01"))
    path = "{kim}/suspensions/{suspended(head, kim, "2026-06-20").int_at("id")}"
    expect listed(head, "date=2026-12-01") == ["Kim|White|not_yet"]
    expect head.get("/eligibility?date=2026-12-01").json_at("students.0.lacks")
      == `["10 more days in grade (has 170 of 180)"]`
    for (last_day, status) in [("2026-12-21", "not_yet"), ("2026-12-20", "close")] {
      _ = head.put(path, span("2026-06-20", last_day))
      expect listed(head, "date=2026-12-01") == ["Kim|White|{status}"]
    }

    // A suspension that's still to come counts too.
    _ = head.put(path, span("2026-06-25", "2026-07-31"))
    expect listed(head, "date=2026-06-20") == ["Kim|White|not_yet"]
    expect listed(head, "date=2026-06-20&close_days=46") == ["Kim|White|not_yet"]
    expect listed(head, "date=2026-06-20&close_days=47") == ["Kim|White|close"]
  })
}

test "a suspension stops the margin's months, but not its classes or a birthday" {
  with_server(() => {
    head = open_school()
    kim = enrolled(head, details("Kim", born_on: "2014-07-01"))
    _ = (promoted(head, kim, "2026-06-10", 20), suspended(head, kim, "2026-06-11"))

    // She's judged at White, whose clock would stop 20 days short of six months.
    for (text, query, status) in [
      ("months_in_grade >= 6", "date=2026-06-01", "not_yet"),
      ("days_in_grade >= 161", "date=2026-06-01", "close"),
      ("days_in_grade >= 162", "date=2026-06-01&close_days=3660", "not_yet"),
      ("classes >= 5 and age >= 12", "date=2026-06-01", "close"),
    ] {
      _ = put_rule(head, 10, text)
      expect listed(head, query) == ["Kim|White|{status}"]
    }
  })
}

test "a student isn't offered a choice that they can never take" {
  with_server(() => {
    head = open_school()
    kim = enrolled(head, details("Kim", born_on: "2012-05-01"))
    for time in ["17:30", "18:00", "18:30"] { _ = attend(head, kim, "2026-01-05", time) }
    for (text, lacks) in [
      (
        "(age <= 11 and classes >= 24) or (age >= 12 and classes >= 48 and months_in_grade >= 6)",
        `["45 more classes (has 3 of 48)","3 more months in grade (has 3 of 6)"]`,
      ),
      ("classes != 3", `["1 more class (has 3 of 4)"]`),
      (
        "age <= 10 or age >= 16 or classes >= 48",
        `["either age 16 or over (is 13) or 45 more classes (has 3 of 48)"]`,
      ),
      (
        "age <= 10 or classes <= 1",
        `["either age 10 or under (is 13) or at most 1 class (has 3)"]`,
      ),
    ] {
      _ = put_rule(head, 10, text)
      expect head.get("/eligibility?date=2026-04-25").json_at("students.0.lacks") == lacks
    }
  })
}

// Kim has no classes, and is six days from turning 14. Each case is a rule, her status and her
// lacks.
fn expect_kim(cases: [(Str, Str, Str)]) {
  with_server(() => {
    head = open_school()
    _ = enrolled(head, details("Kim", born_on: "2012-05-01"))
    for (text, status, lacks) in cases {
      expect put_rule(head, 10, text).status() == 200
      reply = head.get("/eligibility?date=2026-04-25")
      expect reply.text_at("students.0.status") == status
      expect reply.json_at("students.0.lacks") == lacks
    }
  })
}

test "a choice inside a choice is worded as one" {
  expect_kim([
    (
      "(classes >= 48 or age >= 18) or classes >= 60",
      "not_yet",
      `["either 48 more classes (has 0 of 48) or age 18 or over (is 13)"]`,
    ),
    (
      "classes >= 60 or (age <= 15 and (classes >= 48 or months_in_grade >= 12))",
      "not_yet",
      `["either 48 more classes (has 0 of 48) or 9 more months in grade (has 3 of 12)"]`,
    ),
    (
      "classes >= 60 or (classes >= 48 and age >= 18)",
      "not_yet",
      `["either 60 more classes (has 0 of 60) or [48 more classes (has 0 of 48) and age 18 or over (is 13)]"]`,
    ),
  ])
}

test "a student isn't asked for a number below zero" {
  expect_kim([
    ("age < 0", "not_yet", `["a rule that can be met"]`),
    ("not (classes >= 0)", "not_yet", `["a rule that can be met"]`),
    ("age < 0 or classes < 0", "not_yet", `["a rule that can be met"]`),
    ("classes < 0 or age <= 5", "not_yet", `["age 5 or under (is 13)"]`),
    ("(age < 0 and classes >= 4) or age <= 5", "not_yet", `["age 5 or under (is 13)"]`),
    (
      "age < 0 and classes >= 1",
      "not_yet",
      `["a rule that can be met","1 more class (has 0 of 1)"]`,
    ),
    ("age < 1", "not_yet", `["age 0 or under (is 13)"]`),
    ("classes != 0", "close", `["1 more class (has 0 of 1)"]`),
  ])
}

test "the list, the sheet and a saved result say what a birthday changes" {
  with_server(() => {
    head = open_school()
    kim = enrolled(head, details("Kim", born_on: "2012-05-01"))
    _ = put_rule(head, 10, "classes >= 60 or (classes >= 48 and age <= 13)")
    (now, later) = ("48 more classes (has 0 of 48)", "60 more classes (has 0 of 60)")
    lacks = "[\"{now}\",\"from age 14: {later}\"]"
    expect listed(head, "date=2026-04-25") == ["Kim|White|not_yet"]
    expect head.get("/eligibility?date=2026-04-25").json_at("students.0.lacks") == lacks
    expect csv.rows(head.get("/eligibility.csv?date=2026-04-25").body, ',')[1][10]
      == "{now}; from age 14: {later}"

    grading = graded(head, "2026-04-25", [flunks(kim)]).int_at("id")
    expect head.get("/gradings/{grading}").json_at("results.0.lacks") == lacks
    expect head.get("/eligibility?date=2026-05-01").json_at("students.0.lacks") == "[\"{later}\"]"
  })
}

test "a birthday is only mentioned if it takes a student over a limit, and changes what they lack" {
  four = `["4 more classes (has 0 of 4)"]`
  expect_kim([
    (
      "age <= 13 and months_in_grade >= 4",
      "close",
      `["1 more month in grade (has 3 of 4)","from age 14: no way to pass"]`,
    ),
    (
      "age != 14 and classes >= 4",
      "close",
      `["4 more classes (has 0 of 4)","from age 14: age 15 or over (is 13)","from age 14: 4 more classes (has 0 of 4)"]`,
    ),
    ("age <= 15 and classes >= 4", "close", four),
    ("age in (13, 14) and classes >= 4", "close", four),
    (
      "age >= 14 and classes >= 4",
      "close",
      `["age 14 or over (is 13)","4 more classes (has 0 of 4)"]`,
    ),
    ("age <= 13", "eligible", "[]"),
  ])
}

test "the panel's sheet has the list's lines, and a name can't run as a formula" {
  with_server(() => {
    head = open_school()
    _ = put_rule(head, 10, "classes >= 1 and age >= 12")
    kim = enrolled(head, details("Kim, \"Zoë\""))
    _ = (attend(head, kim, "2026-02-01"), suspended(head, kim, "2026-06-21"))
    _ = enrolled(head, details("=1+1", born_on: "2014-07-02"))
    expect listed(head, "date=2026-07-01") == ["Kim, \"Zoë\"|White|eligible", "=1+1|White|close"]
    expect head.get("/eligibility?date=2026-07-01").json_at("students.0.last_failed") == "null"

    sheet = head.get("/eligibility.csv?date=2026-07-01")
    expect sheet.header("content-disposition").contains("eligibility-2026-07-01.csv")
    expect csv.rows(sheet.body, ',').map(cells => cells.join("|")) == [
      "id|name|rank|status|suspended|since|classes|days_in_grade|months_in_grade|age|lacks|last_failed",
      "1|Kim, \"Zoë\"|White|eligible|yes|2026-01-01|1|171|5|16||",
      "2|'=1+1|White|close|no|2026-01-01|0|181|6|11|1 more class (has 0 of 1); age 12 or over (is 11)|",
    ]
  })
}

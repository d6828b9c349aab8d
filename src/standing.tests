import time { TimeOfDay }
import ./samples { date, kim_details }
import ./suspension { Suspension }

fn new_record(started_on: Str, born_on: Str = "2010-05-01") -> Record {
  Record { student: kim_details(date(started_on), date(born_on)) }
}

fn Record.figures_on(self, day: Str) -> Figures {
  (standing_on(self, date(day)) else panic("not started")).figures
}

test "a suspension pauses the clock, which then goes on from where it was" {
  var kim = new_record("2026-01-01")
  kim.suspend(Suspension { first_day: date("2026-01-11"), last_day: date("2026-01-20") })
  days = ["2026-01-10", "2026-01-11", "2026-01-15", "2026-01-21", "2026-01-22"]
  expect days.map(day => kim.figures_on(day).days_in_grade) == [9, 10, 10, 10, 11]

  // Six months would have been up on July 1.
  expect kim.figures_on("2026-07-10").months_in_grade == 5
  expect kim.figures_on("2026-07-11").months_in_grade == 6
}

test "a promotion resets the figures from its day on, and leaves earlier days as they were" {
  var kim = new_record("2026-01-01")
  for day in ["2026-01-01", "2026-02-01", "2026-06-01", "2026-06-02"] {
    kim.attend(Class { day: date(day), starts_at: TimeOfDay.from_ms_since_midnight(0) })
  }

  kim.suspend(Suspension { first_day: date("2026-03-01"), last_day: date("2026-03-10") })
  kim.promote(Promotion { day: date("2026-06-01"), level: 20 })
  expect standing_on(kim, date("2025-12-31")) is none
  expect kim.figures_on("2026-05-31")
    == Figures { classes: 2, days_in_grade: 140, months_in_grade: 4, age: 16 }
  expect kim.figures_on("2026-06-01")
    == Figures { classes: 0, days_in_grade: 0, months_in_grade: 0, age: 16 }
  expect kim.figures_on("2026-07-01")
    == Figures { classes: 1, days_in_grade: 30, months_in_grade: 1, age: 16 }
}

test "the last failure is the latest one on a day whose classes count" {
  var kim = new_record("2026-01-01")
  for grading, day in ["2026-06-01", "2026-01-01", "2026-08-01", "2026-03-01"] {
    kim.grade(grading, Result { day: date(day) })
  }

  kim.promote(Promotion { day: date("2026-06-01"), level: 20 })
  kim.grade(4, Result { day: date("2026-09-01"), new_level: 30 })
  for (day, last_failed) in [
    ("2026-01-01", "2026-01-01"),
    ("2026-02-28", "2026-01-01"),
    ("2026-05-31", "2026-03-01"),
    ("2026-06-01", ""),
    ("2026-07-31", ""),
    ("2026-08-01", "2026-08-01"),
    ("2026-09-01", ""),
  ] {
    expect (standing_on(kim, date(day)) else panic("not started")).last_failed
      == Date.parse(last_failed)
  }
}

test "a month or a year is only whole once its day has been reached" {
  kim = new_record("2026-08-31", born_on: "2016-02-29")
  expect kim.figures_on("2027-02-28").months_in_grade == 5
    and kim.figures_on("2027-02-28").age == 10
  expect kim.figures_on("2027-03-01").months_in_grade == 6
    and kim.figures_on("2027-03-01").age == 11
}

test "the widest span of dates works" {
  expect new_record("1900-01-01", born_on: "1900-01-01").figures_on("2999-12-31").age == 1099
}

import error
import time { Date }

// Every date that comes in is one of these, which leaves room to count days on from it.
pub type Day = Date where 1900 <= it.year <= 2999, "must be in the years 1900 to 2999"

// The school's time zone isn't known, so this goes by the first one to begin each day.
pub fn has_begun(day: Date, now: Moment) -> Bool { day.start_of_day() <= now + 14h }

// Refuses the date of something that can't have happened yet.
pub fn check_begun(day: Date) {
  if not has_begun(day, Clock.now()) {
    fail error.bad_request("That date is in the future.", code: "in_the_future")
  }
}

test "a day begins at midnight in UTC+14" {
  day = Date { year: 2027, month: 3, day: 2 }
  expect has_begun(day, day.start_of_day() - 14h)
  expect not has_begun(day, day.start_of_day() - 14h - 1s)
}

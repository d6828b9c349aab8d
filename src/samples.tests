// Dates and a student, for the tests that build a record without the server.
import time { Date }
import ./dates { Day }
import ./record { Student }

pub fn date(text: Str) -> Day { Date.parse(text) else panic("not a date") }

pub fn march(day: Int) -> Day { date("2026-03-{day.zero_pad(2)}") }

// Kim starts at level 10.
pub fn kim_details(
  started_on: Day,
  born_on: Day = Date { year: 2010, month: 5, day: 1 },
) -> Student {
  Student { name: "Kim", born_on, started_on, first_level: 10 }
}

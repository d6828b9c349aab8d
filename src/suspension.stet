// Suspensions, and the clock that they pause.
import json { Json }
import sql { Row }
import ./dates { Day }

// Both days are included. With no `last_day`, it lasts until further notice.
pub data Suspension { first_day: Day, last_day: Day? = none }
  where (@last_day else @first_day) >= @first_day, "can't end before it begins"

pub Suspension is Json { writes_null = true }
pub Suspension is Row

pub fn Suspension.covers(self, day: Day) -> Bool {
  claim result == is_within(self, day.day_number())

  number = day.day_number()
  if number < @first_day.day_number() { return false }
  last_day = @last_day else return true
  number <= last_day.day_number()
}

// The claims' own definition, where a day is given by its number.
pub spec fn is_within(suspension: Suspension, day: Int) -> Bool {
  suspension.first_day.day_number() <= day
    and (if suspension.last_day is some(last_day) { day <= last_day.day_number() } else { true })
}

// Suspensions, and the clock that they pause.
import json { Json }
import sql { Row }
import ./dates { Day }

// Both days are included. With no `last_day`, it lasts until further notice.
pub data Suspension { first_day: Day, last_day: Day? = none }
  where (@last_day else @first_day) >= @first_day, "can't end before it begins"

pub Suspension is Json { writes_null = true }
pub Suspension is Row

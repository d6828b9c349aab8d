// Suspensions, and the clock that they pause.
import json { Json }
import sql { Row }
import time { Date }
import ./dates { Day }

// Both days are included. With no `last_day`, it lasts until further notice.
pub data Suspension { first_day: Day, last_day: Day? = none }
  where (@last_day else @first_day) >= @first_day, "can't end before it begins"

pub Suspension is Json { writes_null = true }
pub Suspension is Row

pub fn Suspension.covers(self, day: Day) -> Bool {
  claim result == is_within(self, day.day_number())

  number = day.day_number()
  if number < @first_day.day_number() { return false }
  last_day = @last_day else return true
  number <= last_day.day_number()
}

// The claims' own definition, where a day is given by its number.
pub spec fn is_within(suspension: Suspension, day: Int) -> Bool {
  suspension.first_day.day_number() <= day
    and (if suspension.last_day is some(last_day) { day <= last_day.day_number() } else { true })
}

// Returns the days from `since` up to but not including `until`, less those spent suspended.
pub fn days_served(suspensions: [Suspension], since: Day, until: Date) -> Int {
  require since.day_number() <= until.day_number()
  claim result == free_days(suspensions, since.day_number(), until.day_number())

  (start, end) = (Int(since.day_number()), Int(until.day_number()))
  in_order = suspensions.sorted_by(suspension => suspension.first_day.day_number())

  // Each day before `counted_to` has been counted or skipped, so an overlap isn't skipped again.
  var served = 0, counted_to = start
  for at, suspension in in_order {
    invariant start <= counted_to <= end and served == free_days(suspensions, start, counted_to)
    invariant every done in in_order[..at] { counted_to == end or ends_before(done, counted_to) }

    pause = Int(suspension.first_day.day_number()).clamp(counted_to, end)
    resume = if suspension.last_day is some(last_day) {
      (last_day.day_number() + 1).clamp(pause, end)
    } else {
      end
    }

    proof count_free_run(suspensions, start, counted_to, pause)
    served += pause - counted_to
    counted_to = resume
  }

  proof count_free_run(suspensions, start, counted_to, end)
  served + end - counted_to
}

// Counts the days one at a time, so however many suspensions cover a day, it's left out only once.
pub spec fn free_days(suspensions: [Suspension], start: Int, end: Int) -> Int {
  claim 0 <= result <= max(end - start, 0)
  decreases max(end - start, 0)

  if end <= start { return 0 }
  free_days(suspensions, start, end - 1) + if is_free(suspensions, end - 1) { 1 } else { 0 }
}

spec fn is_free(suspensions: [Suspension], day: Int) -> Bool {
  every suspension in suspensions { not is_within(suspension, day) }
}

spec fn ends_before(suspension: Suspension, day: Int) -> Bool {
  suspension.last_day is some(last_day) and last_day.day_number() < day
}

proof fn count_free_run(suspensions: [Suspension], start: Int, from: Int, to: Int) {
  require start <= from <= to
  require from == to or every suspension in suspensions {
    ends_before(suspension, from) or to <= suspension.first_day.day_number()
  }

  claim free_days(suspensions, start, to) == free_days(suspensions, start, from) + to - from
  decreases to - from

  if from < to { count_free_run(suspensions, start, from, to - 1) }
}

// A suspension pauses the clock and never resets it: time that was served is never lost, and each
// later day that's free of suspensions adds to it.
pub proof fn clock_only_pauses(suspensions: [Suspension], start: Int, earlier: Int, later: Int) {
  require start <= earlier <= later
  claim free_days(suspensions, start, later)
    == free_days(suspensions, start, earlier) + free_days(suspensions, earlier, later)
  decreases later - earlier

  if earlier < later { clock_only_pauses(suspensions, start, earlier, later - 1) }
}

// No time is served while the student is suspended.
pub proof fn clock_stands_still(suspensions: [Suspension], start: Int, end: Int) {
  require every day in start..end { not is_free(suspensions, day) }
  claim free_days(suspensions, start, end) == 0
  decreases max(end - start, 0)

  if start < end { clock_stands_still(suspensions, start, end - 1) }
}

// A suspension costs nothing more if the student was already suspended for all of it.
pub proof fn overlap_costs_nothing(
  suspensions: [Suspension],
  added: Suspension,
  start: Int,
  end: Int,
) {
  require every day in start..end {
    if is_within(added, day) { not is_free(suspensions, day) }
  }

  claim free_days(suspensions + [added], start, end) == free_days(suspensions, start, end)
  decreases max(end - start, 0)

  if start < end { overlap_costs_nothing(suspensions, added, start, end - 1) }
}

// It doesn't matter in what order the suspensions were recorded or loaded.
pub proof fn order_is_ignored(a: [Suspension], b: [Suspension], start: Int, end: Int) {
  require is_permutation(a, b)
  claim free_days(a, start, end) == free_days(b, start, end)
  decreases max(end - start, 0)

  if start < end { order_is_ignored(a, b, start, end - 1) }
}

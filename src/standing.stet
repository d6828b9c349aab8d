// Works out a student's rank and figures on a given day.
part cut_down

import json { Json }
import time { Date }
import ./dates { Day }
import ./ranks { Level }
import ./record { Class, Promotion, Record, Result }
import ./suspension {
  clock_only_pauses, clock_stands_still, days_served, free_days, is_within, order_is_ignored,
}

// What a rank's rule is tested against.
pub data Figures is Json { classes: Size, days_in_grade: Size, months_in_grade: Size, age: Int }

pub type Figure = classes | days_in_grade | months_in_grade | age

pub fn Figures.get(self, figure: Figure) -> Int {
  match figure {
    :classes => @classes
    :days_in_grade => @days_in_grade
    :months_in_grade => @months_in_grade
    :age => @age
  }
}

// While a student holds a rank, their figures can only become ones that this is true of.
pub spec fn Figures.is_no_lower_than(self, earlier: Figures) -> Bool {
  @classes >= earlier.classes
    and @days_in_grade >= earlier.days_in_grade
    and @months_in_grade >= earlier.months_in_grade
    and @age >= earlier.age
}

// `last_failed` isn't one of the figures, so no rule can use it.
pub data Standing { level: Level, since: Day, suspended: Bool, figures: Figures, last_failed: Day? }
pub Standing is Json { writes_null = true }

// Returns none if the student hadn't started by that day. Whatever is dated later is left out.
pub fn standing_on(record: Record, day: Day) -> Standing? {
  claim never panics
  claim (result is none) == (day.day_number() < record.student.started_on.day_number())

  // The rank is the last one that they had reached, and the clock runs from then.
  claim if result is some(found) {
    is_last_rank(record, day, Promotion { day: found.since, level: found.level })
      and found.figures.days_in_grade
        == free_days(record.suspensions.values(), found.since.day_number(), day.day_number())
  }

  // A class counts unless it's still to come, or a promotion has used it up.
  claim if result is some(found) {
    found.figures.classes == record.classes.count((_, class) => {
      class.day.day_number() <= day.day_number() and not is_promoted_between(record, class.day, day)
    })
  }

  // The months are those that the days in grade fill, and the age goes by birthdays.
  claim if result is some(found) {
    found.figures.months_in_grade == months_filled(found.since, found.figures.days_in_grade)
  }

  claim if result is some(found) and record.student.born_on.day_number() <= day.day_number() {
    found.figures.age == birthdays(record.student.born_on, day)
  }

  // A `Day` is in the years 1900 to 2999, so adding a year to an age can't overflow.
  claim if result is some(found) { found.figures.age < 1_100 }

  // Nobody is given more than there was, or loses a month without being suspended.
  claim if result is some(found) {
    found.figures.classes <= record.classes.size
      and found.figures.days_in_grade <= day.day_number() - found.since.day_number()
      and found.figures.months_in_grade <= calendar_months(found.since, day)
  }

  claim if result is some(found) and record.suspensions.is_empty() {
    found.figures.months_in_grade == calendar_months(found.since, day)
  }

  claim if result is some(found) {
    found.suspended
      == any _, suspension in record.suspensions { is_within(suspension, day.day_number()) }
  }

  // `last_failed` is the latest failure among the days whose classes count.
  claim if result is some(found) { is_last_failure(record, day, found.last_failed) }

  // A promotion starts the new rank from nothing.
  claim if result is some(found) and is_promoted_between(record, day, day) {
    found.figures.classes == 0
      and found.figures.days_in_grade == 0
      and found.figures.months_in_grade == 0
  }

  if not record.student.has_started_by(day) { return none }
  rank = record.last_promotion(day) else record.student.first_rank()
  days_in_grade = days_served(record.suspensions.values(), rank.day, day)
  Standing {
    level: rank.level,
    since: rank.day,
    suspended: record.is_suspended_on(day),
    figures: Figures {
      classes: classes_in_grade(record, day),
      days_in_grade,
      months_in_grade: whole_months(rank.day, days_in_grade),
      age: age_on(record.student.born_on, day),
    },
    last_failed: last_failure(record, day),
  }
}

// A class on the day of a promotion, such as the grading itself, belongs to the rank before.
fn first_counted(record: Record, day: Day) -> Int {
  if record.last_promotion(day) is some(last) { last.day.day_number() + 1 } else { Int.min_value() }
}

fn classes_in_grade(record: Record, day: Day) -> Int {
  first = first_counted(record, day)
  record.classes.count((_, class) => first <= class.day.day_number() <= day.day_number())
}

fn last_failure(record: Record, day: Day) -> Day? {
  claim is_last_failure(record, day, result)

  first = first_counted(record, day)
  latest = try record.results.values()
    .filter(
      given => given.new_level is none and first <= given.day.day_number() <= day.day_number()
    )
    .max_by(given => given.day.day_number())
  prove any _, given in record.results { given == latest }
  latest.day
}

pub type MarginClasses = Int where 0 <= it <= 1_000
pub type MarginDays = Int where 0 <= it <= 3_660

// How far short a student may be, and still be close.
pub data Margin { classes: MarginClasses, days: MarginDays }

pub const default_margin = Margin { classes: 5, days: 30 }

// Returns the figures that the student would have at this rank, after that many more classes and
// days. The days begin with `day`, and those that they'll spend suspended only add to their age.
pub fn Standing.figures_after(self, margin: Margin, record: Record, day: Day) -> Figures {
  spec end = day.day_number() + margin.days
  claim result.classes == @figures.classes + margin.classes
  claim result.days_in_grade
    == @figures.days_in_grade + free_days(record.suspensions.values(), day.day_number(), end)
  claim result.months_in_grade == months_filled(@since, result.days_in_grade)

  claim if record.student.born_on.day_number() <= day.day_number() {
    result.age == birthdays(record.student.born_on, time.date_of_epoch_day(end))
  }

  until = days_after(day, margin.days)
  days_in_grade = @figures.days_in_grade + days_served(record.suspensions.values(), day, until)
  Figures {
    classes: @figures.classes + margin.classes,
    days_in_grade,
    months_in_grade: whole_months(@since, days_in_grade),
    age: age_on(record.student.born_on, until),
  }
}

// The calendar months that these days would have filled, if they had run on from `since` unbroken.
fn whole_months(since: Date, days: Int) -> Int {
  claim if days >= 0 { result == months_filled(since, days) }

  since.months_until(days_after(since, days))
}

fn age_on(born_on: Date, day: Date) -> Int {
  claim if born_on.day_number() <= day.day_number() { result == birthdays(born_on, day) }

  born_on.months_until(day) / 12
}

fn days_after(day: Date, days: Int) -> Date {
  day.plus_days(days) else panic("a Day is thousands of years before the last Date")
}

// A month is whole once its day of the month is reached.
spec fn calendar_months(from: Date, to: Date) -> Int {
  12 * (to.year - from.year) + to.month - from.month - if to.day < from.day { 1 } else { 0 }
}

spec fn months_filled(since: Date, days: Int) -> Int {
  calendar_months(since, time.date_of_epoch_day(since.day_number() + days))
}

spec fn birthdays(born_on: Date, day: Date) -> Int {
  is_to_come = day.month < born_on.month or day.month == born_on.month and day.day < born_on.day
  day.year - born_on.year - if is_to_come { 1 } else { 0 }
}

spec fn is_promoted_between(record: Record, first: Day, last: Day) -> Bool {
  any _, promotion in record.promotions {
    first.day_number() <= promotion.day.day_number() <= last.day_number()
  }
}

spec fn is_last_failure(record: Record, day: Day, found: Day?) -> Bool {
  last = found
    else return every _, given in record.results { not is_failure_in_grade(record, given, day) }
  (any _, given in record.results {
    given.day == last and is_failure_in_grade(record, given, day)
  })
    and every _, given in record.results {
      if is_failure_in_grade(record, given, day) { given.day.day_number() <= last.day_number() }
    }
}

spec fn is_failure_in_grade(record: Record, given: Result, day: Day) -> Bool {
  given.new_level is none
    and given.day.day_number() <= day.day_number()
    and not is_promoted_between(record, given.day, day)
}

spec fn is_last_rank(record: Record, day: Day, rank: Promotion) -> Bool {
  if every _, promotion in record.promotions { promotion.day.day_number() > day.day_number() } {
    return rank.day == record.student.started_on and rank.level == record.student.first_level
  }

  rank.day.day_number() <= day.day_number()
    and (any _, promotion in record.promotions { promotion == rank })
    and every _, promotion in record.promotions {
      not (rank.day.day_number() < promotion.day.day_number() <= day.day_number())
    }
}

// While a student keeps their rank, their time in grade never falls. It stands still, in months as
// well as days, for as long as they're suspended.
pub proof fn suspension_pauses_time_in_grade(record: Record, earlier: Day, later: Day) {
  require earlier.day_number() <= later.day_number()
  claim if standing_on(record, earlier) is some(was)
      and standing_on(record, later) is some(now)
      and was.since == now.since {
    was.figures.days_in_grade <= now.figures.days_in_grade
      and was.figures.months_in_grade <= now.figures.months_in_grade
      and if is_suspended_between(record, earlier, later) {
        was.figures.days_in_grade == now.figures.days_in_grade
          and was.figures.months_in_grade == now.figures.months_in_grade
      }
  }

  if standing_on(record, earlier) is some(was) {
    (since, from, to) = (was.since.day_number(), earlier.day_number(), later.day_number())
    clock_only_pauses(record.suspensions.values(), since, from, to)
    if is_suspended_between(record, earlier, later) {
      clock_stands_still(record.suspensions.values(), from, to)
    }
  }
}

// A suspended day never brings a student closer. The margin gives them just the days in grade that
// they'll have when it ends, if they keep their rank.
pub proof fn margin_keeps_to_the_clock(record: Record, day: Day, margin: Margin) {
  spec (suspensions, end) = (record.suspensions.values(), day.day_number() + margin.days)
  claim if standing_on(record, day) is some(now) {
    now.figures_after(margin, record, day).days_in_grade
      == free_days(suspensions, now.since.day_number(), end)
  }

  if standing_on(record, day) is some(now) {
    clock_only_pauses(suspensions, now.since.day_number(), day.day_number(), end)
  }
}

// So an option that's out of reach could never have made a student close.
pub proof fn margin_lowers_nothing(record: Record, day: Day, margin: Margin) {
  claim if standing_on(record, day) is some(now) {
    now.figures_after(margin, record, day).is_no_lower_than(now.figures)
  }

  age_never_falls(record.student.born_on, day, days_after(day, margin.days))
}

proof fn age_never_falls(born_on: Date, earlier: Date, later: Date) {
  require earlier.day_number() <= later.day_number()
  claim age_on(born_on, earlier) <= age_on(born_on, later)
}

spec fn is_suspended_between(record: Record, earlier: Day, later: Day) -> Bool {
  every day in earlier.day_number()..later.day_number() {
    any _, suspension in record.suspensions { is_within(suspension, day) }
  }
}

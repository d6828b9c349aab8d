// Works out a student's rank and figures on a given day.
import json { Json }
import time { Date }
import ./dates { Day }
import ./ranks { Level }
import ./record { Promotion, Record }
import ./suspension { days_served, free_days }

// What a rank's rule is tested against.
pub data Figures is Json { classes: Int, days_in_grade: Int, months_in_grade: Int, age: Int }

pub type Figure = classes | days_in_grade | months_in_grade | age

pub fn Figures.get(self, figure: Figure) -> Int {
  match figure {
    :classes => @classes
    :days_in_grade => @days_in_grade
    :months_in_grade => @months_in_grade
    :age => @age
  }
}

pub data Standing is Json { level: Level, since: Day, suspended: Bool, figures: Figures }

// Returns none if the student hadn't started by that day. Whatever is dated later is left out.
pub fn standing_on(record: Record, day: Day) -> Standing? {
  claim (result is none) == (day.day_number() < record.student.started_on.day_number())

  // The rank is the last one that they had reached, and the clock runs from then.
  claim if result is some(found) {
    is_last_rank(record, day, Promotion { day: found.since, level: found.level })
      and found.figures.days_in_grade
        == free_days(record.suspensions.values(), found.since.day_number(), day.day_number())
  }

  // A class counts unless it's still to come, or a promotion has used it up.
  claim if result is some(found) {
    found.figures.classes == record.classes.count((_, class) => {
      class.day.day_number() <= day.day_number() and not is_promoted_between(record, class.day, day)
    })
  }

  // A promotion starts the new rank from nothing.
  claim if result is some(found) and is_promoted_between(record, day, day) {
    found.figures.classes == 0 and found.figures.days_in_grade == 0
  }

  if not record.student.has_started_by(day) { return none }
  promotion = record.last_promotion(day)
  rank = promotion else record.student.first_rank()

  // A class on the day of a promotion, such as the grading itself, belongs to the rank before.
  first_counted = if promotion is none { Int.min_value() } else { rank.day.day_number() + 1 }
  classes =
    record.classes.count((_, class) => first_counted <= class.day.day_number() <= day.day_number())
  days_in_grade = days_served(record.suspensions.values(), rank.day, day)
  Standing {
    level: rank.level,
    since: rank.day,
    suspended: record.is_suspended_on(day),
    figures: Figures {
      classes,
      days_in_grade,
      months_in_grade: whole_months(rank.day, days_in_grade),
      age: age_on(record.student.born_on, day),
    },
  }
}

pub type MarginClasses = Int where 0 <= it <= 1_000
pub type MarginDays = Int where 0 <= it <= 3_660

// How far short a student may be, and still be close.
pub data Margin { classes: MarginClasses, days: MarginDays }

// Returns the figures that the student would have after that many more classes and days.
pub fn Standing.figures_after(self, margin: Margin, born_on: Day, day: Day) -> Figures {
  days_in_grade = @figures.days_in_grade + margin.days
  Figures {
    classes: @figures.classes + margin.classes,
    days_in_grade,
    months_in_grade: whole_months(@since, days_in_grade),
    age: age_on(born_on, days_after(day, margin.days)),
  }
}

// The calendar months that these days would have filled, if they had run on from `since` unbroken.
fn whole_months(since: Date, days: Int) -> Int { since.months_until(days_after(since, days)) }

fn age_on(born_on: Date, day: Date) -> Int { born_on.months_until(day) / 12 }

fn days_after(day: Date, days: Int) -> Date {
  day.plus_days(days) else panic("a Day is thousands of years before the last Date")
}

spec fn is_promoted_between(record: Record, first: Day, last: Day) -> Bool {
  any _, promotion in record.promotions {
    first.day_number() <= promotion.day.day_number() <= last.day_number()
  }
}

spec fn is_last_rank(record: Record, day: Day, rank: Promotion) -> Bool {
  if every _, promotion in record.promotions { promotion.day.day_number() > day.day_number() } {
    return rank.day == record.student.started_on and rank.level == record.student.first_level
  }

  rank.day.day_number() <= day.day_number()
    and (any _, promotion in record.promotions { promotion == rank })
    and every _, promotion in record.promotions {
      not (rank.day.day_number() < promotion.day.day_number() <= day.day_number())
    }
}

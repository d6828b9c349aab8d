// A student's record, and what's true of every one that's saved. Its changes are in the two parts.
part record_changes, record_merge

import json { Json }
import maps
import sql { Row }
import time { TimeOfDay }
import ./dates { Day }
import ./ranks { Level }
import ./suspension { Suspension, is_within }

pub type Name = Text where not it.is_blank() and it.char_count() <= 200

// The student has held the rank `first_level` since `started_on`, unless they were promoted.
pub data Student is Json, Row { name: Name, born_on: Day, started_on: Day, first_level: Level }

// A class that the student attended. Its time tells it apart from others on that day.
pub data Class is Json, Row { day: Day, starts_at: TimeOfDay }

pub data Promotion is Json, Row { day: Day, level: Level }

pub type Outcome = passed | failed

// How the student did at a grading. A pass has the level that it promoted them to.
pub data Result is Row { day: Day, new_level: Level? = none }

// Each Map's keys are its rows' ids. A result's is that of its grading.
pub data Record {
  student: Student,
  classes: Map<Int, Class> = Map(),
  suspensions: Map<Int, Suspension> = Map(),
  promotions: Map<Int, Promotion> = Map(),
  results: Map<Int, Result> = Map(),
}

// A change loads the whole record, so these bound its cost. The claims spell out the numbers that
// NOTES.md gives, and not these names, so that a slip here fails a proof. Change them together.
const max_classes = 20_000  // That's a class a day for over 50 years.
const max_suspensions = 500

// Two entries that start closer together than this, on one day, are for the same class.
const least_class_gap = 30m

pub table Refusal  | status: u16 | message: Literal {
  not_found        | 404         | "That isn't in the student's record."
  before_start     | 409         | "That would put something before the student's start."
  already_recorded | 409         | "That class is already recorded for this student."
  suspended        | 409         | "A promotion can't be dated inside a suspension."
  out_of_order     | 409         | "Each of a student's ranks has to be higher, and start later, than the last."
  record_full      | 409         | "The student's record has no room for more of those."
  already_graded   | 409         | "The student already has a result on that day."
  from_grading     | 409         | "A grading made that promotion, so undo the grading to remove it."
  has_history      | 409         | "The duplicate has a promotion or a grading result, so keep that record."
  unclear_classes  | 409         | "The records disagree on how many classes the student took on one day."
}

// What's true of every saved record. The gap between classes isn't, since earlier versions had
// none.
pub fn Record.is_valid(self) -> Bool {
  @follows_start_of(@student)
    and @promotions.all((_, promotion) => @student.first_rank().precedes(promotion))
    and @promotions.all((_, promotion) => not @is_suspended_on(promotion.day))
    and @promotions.all((id, a) => @promotions.all((other, b) => id == other or a.agrees_with(b)))
    and @results.all((_, given) => @has_promotion_for(given))
    and @results.all((id, a) => {
      a.new_level is none or @results.all((other, b) => id == other or a.day != b.day)
    })
}

fn Record.has_promotion_for(self, given: Result) -> Bool {
  level = given.new_level else return true
  @promotions.any((_, promotion) => promotion.day == given.day and promotion.level == level)
}

pub fn Result.outcome(self) -> Outcome {
  if @new_level is none { :failed } else { :passed }
}

// A record has at most one promotion a day, so the day tells which one a pass made.
fn Result.made(self, promotion: Promotion) -> Bool {
  @new_level is not none and @day == promotion.day
}

pub fn Record.is_graded_on(self, day: Day) -> Bool { @results.any((_, given) => given.day == day) }

pub fn Record.is_suspended_on(self, day: Day) -> Bool {
  @suspensions.any((_, suspension) => suspension.covers(day))
}

// Returns the latest promotion that's dated on or before this day.
pub fn Record.last_promotion(self, day: Day) -> Promotion? {
  claim (result is none) == every _, promotion in @promotions { is_before(day, promotion.day) }
  claim if result is some(last) {
    not is_before(day, last.day)
      and (any _, promotion in @promotions { promotion == last })
      and every _, promotion in @promotions {
        is_before(day, promotion.day) or not is_before(last.day, promotion.day)
      }
  }

  @promotions.values()
    .filter(promotion => promotion.day.day_number() <= day.day_number())
    .max_by(promotion => promotion.day.day_number())
}

// Returns the day on which the student reached the rank that they hold on `day`.
pub fn Record.held_since(self, day: Day) -> Day {
  (@last_promotion(day) else @student.first_rank()).day
}

fn Record.follows_start_of(self, student: Student) -> Bool {
  @classes.all((_, class) => student.has_started_by(class.day))
    and @suspensions.all((_, suspension) => student.has_started_by(suspension.first_day))
    and @results.all((_, given) => student.has_started_by(given.day))
}

pub fn Student.has_started_by(self, day: Day) -> Bool {
  @started_on.day_number() <= day.day_number()
}

pub fn Student.first_rank(self) -> Promotion { Promotion { day: @started_on, level: @first_level } }

pub fn Record.is_in_order(self, promotion: Promotion) -> Bool {
  @student.first_rank().precedes(promotion)
    and @promotions.all((_, other) => promotion.agrees_with(other))
}

fn Promotion.precedes(self, next: Promotion) -> Bool {
  @day.day_number() < next.day.day_number() and @level < next.level
}

fn Promotion.agrees_with(self, other: Promotion) -> Bool {
  @precedes(other) or other.precedes(self)
}

fn Class.clashes_with(self, other: Class) -> Bool {
  apart = @starts_at.ms_since_midnight() - other.starts_at.ms_since_midnight()
  @day == other.day and apart.abs() < least_class_gap.ms()
}

// The rest is for the claims, here and in the parts. It calls none of the helpers above, so a slip
// in one is caught.

// They start on the same day, less than 30 minutes apart.
pub spec fn is_same_class(a: Class, b: Class) -> Bool {
  apart = a.starts_at.ms_since_midnight() - b.starts_at.ms_since_midnight()
  a.day == b.day and -1_800_000 < apart < 1_800_000
}

spec fn is_before(day: Day, other: Day) -> Bool { day.day_number() < other.day_number() }

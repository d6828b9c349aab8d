// A student's record, and the changes that can be made to it. Each change claims when it's
// accepted, what it keeps, and that it leaves the rest alone.
import json { Json }
import maps
import sql { Row }
import time { TimeOfDay }
import ./dates { Day }
import ./ranks { Level }
import ./suspension { Suspension, is_within }

pub type Name = Text where not it.is_blank() and it.char_count() <= 200

// The student has held the rank `first_level` since `started_on`, unless they were promoted.
pub data Student is Json, Row { name: Name, born_on: Day, started_on: Day, first_level: Level }

// A class that the student attended. Its time tells it apart from others on that day.
pub data Class is Json, Row { day: Day, starts_at: TimeOfDay }

pub data Promotion is Json, Row { day: Day, level: Level }

pub type Outcome = passed | failed

// How the student did at a grading. A pass has the level that it promoted them to.
pub data Result is Row { day: Day, new_level: Level? = none }

// Each Map's keys are its rows' ids. A result's is that of its grading.
pub data Record {
  student: Student,
  classes: Map<Int, Class> = Map(),
  suspensions: Map<Int, Suspension> = Map(),
  promotions: Map<Int, Promotion> = Map(),
  results: Map<Int, Result> = Map(),
}

// A change loads the whole record, so these bound its cost.
const max_classes = 20_000  // That's a class a day for over 50 years.
const max_suspensions = 500

// Two entries that start closer together than this, on one day, are for the same class.
const least_class_gap = 30m

pub table Refusal  | status: u16 | message: Literal {
  not_found        | 404         | "That isn't in the student's record."
  before_start     | 409         | "That would put something before the student's start."
  already_recorded | 409         | "That class is already recorded for this student."
  suspended        | 409         | "A promotion can't be dated inside a suspension."
  out_of_order     | 409         | "Each of a student's ranks has to be higher, and start later, than the last."
  record_full      | 409         | "The student's record has no room for more of those."
  already_graded   | 409         | "The student already has a result on that day."
  from_grading     | 409         | "A grading made that promotion, so undo the grading to remove it."
  has_history      | 409         | "The duplicate has a promotion or a grading result, so keep that record."
  unclear_classes  | 409         | "The records disagree on how many classes the student took on one day."
}

// What's true of every saved record. The gap between classes isn't, since earlier versions had
// none.
pub fn Record.is_valid(self) -> Bool {
  @follows_start_of(@student)
    and @promotions.all((_, promotion) => @student.first_rank().precedes(promotion))
    and @promotions.all((_, promotion) => not @is_suspended_on(promotion.day))
    and @promotions.all((id, a) => @promotions.all((other, b) => id == other or a.agrees_with(b)))
    and @results.all((_, given) => @has_promotion_for(given))
    and @results.all((id, a) => {
      a.new_level is none or @results.all((other, b) => id == other or a.day != b.day)
    })
}

fn Record.has_promotion_for(self, given: Result) -> Bool {
  level = given.new_level else return true
  @promotions.any((_, promotion) => promotion.day == given.day and promotion.level == level)
}

pub fn Result.outcome(self) -> Outcome {
  if @new_level is none { :failed } else { :passed }
}

// A record has at most one promotion a day, so the day tells which one a pass made.
fn Result.made(self, promotion: Promotion) -> Bool {
  @new_level is not none and @day == promotion.day
}

pub fn Record.is_graded_on(self, day: Day) -> Bool { @results.any((_, given) => given.day == day) }

pub fn Record.is_suspended_on(self, day: Day) -> Bool {
  @suspensions.any((_, suspension) => suspension.covers(day))
}

// Returns the latest promotion that's dated on or before this day.
pub fn Record.last_promotion(self, day: Day) -> Promotion? {
  claim (result is none) == every _, promotion in @promotions { is_before(day, promotion.day) }
  claim if result is some(last) {
    not is_before(day, last.day)
      and (any _, promotion in @promotions { promotion == last })
      and every _, promotion in @promotions {
        is_before(day, promotion.day) or not is_before(last.day, promotion.day)
      }
  }

  @promotions.values()
    .filter(promotion => promotion.day.day_number() <= day.day_number())
    .max_by(promotion => promotion.day.day_number())
}

// Returns the day on which the student reached the rank that they hold on `day`.
pub fn Record.held_since(self, day: Day) -> Day {
  (@last_promotion(day) else @student.first_rank()).day
}

fn Record.follows_start_of(self, student: Student) -> Bool {
  @classes.all((_, class) => student.has_started_by(class.day))
    and @suspensions.all((_, suspension) => student.has_started_by(suspension.first_day))
    and @results.all((_, given) => student.has_started_by(given.day))
}

pub fn Student.has_started_by(self, day: Day) -> Bool {
  @started_on.day_number() <= day.day_number()
}

pub fn Student.first_rank(self) -> Promotion { Promotion { day: @started_on, level: @first_level } }

fn Promotion.precedes(self, next: Promotion) -> Bool {
  @day.day_number() < next.day.day_number() and @level < next.level
}

fn Promotion.agrees_with(self, other: Promotion) -> Bool {
  @precedes(other) or other.precedes(self)
}

fn Class.clashes_with(self, other: Class) -> Bool {
  apart = @starts_at.ms_since_midnight() - other.starts_at.ms_since_midnight()
  @day == other.day and apart.abs() < least_class_gap.ms()
}

pub fn Record.attend(edit self, class: Class) {
  // No class is counted twice.
  claim if (old @classes).any((_, other) => other == class) { fails }

  claim succeeds
    == (not is_before(class.day, old @student.started_on)
      and (every _, other in old @classes { not is_same_class(other, class) })
      and old @classes.size < 20_000)
  claim if succeeds { is_added(old @classes, @classes, class) }
  claim identical(self, Record { ..old self, classes: @classes })

  if not @student.has_started_by(class.day) { fail Refusal.before_start }
  if @classes.any((_, other) => other.clashes_with(class)) { fail Refusal.already_recorded }
  if @classes.size >= max_classes { fail Refusal.record_full }
  maps.add(edit @classes, class)
}

pub fn Record.remove_class(edit self, id: Int) {
  claim succeeds == (old @classes).has(id)
  claim differs_only_at(old @classes, @classes, id) and not @classes.has(id)
  claim identical(self, Record { ..old self, classes: @classes })

  _ = @classes.swap_remove(id) else fail Refusal.not_found
}

pub fn Record.suspend(edit self, suspension: Suspension) {
  claim succeeds == (suspension_fits(old self, suspension) and old @suspensions.size < 500)
  claim if succeeds { is_added(old @suspensions, @suspensions, suspension) }
  claim identical(self, Record { ..old self, suspensions: @suspensions })

  @check_suspension(suspension)
  if @suspensions.size >= max_suspensions { fail Refusal.record_full }
  maps.add(edit @suspensions, suspension)
}

// Changes a suspension's dates, as when one that had no end is lifted.
pub fn Record.amend_suspension(edit self, id: Int, suspension: Suspension) {
  claim succeeds == ((old @suspensions).has(id) and suspension_fits(old self, suspension))
  claim if succeeds { @suspensions.get(id) == some(suspension) }
  claim differs_only_at(old @suspensions, @suspensions, id)
  claim identical(self, Record { ..old self, suspensions: @suspensions })

  if not @suspensions.has(id) { fail Refusal.not_found }
  @check_suspension(suspension)
  @suspensions[id] = suspension
}

fn Record.check_suspension(self, suspension: Suspension) {
  if not @student.has_started_by(suspension.first_day) { fail Refusal.before_start }
  if @promotions.any((_, promotion) => suspension.covers(promotion.day)) { fail Refusal.suspended }
}

pub fn Record.remove_suspension(edit self, id: Int) {
  claim succeeds == (old @suspensions).has(id)
  claim differs_only_at(old @suspensions, @suspensions, id) and not @suspensions.has(id)
  claim identical(self, Record { ..old self, suspensions: @suspensions })

  _ = @suspensions.swap_remove(id) else fail Refusal.not_found
}

// A promotion that was missed may be added between two others.
pub fn Record.promote(edit self, promotion: Promotion) {
  claim succeeds == promotion_fits(old self, promotion)
  claim if succeeds { is_added(old @promotions, @promotions, promotion) }
  claim identical(self, Record { ..old self, promotions: @promotions })

  if @is_suspended_on(promotion.day) { fail Refusal.suspended }
  if not @is_in_order(promotion) { fail Refusal.out_of_order }
  maps.add(edit @promotions, promotion)
}

pub fn Record.is_in_order(self, promotion: Promotion) -> Bool {
  @student.first_rank().precedes(promotion)
    and @promotions.all((_, other) => promotion.agrees_with(other))
}

pub fn Record.remove_promotion(edit self, id: Int) {
  claim succeeds
    == ((old @promotions).get(id) is some(promotion)
      and every _, given in old @results { not is_pass_on(given, promotion.day) })
  claim differs_only_at(old @promotions, @promotions, id)
    and if succeeds { not @promotions.has(id) }
  claim if fails { identical(self, old self) }
  claim identical(self, Record { ..old self, promotions: @promotions })

  promotion = @promotions.get(id) else fail Refusal.not_found
  if @results.any((_, given) => given.made(promotion)) { fail Refusal.from_grading }
  _ = @promotions.swap_remove(id)
}

// Adds a grading's result, and for a pass, its promotion.
pub fn Record.grade(edit self, grading: Int, given: Result) {
  claim succeeds == result_fits(old self, grading, given)
  claim if succeeds { @results.get(grading) == some(given) }
  claim differs_only_at(old @results, @results, grading)
  claim if succeeds and given.new_level is some(level) {
    is_added(old @promotions, @promotions, Promotion { day: given.day, level })
  } else {
    identical(@promotions, old @promotions)
  }

  claim identical(self, Record { ..old self, promotions: @promotions, results: @results })

  if @results.has(grading) or @is_graded_on(given.day) { fail Refusal.already_graded }
  if not @student.has_started_by(given.day) { fail Refusal.before_start }
  if given.new_level is some(level) { @promote(Promotion { day: given.day, level }) }
  @results[grading] = given
}

// Removes a grading's result, and the promotion that it made, if any.
pub fn Record.undo_grading(edit self, grading: Int) {
  claim succeeds == (old @results).has(grading)
  claim differs_only_at(old @results, @results, grading) and not @results.has(grading)
  claim if (old @results).get(grading) is some(undone) {
    every id: Int {
      if (old @promotions).get(id) is some(promotion) and is_pass_on(undone, promotion.day) {
        not @promotions.has(id)
      } else {
        @promotions.get(id) == (old @promotions).get(id)
      }
    }
  }

  claim identical(self, Record { ..old self, promotions: @promotions, results: @results })

  removed = @results.swap_remove(grading) else fail Refusal.not_found
  @promotions.retain((_, promotion) => not removed.made(promotion))
}

// Corrects the student's details.
pub fn Record.correct(edit self, student: Student) {
  claim succeeds == details_fit(old self, student)
  claim if succeeds { identical(self, Record { ..old self, student }) }

  if not @follows_start_of(student) { fail Refusal.before_start }
  if not @promotions.all((_, promotion) => student.first_rank().precedes(promotion)) {
    fail Refusal.out_of_order
  }

  @student = student
}

// Takes in the classes and suspensions of another record of the same student. One that's in both
// records is kept once, as this one has it.
pub fn Record.merge(edit self, duplicate: Record) {
  // No class is lost, and none is made up.
  claim every id, class in old @classes { @classes.get(id) == some(class) }
  claim if succeeds {
    every _, class in duplicate.classes {
      any _, kept in @classes { is_same_class(kept, class) }
    }
  }

  claim every id, class in @classes {
    (old @classes).has(id) or any _, moved in duplicate.classes { moved == class }
  }

  // No class that's moved is counted twice.
  claim every id, class in @classes {
    (old @classes).has(id)
      or every other_id, other in @classes { id == other_id or not is_same_class(class, other) }
  }

  // The student's suspensions stay, and each other one is moved as it is.
  spec others = duplicate.suspensions.values().filter(offered => not has_days_of(old self, offered))
  claim every id, own in old @suspensions { @suspensions.get(id) == some(own) }
  claim if succeeds {
    @suspensions.values() == (old @suspensions).values() + others
  }

  // None of theirs gains a copy, which would stay in force when it's ended.
  claim every id, suspension in @suspensions {
    (old @suspensions).has(id) or not has_days_of(old self, suspension)
  }

  // No suspended day is lost or added.
  claim if succeeds {
    every day: Int {
      is_barred(self, day) == (is_barred(old self, day) or is_barred(duplicate, day))
    }
  }

  claim if succeeds { @classes.size <= 20_000 and @suspensions.size <= 500 }
  claim if (old self).is_valid() { @is_valid() }
  claim if fails { identical(self, old self) }
  claim identical(self, Record { ..old self, classes: @classes, suspensions: @suspensions })

  // It's only refused for a reason. When that's `unclear_classes` is left to the tests.
  spec has_history = duplicate.promotions.size + duplicate.results.size > 0
  claim (fails Refusal.has_history) == has_history
  claim (fails Refusal.before_start)
    == (not has_history and not details_fit(duplicate, old @student))

  claim if fails Refusal.record_full {
    @classes.size + duplicate.classes.size > 20_000 or @suspensions.size + others.size > 500
  }

  claim if fails Refusal.suspended {
    any _, promotion in @promotions { is_barred(duplicate, promotion.day.day_number()) }
  }

  claim if fails {
    fails Refusal.has_history
      or fails Refusal.before_start
      or fails Refusal.record_full
      or fails Refusal.suspended
      or fails Refusal.unclear_classes
  }

  if not duplicate.promotions.is_empty() or not duplicate.results.is_empty() {
    fail Refusal.has_history
  }

  if not duplicate.follows_start_of(@student) { fail Refusal.before_start }

  (own, offered) = (@classes.values(), duplicate.classes.values())
  missing = missing_classes(own, offered)
  if own.size + missing.size > max_classes { fail Refusal.record_full }

  new_suspensions = duplicate.suspensions.values().filter(other => not @has_suspension(other))
  if @suspensions.size + new_suspensions.size > max_suspensions { fail Refusal.record_full }
  if @promotions.any((_, promotion) => duplicate.is_suspended_on(promotion.day)) {
    fail Refusal.suspended
  }

  // One entry can't stand for two classes, as 18:00 would for 17:45 and 18:15.
  if count_distinct(own + missing) < count_distinct(own + offered) { fail Refusal.unclear_classes }

  add_all(edit @classes, missing)
  add_all(edit @suspensions, new_suspensions)
  prove every id, suspension in @suspensions {
    (old @suspensions).get(id) == some(suspension)
      or any _, moved in duplicate.suspensions { moved == suspension }
  }

  prove if (old self).is_valid() { @follows_start_of(@student) }
}

fn Record.has_suspension(self, suspension: Suspension) -> Bool {
  claim result == has_days_of(self, suspension)

  @suspensions.any((_, own) => own == suspension)
}

fn add_all<T: Copy + Equal + Owned>(edit rows: Map<Int, T>, added: [T]) {
  claim rows.values() == (old rows).values() + added
  claim every id, kept in old rows { rows.get(id) == some(kept) }
  claim every id, row in rows { (old rows).has(id) or added.has(row) }
  claim every id, a in rows {
    every other, b in rows {
      id == other or (old rows).has(id) or (old rows).has(other) or any i in 0..added.size {
        any j in 0..added.size { i != j and added[i] == a and added[j] == b }
      }
    }
  }

  for at, row in added {
    invariant rows.values() == (old rows).values() + added[..at]
    invariant every id, kept in rows { (old rows).has(id) or added[..at].has(kept) }
    invariant every id, a in rows {
      every other, b in rows {
        id == other or (old rows).has(id) or (old rows).has(other) or any i in 0..at {
          any j in 0..at { i != j and added[i] == a and added[j] == b }
        }
      }
    }

    maps.add(edit rows, row)
  }
}

// Returns the earliest entry in `offered` for each class that isn't in `own`.
fn missing_classes(own: [Class], offered: [Class]) -> List<Class> {
  claim result.size <= offered.size and every class in result { offered.has(class) }
  claim every class in offered {
    any kept in own + result { is_same_class(kept, class) }
  }

  claim every class in result {
    every other in own { not is_same_class(other, class) }
  }

  claim every i in 0..result.size {
    every j in 0..i { not is_same_class(result[j], result[i]) }
  }

  var by_day = own.group_by(class => class.day), missing = List<Class>()
  in_order = offered.sorted_by(class => (class.day, class.starts_at.ms_since_midnight()))
  for at, class in in_order {
    invariant missing.size <= at
    invariant every kept in own + missing {
      by_day.get(kept.day) is some(listed) and listed.has(kept)
    }

    invariant every _, listed in by_day {
      every kept in listed { own.has(kept) or missing.has(kept) }
    }

    invariant every done in in_order[..at] {
      any kept in own + missing { is_same_class(kept, done) }
    }

    invariant every added in missing {
      every other in own { not is_same_class(other, added) }
    }

    invariant every i in 0..missing.size {
      every j in 0..i { not is_same_class(missing[j], missing[i]) }
    }

    edit that_day = by_day.get_or_insert(class.day, [])
    if that_day.any(other => other.clashes_with(class)) { continue }
    that_day.push(class)
    missing.push(class)
  }

  missing
}

// Returns the most classes that these entries show. Taking the earliest each time finds that many.
fn count_distinct(entries: [Class]) -> Size { missing_classes([], entries).size }

// The rest is for the claims. It calls none of the helpers above, so a slip in one is caught.

// They start on the same day, less than 30 minutes apart.
pub spec fn is_same_class(a: Class, b: Class) -> Bool {
  apart = a.starts_at.ms_since_midnight() - b.starts_at.ms_since_midnight()
  a.day == b.day and -1_800_000 < apart < 1_800_000
}

spec fn is_barred(record: Record, day: Int) -> Bool {
  any _, suspension in record.suspensions { is_within(suspension, day) }
}

spec fn has_days_of(record: Record, suspension: Suspension) -> Bool {
  any _, own in record.suspensions {
    own.first_day == suspension.first_day and own.last_day == suspension.last_day
  }
}

spec fn suspension_fits(record: Record, suspension: Suspension) -> Bool {
  not is_before(suspension.first_day, record.student.started_on)
    and every _, promotion in record.promotions {
      not is_within(suspension, promotion.day.day_number())
    }
}

spec fn promotion_fits(record: Record, promotion: Promotion) -> Bool {
  is_in_sequence(record, promotion) and every _, suspension in record.suspensions {
    not is_within(suspension, promotion.day.day_number())
  }
}

pub spec fn is_in_sequence(record: Record, promotion: Promotion) -> Bool {
  is_above_start(record.student, promotion) and every _, other in record.promotions {
    is_before(other.day, promotion.day) and other.level < promotion.level
      or is_before(promotion.day, other.day) and promotion.level < other.level
  }
}

pub spec fn result_fits(record: Record, grading: Int, given: Result) -> Bool {
  (every id, other in record.results { id != grading and other.day != given.day })
    and not is_before(given.day, record.student.started_on)
    and if given.new_level is some(level) {
      promotion_fits(record, Promotion { day: given.day, level })
    }
}

spec fn is_pass_on(given: Result, day: Day) -> Bool {
  given.day == day and given.new_level is not none
}

spec fn details_fit(record: Record, student: Student) -> Bool {
  (every _, class in record.classes { not is_before(class.day, student.started_on) })
    and (every _, suspension in record.suspensions {
      not is_before(suspension.first_day, student.started_on)
    })
    and (every _, given in record.results { not is_before(given.day, student.started_on) })
    and every _, promotion in record.promotions { is_above_start(student, promotion) }
}

spec fn is_above_start(student: Student, promotion: Promotion) -> Bool {
  is_before(student.started_on, promotion.day) and student.first_level < promotion.level
}

spec fn is_before(day: Day, other: Day) -> Bool { day.day_number() < other.day_number() }

// `now` has all of `was` under the same ids, and then `row`.
spec fn is_added<T: Copy + Equal>(was: Map<Int, T>, now: Map<Int, T>, row: T) -> Bool {
  now.values() == was.values() + [row] and every id, kept in was { now.get(id) == some(kept) }
}

spec fn differs_only_at<T: Copy + Equal>(was: Map<Int, T>, now: Map<Int, T>, id: Int) -> Bool {
  every other: Int { other == id or now.get(other) == was.get(other) }
}

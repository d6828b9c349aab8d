// The everyday changes to a record. Each claims when it's accepted, what it keeps, and that it
// leaves the rest alone. `max_classes` says why the claims spell out 20,000 and 500.
part of record

pub fn Record.attend(edit self, class: Class) {
  claim succeeds
    == (not is_before(class.day, old @student.started_on)
      and (every _, other in old @classes { not is_same_class(other, class) })
      and old @classes.size < 20_000)
  claim if succeeds { is_added(old @classes, @classes, class) }
  claim identical(self, Record { ..old self, classes: @classes })

  if not @student.has_started_by(class.day) { fail Refusal.before_start }
  if @classes.any((_, other) => other.clashes_with(class)) { fail Refusal.already_recorded }
  if @classes.size >= max_classes { fail Refusal.record_full }
  maps.add(edit @classes, class)
}

pub fn Record.remove_class(edit self, id: Int) {
  claim succeeds == (old @classes).has(id)
  claim differs_only_at(old @classes, @classes, id) and not @classes.has(id)
  claim identical(self, Record { ..old self, classes: @classes })

  _ = @classes.swap_remove(id) else fail Refusal.not_found
}

pub fn Record.suspend(edit self, suspension: Suspension) {
  claim succeeds == (suspension_fits(old self, suspension) and old @suspensions.size < 500)
  claim if succeeds { is_added(old @suspensions, @suspensions, suspension) }
  claim identical(self, Record { ..old self, suspensions: @suspensions })

  @check_suspension(suspension)
  if @suspensions.size >= max_suspensions { fail Refusal.record_full }
  maps.add(edit @suspensions, suspension)
}

// Changes a suspension's dates, as when one that had no end is lifted.
pub fn Record.amend_suspension(edit self, id: Int, suspension: Suspension) {
  claim succeeds == ((old @suspensions).has(id) and suspension_fits(old self, suspension))
  claim if succeeds { @suspensions.get(id) == some(suspension) }
  claim differs_only_at(old @suspensions, @suspensions, id)
  claim identical(self, Record { ..old self, suspensions: @suspensions })

  if not @suspensions.has(id) { fail Refusal.not_found }
  @check_suspension(suspension)
  @suspensions[id] = suspension
}

fn Record.check_suspension(self, suspension: Suspension) {
  if not @student.has_started_by(suspension.first_day) { fail Refusal.before_start }
  if @promotions.any((_, promotion) => suspension.covers(promotion.day)) { fail Refusal.suspended }
}

pub fn Record.remove_suspension(edit self, id: Int) {
  claim succeeds == (old @suspensions).has(id)
  claim differs_only_at(old @suspensions, @suspensions, id) and not @suspensions.has(id)
  claim identical(self, Record { ..old self, suspensions: @suspensions })

  _ = @suspensions.swap_remove(id) else fail Refusal.not_found
}

// A promotion that was missed may be added between two others.
pub fn Record.promote(edit self, promotion: Promotion) {
  claim succeeds == promotion_fits(old self, promotion)
  claim if succeeds { is_added(old @promotions, @promotions, promotion) }
  claim identical(self, Record { ..old self, promotions: @promotions })

  if @is_suspended_on(promotion.day) { fail Refusal.suspended }
  if not @is_in_order(promotion) { fail Refusal.out_of_order }
  maps.add(edit @promotions, promotion)
}

pub fn Record.remove_promotion(edit self, id: Int) {
  claim succeeds
    == ((old @promotions).get(id) is some(promotion)
      and every _, given in old @results { not is_pass_on(given, promotion.day) })
  claim differs_only_at(old @promotions, @promotions, id)
    and if succeeds { not @promotions.has(id) }
  claim if fails { identical(self, old self) }
  claim identical(self, Record { ..old self, promotions: @promotions })

  promotion = @promotions.get(id) else fail Refusal.not_found
  if @results.any((_, given) => given.made(promotion)) { fail Refusal.from_grading }
  _ = @promotions.swap_remove(id)
}

// Adds a grading's result, and for a pass, its promotion.
pub fn Record.grade(edit self, grading: Int, given: Result) {
  claim succeeds == result_fits(old self, grading, given)
  claim if succeeds { @results.get(grading) == some(given) }
  claim differs_only_at(old @results, @results, grading)
  claim if succeeds and given.new_level is some(level) {
    is_added(old @promotions, @promotions, Promotion { day: given.day, level })
  } else {
    identical(@promotions, old @promotions)
  }

  claim identical(self, Record { ..old self, promotions: @promotions, results: @results })

  if @results.has(grading) or @is_graded_on(given.day) { fail Refusal.already_graded }
  if not @student.has_started_by(given.day) { fail Refusal.before_start }
  if given.new_level is some(level) { @promote(Promotion { day: given.day, level }) }
  @results[grading] = given
}

// Removes a grading's result, and the promotion that it made, if any.
pub fn Record.undo_grading(edit self, grading: Int) {
  claim succeeds == (old @results).has(grading)
  claim differs_only_at(old @results, @results, grading) and not @results.has(grading)
  claim if (old @results).get(grading) is some(undone) {
    every id: Int {
      if (old @promotions).get(id) is some(promotion) and is_pass_on(undone, promotion.day) {
        not @promotions.has(id)
      } else {
        @promotions.get(id) == (old @promotions).get(id)
      }
    }
  }

  claim identical(self, Record { ..old self, promotions: @promotions, results: @results })

  removed = @results.swap_remove(grading) else fail Refusal.not_found
  @promotions.retain((_, promotion) => not removed.made(promotion))
}

// Corrects the student's details.
pub fn Record.correct(edit self, student: Student) {
  claim succeeds == details_fit(old self, student)
  claim if succeeds { identical(self, Record { ..old self, student }) }

  if not @follows_start_of(student) { fail Refusal.before_start }
  if not @promotions.all((_, promotion) => student.first_rank().precedes(promotion)) {
    fail Refusal.out_of_order
  }

  @student = student
}

// The rest is for the claims. It calls none of the code that it judges.

spec fn suspension_fits(record: Record, suspension: Suspension) -> Bool {
  not is_before(suspension.first_day, record.student.started_on)
    and every _, promotion in record.promotions {
      not is_within(suspension, promotion.day.day_number())
    }
}

spec fn promotion_fits(record: Record, promotion: Promotion) -> Bool {
  is_in_sequence(record, promotion) and every _, suspension in record.suspensions {
    not is_within(suspension, promotion.day.day_number())
  }
}

pub spec fn is_in_sequence(record: Record, promotion: Promotion) -> Bool {
  is_above_start(record.student, promotion) and every _, other in record.promotions {
    is_before(other.day, promotion.day) and other.level < promotion.level
      or is_before(promotion.day, other.day) and promotion.level < other.level
  }
}

pub spec fn result_fits(record: Record, grading: Int, given: Result) -> Bool {
  (every id, other in record.results { id != grading and other.day != given.day })
    and not is_before(given.day, record.student.started_on)
    and if given.new_level is some(level) {
      promotion_fits(record, Promotion { day: given.day, level })
    }
}

spec fn is_pass_on(given: Result, day: Day) -> Bool {
  given.day == day and given.new_level is not none
}

spec fn details_fit(record: Record, student: Student) -> Bool {
  (every _, class in record.classes { not is_before(class.day, student.started_on) })
    and (every _, suspension in record.suspensions {
      not is_before(suspension.first_day, student.started_on)
    })
    and (every _, given in record.results { not is_before(given.day, student.started_on) })
    and every _, promotion in record.promotions { is_above_start(student, promotion) }
}

spec fn is_above_start(student: Student, promotion: Promotion) -> Bool {
  is_before(student.started_on, promotion.day) and student.first_level < promotion.level
}

// `now` has all of `was` under the same ids, and then `row`.
spec fn is_added<T: Copy + Equal>(was: Map<Int, T>, now: Map<Int, T>, row: T) -> Bool {
  now.values() == was.values() + [row] and every id, kept in was { now.get(id) == some(kept) }
}

spec fn differs_only_at<T: Copy + Equal>(was: Map<Int, T>, now: Map<Int, T>, id: Int) -> Bool {
  every other: Int { other == id or now.get(other) == was.get(other) }
}

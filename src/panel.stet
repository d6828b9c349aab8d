// Decides whether each of a grading's results can be saved, and what's kept of it.
import format { Flat }
import json { Json }
import sql { Row }
import ./dates { Day }
import ./line { Ladder, Line }
import ./meaning { is_true_of }
import ./ranks { Level, Rank }
import ./record { Outcome, Promotion, Record, Result, is_in_sequence, result_fits }
import ./standing { default_margin, standing_on }
import ./suspension { is_within }

pub type Reason = Text where not it.is_blank() and it.char_count() <= 200

pub data SentResult { student: Int, outcome: Outcome, level: Level? = none, reason: Reason? = none }
  where @level is none or @outcome == :passed, "can only have a level if it's a pass"

pub SentResult is Json

// A result as the panel saw it. It copies all that it shows, so no later change can alter it.
pub data Graded {
  line: Flat<Line>,
  rule: Text?,
  outcome: Outcome,
  new_level: Level?,
  new_rank: Text?,
  reason: Text?,
}

pub Graded is Json { writes_null = true }
pub Graded is Row

// A result is refused with the first of these that applies.
pub type Code =
  | no_such_student
  | already_graded
  | before_start
  | no_such_rank
  | suspended
  | out_of_order
  | needs_reason

pub type Decision = accepted(Graded) | refused(Code)

// `record` is the student's, as it was just before the grading.
pub fn decide(sent: SentResult, record: Record, ladder: Ladder, day: Day) -> Decision {
  claim match result {
    :accepted(_) => first_objection(sent, record, ladder, day) is none
    :refused(code) => first_objection(sent, record, ladder, day) == some(code)
  }

  // What's kept is the student's line of that day's list, their rank's rule, and what was sent.
  claim if result is :accepted(graded) {
    ladder.line_for(sent.student, record, day, default_margin) == some(graded.line.value)
      and (ladder.ranks.get(graded.line.value.standing.value.level) is some(held)
        and graded.rule == held.rule)
      and graded.outcome == sent.outcome
      and graded.reason == sent.reason
  }

  // A pass goes to the rank that was named, or else to the next one up. A failure goes nowhere.
  claim if result is :accepted(graded) {
    if graded.new_level is some(level) {
      sent.outcome == :passed
        and is_target(level, sent, graded.line.value.standing.value.level, ladder)
        and ladder.ranks.get(level) is some(rank)
        and graded.new_rank == some(rank.name)
    } else {
      sent.outcome == :failed and graded.new_rank is none
    }
  }

  // Nobody passes without a reason, unless their own rank's rule is true of them that day.
  claim if result is :accepted(graded) and graded.new_level is not none and graded.reason is none {
    is_eligible(record, ladder, day)
  }

  // The record won't refuse what's accepted here, for a grading that's new to it.
  claim if result is :accepted(graded) {
    every grading: Int {
      record.results.has(grading)
        or result_fits(record, grading, Result { day, new_level: graded.new_level })
    }
  }

  if record.is_graded_on(day) { return :refused(:already_graded) }
  line =
    ladder.line_for(sent.student, record, day, default_margin) else return :refused(:before_start)
  held = line.standing.value.level
  var graded = Graded {
    line: Flat(line),
    rule: ladder.ranks[held].rule,
    outcome: sent.outcome,
    new_level: none,
    new_rank: none,
    reason: sent.reason,
  }

  if sent.outcome == :failed { return :accepted(graded) }

  level = (sent.level else level_above(held, ladder)) else return :refused(:no_such_rank)
  rank = ladder.ranks.get(level) else return :refused(:no_such_rank)
  if record.is_suspended_on(day) { return :refused(:suspended) }
  if not record.is_in_order(Promotion { day, level }) { return :refused(:out_of_order) }
  if line.status != :eligible and sent.reason is none { return :refused(:needs_reason) }
  (graded.new_level, graded.new_rank) = (level, rank.name)
  :accepted(graded)
}

fn level_above(held: Level, ladder: Ladder) -> Level? {
  ladder.ranks.keys().filter(level => level > held).min()
}

// The rest is for the claims.

spec fn first_objection(sent: SentResult, record: Record, ladder: Ladder, day: Day) -> Code? {
  if any _, given in record.results { given.day == day } { return :already_graded }
  now = standing_on(record, day) else return :before_start
  if sent.outcome == :failed { return none }
  if every level, _ in ladder.ranks { not is_target(level, sent, now.level, ladder) } {
    return :no_such_rank
  }

  if any _, suspension in record.suspensions { is_within(suspension, day.day_number()) } {
    return :suspended
  }

  if any level, _ in ladder.ranks {
    is_target(level, sent, now.level, ladder)
      and not is_in_sequence(record, Promotion { day, level })
  } {
    return :out_of_order
  }

  if sent.reason is none and not is_eligible(record, ladder, day) { :needs_reason } else { none }
}

spec fn is_target(level: Level, sent: SentResult, held: Level, ladder: Ladder) -> Bool {
  if sent.level is some(named) { return level == named }
  held < level and every other, _ in ladder.ranks { not (held < other < level) }
}

spec fn is_eligible(record: Record, ladder: Ladder, day: Day) -> Bool {
  standing_on(record, day) is some(now)
    and ladder.rules.get(now.level) is some(saved)
    and is_true_of(saved.filter, now.figures)
}

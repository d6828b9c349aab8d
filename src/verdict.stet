// Decides whether one student is eligible on a grading date.
import ./birthday
import ./condition { Condition, is_met }
import ./dates { Day }
import ./lacks
import ./meaning { is_true_of }
import ./ranks { Level }
import ./record { Record }
import ./rule { Rule }
import ./standing { Margin, Standing, margin_lowers_nothing, standing_on }
import ./wording

// In the order that they're listed.
pub type Status = eligible | close | not_yet | no_rule

pub data Verdict { standing: Standing, status: Status, lacks: List<Text> = [] }

// `rules` has the rule of each rank that has one. Returns none if the student hadn't started.
pub fn judge(record: Record, rules: Map<Level, Rule>, day: Day, margin: Margin) -> Verdict? {
  claim result?.standing == standing_on(record, day)

  // Eligible exactly when the rule of their own rank passes on their figures for that day.
  claim if result is some(verdict) {
    (verdict.status == :eligible)
      == (rules.get(verdict.standing.level) is some(saved)
        and is_true_of(saved.filter, verdict.standing.figures))
  }

  claim if result is some(verdict) {
    (verdict.status == :no_rule) == not rules.has(verdict.standing.level)
  }

  // A student is told of something exactly when a rule holds them back.
  claim if result is some(verdict) {
    (verdict.lacks.size > 0) == (verdict.status is :close | :not_yet)
  }

  // They're told what `lacks.unmet` finds, and are close exactly when the margin makes that up.
  // What a birthday changes comes after it, and has no part in their status.
  claim if result is some(verdict)
      and rules.get(verdict.standing.level) is some(saved)
      and lacks.unmet(saved.condition, verdict.standing.figures) is some(lacking) {
    verdict.lacks
        == wording.in_words(lacking, verdict.standing.figures)
          + birthday.warning(saved.condition, lacking, verdict.standing.figures)
      and (verdict.status == :close)
        == is_met(lacking, verdict.standing.figures_after(margin, record, day))
  }

  // Nobody whom the margin would make eligible is passed over.
  claim if result is some(verdict)
      and rules.get(verdict.standing.level) is some(saved)
      and is_true_of(saved.filter, verdict.standing.figures_after(margin, record, day)) {
    verdict.status is :eligible | :close
  }

  // A panic would lose the whole list. `rule.parse` limits how deep the recursion goes.
  claim never panics except ["deep recursion"]

  standing = try standing_on(record, day)
  rule = rules.get(standing.level) else return Verdict { standing, status: :no_rule }
  if rule.passes(standing.figures) { return Verdict { standing, status: :eligible } }

  lacking = lacks.unmet(rule.condition, standing.figures)
    else panic("a rule's condition means what its filter does")

  // Only what's lacking now is tried again, so a birthday that's coming can't count against them.
  proof margin_lowers_nothing(record, day, margin)
  soon = standing.figures_after(margin, record, day)
  status: Status = if lacks.unmet(lacking, soon) is none { :close } else { :not_yet }
  warning = birthday.warning(rule.condition, lacking, standing.figures)
  Verdict { standing, status, lacks: wording.in_words(lacking, standing.figures) + warning }
}

// Decides whether one student is eligible on a grading date.
import ./dates { Day }
import ./lacks
import ./ranks { Level }
import ./record { Record }
import ./rule { Rule }
import ./standing { Margin, Standing, standing_on }

// In the order that they're listed.
pub type Status = eligible | close | not_yet | no_rule

pub data Verdict { standing: Standing, status: Status, lacks: List<Text> = [] }

// `rules` has the rule of each rank that has one. Returns none if the student hadn't started.
pub fn judge(record: Record, rules: Map<Level, Rule>, day: Day, margin: Margin) -> Verdict? {
  claim result?.standing == standing_on(record, day)

  // Eligible exactly when the rule of their own rank passes on their figures for that day.
  claim if result is some(verdict) {
    (verdict.status == :eligible)
      == (rules.get(verdict.standing.level) is some(saved)
        and saved.passes(verdict.standing.figures))
  }

  standing = try standing_on(record, day)
  rule = rules.get(standing.level) else return Verdict { standing, status: :no_rule }
  if rule.passes(standing.figures) { return Verdict { standing, status: :eligible } }

  lacking = lacks.unmet(rule.condition, standing.figures)
    else panic("a rule's condition means what its filter does")

  // Only what's lacking now is tried again, so a birthday that's coming can't count against them.
  soon = standing.figures_after(margin, record.student.born_on, day)
  status: Status = if lacks.unmet(lacking, soon) is none { :close } else { :not_yet }
  Verdict { standing, status, lacks: lacks.in_words(lacking, standing.figures) }
}

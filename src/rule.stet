// A rank's rule for promotion, such as `classes >= 48 and months_in_grade >= 6 and age >= 12`.
import error
import filters { Filter }
import ./condition { Condition }
import ./standing { Figure, Figures }

pub type Rule { filter: Filter, pub readonly condition: Condition }

// Fails with 400, and says why, unless the rule gives an answer for every student.
pub fn parse(text: Str) -> Rule {
  filter = filters.parse(text)
  error.check(
    filter.paths() is not none,
    "That rule is nested too deeply, or names more than figures.",
  )
  Rule { filter, condition: condition.from_filter(filter) }
}

// A saved rule that can't be read is the server's fault, and not the caller's.
pub fn parse_saved(text: Str) -> Rule {
  parse(text) catch e { fail error.other("a saved rule can't be read: {e}") }
}

pub fn Rule.passes(self, figures: Figures) -> Bool {
  claim some(result) == @filter.matches(as_fields(figures))

  @filter.matches(as_fields(figures))
    else panic("parse only accepts a rule that always has an answer")
}

fn as_fields(figures: Figures) -> filters.Record {
  Map.of(Figure.all, figure => (copy figure.name, filters.Value.int(figures.get(figure))))
}

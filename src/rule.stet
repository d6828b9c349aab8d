// A rank's rule for promotion, such as `classes >= 48 and months_in_grade >= 6 and age >= 12`.
import error
import filters { Filter }
import ./condition { Condition, is_met }
import ./meaning { is_true_of, is_well_formed }
import ./standing { Figure, Figures }

pub type Rule { pub readonly filter: Filter, pub readonly condition: Condition }
  claim is_well_formed(@filter)

  // The filter decides who is eligible, and the condition says what the others lack. They agree.
  claim every figures: Figures { is_met(@condition, figures) == is_true_of(@filter, figures) }

// Fails with 400, and says why, unless the rule gives an answer for every student.
pub fn parse(text: Str) -> Rule {
  claim if filters.parse(text) returns written {
    succeeds == (written.paths() is not none and is_well_formed(written))
      and if succeeds { identical(result.filter, written) }
  }

  filter = filters.parse(text)
  error.check(
    filter.paths() is not none,
    "That rule is nested too deeply, or names more than figures.",
  )
  Rule { filter, condition: condition.from_filter(filter) }
}

// A saved rule that can't be read is the server's fault, and not the caller's.
pub fn parse_saved(text: Str) -> Rule {
  parse(text) catch e { fail error.other("a saved rule can't be read: {e}") }
}

pub fn Rule.passes(self, figures: Figures) -> Bool {
  claim result == is_true_of(@filter, figures)
  claim never panics except ["deep recursion"]

  answer(@filter, figures)
}

// The library tests each comparison. The answers are joined here, since a proof can't follow the
// library through nested groups.
fn answer(filter: Filter, figures: Figures) -> Bool {
  proved require is_well_formed(filter)
  claim result == is_true_of(filter, figures)

  match filter {
    :all_of(parts) => parts.all(part => answer(part, figures))
    :any_of(parts) => parts.any(part => answer(part, figures))
    :none_of(parts) => not parts.any(part => answer(part, figures))
    else => filter.evaluate(name => field(figures, name), (_, _) => none)
      else panic("a well-formed comparison always has an answer")
  }
}

fn field(figures: Figures, name: filters.Name) -> filters.Value? {
  filters.Value.int(figures.get(try Figure.from_name(name.text)))
}

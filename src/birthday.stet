// Looks ahead to what a student will lack after their next birthday.
import ./condition { Condition }
import ./lacks { has_no_dead_option, is_lacking, is_open, is_out_of_reach, unmet }
import ./standing { Figures }
import ./wording { in_words }

// Returns the phrases to add if a student's next birthday takes them over an upper limit on age,
// and that changes what they lack. `lacking` is what `unmet` returned for this condition.
pub fn warning(condition: Condition, lacking: Condition, now: Figures) -> List<Text> {
  if not has_age_limit(condition, now.age) or not is_open(lacking, now) { return [] }
  older = Figures { ..now, age: now.age + 1 }
  later = unmet(condition, older) else return []
  if not is_open(later, older) { return ["from age {older.age}: no way to pass"] }
  if need_keys(later) == need_keys(lacking) { return [] }

  proof lacked_all_along(later, now, older)
  in_words(later, now).map(need => "from age {older.age}: {need}")
}

// However a rule spells an upper limit, its condition has it as `at_most`.
fn has_age_limit(condition: Condition, age: Int) -> Bool {
  match condition {
    :all_of(parts) | :any_of(parts) => parts.any(part => has_age_limit(part, age))
    :at_least(_, _) => false
    :at_most(figure, bound) => figure == :age and bound == age
  }
}

// Returns a key for each need, so that needs compare equal even if a rule's parts are reordered or
// repeated. That takes sorting them at every depth, and conditions have no order, so each is
// written as text, such as `(age>=16&classes>=50|classes>=60)`. Nobody is shown these.
fn need_keys(lacking: Condition) -> List<Text> {
  match lacking {
    :all_of(parts) => sorted_set(parts.flat_map(need_keys))
    :any_of(parts) => ["({sorted_set(parts.map(part => need_keys(part).join("&"))).join("|")})"]
    :at_least(figure, bound) => ["{figure.name}>={bound}"]
    :at_most(figure, bound) => ["{figure.name}<={bound}"]
  }
}

fn sorted_set(keys: [Text]) -> List<Text> { Set.of(keys).keys().sorted() }

// With no dead option either, only lower limits are left, and those were missed earlier too.
proof fn lacked_all_along(lacking: Condition, earlier: Figures, now: Figures) {
  require now.is_no_lower_than(earlier)
  claim if is_lacking(lacking, now)
      and has_no_dead_option(lacking, now)
      and not is_out_of_reach(lacking, now) {
    is_lacking(lacking, earlier)
  }
}

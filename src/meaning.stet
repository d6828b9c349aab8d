// What a rule says, spelled out for the claims. It calls none of the code that it judges.
import filters { Comparison, Filter, Operand, Value }
import ./standing { Figures }

// Whether a rule that's well formed is true of a student with these figures.
pub spec fn is_true_of(filter: Filter, figures: Figures) -> Bool {
  match filter {
    :all_of(parts) => every part in parts { is_true_of(part, figures) }
    :any_of(parts) => any part in parts { is_true_of(part, figures) }
    :none_of(parts) => every part in parts { not is_true_of(part, figures) }
    :compare(left, comparison, right) =>
      compares(amount(left, figures), comparison, amount(right, figures))
    :one_of(operand, values) => any value in values { amount(operand, figures) == whole(value) }
    :is_null(_) | :exists(_, _) => false
  }
}

pub spec fn compares(left: Int, comparison: Comparison, right: Int) -> Bool {
  match comparison {
    :equal => left == right
    :less => left < right
    :at_most => left <= right
    :greater => left > right
    :at_least => left >= right
    :contains | :starts_with | :like => false
  }
}

spec fn amount(operand: Operand, figures: Figures) -> Int {
  match operand {
    :field(name) => figure_called(name.text, figures) else 0
    :value(value) => whole(value)
  }
}

// Each name reads its own figure.
pub spec fn figure_called(name: Str, figures: Figures) -> Int? {
  match name {
    "classes" => figures.classes
    "days_in_grade" => figures.days_in_grade
    "months_in_grade" => figures.months_in_grade
    "age" => figures.age
    else => none
  }
}

spec fn whole(value: Value) -> Int {
  if value is :int(number) { number } else { 0 }
}

// Whether all that the rule does is compare figures with whole numbers from 0 to 1,000,000.
pub spec fn is_well_formed(filter: Filter) -> Bool {
  match filter {
    :all_of(parts) | :any_of(parts) | :none_of(parts) => every part in parts {
      is_well_formed(part)
    }
    :compare(:field(name), comparison, :value(value))
      | :compare(:value(value), comparison, :field(name)) =>
        is_figure(name) and is_number(value) and comparison is not :contains | :starts_with | :like
    :one_of(:field(name), values) => is_figure(name) and every value in values { is_number(value) }
    else => false
  }
}

spec fn is_figure(name: filters.Name) -> Bool {
  name.levels_up == 0 and name.text is "classes" | "days_in_grade" | "months_in_grade" | "age"
}

spec fn is_number(value: Value) -> Bool { value is :int(number) and 0 <= number <= 1_000_000 }

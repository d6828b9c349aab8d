// A rule taken apart into limits on single figures, with no `not` left in it.
import error
import filters { Comparison, Filter, Operand, Value }
import ./standing { Figure }

pub type Condition =
  | all_of(List<Condition>)
  | any_of(List<Condition>)
  | at_least(Figure, Int)
  | at_most(Figure, Int)

const max_number = 1_000_000

// Fails with 400 unless the filter only compares figures with whole numbers.
pub fn from_filter(filter: Filter) -> Condition {
  match filter {
    :all_of(parts) => :all_of(parts.map(from_filter))
    :any_of(parts) => :any_of(parts.map(from_filter))
    :none_of(parts) => :all_of(parts.map(part => from_filter(part).opposite()))
    :compare(:field(name), comparison, :value(value)) =>
      compared(figure_named(name), comparison, number(value))
    :compare(:value(value), comparison, :field(name)) =>
      compared(figure_named(name), mirrored(comparison), number(value))
    :one_of(:field(name), values) => {
      figure = figure_named(name)
      :any_of(values.map(value => compared(figure, :equal, number(value))))
    }
    :compare(_, _, _) | :one_of(_, _) | :is_null(_) | :exists(_, _) => fail not_a_comparison()
  }
}

fn compared(figure: Figure, comparison: Comparison, bound: Int) -> Condition {
  match comparison {
    :equal => :all_of([:at_least(figure, bound), :at_most(figure, bound)])
    :less => :at_most(figure, bound - 1)
    :at_most => :at_most(figure, bound)
    :greater => :at_least(figure, bound + 1)
    :at_least => :at_least(figure, bound)
    :contains | :starts_with | :like => fail not_a_comparison()
  }
}

// The comparison that says the same once its two sides are swapped.
fn mirrored(comparison: Comparison) -> Comparison {
  match comparison {
    :less => :greater
    :at_most => :at_least
    :greater => :less
    :at_least => :at_most
    :equal | :contains | :starts_with | :like => comparison
  }
}

fn Condition.opposite(self) -> Condition {
  match self {
    :all_of(parts) => :any_of(parts.map(part => part.opposite()))
    :any_of(parts) => :all_of(parts.map(part => part.opposite()))
    :at_least(figure, bound) => :at_most(figure, bound - 1)
    :at_most(figure, bound) => :at_least(figure, bound + 1)
  }
}

fn figure_named(name: filters.Name) -> Figure {
  Figure.from_name(name.text) else fail error.bad_request(
    "A rule can only name classes, days_in_grade, months_in_grade and age."
  )
}

fn number(value: Value) -> Int {
  if value is :int(whole) and 0 <= whole <= max_number { return whole }
  fail error.bad_request("A rule's values have to be whole numbers from 0 to {max_number}.")
}

fn not_a_comparison() -> error.Error {
  error.bad_request("Each part of a rule has to compare a figure with a number, as in age >= 12.")
}

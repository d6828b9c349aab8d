// A rule taken apart into limits on single figures, with no `not` left in it.
import error
import filters { Comparison, Filter, Operand, Value }
import ./meaning { compares, figure_called, is_true_of, is_well_formed }
import ./standing { Figure, Figures }

pub type Condition =
  | all_of(List<Condition>)
  | any_of(List<Condition>)
  | at_least(Figure, Int)
  | at_most(Figure, Int)

// A choice with no options, which nobody can meet. The rule `false` comes out as this too.
pub const impossible = Condition.any_of([])

pub fn Condition.is_impossible(self) -> Bool { self is :any_of([]) }

const max_number = 1_000_000

pub spec fn is_met(condition: Condition, figures: Figures) -> Bool {
  match condition {
    :all_of(parts) => every part in parts { is_met(part, figures) }
    :any_of(parts) => any part in parts { is_met(part, figures) }
    :at_least(figure, bound) => figures.get(figure) >= bound
    :at_most(figure, bound) => figures.get(figure) <= bound
  }
}

// Fails with 400 unless the filter only compares figures with whole numbers.
pub fn from_filter(filter: Filter) -> Condition {
  claim succeeds == is_well_formed(filter)
  claim if succeeds {
    every figures: Figures { is_met(result, figures) == is_true_of(filter, figures) }
  }

  match filter {
    :all_of(parts) => :all_of(parts.map(from_filter))
    :any_of(parts) => :any_of(parts.map(from_filter))
    :none_of(parts) => :all_of(parts.map(part => from_filter(part).opposite()))
    :compare(:field(name), comparison, :value(value)) =>
      compared(figure_named(name), comparison, number(value))
    :compare(:value(value), comparison, :field(name)) =>
      compared(figure_named(name), mirrored(comparison), number(value))
    :one_of(:field(name), values) => {
      figure = figure_named(name)
      :any_of(values.map(value => compared(figure, :equal, number(value))))
    }
    :compare(_, _, _) | :one_of(_, _) | :is_null(_) | :exists(_, _) => fail not_a_comparison()
  }
}

fn compared(figure: Figure, comparison: Comparison, bound: Int) -> Condition {
  claim if succeeds {
    every figures: Figures {
      is_met(result, figures) == compares(figures.get(figure), comparison, bound)
    }
  }

  match comparison {
    :equal => :all_of([:at_least(figure, bound), :at_most(figure, bound)])
    :less => :at_most(figure, bound - 1)
    :at_most => :at_most(figure, bound)
    :greater => :at_least(figure, bound + 1)
    :at_least => :at_least(figure, bound)
    :contains | :starts_with | :like => fail not_a_comparison()
  }
}

// The comparison that says the same once its two sides are swapped.
fn mirrored(comparison: Comparison) -> Comparison {
  match comparison {
    :less => :greater
    :at_most => :at_least
    :greater => :less
    :at_least => :at_most
    :equal | :contains | :starts_with | :like => comparison
  }
}

fn Condition.opposite(self) -> Condition {
  claim every figures: Figures { is_met(result, figures) == not is_met(self, figures) }

  match self {
    :all_of(parts) => :any_of(parts.map(part => part.opposite()))
    :any_of(parts) => :all_of(parts.map(part => part.opposite()))
    :at_least(figure, bound) => :at_most(figure, bound - 1)
    :at_most(figure, bound) => :at_least(figure, bound + 1)
  }
}

fn figure_named(name: filters.Name) -> Figure {
  claim if succeeds {
    every figures: Figures {
      figure_called(name.text, figures) == some(figures.get(result))
    }
  }

  if name.levels_up == 0 and Figure.from_name(name.text) is some(figure) { return figure }
  fail error.bad_request("A rule can only name classes, days_in_grade, months_in_grade and age.")
}

fn number(value: Value) -> Int {
  if value is :int(whole) and 0 <= whole <= max_number { return whole }
  fail error.bad_request("A rule's values have to be whole numbers from 0 to {max_number}.")
}

fn not_a_comparison() -> error.Error {
  error.bad_request("Each part of a rule has to compare a figure with a number, as in age >= 12.")
}

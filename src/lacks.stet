// Says what a student still lacks.
import ./condition { Condition }
import ./standing { Figure, Figures }

// Returns the parts of the condition that are in the student's way, or none if they meet it.
pub fn unmet(condition: Condition, figures: Figures) -> Condition? {
  match condition {
    :at_least(figure, bound) => if figures.get(figure) >= bound { none } else { condition }
    :at_most(figure, bound) => if figures.get(figure) <= bound { none } else { condition }
    :all_of(parts) => {
      left = parts.filter_map(part => unmet(part, figures))
      if left.is_empty() { none } else { joined(left, Condition.all_of(left)) }
    }
    :any_of(parts) => {
      left = parts.filter_map(part => unmet(part, figures))
      if left.size < parts.size { none } else { joined(left, Condition.any_of(left)) }
    }
  }
}

// A group of one is just that part, which reads better.
fn joined(parts: [Condition], group: Condition) -> Condition {
  if parts is [only] { only } else { group }
}

// Returns a phrase for each thing that's needed, given what `unmet` returned for these figures.
pub fn in_words(lacking: Condition, figures: Figures) -> List<Text> {
  match lacking {
    :at_least(figure, bound) => [too_few(figure, figures.get(figure), bound)]
    :at_most(figure, bound) => [too_many(figure, figures.get(figure), bound)]
    :all_of(parts) => parts.flat_map(part => in_words(part, figures))
    :any_of(parts) => {
      if parts.is_empty() { return ["a rule that can be met"] }
      ["either {parts.map(part => as_choice(part, figures)).join(" or ")}"]
    }
  }
}

fn as_choice(choice: Condition, figures: Figures) -> Text {
  phrases = in_words(choice, figures).join(" and ")
  if choice is :all_of(_) | :any_of(_) { "[{phrases}]" } else { phrases }
}

fn too_few(figure: Figure, has: Int, needs: Int) -> Text {
  (one, many) = unit(figure) else return "age {needs} or over (is {has})"
  "{(needs - has).with_noun("more {one}", "more {many}")} (has {has} of {needs})"
}

fn too_many(figure: Figure, has: Int, most: Int) -> Text {
  (one, many) = unit(figure) else return "age {most} or under (is {has})"
  "at most {most.with_noun(one, many)} (has {has})"
}

// The words for one and for several. An age isn't worded as an amount.
fn unit(figure: Figure) -> (Str, Str)? {
  match figure {
    :classes => ("class", "classes")
    :days_in_grade => ("day in grade", "days in grade")
    :months_in_grade => ("month in grade", "months in grade")
    :age => none
  }
}

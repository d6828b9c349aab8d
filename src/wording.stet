// Puts what a student lacks into words.
import ./condition { Condition }
import ./lacks { is_lacking }
import ./standing { Figure, Figures }

// Returns a phrase for each thing that's needed, given what `unmet` returned for these figures.
pub fn in_words(lacking: Condition, figures: Figures) -> List<Text> {
  proved require is_lacking(lacking, figures)
  claim result.size > 0

  match lacking {
    :at_least(figure, bound) => [too_few(figure, figures.get(figure), bound)]
    :at_most(figure, bound) => [too_many(figure, figures.get(figure), bound)]
    :all_of(parts) => parts.flat_map(part => in_words(part, figures))
    :any_of(_) if lacking.is_impossible() => ["a rule that can be met"]
    :any_of(parts) => ["either {parts.map(part => as_part(part, figures)).join(" or ")}"]
  }
}

// A group inside another is put in brackets, or "a or b and c" could be read in two ways.
fn as_part(part: Condition, figures: Figures) -> Text {
  proved require is_lacking(part, figures)

  phrases = if part is :all_of(needs) {
    needs.map(need => as_part(need, figures))
  } else {
    in_words(part, figures)
  }

  words = phrases.join(" and ")
  if part is :all_of(_) | :any_of(_) { "[{words}]" } else { words }
}

fn too_few(figure: Figure, has: Int, needs: Int) -> Text {
  (one, many) = unit(figure) else return "age {needs} or over (is {has})"
  "{(needs - has).with_noun("more {one}", "more {many}")} (has {has} of {needs})"
}

fn too_many(figure: Figure, has: Int, most: Int) -> Text {
  proved require most >= 0

  (one, many) = unit(figure) else return "age {most} or under (is {has})"
  "at most {most.with_noun(one, many)} (has {has})"
}

// The words for one and for several. An age isn't worded as an amount.
fn unit(figure: Figure) -> (Str, Str)? {
  match figure {
    :classes => ("class", "classes")
    :days_in_grade => ("day in grade", "days in grade")
    :months_in_grade => ("month in grade", "months in grade")
    :age => none
  }
}

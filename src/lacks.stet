// Works out which parts of a rule a student still has to meet. wording.stet puts that into words.
import ./condition { Condition, impossible, is_met }
import ./standing { Figure, Figures }

// No student has a figure below these, so what's out of a newborn's reach is out of everyone's.
const newborn = Figures { classes: 0, days_in_grade: 0, months_in_grade: 0, age: 0 }

// Returns the parts of the condition that are in the student's way, or none if they meet it.
pub fn unmet(condition: Condition, figures: Figures) -> Condition? {
  claim (result is none) == is_met(condition, figures)
  claim if result is some(lacking) { is_lacking(lacking, figures) }
  claim if result is some(lacking) { is_left_of(condition, lacking, figures) }
  claim if result is some(lacking) { has_no_spare_choice(lacking) }
  claim if result is some(lacking) { has_no_dead_option(lacking, figures) }

  match condition {
    :at_least(figure, bound) => if figures.get(figure) >= bound { none } else { condition }
    :at_most(figure, bound) => {
      if figures.get(figure) <= bound { return none }
      if bound < 0 { impossible } else { condition }
    }
    :all_of(parts) => {
      left = unmet_parts(parts, figures)
      if left.is_empty() { none } else { joined(left, Condition.all_of(left)) }
    }
    :any_of(parts) => {
      left = unmet_parts(parts, figures)
      if left.size < parts.size { none } else { choice_among(flattened(left), figures) }
    }
  }
}

// This is a loop because the proof doesn't go through with `filter_map`.
fn unmet_parts(parts: [Condition], figures: Figures) -> List<Condition> {
  claim result.size == parts.count(part => not is_met(part, figures))
  claim every lacking in result {
    is_lacking(lacking, figures)
      and has_no_spare_choice(lacking)
      and has_no_dead_option(lacking, figures)
  }

  claim every lacking in result {
    any part in parts { is_left_of(part, lacking, figures) }
  }

  claim every part in parts {
    is_met(part, figures) or any lacking in result { is_left_of(part, lacking, figures) }
  }

  var left = List<Condition>()
  for part in parts {
    if unmet(part, figures) is some(lacking) { left.push(lacking) }
  }

  left
}

// Puts the options of an inner choice in its place. One that's `impossible` has none, and drops
// out.
fn flattened(options: [Condition]) -> List<Condition> {
  claim every flat in result {
    any option in options { is_option_of(option, flat) }
  }

  claim every option in options {
    if option is :any_of(inner) {
      every flat in inner { result.has(flat) }
    } else {
      result.has(option)
    }
  }

  options.flat_map(option => if option is :any_of(inner) { inner } else { [option] })
}

spec fn is_option_of(option: Condition, flat: Condition) -> Bool {
  if option is :any_of(inner) { inner.has(flat) } else { flat == option }
}

// Returns what to offer a student who meets none of these options, which is `impossible` if none
// of them is left.
fn choice_among(options: [Condition], figures: Figures) -> Condition {
  proved require every option in options {
    option is not :any_of(_)
      and is_lacking(option, figures)
      and has_no_spare_choice(option)
      and has_no_dead_option(option, figures)
  }

  claim is_lacking(result, figures)
  claim has_no_spare_choice(result)
  claim has_no_dead_option(result, figures)
  claim every later: Figures {
    if is_met(result, later) {
      any option in options { is_met(option, later) }
    }
  }

  claim every later: Figures {
    if later.is_no_lower_than(figures) and (any option in options { is_met(option, later) }) {
      is_met(result, later)
    }
  }

  choices = nearest(within_reach(options, figures))
  joined(choices, Condition.any_of(choices))
}

// Leaves out the options that the student can never take. If that's all of them, it only leaves out
// those that nobody can.
fn within_reach(options: [Condition], figures: Figures) -> List<Condition> {
  claim result
    == if options.all(option => is_out_of_reach(option, figures)) {
      options.filter(option => not is_out_of_everyones_reach(option))
    } else {
      options.filter(option => not is_out_of_reach(option, figures))
    }

  if options.any(option => is_open(option, figures)) {
    options.filter(option => is_open(option, figures))
  } else {
    options.filter(option => is_open_to_anyone(option))
  }
}

fn is_open_to_anyone(option: Condition) -> Bool { is_open(option, newborn) }

// Whether a student with these figures could still come to meet it.
pub fn is_open(option: Condition, figures: Figures) -> Bool {
  claim result == not is_out_of_reach(option, figures)
  claim every later: Figures {
    if later.is_no_lower_than(figures) and is_met(option, later) { result }
  }

  match option {
    :all_of(parts) => parts.all(part => is_open(part, figures))
    :any_of(parts) => parts.any(part => is_open(part, figures))
    :at_least(_, _) => true
    :at_most(figure, bound) => figures.get(figure) <= bound
  }
}

// Keeps every group, but only the nearest limit on each side of a figure.
fn nearest(choices: [Condition]) -> List<Condition> {
  claim has_one_limit_per_side(result) and every choice in result { choices.has(choice) }
  claim every choice in choices {
    any near in result { near == choice or is_as_near(near, choice) }
  }

  var kept = List<Condition>()
  for choice in choices {
    if kept.any(other => is_as_near(other, choice)) { continue }
    kept.retain(other => not is_as_near(choice, other))
    kept.push(choice)
  }

  kept
}

// Whether both limit the same side of one figure, and `limit` asks for no more than `other`.
fn is_as_near(limit: Condition, other: Condition) -> Bool {
  match (limit, other) {
    (:at_least(a, low), :at_least(b, other_low)) => a == b and low <= other_low
    (:at_most(a, high), :at_most(b, other_high)) => a == b and high >= other_high
    else => false
  }
}

// A group of one is just that part, which reads better.
fn joined(parts: [Condition], group: Condition) -> Condition {
  if parts is [only] { only } else { group }
}

// The rest is for the claims.

// The figures miss every limit that this names, and no upper limit is below zero. It names
// something, or else is `impossible`.
pub spec fn is_lacking(lacking: Condition, figures: Figures) -> Bool {
  match lacking {
    :all_of(parts) => parts.size > 0 and every part in parts { is_lacking(part, figures) }
    :any_of(parts) => every part in parts { is_lacking(part, figures) }
    :at_least(figure, bound) => figures.get(figure) < bound
    :at_most(figure, bound) => 0 <= bound < figures.get(figure)
  }
}

// No choice offers two limits on the same side of one figure, since the nearer would do for both.
// Nor can one be hidden a level down, since each option is a single limit or several needs.
pub spec fn has_no_spare_choice(lacking: Condition) -> Bool {
  match lacking {
    :all_of(parts) => parts.size > 1 and every part in parts { has_no_spare_choice(part) }
    :any_of(parts) => has_one_limit_per_side(parts)
      and every part in parts { part is not :any_of(_) and has_no_spare_choice(part) }
    :at_least(_, _) | :at_most(_, _) => true
  }
}

spec fn has_one_limit_per_side(choices: [Condition]) -> Bool {
  every figure: Figure {
    choices.count(choice => choice is :at_least(limited, _) and limited == figure) <= 1
      and choices.count(choice => choice is :at_most(limited, _) and limited == figure) <= 1
  }
}

// At any depth, a choice only has an option that's out of reach if they all are, and never one
// that's out of everyone's reach.
pub spec fn has_no_dead_option(lacking: Condition, now: Figures) -> Bool {
  match lacking {
    :all_of(parts) => every part in parts { has_no_dead_option(part, now) }
    :any_of(parts) => every part in parts {
      has_no_dead_option(part, now)
        and not is_out_of_everyones_reach(part)
        and if is_out_of_reach(part, now) { is_out_of_reach(lacking, now) }
    }
    :at_least(_, _) | :at_most(_, _) => true
  }
}

// No figure goes down while a student holds a rank, so an upper limit that's passed stays passed.
pub spec fn is_out_of_reach(condition: Condition, now: Figures) -> Bool {
  match condition {
    :all_of(parts) => any part in parts { is_out_of_reach(part, now) }
    :any_of(parts) => every part in parts { is_out_of_reach(part, now) }
    :at_least(_, _) => false
    :at_most(figure, bound) => now.get(figure) > bound
  }
}

spec fn is_out_of_everyones_reach(condition: Condition) -> Bool {
  is_out_of_reach(condition, newborn)
}

// Nobody goes on to meet the condition without making up `lacking`. And making it up is enough, so
// long as what was met stays met.
pub spec fn is_left_of(condition: Condition, lacking: Condition, now: Figures) -> Bool {
  (every later: Figures {
    if later.is_no_lower_than(now) and is_met(condition, later) { is_met(lacking, later) }
  })
    and every later: Figures {
      if is_met(lacking, later) and stays_met(condition, now, later) { is_met(condition, later) }
    }
}

// Each of the condition's limits that's met `now` is also met `later`.
pub spec fn stays_met(condition: Condition, now: Figures, later: Figures) -> Bool {
  match condition {
    :all_of(parts) | :any_of(parts) => every part in parts { stays_met(part, now, later) }
    :at_least(_, _) | :at_most(_, _) => not is_met(condition, now) or is_met(condition, later)
  }
}

proof fn still_met(condition: Condition, now: Figures, later: Figures) {
  about stays_met(condition, now, later)
  claim if is_met(condition, now) and stays_met(condition, now, later) { is_met(condition, later) }
}

// Each upper limit in what's lacking has been passed, so a way that's open needs none of them.
proof fn open_to_anyone(lacking: Condition, now: Figures) {
  about is_out_of_reach(lacking, now)
  claim if is_lacking(lacking, now) and not is_out_of_reach(lacking, now) {
    not is_out_of_everyones_reach(lacking)
  }
}

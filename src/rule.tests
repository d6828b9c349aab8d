import random

const ready = Figures { classes: 48, days_in_grade: 181, months_in_grade: 6, age: 12 }

test "each figure is read by its own name, and a limit may be met exactly" {
  rule = parse("classes >= 48 and months_in_grade >= 6 and age >= 12 and days_in_grade > 180")
  expect rule.passes(ready)
  expect not rule.passes(Figures { ..ready, classes: 47 })
  expect not rule.passes(Figures { ..ready, days_in_grade: 180 })
  expect not rule.passes(Figures { ..ready, months_in_grade: 5 })
  expect not rule.passes(Figures { ..ready, age: 11 })
}

test "a rule that couldn't be answered or explained is refused" {
  text = each(
    "",
    "classes >=",
    "clases >= 48",
    "true or height > 1",
    "age",
    "age = null",
    "age >= 12.5",
    "age >= '12'",
    "age >= -1",
    "age > 9223372036854775807",
    "age > classes",
    "1 = 1",
    "age like 1",
    "age in (1, 'a')",
    "^age > 1",
    "parent.age > 30",
    "classes.any()",
    "age > $limit",
  )
  expect parse(text) fails error.Error { status: 400, .. }
}

test "however deep a rule is, it's either refused or answered" {
  for depth in 0..200 {
    text = "not (age = 1 or age > 2 and ".repeat(depth) + "age != 3" + ")".repeat(depth)
    rule = parse(text) catch error.Error { status: 400, .. } {
      expect depth > 5
      continue
    }

    expect some(rule.passes(ready)) == rule.filter.matches(as_fields(ready))
  }
}

fn as_fields(figures: Figures) -> filters.Record {
  Map.of_pairs([
    ("classes", filters.Value.int(figures.classes)),
    ("days_in_grade", :int(figures.days_in_grade)),
    ("months_in_grade", :int(figures.months_in_grade)),
    ("age", :int(figures.age)),
  ])
}

// A rule's text, and whether it's true of `ready`, which is worked out as it's written.
data Written { text: Text, is_true: Bool }

fn write_comparison(edit rng: random.Rng) -> Written {
  (name, has) =
    [("classes", 48), ("days_in_grade", 181), ("months_in_grade", 6), ("age", 12)][rng.below(4)]
  (a, b) = (has - 1 + rng.below(3), has - 1 + rng.below(3))
  (text, is_true) = match rng.below(11) {
    0 => ("{name} = {a}", has == a)
    1 => ("{name} != {a}", has != a)
    2 => ("{name} < {a}", has < a)
    3 => ("{name} <= {a}", has <= a)
    4 => ("{name} > {a}", has > a)
    5 => ("{name} >= {a}", has >= a)
    6 => ("{a} < {name}", a < has)
    7 => ("{a} >= {name}", a >= has)
    8 => ("{name} in ({a}, {b})", has == a or has == b)
    9 => ("{a < b}", a < b)
    else => ("{name} not in ({a}, {b})", has != a and has != b)
  }

  Written { text, is_true }
}

// Nothing is put in parentheses but an inner rule, so `not` has to bind first, and then `and`.
fn write_rule(edit rng: random.Rng, depth: Int) -> Written {
  var choices = List<Written>()
  for _ in 0..=rng.below(2) {
    var terms = List<Written>()
    for _ in 0..=rng.below(3) { terms.push(write_term(edit rng, depth)) }
    text = terms.map(term => term.text).join(" and ")
    choices.push(Written { text, is_true: terms.all(term => term.is_true) })
  }

  text = choices.map(choice => choice.text).join(" or ")
  Written { text, is_true: choices.any(choice => choice.is_true) }
}

fn write_term(edit rng: random.Rng, depth: Int) -> Written {
  term = if depth > 0 and rng.below(3) == 0 {
    inner = write_rule(edit rng, depth - 1)
    Written { text: "({inner.text})", is_true: inner.is_true }
  } else {
    write_comparison(edit rng)
  }

  if rng.below(4) > 0 {
    term
  } else {
    Written { text: "not {term.text}", is_true: not term.is_true }
  }
}

test "a rule means what its text says, and what the library makes of its whole filter" (seed: u32) {
  var rng = random.new(seed)
  written = write_rule(edit rng, 2)
  rule = parse(written.text)
  expect rule.passes(ready) == written.is_true
  expect rule.filter.matches(as_fields(ready)) == some(written.is_true)
}

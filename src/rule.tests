const ready = Figures { classes: 48, days_in_grade: 181, months_in_grade: 6, age: 12 }

test "each figure is read by its own name, and a limit may be met exactly" {
  rule = parse("classes >= 48 and months_in_grade >= 6 and age >= 12 and days_in_grade > 180")
  expect rule.passes(ready)
  expect not rule.passes(Figures { ..ready, classes: 47 })
  expect not rule.passes(Figures { ..ready, days_in_grade: 180 })
  expect not rule.passes(Figures { ..ready, months_in_grade: 5 })
  expect not rule.passes(Figures { ..ready, age: 11 })
}

test "a rule that couldn't be answered or explained is refused" {
  text = each(
    "",
    "classes >=",
    "clases >= 48",
    "true or height > 1",
    "age",
    "age = null",
    "age >= 12.5",
    "age >= '12'",
    "age >= -1",
    "age > 9223372036854775807",
    "age > classes",
    "1 = 1",
    "age like 1",
    "age in (1, 'a')",
    "^age > 1",
    "parent.age > 30",
    "classes.any()",
    "age > $limit",
  )
  expect parse(text) fails error.Error { status: 400, .. }
}

test "however deep a rule is, it's either refused or answered" {
  for depth in 0..200 {
    text = "not (age = 1 or age > 2 and ".repeat(depth) + "age != 3" + ")".repeat(depth)
    rule = parse(text) catch error.Error { status: 400, .. } {
      expect depth > 5
      continue
    }

    _ = rule.passes(ready)
  }
}

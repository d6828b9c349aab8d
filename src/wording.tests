// What a student is told, from the rule's text to the words. This covers lacks.stet and
// birthday.stet too.
import error
import random
import ./birthday
import ./lacks { unmet }
import ./record { Record }
import ./rule
import ./samples { date, kim_details }
import ./standing { default_margin }
import ./verdict { Verdict }

const kim = Figures { classes: 45, days_in_grade: 170, months_in_grade: 5, age: 11 }

fn words_for(text: Str, figures: Figures) -> List<Text> {
  in_words(unmet(rule.parse(text).condition, figures) else return [], figures)
}

fn kim_lacks(text: Str) -> List<Text> { words_for(text, kim) }

test "only what's missing is listed, with how much" {
  expect kim_lacks("classes >= 48 and months_in_grade >= 6 and age >= 12") == [
    "3 more classes (has 45 of 48)",
    "1 more month in grade (has 5 of 6)",
    "age 12 or over (is 11)",
  ]
  expect kim_lacks("classes > 45 and age >= 8") == ["1 more class (has 45 of 46)"]
  expect kim_lacks("180 <= days_in_grade") == ["10 more days in grade (has 170 of 180)"]
  expect kim_lacks("classes >= 45").is_empty()
}

test "choices, upper limits and negations are explained" {
  expect kim_lacks("classes >= 60 or (age >= 16 and classes >= 50)") == [
    "either 15 more classes (has 45 of 60) or [age 16 or over (is 11) and 5 more classes (has 45 of 50)]",
  ]
  expect kim_lacks("not (age > 10 or classes < 46)")
    == ["age 10 or under (is 11)", "1 more class (has 45 of 46)"]
  expect kim_lacks("classes = 40") == ["at most 40 classes (has 45)"]
  expect kim_lacks("days_in_grade < 2 and months_in_grade <= 4")
    == ["at most 1 day in grade (has 170)", "at most 4 months in grade (has 5)"]
  expect kim_lacks("false") == ["a rule that can be met"]
}

test "what's needed along with a choice doesn't read as part of its last option" {
  expect kim_lacks("(classes >= 48 or age >= 16) and months_in_grade >= 6 or age >= 40") == [
    "either [[either 3 more classes (has 45 of 48) or age 16 or over (is 11)] and 1 more month in grade (has 5 of 6)] or age 40 or over (is 11)",
  ]
}

test "of a list of values, only the nearest is offered" {
  expect kim_lacks("age in (14, 12, 13, 12)") == ["age 12 or over (is 11)"]
  expect kim_lacks("classes in (30, 40, 60, 50)") == ["5 more classes (has 45 of 50)"]
  expect kim_lacks("classes in (30, 40, 20)") == ["at most 40 classes (has 45)"]
}

test "an option that's out of reach is left out at any depth, unless they all are" {
  expect kim_lacks("age >= 16 or months_in_grade >= 6 and (age < 9 or classes >= 48)") == [
    "either age 16 or over (is 11) or [1 more month in grade (has 5 of 6) and 3 more classes (has 45 of 48)]",
  ]
  expect kim_lacks("age >= 16 or months_in_grade >= 6 and (age < 9 or classes < 9)")
    == ["age 16 or over (is 11)"]
  expect kim_lacks("false or age >= 16") == ["age 16 or over (is 11)"]

  // Both outer options are kept, and the choice inside one is still narrowed.
  expect kim_lacks("classes < 9 or age < 9 and (classes < 40 or classes >= 48)") == [
    "either at most 8 classes (has 45) or [age 8 or under (is 11) and 3 more classes (has 45 of 48)]",
  ]

  // She's at the upper limit, and hasn't passed it.
  expect kim_lacks("age <= 11 and classes >= 48 or age >= 16")
    == ["either 3 more classes (has 45 of 48) or age 16 or over (is 11)"]
}

fn kim_is_warned(text: Str) -> List<Text> {
  parsed = rule.parse(text).condition
  birthday.warning(parsed, unmet(parsed, kim) else return [], kim)
}

test "an upper limit on age is noticed however it's spelled" {
  limit = each("age <= 11", "age < 12", "12 > age", "not (age >= 12)", "age = 11", "age in (9, 11)")
  expect kim_is_warned("classes >= 48 and {limit}") == ["from age 12: no way to pass"]
  expect kim_is_warned("classes >= 60 or classes >= 48 and {limit}")
    == ["from age 12: 15 more classes (has 45 of 60)"]
  expect kim_is_warned("age not in (11, 12)") == ["from age 12: age 13 or over (is 11)"]
}

test "a birthday adds nothing if it brings a pass, or the same needs, or there's no way to pass" {
  expect kim_is_warned(
    each(
      "age <= 11 and classes >= 48 or age >= 12",
      "age <= 11 and classes >= 48 or age >= 16 or classes >= 48",
      "classes >= 48 and (age <= 11 or classes >= 48)",
      "age <= 11 and classes <= 40",
      "age <= 12 and classes >= 48",
      "months_in_grade <= 11 and age >= 12 and classes >= 48",
    )
  ).is_empty()
}

test "however deep a rule is, it's either refused or explained" {
  for depth in 0..200 {
    text =
      "(classes > 45 and (age > 11 or ".repeat(depth) + "days_in_grade > 170" + "))".repeat(depth)
    phrases = kim_lacks(text) catch error.Error { status: 400, .. } {
      expect depth > 5
      continue
    }

    expect phrases.join("; ").contains("1 more day in grade (has 170 of 171)")
  }
}

// Its numbers are small, so that figures often land exactly on a limit.
fn random_rule(edit rng: random.Rng, depth: Int) -> Text {
  figure = Figure.all[rng.below(4)].name
  sign = ["=", "!=", "<", "<=", ">", ">="][rng.below(6)]
  (a, b) = (rng.below(4), rng.below(4))
  match rng.below(if depth == 0 { 5 } else { 12 }) {
    0 => "{figure} {sign} {a}"
    1 => "{a} {sign} {figure}"
    2 => "{figure} in ({a}, {b})"
    3 => "{figure} not in ({a}, {b})"
    4 => "{a < 2}"
    5 | 6 => "not ({random_rule(edit rng, depth - 1)})"
    7..=9 => "({random_rule(edit rng, depth - 1)} and {random_rule(edit rng, depth - 1)})"
    else => "({random_rule(edit rng, depth - 1)} or {random_rule(edit rng, depth - 1)})"
  }
}

fn random_figures(edit rng: random.Rng) -> Figures {
  Figures {
    classes: rng.below(5),
    days_in_grade: rng.below(5),
    months_in_grade: rng.below(5),
    age: rng.below(5),
  }
}

test "a student lacks nothing exactly when the filter itself passes" (seed: u32) {
  var rng = random.new(seed)
  parsed = rule.parse(random_rule(edit rng, 3))
  for _ in 0..20 {
    figures = random_figures(edit rng)
    lacking = unmet(parsed.condition, figures)
    expect (lacking is none) == parsed.passes(figures)
    if lacking is some(left) {
      expect not in_words(left, figures).is_empty()
      expect unmet(left, figures) == some(left)  // Nothing that's listed has been met.
    }
  }
}

test "a choice reads the same however its options are grouped" (seed: u32) {
  var rng = random.new(seed)
  (a, b, c) = (random_rule(edit rng, 2), random_rule(edit rng, 2), random_rule(edit rng, 2))
  for _ in 0..10 {
    figures = random_figures(edit rng)
    for grouped in ["({a} or {b}) or {c}", "{a} or (age <= 4 and ({b} or {c}))"] {
      expect words_for(grouped, figures) == words_for("{a} or {b} or {c}", figures)
    }
  }
}

// Reads the phrases back as a rule, in which `and` binds before `or` unless brackets say otherwise.
fn read_back(phrases: [Text], figures: Figures) -> rule.Rule {
  var text = phrases.map(phrase => "({phrase})").join(" and ")
  for figure in Figure.all {
    has = figures.get(figure)
    for bound in 0..=4 {
      text = text
        .replace(too_few(figure, has, bound), "{figure.name} >= {bound}")
        .replace(too_many(figure, has, bound), "{figure.name} < {bound + 1}")
    }
  }

  for (words, meaning) in [
    ("a rule that can be met", "false"),
    ("no way to pass", "false"),
    ("either ", ""),
    ("[", "("),
    ("]", ")"),
  ] {
    text = text.replace(words, meaning)
  }

  rule.parse(text)
}

test "the words, read back as a rule, ask for just what's lacking" (seed: u32) {
  var rng = random.new(seed)
  parsed = rule.parse(random_rule(edit rng, 4))
  for _ in 0..10 {
    now = random_figures(edit rng)
    lacking = unmet(parsed.condition, now) else continue
    as_read = read_back(in_words(lacking, now), now)
    for _ in 0..20 {
      later = random_figures(edit rng)
      expect as_read.passes(later) == (unmet(lacking, later) is none)
    }
  }
}

// Whether a student would pass, if each limit that they meet `now` or `later` were taken as met.
fn is_made_up(condition: Condition, now: Figures, later: Figures) -> Bool {
  match condition {
    :all_of(parts) => parts.all(part => is_made_up(part, now, later))
    :any_of(parts) => parts.any(part => is_made_up(part, now, later))
    :at_least(figure, bound) => later.get(figure) >= bound
    :at_most(figure, bound) => now.get(figure) <= bound
  }
}

fn raised(now: Figures, gain: Figures) -> Figures {
  Figures {
    classes: now.classes + gain.classes,
    days_in_grade: now.days_in_grade + gain.days_in_grade,
    months_in_grade: now.months_in_grade + gain.months_in_grade,
    age: now.age + gain.age,
  }
}

test "the options that are left out make no difference to who is close" (seed: u32) {
  var rng = random.new(seed)
  parsed = rule.parse(random_rule(edit rng, 4))
  for _ in 0..20 {
    (now, gain) = (random_figures(edit rng), random_figures(edit rng))
    lacking = unmet(parsed.condition, now) else continue
    later = raised(now, gain)
    expect (unmet(lacking, later) is none) == is_made_up(parsed.condition, now, later)
  }
}

// Judges a student of this age who has no classes, and started two days ago.
fn judged(parsed: rule.Rule, age: Int) -> Verdict {
  record = Record { student: kim_details(date("2026-01-02"), born_on: date("{2026 - age}-01-01")) }
  day = date("2026-01-04")
  verdict.judge(record, Map.of_pairs([(10, parsed)]), day, default_margin) else panic("not started")
}

test "what a student is told is still right after their next birthday" (seed: u32) {
  var rng = random.new(seed)
  text = random_rule(edit rng, 4)
  parsed = rule.parse(text)
  for age in 0..4 {
    Verdict { standing, lacks, .. } = judged(parsed, age)
    (now, prefix) = (standing.figures, "from age {age + 1}: ")
    older = Figures { ..now, age: age + 1 }
    needs = words_for(text, now)
    expect lacks.first_items(needs.size) == needs

    added =
      lacks[needs.size..].map(phrase => copy phrase.strip_prefix(prefix) else panic("{phrase}"))
    far = Figures { classes: 9, days_in_grade: 9, months_in_grade: 9, age: 9 }
    if parsed.passes(now) or parsed.passes(older) or not is_made_up(parsed.condition, now, far) {
      expect added.is_empty()
      continue
    }

    expect added != needs
    expect (added == ["no way to pass"]) == not is_made_up(parsed.condition, older, far)
    as_read = read_back(if added.is_empty() { needs } else { added }, now)
    for _ in 0..20 {
      later = raised(older, random_figures(edit rng))
      expect as_read.passes(later) == is_made_up(parsed.condition, older, later)
    }
  }
}

import server/row_ids { Id }
import ./ranks { Ranks }
import ./samples { kim_details, march }
import ./suspension { Suspension }

// Only White has a rule.
fn three_ranks() -> Ladder {
  Ladder.of([
    Rank { level: Id<Ranks>(10), name: "White", rule: "days_in_grade >= 5" },
    Rank { level: Id<Ranks>(20), name: "Yellow", rule: none },
    Rank { level: Id<Ranks>(30), name: "Green", rule: none },
  ])
}

// Kim starts on March 2, fails on the 4th, is suspended on the 10th, and is Green from the 20th.
fn kim() -> Record {
  var kim = Record { student: kim_details(march(2)) }
  kim.grade(1, Result { day: march(4) })
  kim.suspend(Suspension { first_day: march(10), last_day: march(10) })
  kim.promote(Promotion { day: march(20), level: 30 })
  kim
}

fn decided(day: Int, outcome: Outcome, level: Level? = none, reason: Reason? = none) -> Text {
  match decide(
    SentResult { student: 1, outcome, level, reason },
    kim(),
    three_ranks(),
    march(day),
  ) {
    :accepted(graded) => "{graded.line.value.rank} to {graded.new_rank else "none"}"
    :refused(code) => code.name
  }
}

test "a pass goes to the next rank above the one held that day, under a promotion's usual rules" {
  expect decided(7, :passed) == "White to Yellow"
  expect decided(7, :passed, level: 30) == "out_of_order"
  expect decided(7, :passed, level: 10) == "out_of_order"
  expect decided(2, :passed, reason: "Ready") == "out_of_order"
  expect decided(21, :passed, reason: "Ready") == "no_such_rank"
}

test "only a pass of someone who isn't eligible needs a reason" {
  expect decided(6, :passed) == "needs_reason"
  expect decided(6, :passed, reason: "Ready") == "White to Yellow"
  expect decided(6, :failed) == "White to none"
}

test "a failure can be on a day when a pass can't" {
  expect [2, 10, 20].map(day => decided(day, :failed))
    == ["White to none", "White to none", "Green to none"]
}

test "a result is refused with the first code that applies" {
  expect decided(4, :passed, level: 25) == "already_graded"
  expect decided(1, :passed, level: 25) == "before_start" and decided(1, :failed) == "before_start"
  expect decided(10, :passed, level: 25) == "no_such_rank"
  expect decided(10, :passed, level: 10) == "suspended"
  expect decided(3, :passed, level: 10) == "out_of_order"
}

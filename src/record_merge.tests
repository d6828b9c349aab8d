// Merging records in memory.
import ./samples { kim_details, march }

// The classes are all on March 5, this many minutes after 18:00.
fn with_classes(minutes: [Int]) -> Record {
  var record = Record { student: kim_details(march(2)) }
  for id, minute in minutes {
    starts_at = TimeOfDay.from_ms_since_midnight((18 * 60 + minute) * 60_000)
    record.classes[id + 1] = Class { day: march(5), starts_at }
  }

  record
}

// Merges two such records, and returns the minutes of the classes that the student is left with.
fn minutes_kept(own: [Int], offered: [Int]) -> List<Int> {
  var record = with_classes(own)
  record.merge(with_classes(offered))
  record.classes.map((_, class) => class.starts_at.ms_since_midnight() / 60_000 - 18 * 60)
}

test "a class that's in both records is kept once, as the student has it" {
  expect minutes_kept([0], [each(-29, -1, 0, 1, 29)]) == [0]
  expect minutes_kept([0], [30, -30]) == [0, -30, 30]
  expect minutes_kept([0, 30], [5, 35, 65]) == [0, 30, 65]
  expect minutes_kept([-15, 15], [0]) == [-15, 15]
}

test "a merge is refused if one entry would have to stand for two classes" {
  expect minutes_kept([0], [-15, 15]) fails Refusal.unclear_classes
  expect minutes_kept([-120, 0], [-29, 29]) fails Refusal.unclear_classes
  expect minutes_kept([0, 30], [-15, 15]) == [0, 30]
}

test "entries that an earlier version saved too close together block no merge" {
  expect minutes_kept([0, 1], [60]) == [0, 1, 60]
  expect minutes_kept([0], [1, 2]) == [0]
  expect minutes_kept([], [20, 40, 0]) == [0, 40]
}

// Tries every selection of the entries.
fn most_classes(minutes: [Int]) -> Int {
  [first, ..] = minutes else return 0
  apart = minutes.filter(minute => (minute - first).abs() >= 30)
  max(1 + most_classes(apart), most_classes(minutes[1..]))
}

type Tens = Int where 0 <= it <= 12
type Evening = List<Tens> where it.size <= 6

test "a merge is refused only where adding the classes by hand would lose one" (
  first: Evening,
  second: Evening,
) {
  (own, offered) = (first.map(tens => tens * 10), second.map(tens => tens * 10))
  var by_hand = copy own
  for minute in offered.sorted() {
    if by_hand.all(other => (other - minute).abs() >= 30) { by_hand.push(minute) }
  }

  if most_classes(by_hand) == most_classes(own + offered) {
    expect minutes_kept(own, offered) == by_hand
  } else {
    expect minutes_kept(own, offered) fails Refusal.unclear_classes
  }
}

test "a suspension that's in both records counts once toward the limit" {
  var kim = with_classes([])
  for days in 0..500 {
    kim.suspend(Suspension { first_day: march(3), last_day: march(3).plus_days(days) })
  }

  before = copy kim
  kim.merge(before)
  expect kim == before
}

test "a suspension that only the duplicate has is moved as often as it's there" {
  var kim = with_classes([]), duplicate = with_classes([])
  (ended, endless) =
    (Suspension { first_day: march(3), last_day: march(9) }, Suspension { first_day: march(3) })
  kim.suspend(ended)
  for suspension in [ended, endless, ended, endless] { duplicate.suspend(suspension) }
  kim.merge(duplicate)
  expect kim.suspensions.values() == [ended, endless, endless]
}

test "of the reasons to refuse a merge, the first gives the reply" {
  var kim = with_classes([0]), duplicate = with_classes([-15, 15])
  kim.promote(Promotion { day: march(20), level: 20 })
  for _ in 0..499 {
    kim.suspend(Suspension { first_day: march(3), last_day: march(3) })
  }

  before = copy kim
  expect kim.merge(duplicate) fails Refusal.unclear_classes

  duplicate.suspend(Suspension { first_day: march(20), last_day: march(20) })
  expect kim.merge(duplicate) fails Refusal.suspended

  duplicate.suspend(Suspension { first_day: march(21) })
  expect kim.merge(duplicate) fails Refusal.record_full

  duplicate.correct(kim_details(march(1)))
  duplicate.suspend(Suspension { first_day: march(1), last_day: march(2) })
  expect kim.merge(duplicate) fails Refusal.before_start

  duplicate.grade(1, Result { day: march(4) })
  expect kim.merge(duplicate) fails Refusal.has_history
  expect kim == before
}

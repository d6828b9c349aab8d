import time { Date }

// Day 0 is 2026-01-01.
fn nth(day: Int) -> Day {
  Date { year: 2026, month: 1, day: 1 }.plus_days(day) else panic("too far")
}

fn during(first: Int, last: Int) -> Suspension {
  Suspension { first_day: nth(first), last_day: nth(last) }
}

fn served_of_30(suspensions: [Suspension]) -> Int { days_served(suspensions, nth(0), nth(30)) }

test "a suspension costs its first day, its last, and those between" {
  expect served_of_30([]) == 30
  expect served_of_30([during(10, 10)]) == 29
  expect served_of_30([during(10, 19)]) == 20
  expect served_of_30([Suspension { first_day: nth(12) }]) == 12
}

test "suspensions that overlap, nest, touch or repeat cost each day once, in any order" {
  expect served_of_30([during(15, 24), during(10, 19)]) == 15
  expect served_of_30([during(5, 24), during(10, 12), during(20, 21)]) == 10
  expect served_of_30([during(10, 14), during(15, 19)]) == 20
  expect served_of_30([during(10, 19), during(10, 19)]) == 20
}

test "only the part of a suspension that's in the period counts" {
  expect served_of_30([during(-9, -1), during(30, 40)]) == 30
  expect served_of_30([during(-9, 0), during(29, 40)]) == 28
  expect served_of_30([during(-9, 40)]) == 0
  expect days_served([during(0, 5)], nth(3), nth(3)) == 0
}

// The list and gradings use records that `visit_cut_down`, in roster_load.stet, has cut down. This
// proves that what it leaves out, and the order of the rows, change nothing in a student's
// standing, or in what the margin adds to it.
part of standing

pub proof fn cut_down_record_is_enough(whole: Record, loaded: Record, day: Day, margin: Margin) {
  require whole.is_valid() and is_cut_down(whole, loaded, day)
  claim standing_on(loaded, day) == standing_on(whole, day)
  claim if standing_on(whole, day) is some(now) {
    now.figures_after(margin, loaded, day) == now.figures_after(margin, whole, day)
  }

  same_rank(whole, loaded, day)
  same_days(whole, loaded, day)
  same_classes(whole, loaded, day)
  same_failure(whole, loaded, day)
  same_margin(whole, loaded, day.day_number(), day.day_number() + margin.days)
}

// What the statements in `visit_cut_down` have to load. The rows may come in any order.
spec fn is_cut_down(whole: Record, loaded: Record, day: Day) -> Bool {
  (first, last) = (loaded.held_since(day).day_number(), day.day_number())
  loaded.student == whole.student
    and loaded.promotions == whole.promotions
    and loaded.suspensions == whole.suspensions
    and loaded.results == whole.results
    and is_permutation(
      loaded.classes.values(),
      classes_between(whole.classes.values(), first, last),
    )
}

spec fn classes_between(classes: [Class], first: Int, last: Int) -> [Class] {
  classes.filter(class => first <= class.day.day_number() <= last)
}

proof fn same_rank(whole: Record, loaded: Record, day: Day) {
  require whole.is_valid() and loaded.promotions == whole.promotions
  claim loaded.last_promotion(day) == whole.last_promotion(day)

  one_promotion_a_day(whole)
  permutation_of_equal_maps(loaded.promotions, whole.promotions)
}

proof fn one_promotion_a_day(record: Record) {
  require record.is_valid()
  claim every _, a in record.promotions {
    every _, b in record.promotions { a.day.day_number() != b.day.day_number() or a == b }
  }
}

proof fn same_days(whole: Record, loaded: Record, day: Day) {
  require loaded.suspensions == whole.suspensions

  spec (since, until) = (whole.held_since(day).day_number(), day.day_number())
  claim free_days(loaded.suspensions.values(), since, until)
    == free_days(whole.suspensions.values(), since, until)
  claim loaded.is_suspended_on(day) == whole.is_suspended_on(day)

  permutation_of_equal_maps(loaded.suspensions, whole.suspensions)
  order_is_ignored(loaded.suspensions.values(), whole.suspensions.values(), since, until)
}

proof fn same_margin(whole: Record, loaded: Record, start: Int, end: Int) {
  require loaded.suspensions == whole.suspensions
  claim free_days(loaded.suspensions.values(), start, end)
    == free_days(whole.suspensions.values(), start, end)

  permutation_of_equal_maps(loaded.suspensions, whole.suspensions)
  order_is_ignored(loaded.suspensions.values(), whole.suspensions.values(), start, end)
}

proof fn same_classes(whole: Record, loaded: Record, day: Day) {
  require whole.is_valid() and is_cut_down(whole, loaded, day)
  require loaded.last_promotion(day) == whole.last_promotion(day)
  claim classes_in_grade(loaded, day) == classes_in_grade(whole, day)

  (since, last) = (whole.held_since(day).day_number(), day.day_number())
  first = if whole.last_promotion(day) is none { Int.min_value() } else { since + 1 }
  prove classes_in_grade(whole, day)
    == whole.classes.values().count(class => first <= class.day.day_number() <= last)
  prove classes_in_grade(loaded, day)
    == loaded.classes.values().count(class => first <= class.day.day_number() <= last)
  same_count(whole.classes.values(), loaded.classes.values(), since, first, last)
}

proof fn same_failure(whole: Record, loaded: Record, day: Day) {
  require loaded.results == whole.results and loaded.promotions == whole.promotions
  claim last_failure(loaded, day) == last_failure(whole, day)

  prove every _, given in whole.results {
    is_failure_in_grade(loaded, given, day) == is_failure_in_grade(whole, given, day)
  }
}

proof fn same_count(whole: [Class], loaded: [Class], since: Int, first: Int, last: Int) {
  require is_permutation(loaded, classes_between(whole, since, last))
  require since <= first or every class in whole { since <= class.day.day_number() }
  claim loaded.count(class => first <= class.day.day_number() <= last)
    == whole.count(class => first <= class.day.day_number() <= last)
}

// Merges the two records of a student who was enrolled twice.
part of record

// Takes in the classes and suspensions of another record of the same student. One that's in both
// records is kept once, as this one has it.
pub fn Record.merge(edit self, duplicate: Record) {
  // No class is lost, and none is made up.
  claim every id, class in old @classes { @classes.get(id) == some(class) }
  claim if succeeds {
    every _, class in duplicate.classes {
      any _, kept in @classes { is_same_class(kept, class) }
    }
  }

  claim every id, class in @classes {
    (old @classes).has(id) or any _, moved in duplicate.classes { moved == class }
  }

  // No class that's moved is counted twice.
  claim every id, class in @classes {
    (old @classes).has(id)
      or every other_id, other in @classes { id == other_id or not is_same_class(class, other) }
  }

  // The student's suspensions stay, and each other one is moved as it is.
  spec others = duplicate.suspensions.values().filter(offered => not has_days_of(old self, offered))
  claim every id, own in old @suspensions { @suspensions.get(id) == some(own) }
  claim if succeeds {
    @suspensions.values() == (old @suspensions).values() + others
  }

  // None of theirs gains a copy, which would stay in force when it's ended.
  claim every id, suspension in @suspensions {
    (old @suspensions).has(id) or not has_days_of(old self, suspension)
  }

  // No suspended day is lost or added.
  claim if succeeds {
    every day: Int {
      is_barred(self, day) == (is_barred(old self, day) or is_barred(duplicate, day))
    }
  }

  // It's still a record that can be saved. `max_classes` says why the limits are spelled out.
  claim if succeeds { @classes.size <= 20_000 and @suspensions.size <= 500 }
  claim if (old self).is_valid() { @is_valid() }
  claim if fails { identical(self, old self) }
  claim identical(self, Record { ..old self, classes: @classes, suspensions: @suspensions })

  // It's only refused for a reason. When that's `unclear_classes` is left to the tests.
  spec has_history = duplicate.promotions.size + duplicate.results.size > 0
  claim (fails Refusal.has_history) == has_history
  claim (fails Refusal.before_start)
    == (not has_history and not details_fit(duplicate, old @student))

  claim if fails Refusal.record_full {
    @classes.size + duplicate.classes.size > 20_000 or @suspensions.size + others.size > 500
  }

  claim if fails Refusal.suspended {
    any _, promotion in @promotions { is_barred(duplicate, promotion.day.day_number()) }
  }

  claim if fails {
    fails Refusal.has_history
      or fails Refusal.before_start
      or fails Refusal.record_full
      or fails Refusal.suspended
      or fails Refusal.unclear_classes
  }

  if not duplicate.promotions.is_empty() or not duplicate.results.is_empty() {
    fail Refusal.has_history
  }

  if not duplicate.follows_start_of(@student) { fail Refusal.before_start }

  (own, offered) = (@classes.values(), duplicate.classes.values())
  missing = missing_classes(own, offered)
  if own.size + missing.size > max_classes { fail Refusal.record_full }

  new_suspensions = duplicate.suspensions.values().filter(other => not @has_suspension(other))
  if @suspensions.size + new_suspensions.size > max_suspensions { fail Refusal.record_full }
  if @promotions.any((_, promotion) => duplicate.is_suspended_on(promotion.day)) {
    fail Refusal.suspended
  }

  // One entry can't stand for two classes, as 18:00 would for 17:45 and 18:15.
  if count_classes(own + missing) < count_classes(own + offered) { fail Refusal.unclear_classes }

  add_all(edit @classes, missing)
  add_all(edit @suspensions, new_suspensions)

  // The prover can't show that the record is still valid without help. So these steps show that
  // each suspension came from one of the two records, and then that nothing is before the student's
  // start.
  prove every id, suspension in @suspensions {
    (old @suspensions).get(id) == some(suspension)
      or any _, moved in duplicate.suspensions { moved == suspension }
  }

  prove if (old self).is_valid() { @follows_start_of(@student) }
}

fn Record.has_suspension(self, suspension: Suspension) -> Bool {
  claim result == has_days_of(self, suspension)

  @suspensions.any((_, own) => own == suspension)
}

// Adds each row under a new id. The last claim says that two new ids never stand for one added row,
// which `merge` needs to show that no class is counted twice.
fn add_all<T: Copy + Equal + Owned>(edit rows: Map<Int, T>, added: [T]) {
  claim rows.values() == (old rows).values() + added
  claim every id, kept in old rows { rows.get(id) == some(kept) }
  claim every id, row in rows { (old rows).has(id) or added.has(row) }
  claim every id, a in rows {
    every other, b in rows {
      id == other or (old rows).has(id) or (old rows).has(other) or any i in 0..added.size {
        any j in 0..added.size { i != j and added[i] == a and added[j] == b }
      }
    }
  }

  for at, row in added {
    invariant rows.values() == (old rows).values() + added[..at]
    invariant every id, kept in rows { (old rows).has(id) or added[..at].has(kept) }
    invariant every id, a in rows {
      every other, b in rows {
        id == other or (old rows).has(id) or (old rows).has(other) or any i in 0..at {
          any j in 0..at { i != j and added[i] == a and added[j] == b }
        }
      }
    }

    maps.add(edit rows, row)
  }
}

// Returns the earliest entry in `offered` for each class that isn't in `own`.
fn missing_classes(own: [Class], offered: [Class]) -> List<Class> {
  claim result.size <= offered.size and every class in result { offered.has(class) }
  claim every class in offered {
    any kept in own + result { is_same_class(kept, class) }
  }

  claim every class in result {
    every other in own { not is_same_class(other, class) }
  }

  claim every i in 0..result.size {
    every j in 0..i { not is_same_class(result[j], result[i]) }
  }

  var by_day = own.group_by(class => class.day), missing = List<Class>()
  in_order = offered.sorted_by(class => (class.day, class.starts_at.ms_since_midnight()))
  for at, class in in_order {
    invariant missing.size <= at
    invariant every kept in own + missing {
      by_day.get(kept.day) is some(listed) and listed.has(kept)
    }

    invariant every _, listed in by_day {
      every kept in listed { own.has(kept) or missing.has(kept) }
    }

    invariant every done in in_order[..at] {
      any kept in own + missing { is_same_class(kept, done) }
    }

    invariant every added in missing {
      every other in own { not is_same_class(other, added) }
    }

    invariant every i in 0..missing.size {
      every j in 0..i { not is_same_class(missing[j], missing[i]) }
    }

    edit that_day = by_day.get_or_insert(class.day, [])
    if that_day.any(other => other.clashes_with(class)) { continue }
    that_day.push(class)
    missing.push(class)
  }

  missing
}

// Returns the most classes that these entries show. Taking the earliest each time finds that many.
fn count_classes(entries: [Class]) -> Size { missing_classes([], entries).size }

// The rest is for the claims. It calls none of the code that it judges.

spec fn is_barred(record: Record, day: Int) -> Bool {
  any _, suspension in record.suspensions { is_within(suspension, day) }
}

spec fn has_days_of(record: Record, suspension: Suspension) -> Bool {
  any _, own in record.suspensions {
    own.first_day == suspension.first_day and own.last_day == suspension.last_day
  }
}

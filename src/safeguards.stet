// The rules that every change to a student's record has to keep. Their claims are proved afresh for
// each change that the program makes, including any that's added later.
import ./record { Promotion, Record, Refusal, is_same_class }
import ./suspension { is_within }

// Makes any change but undoing a grading.
pub fn apply(edit record: Record, change: pure fn(edit Record) fails Refusal) {
  keep_rules(edit record, same => keep_results(edit same, change))
}

// This is the one change that may remove a result. `Record.undo_grading` claims that it's just that
// grading's.
pub fn undo_grading(edit record: Record, grading: Int) {
  keep_rules(edit record, same => same.undo_grading(grading))
}

fn keep_rules(edit record: Record, change: pure fn(edit Record) fails Refusal) {
  claim if succeeds and (old record).is_valid() { record.is_valid() }

  // No promotion is dated inside a suspension, whichever was recorded first.
  claim if succeeds and (old record).is_valid() {
    every _, promotion in record.promotions {
      every _, suspension in record.suspensions {
        not is_within(suspension, promotion.day.day_number())
      }
    }
  }

  // Two entries for one class are only ever both there if they both already were.
  claim if succeeds {
    every id, class in record.classes {
      every other_id, other in record.classes {
        if id != other_id and is_same_class(class, other) {
          (old record.classes).get(id) == some(class)
            and (old record.classes).get(other_id) == some(other)
        }
      }
    }
  }

  // Every pass has exactly its one promotion.
  claim if succeeds and (old record).is_valid() {
    every _, pass in record.results {
      if pass.new_level is some(level) {
        (any _, promotion in record.promotions { promotion == Promotion { day: pass.day, level } })
          and every id, a in record.promotions {
            every other, b in record.promotions { id == other or a.day != b.day }
          }
      }
    }
  }

  change(edit record)
}

// A saved result never changes.
fn keep_results(edit record: Record, change: pure fn(edit Record) fails Refusal) {
  claim if succeeds {
    every grading, saved in old record.results { record.results.get(grading) == some(saved) }
  }

  change(edit record)
}

// The rules that every change to a student's record has to keep.
import ./record { Promotion, Record, Refusal, is_same_class }
import ./suspension { is_within }

// This is proved for each change that the program makes, including any that's added later.
pub fn keep_rules(edit record: Record, change: pure fn(edit Record) fails Refusal) {
  claim if succeeds and (old record).is_valid() { record.is_valid() }

  // No promotion is dated inside a suspension, whichever was recorded first.
  claim if succeeds and (old record).is_valid() {
    every _, promotion in record.promotions {
      every _, suspension in record.suspensions {
        not is_within(suspension, promotion.day.day_number())
      }
    }
  }

  // No class is in a record twice.
  claim if succeeds and has_each_class_once(old record) { has_each_class_once(record) }

  // Two entries for one class are only ever both there if they both already were.
  claim if succeeds {
    every id, class in record.classes {
      every other_id, other in record.classes {
        if id != other_id and is_same_class(class, other) {
          (old record.classes).get(id) == some(class)
            and (old record.classes).get(other_id) == some(other)
        }
      }
    }
  }

  // Every pass has exactly its one promotion.
  claim if succeeds and (old record).is_valid() {
    every _, pass in record.results {
      if pass.new_level is some(level) {
        (any _, promotion in record.promotions { promotion == Promotion { day: pass.day, level } })
          and every id, a in record.promotions {
            every other, b in record.promotions { id == other or a.day != b.day }
          }
      }
    }
  }

  change(edit record)
}

// Every change goes through this too, except undoing a grading, which has claims of its own.
pub fn keep_results(edit record: Record, change: pure fn(edit Record) fails Refusal) {
  claim if succeeds {
    every grading, saved in old record.results { record.results.get(grading) == some(saved) }
  }

  change(edit record)
}

spec fn has_each_class_once(record: Record) -> Bool {
  every id, class in record.classes {
    every other_id, other in record.classes { id == other_id or class != other }
  }
}

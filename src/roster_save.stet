// Saves changes to records. Each record is locked, loaded, changed and saved as one group.
part of roster

// Makes one change to a student's record, and returns the record as it's then saved.
pub fn update(edit tx: Tx, id: Int, change: pure fn(edit Record) fails Refusal) -> Record {
  key = db_group.key(["{id}"])
  (_, saved) = db_group.update(
    edit tx,
    key,
    unloaded(),
    declare_tables,
    Record.is_valid,
    record => safeguards.apply(edit record, change),
  ) catch Refusal(refusal) {
    fail as_error(refusal)
  }

  saved
}

data Pair { kept: Record, duplicate: Record }

// Moves the duplicate's classes and suspensions to the student, and removes it. Both records are
// locked at once, so that merges in opposite directions take turns and don't deadlock.
pub fn merge(edit tx: Tx, id: Int, duplicate_id: Int) {
  _ = db_group.update_several(
    edit tx,
    Pair { kept: unloaded(), duplicate: unloaded() },
    (pair, groups) => {
      groups.add(db_group.key(["{id}"]), edit pair.kept, declare_tables, Record.is_valid)
      groups.add(
        db_group.key(["{duplicate_id}"]),
        edit pair.duplicate,
        declare_tables,
        Record.is_valid,
      )
    },
    pair => safeguards.apply(edit pair.kept, kept => kept.merge(pair.duplicate)),
  ) catch Refusal(refusal) {
    fail as_error(refusal)
  }

  remove(edit tx, duplicate_id)
}

// Saves each student's result, by their id. The caller has checked that they all fit.
pub fn add_results(edit tx: Tx, grading: Int, results: Map<Int, Result>) {
  update_each(edit tx, results.keys(), grading, :add(results))
}

// Removes all of a grading's results, and the promotions that they made.
pub fn remove_results(edit tx: Tx, grading: Int) {
  ids = tx.all<Int>("select student_id from {Results.rows()} where grading_id = {grading}")
  update_each(edit tx, ids, grading, :undo)
}

type GradingChange = add(Map<Int, Result>) | undo

// Makes a change to each of these students' records, for a grading that's being recorded or undone.
// The records have no classes, since a result doesn't depend on them, and there may be millions.
fn update_each(edit tx: Tx, ids: [Int], grading: Int, change: GradingChange) {
  _ = db_group.update_each(
    edit tx,
    ids,
    unloaded(),
    (record, groups, id) => {
      groups.add(db_group.key(["{id}"]), edit record, declare_all_but_classes, Record.is_valid)
    },
    (record, id) => match change {
      :add(results) => safeguards.apply(edit record, same => same.grade(grading, results[id]))
      :undo => safeguards.undo_grading(edit record, grading)
    },
  ) catch Refusal(refusal) {
    fail error.other("a change that was checked was then refused as {refusal}")
  }
}

fn as_error(refusal: Refusal) -> error.Error {
  error.new(refusal.status, "{refusal.message}", code: "{refusal}")
}

fn declare_tables(edit record: Record, edit group: db_group.Tables) {
  declare_all_but_classes(edit record, edit group)
  group.rows("attendance (student_id, id)", edit record.classes)
}

fn declare_all_but_classes(edit record: Record, edit group: db_group.Tables) {
  group.required_row("student (id)", edit record.student)
  group.rows("suspension (student_id, id)", edit record.suspensions)
  group.rows("promotion (student_id, id)", edit record.promotions)
  group.rows("result (student_id, grading_id)", edit record.results)
}

// What a record is loaded into. No change sees it, since a missing student gets 404.
fn unloaded() -> Record {
  day = Date { year: 1900, month: 1, day: 1 }
  Record { student: Student { name: "-", born_on: day, started_on: day, first_level: 0 } }
}

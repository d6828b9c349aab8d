// Loads and saves students' records. No other module can name their tables.
import error
import format
import json { Json }
import sql { Row }
import time { Date }
import server/db { Page, Tx }
import server/db_group
import server/row
import server/tables
import ./dates { Day }
import ./record { Class, Promotion, Record, Refusal, Result, Student, is_same_class }
import ./suspension { Suspension, is_within }

pub type Students {}
Students is tables.Shared { name = "student" }

type Attendance {}
Attendance is tables.Shared { name = "attendance" }

type Suspensions {}
Suspensions is tables.Shared { name = "suspension" }

type Promotions {}
Promotions is tables.Shared { name = "promotion" }

type Results {}
Results is tables.Shared { name = "result" }

pub data Entry is Json, Row { id: Int, student: format.Flat<Student> }

// Returns the new student's id.
pub fn add(edit tx: Tx, student: Student) -> Int {
  row.required(tx.execute_one<Int>("""
    insert into {Students.rows()} (name, born_on, started_on, first_level)
    values ({student.name}, {student.born_on}, {student.started_on}, {student.first_level})
    returning id
    """))
}

pub fn remove(edit tx: Tx, id: Int) {
  tx.must_change("delete from {Students.rows()} where id = {id}")
}

pub fn page(edit tx: Tx, wanted: db.PageRequest) -> Page<Entry> {
  tx.page<Entry>(Students.rows(), "id", wanted)
}

data Stored<T> { id: Int, value: T }
Stored<T: Row> is Row

fn by_id<T: Copy + Owned>(rows: [Stored<T>]) -> Map<Int, T> {
  Map.of(rows, row => (row.id, row.value))
}

// Loads a whole record, with each of its parts in the order of their dates.
pub fn load(edit tx: Tx, id: Int) -> Record {
  Record {
    student: error.found(tx.one<Student>("select * from {Students.rows()} where id = {id}")),
    classes: by_id(
      tx.all<Stored<Class>>(
        "select * from {Attendance.rows()} where student_id = {id} order by day, starts_at"
      )
    ),
    suspensions: by_id(
      tx.all<Stored<Suspension>>(
        "select * from {Suspensions.rows()} where student_id = {id} order by first_day, id"
      )
    ),
    promotions: by_id(
      tx.all<Stored<Promotion>>(
        "select * from {Promotions.rows()} where student_id = {id} order by day"
      )
    ),
    results: by_id(tx.all<Stored<Result>>("""
      select grading_id as id, day, new_level from {Results.rows()}
      where student_id = {id} order by day
      """)),
  }
}

const students_per_batch = 50

// Calls `visit` with each student's id and record. To save loading years of attendance, a record
// has only the classes from the student's last promotion up to `day`, so it's only good for that
// day. src/cut_down.stet says just what it has to hold, and proves that this is enough.
pub fn each_for_grading(edit tx: Tx, day: Day, visit: fn(Int, Record)) {
  students = tx.all<Stored<Student>>("select * from {Students.rows()} order by id")
  visit_cut_down(edit tx, students, day, visit)
}

// Does the same for the students who have these ids.
pub fn some_for_grading(edit tx: Tx, ids: [Int], day: Day, visit: fn(Int, Record)) {
  students = tx.all<Stored<Student>>("select * from {Students.rows()} where id = any({ids})")
  visit_cut_down(edit tx, students, day, visit)
}

fn visit_cut_down(edit tx: Tx, students: [Stored<Student>], day: Day, visit: fn(Int, Record)) {
  for batch in students.chunks(students_per_batch) {
    var records = Map.of(batch, row => (row.id, Record { student: row.value }))
    ids = records.keys()
    for row in tx.all<Part<Promotion>>(
      "select * from {Promotions.rows()} where student_id = any({ids})"
    ) {
      records[row.student_id].promotions[row.id] = row.value
    }

    for row in tx.all<Part<Suspension>>(
      "select * from {Suspensions.rows()} where student_id = any({ids})"
    ) {
      records[row.student_id].suspensions[row.id] = row.value
    }

    for row in tx.all<Part<Result>>("""
      select student_id, grading_id as id, day, new_level from {Results.rows()}
      where student_id = any({ids})
      """) {
      records[row.student_id].results[row.id] = row.value
    }

    since = records.map((_, record) => record.held_since(day))
    classes = tx.all<Part<Class>>("""
      select attendance.* from unnest({ids}::bigint[], {since}::date[]) as wanted (student_id, since)
      join {Attendance.rows()} on attendance.student_id = wanted.student_id
      where attendance.day between wanted.since and {day}
      """)
    for row in classes { records[row.student_id].classes[row.id] = row.value }

    for id, record in records { visit(id, record) }
  }
}

data Part<T> { student_id: Int, id: Int, value: T }
Part<T: Row> is Row

// Makes one change to a student's record, and returns the record as it's then saved.
pub fn update(edit tx: Tx, id: Int, change: pure fn(edit Record) fails Refusal) -> Record {
  key = db_group.key(["{id}"])
  (_, saved) = db_group.update(
    edit tx,
    key,
    unloaded(),
    declare_tables,
    Record.is_valid,
    record => keep_rules(edit record, same => keep_results(edit same, change)),
  ) catch Refusal(refusal) {
    fail as_error(refusal)
  }

  saved
}

data Pair { kept: Record, duplicate: Record }

// Moves the duplicate's classes and suspensions to the student, and removes it. Both records are
// locked at once, so that merges in opposite directions take turns and don't deadlock.
pub fn merge(edit tx: Tx, id: Int, duplicate_id: Int) {
  _ = db_group.update_several(
    edit tx,
    Pair { kept: unloaded(), duplicate: unloaded() },
    (pair, groups) => {
      groups.add(db_group.key(["{id}"]), edit pair.kept, declare_tables, Record.is_valid)
      groups.add(
        db_group.key(["{duplicate_id}"]),
        edit pair.duplicate,
        declare_tables,
        Record.is_valid,
      )
    },
    pair => keep_rules(
      edit pair.kept,
      kept => keep_results(edit kept, same => same.merge(pair.duplicate)),
    ),
  ) catch Refusal(refusal) {
    fail as_error(refusal)
  }

  remove(edit tx, duplicate_id)
}

fn as_error(refusal: Refusal) -> error.Error {
  error.new(refusal.status, "{refusal.message}", code: "{refusal}")
}

// Makes a change to each of these students' records, for a grading that's being recorded or undone.
// The records have no classes, since a result doesn't depend on them, and there may be millions.
fn update_each(edit tx: Tx, ids: [Int], change: pure fn(edit Record, Int) fails Refusal) {
  _ = db_group.update_each(
    edit tx,
    ids,
    unloaded(),
    (record, groups, id) => {
      groups.add(db_group.key(["{id}"]), edit record, declare_all_but_classes, Record.is_valid)
    },
    (record, id) => keep_rules(edit record, same => change(edit same, id)),
  ) catch Refusal(refusal) {
    fail error.other("a change that was checked was then refused as {refusal}")
  }
}

// Saves each student's result, by their id. The caller has checked that they all fit.
pub fn add_results(edit tx: Tx, grading: Int, results: Map<Int, Result>) {
  update_each(edit tx, results.keys(), (record, id) => {
    keep_results(edit record, same => same.grade(grading, results[id]))
  })
}

// Removes all of a grading's results, and the promotions that they made.
pub fn remove_results(edit tx: Tx, grading: Int) {
  ids = tx.all<Int>("select student_id from {Results.rows()} where grading_id = {grading}")
  update_each(edit tx, ids, (record, _) => record.undo_grading(grading))
}

// This is proved for each change that the program makes, including any that's added later.
fn keep_rules(edit record: Record, change: pure fn(edit Record) fails Refusal) {
  claim if succeeds and (old record).is_valid() { record.is_valid() }

  // No promotion is dated inside a suspension, whichever was recorded first.
  claim if succeeds and (old record).is_valid() {
    every _, promotion in record.promotions {
      every _, suspension in record.suspensions {
        not is_within(suspension, promotion.day.day_number())
      }
    }
  }

  // No class is in a record twice.
  claim if succeeds and has_each_class_once(old record) { has_each_class_once(record) }

  // Two entries for one class are only ever both there if they both already were.
  claim if succeeds {
    every id, class in record.classes {
      every other_id, other in record.classes {
        if id != other_id and is_same_class(class, other) {
          (old record.classes).get(id) == some(class)
            and (old record.classes).get(other_id) == some(other)
        }
      }
    }
  }

  // Every pass has exactly its one promotion.
  claim if succeeds and (old record).is_valid() {
    every _, pass in record.results {
      if pass.new_level is some(level) {
        (any _, promotion in record.promotions { promotion == Promotion { day: pass.day, level } })
          and every id, a in record.promotions {
            every other, b in record.promotions { id == other or a.day != b.day }
          }
      }
    }
  }

  change(edit record)
}

// Every change goes through this too, except undoing a grading, which has claims of its own.
fn keep_results(edit record: Record, change: pure fn(edit Record) fails Refusal) {
  claim if succeeds {
    every grading, saved in old record.results { record.results.get(grading) == some(saved) }
  }

  change(edit record)
}

spec fn has_each_class_once(record: Record) -> Bool {
  every id, class in record.classes {
    every other_id, other in record.classes { id == other_id or class != other }
  }
}

fn declare_tables(edit record: Record, edit group: db_group.Tables) {
  declare_all_but_classes(edit record, edit group)
  group.rows("attendance (student_id, id)", edit record.classes)
}

fn declare_all_but_classes(edit record: Record, edit group: db_group.Tables) {
  group.required_row("student (id)", edit record.student)
  group.rows("suspension (student_id, id)", edit record.suspensions)
  group.rows("promotion (student_id, id)", edit record.promotions)
  group.rows("result (student_id, grading_id)", edit record.results)
}

// What a record is loaded into. No change sees it, since a missing student gets 404.
fn unloaded() -> Record {
  day = Date { year: 1900, month: 1, day: 1 }
  Record { student: Student { name: "-", born_on: day, started_on: day, first_level: 0 } }
}

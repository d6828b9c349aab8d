// Loads and saves students' records. No other module can name their tables.
import error
import format
import json { Json }
import sql { Row }
import time { Date }
import server/db { Page, Tx }
import server/db_group
import server/row
import server/tables
import ./dates { Day }
import ./record { Class, Promotion, Record, Refusal, Student, is_same_class }
import ./suspension { Suspension, is_within }

pub type Students {}
Students is tables.Shared { name = "student" }

type Attendance {}
Attendance is tables.Shared { name = "attendance" }

type Suspensions {}
Suspensions is tables.Shared { name = "suspension" }

type Promotions {}
Promotions is tables.Shared { name = "promotion" }

pub data Entry is Json, Row { id: Int, student: format.Flat<Student> }

// Returns the new student's id.
pub fn add(edit tx: Tx, student: Student) -> Int {
  row.required(tx.execute_one<Int>("""
    insert into {Students.rows()} (name, born_on, started_on, first_level)
    values ({student.name}, {student.born_on}, {student.started_on}, {student.first_level})
    returning id
    """))
}

pub fn remove(edit tx: Tx, id: Int) {
  tx.must_change("delete from {Students.rows()} where id = {id}")
}

pub fn page(edit tx: Tx, wanted: db.PageRequest) -> Page<Entry> {
  tx.page<Entry>(Students.rows(), "id", wanted)
}

data Stored<T> { id: Int, value: T }
Stored<T: Row> is Row

fn by_id<T: Copy + Owned>(rows: [Stored<T>]) -> Map<Int, T> {
  Map.of(rows, row => (row.id, row.value))
}

// Loads a whole record, with each of its parts in the order of their dates.
pub fn load(edit tx: Tx, id: Int) -> Record {
  Record {
    student: error.found(tx.one<Student>("select * from {Students.rows()} where id = {id}")),
    classes: by_id(
      tx.all<Stored<Class>>(
        "select * from {Attendance.rows()} where student_id = {id} order by day, starts_at"
      )
    ),
    suspensions: by_id(
      tx.all<Stored<Suspension>>(
        "select * from {Suspensions.rows()} where student_id = {id} order by first_day, id"
      )
    ),
    promotions: by_id(
      tx.all<Stored<Promotion>>(
        "select * from {Promotions.rows()} where student_id = {id} order by day"
      )
    ),
  }
}

const students_per_batch = 50

// Calls `visit` with each student's id and record. To save loading years of attendance, a record
// has only the classes from the student's last promotion up to `day`, so it's only good for that
// day. src/cut_down.stet says just what it has to hold, and proves that this is enough.
pub fn each_for_grading(edit tx: Tx, day: Day, visit: fn(Int, Record)) {
  students = tx.all<Stored<Student>>("select * from {Students.rows()} order by id")
  for batch in students.chunks(students_per_batch) {
    var records = Map.of(batch, row => (row.id, Record { student: row.value }))
    ids = records.keys()
    for row in tx.all<Part<Promotion>>(
      "select * from {Promotions.rows()} where student_id = any({ids})"
    ) {
      records[row.student_id].promotions[row.id] = row.value
    }

    for row in tx.all<Part<Suspension>>(
      "select * from {Suspensions.rows()} where student_id = any({ids})"
    ) {
      records[row.student_id].suspensions[row.id] = row.value
    }

    since = records.map((_, record) => record.held_since(day))
    classes = tx.all<Part<Class>>("""
      select attendance.* from unnest({ids}::bigint[], {since}::date[]) as wanted (student_id, since)
      join {Attendance.rows()} on attendance.student_id = wanted.student_id
      where attendance.day between wanted.since and {day}
      """)
    for row in classes { records[row.student_id].classes[row.id] = row.value }

    for id, record in records { visit(id, record) }
  }
}

data Part<T> { student_id: Int, id: Int, value: T }
Part<T: Row> is Row

// Makes one change to a student's record, and returns the record as it's then saved.
pub fn update(edit tx: Tx, id: Int, change: pure fn(edit Record) fails Refusal) -> Record {
  key = db_group.key(["{id}"])
  (_, saved) = db_group.update(
    edit tx,
    key,
    unloaded(),
    declare_tables,
    Record.is_valid,
    record => keep_rules(edit record, change),
  ) catch Refusal(refusal) {
    fail error.new(refusal.status, "{refusal.message}", code: "{refusal}")
  }

  saved
}

// This is proved for each change that the program makes, including any that's added later.
fn keep_rules(edit record: Record, change: pure fn(edit Record) fails Refusal) {
  claim if succeeds and (old record).is_valid() { record.is_valid() }

  // No promotion is dated inside a suspension, whichever was recorded first.
  claim if succeeds and (old record).is_valid() {
    every _, promotion in record.promotions {
      every _, suspension in record.suspensions {
        not is_within(suspension, promotion.day.day_number())
      }
    }
  }

  // No class is in a record twice.
  claim if succeeds and has_each_class_once(old record) { has_each_class_once(record) }

  // Two entries for one class are only ever both there if they both already were.
  claim if succeeds {
    every id, class in record.classes {
      every other_id, other in record.classes {
        if id != other_id and is_same_class(class, other) {
          (old record.classes).get(id) == some(class)
            and (old record.classes).get(other_id) == some(other)
        }
      }
    }
  }

  change(edit record)
}

spec fn has_each_class_once(record: Record) -> Bool {
  every id, class in record.classes {
    every other_id, other in record.classes { id == other_id or class != other }
  }
}

fn declare_tables(edit record: Record, edit group: db_group.Tables) {
  group.required_row("student (id)", edit record.student)
  group.rows("attendance (student_id, id)", edit record.classes)
  group.rows("suspension (student_id, id)", edit record.suspensions)
  group.rows("promotion (student_id, id)", edit record.promotions)
}

// What a record is loaded into. No change sees it, since a missing student gets 404.
fn unloaded() -> Record {
  day = Date { year: 1900, month: 1, day: 1 }
  Record { student: Student { name: "-", born_on: day, started_on: day, first_level: 0 } }
}

// Loads records to be read: a whole one, or many that are cut down to what one day needs.
part of roster

data Stored<T> { id: Int, value: T }
Stored<T: Row> is Row

fn by_id<T: Copy + Owned>(rows: [Stored<T>]) -> Map<Int, T> {
  Map.of(rows, row => (row.id, row.value))
}

// Loads a whole record, with each of its parts in the order of their dates.
pub fn load(edit tx: Tx, id: Int) -> Record {
  Record {
    student: error.found(tx.one<Student>("select * from {Students.rows()} where id = {id}")),
    classes: by_id(
      tx.all<Stored<Class>>(
        "select * from {Attendance.rows()} where student_id = {id} order by day, starts_at"
      )
    ),
    suspensions: by_id(
      tx.all<Stored<Suspension>>(
        "select * from {Suspensions.rows()} where student_id = {id} order by first_day, id"
      )
    ),
    promotions: by_id(
      tx.all<Stored<Promotion>>(
        "select * from {Promotions.rows()} where student_id = {id} order by day"
      )
    ),
    results: by_id(tx.all<Stored<Result>>("""
      select grading_id as id, day, new_level from {Results.rows()}
      where student_id = {id} order by day
      """)),
  }
}

const students_per_batch = 50

// Calls `visit` with each student's id, and their record cut down for this day.
pub fn each_for_list(edit tx: Tx, day: Day, visit: fn(Int, Record)) {
  students = tx.all<Stored<Student>>("select * from {Students.rows()} order by id")
  visit_cut_down(edit tx, students, day, visit)
}

// Does the same for the students who have these ids.
pub fn some_for_grading(edit tx: Tx, ids: [Int], day: Day, visit: fn(Int, Record)) {
  students = tx.all<Stored<Student>>("select * from {Students.rows()} where id = any({ids})")
  visit_cut_down(edit tx, students, day, visit)
}

// To save loading years of attendance, a record has only the classes from the student's last
// promotion up to `day`, so it's only good for that day. src/cut_down.stet says just what it has to
// hold, and proves that this is enough.
fn visit_cut_down(edit tx: Tx, students: [Stored<Student>], day: Day, visit: fn(Int, Record)) {
  for batch in students.chunks(students_per_batch) {
    var records = Map.of(batch, row => (row.id, Record { student: row.value }))
    ids = records.keys()
    for row in tx.all<Part<Promotion>>(
      "select * from {Promotions.rows()} where student_id = any({ids})"
    ) {
      records[row.student_id].promotions[row.id] = row.value
    }

    for row in tx.all<Part<Suspension>>(
      "select * from {Suspensions.rows()} where student_id = any({ids})"
    ) {
      records[row.student_id].suspensions[row.id] = row.value
    }

    for row in tx.all<Part<Result>>("""
      select student_id, grading_id as id, day, new_level from {Results.rows()}
      where student_id = any({ids})
      """) {
      records[row.student_id].results[row.id] = row.value
    }

    since = records.map((_, record) => record.held_since(day))
    classes = tx.all<Part<Class>>("""
      select attendance.* from unnest({ids}::bigint[], {since}::date[]) as wanted (student_id, since)
      join {Attendance.rows()} on attendance.student_id = wanted.student_id
      where attendance.day between wanted.since and {day}
      """)
    for row in classes { records[row.student_id].classes[row.id] = row.value }

    for id, record in records { visit(id, record) }
  }
}

data Part<T> { student_id: Int, id: Int, value: T }
Part<T: Row> is Row

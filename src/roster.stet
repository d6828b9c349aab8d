// The students' tables, which no other module can name. The two parts load and save whole records.
part roster_load, roster_save

import error
import format
import json { Json }
import sql { Row }
import time { Date }
import server/db { Page, Tx }
import server/db_group
import server/row
import server/tables
import ./dates { Day }
import ./record { Class, Promotion, Record, Refusal, Result, Student }
import ./safeguards
import ./suspension { Suspension }

pub type Students {}
Students is tables.Shared { name = "student" }

type Attendance {}
Attendance is tables.Shared { name = "attendance" }

type Suspensions {}
Suspensions is tables.Shared { name = "suspension" }

type Promotions {}
Promotions is tables.Shared { name = "promotion" }

type Results {}
Results is tables.Shared { name = "result" }

pub data Entry is Json, Row { id: Int, student: format.Flat<Student> }

// Returns the new student's id.
pub fn add(edit tx: Tx, student: Student) -> Int {
  row.required(tx.execute_one<Int>("""
    insert into {Students.rows()} (name, born_on, started_on, first_level)
    values ({student.name}, {student.born_on}, {student.started_on}, {student.first_level})
    returning id
    """))
}

pub fn remove(edit tx: Tx, id: Int) {
  tx.must_change("delete from {Students.rows()} where id = {id}")
}

pub fn page(edit tx: Tx, wanted: db.PageRequest) -> Page<Entry> {
  tx.page<Entry>(Students.rows(), "id", wanted)
}

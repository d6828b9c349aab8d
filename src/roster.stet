// Loads and saves students' records. No other module can name their tables.
import format
import json { Json }
import sql { Row }
import server/db { Page, Tx }
import server/row
import server/tables
import ./record { Student }

pub type Students {}
Students is tables.Shared { name = "student" }

pub data Entry is Json, Row { id: Int, student: format.Flat<Student> }

// Returns the new student's id.
pub fn add(edit tx: Tx, student: Student) -> Int {
  row.required(tx.execute_one<Int>("""
    insert into {Students.rows()} (name, born_on, started_on, first_level)
    values ({student.name}, {student.born_on}, {student.started_on}, {student.first_level})
    returning id
    """))
}

pub fn remove(edit tx: Tx, id: Int) {
  tx.must_change("delete from {Students.rows()} where id = {id}")
}

pub fn page(edit tx: Tx, wanted: db.PageRequest) -> Page<Entry> {
  tx.page<Entry>(Students.rows(), "id", wanted)
}

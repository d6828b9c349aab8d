// The routes for students and their records.
import error
import json { Json }
import server/db { Page, Tx }
import server/http { Created, SignedIn, Staff }
import server/owned
import server/verbs { Verbs }
import ./dates
import ./ranks
import ./record { Student }
import ./roster

pub fn add_routes(edit router: http.Router<Text>) {
  router.query("GET /students", list_students)
  router.change("POST /students", enroll)
  router.change("DELETE /students/:id", remove_student)
}

data Added is Json { id: Int }

fn list_students(_: SignedIn<Text>, edit tx: Tx, wanted: owned.Wanted<200>) -> Page<roster.Entry> {
  roster.page(edit tx, wanted.page())
}

fn enroll(_: Staff<Text>, edit tx: Tx, student: Student) -> Created<Added> {
  check_details(edit tx, student)
  Created(Added { id: roster.add(edit tx, student) })
}

fn check_details(edit tx: Tx, student: Student) {
  error.check(student.born_on <= student.started_on, "A student can't start before they're born.")
  dates.check_begun(student.started_on)
  ranks.check_exists(edit tx, student.first_level)
}

fn remove_student(_: Staff<Text>, edit tx: Tx, id: Int) { roster.remove(edit tx, id) }

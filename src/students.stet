// The routes for students and their records.
import error
import format { Flat }
import json { Json }
import maps
import server/db { Page, Tx }
import server/http { Created, SignedIn, Staff }
import server/owned
import server/verbs { Verbs }
import ./added { Added }
import ./dates { Day }
import ./ranks
import ./record { Class, Outcome, Promotion, Student }
import ./roster
import ./suspension { Suspension }

pub fn add_routes(edit router: http.Router<Text>) {
  router.query("GET /students", list_students)
  router.change("POST /students", enroll)
  router.query("GET /students/:id", show_student)
  router.change("PUT /students/:id", correct_student)
  router.change("DELETE /students/:id", remove_student)
  router.change("POST /students/:id/classes", add_class)
  router.change("DELETE /students/:id/classes/:class_id", remove_class)
  router.change("POST /students/:id/suspensions", suspend)
  router.change("PUT /students/:id/suspensions/:suspension_id", amend_suspension)
  router.change("DELETE /students/:id/suspensions/:suspension_id", remove_suspension)
  router.change("POST /students/:id/promotions", promote)
  router.change("DELETE /students/:id/promotions/:promotion_id", remove_promotion)

  // Moving a full record takes about 300 ms of CPU time at a stretch.
  router.with(http.Options { cpu: 5s }, group => {
    group.change("POST /students/:id/merge", merge_student)
  })
}

fn list_students(_: SignedIn<Text>, edit tx: Tx, wanted: owned.Wanted<200>) -> Page<roster.Entry> {
  roster.page(edit tx, wanted.page())
}

fn enroll(_: Staff<Text>, edit tx: Tx, student: Student) -> Created<Added> {
  check_details(edit tx, student)
  Created(Added { id: roster.add(edit tx, student) })
}

fn correct_student(_: Staff<Text>, edit tx: Tx, id: Int, student: Student) {
  check_details(edit tx, student)
  _ = roster.update(edit tx, id, record => record.correct(student))
}

fn check_details(edit tx: Tx, student: Student) {
  error.check(student.born_on <= student.started_on, "A student can't start before they're born.")
  dates.check_begun(student.started_on)
  ranks.check_exists(edit tx, student.first_level)
}

fn remove_student(_: Staff<Text>, edit tx: Tx, id: Int) { roster.remove(edit tx, id) }

data SentMerge is Json { duplicate: Int }

fn merge_student(_: Staff<Text>, edit tx: Tx, id: Int, sent: SentMerge) {
  error.check(sent.duplicate != id, "A student can't be merged with themselves.")
  roster.merge(edit tx, id, sent.duplicate)
}

data Item<T> { id: Int, value: Flat<T> }

fn items<T: Copy + Owned>(rows: Map<Int, T>) -> List<Item<T>> {
  rows.map((id, value) => Item { id, value: Flat(value) })
}

data ShownResult { grading: Int, day: Day, outcome: Outcome }

data ShownRecord is Json {
  id: Int,
  student: Flat<Student>,
  classes: List<Item<Class>>,
  suspensions: List<Item<Suspension>>,
  promotions: List<Item<Promotion>>,
  results: List<ShownResult>,
}

fn show_student(_: SignedIn<Text>, edit tx: Tx, id: Int) -> ShownRecord {
  loaded = roster.load(edit tx, id)
  ShownRecord {
    id,
    student: Flat(loaded.student),
    classes: items(loaded.classes),
    suspensions: items(loaded.suspensions),
    promotions: items(loaded.promotions),
    results: loaded.results.map((grading, given) => ShownResult {
      grading,
      day: given.day,
      outcome: given.outcome(),
    }),
  }
}

fn add_class(_: SignedIn<Text>, edit tx: Tx, id: Int, class: Class) -> Created<Added> {
  dates.check_begun(class.day)
  saved = roster.update(edit tx, id, record => record.attend(class))
  Created(Added { id: maps.last_key(saved.classes) })
}

fn remove_class(_: SignedIn<Text>, edit tx: Tx, id: Int, class_id: Int) {
  _ = roster.update(edit tx, id, record => record.remove_class(class_id))
}

fn suspend(_: SignedIn<Text>, edit tx: Tx, id: Int, suspension: Suspension) -> Created<Added> {
  saved = roster.update(edit tx, id, record => record.suspend(suspension))
  Created(Added { id: maps.last_key(saved.suspensions) })
}

fn amend_suspension(
  _: SignedIn<Text>,
  edit tx: Tx,
  id: Int,
  suspension_id: Int,
  suspension: Suspension,
) {
  _ = roster.update(edit tx, id, record => record.amend_suspension(suspension_id, suspension))
}

fn remove_suspension(_: SignedIn<Text>, edit tx: Tx, id: Int, suspension_id: Int) {
  _ = roster.update(edit tx, id, record => record.remove_suspension(suspension_id))
}

fn promote(_: Staff<Text>, edit tx: Tx, id: Int, promotion: Promotion) -> Created<Added> {
  dates.check_begun(promotion.day)
  ranks.check_exists(edit tx, promotion.level)
  saved = roster.update(edit tx, id, record => record.promote(promotion))
  Created(Added { id: maps.last_key(saved.promotions) })
}

fn remove_promotion(_: Staff<Text>, edit tx: Tx, id: Int, promotion_id: Int) {
  _ = roster.update(edit tx, id, record => record.remove_promotion(promotion_id))
}

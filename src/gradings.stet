// The routes for gradings. A result is in its student's record, and what the panel saw is kept
// here.
import error
import json { Json }
import sql { Row }
import server/db { Page, Tx }
import server/http { Created, SignedIn, Staff }
import server/owned
import server/row
import server/sheets
import server/tables
import server/verbs { Verbs }
import ./added { Added }
import ./dates { Day }
import ./line { Ladder }
import ./panel { Code, Decision, Graded, SentResult }
import ./ranks
import ./record { Result }
import ./roster
import ./sheet

type Gradings {}
Gradings is tables.Shared { name = "grading" }

type GradedLines {}
GradedLines is tables.Shared { name = "graded_line" }

pub fn add_routes(edit router: http.Router<Text>) {
  // The longest reasons take 720 KB in all, if each character is sent as two escapes.
  router.with(http.Options { max_body: 1 << 20 }, group => {
    group.change("POST /gradings", record_grading)
  })

  router.query("GET /gradings", list_gradings)
  router.query("GET /gradings/:id", show_grading)
  router.query("GET /gradings/:id/results.csv", export_results)
  router.change("DELETE /gradings/:id", undo_grading)
}

type SentResults = List<SentResult> where 1 <= it.size <= 300, "must have 1 to 300 results"

data SentGrading is Json { day: Day, results: SentResults }

data Refused { student: Int, code: Code }
data Rejection is Json { error: Literal, code: Literal, refused: List<Refused> }

type Answer = recorded(Int) | refused(List<Refused>)

Answer is http.Reply {
  fn respond(take self) -> http.Response {
    match self {
      :recorded(id) => Created(Added { id }).respond()
      :refused(refused) => http.json(409, json.encode(Rejection {
        error: "Some results were refused, so nothing was saved.",
        code: "results_refused",
        refused,
      }))
    }
  }
}

fn record_grading(_: Staff<Text>, edit tx: Tx, sent: SentGrading) -> Answer {
  dates.check_begun(sent.day)
  var accepted = List<Graded>(), refused = List<Refused>()
  for at, decision in decide_all(edit tx, sent) {
    match decision {
      :accepted(graded) => accepted.push(graded)
      :refused(code) => refused.push(Refused { student: sent.results[at].student, code })
    }
  }

  if not refused.is_empty() { return :refused(refused) }
  :recorded(save(edit tx, sent.day, accepted))
}

// Returns a decision for each result, in the order sent.
fn decide_all(edit tx: Tx, sent: SentGrading) -> List<Decision> {
  ladder = Ladder.of(ranks.load_all(edit tx))
  var places = Map<Int, List<Int>>()
  for at, given in sent.results { places.get_or_insert(given.student, []).push(at) }

  var decisions = List.filled(sent.results.size, Decision.refused(:no_such_student))
  roster.some_for_grading(edit tx, places.keys(), sent.day, (id, record) => {
    first = places[id][0]
    decisions[first] = panel.decide(sent.results[first], record, ladder, sent.day)
    for again in places[id][1..] { decisions[again] = :refused(:already_graded) }
  })

  decisions
}

data GradedLine is Row { grading_id: Int, place: Int, graded: Graded }

// Returns the new grading's id.
fn save(edit tx: Tx, day: Day, results: [Graded]) -> Int {
  id = row.required(
    tx.execute_one<Int>("insert into {Gradings.rows()} (day) values ({day}) returning id")
  )
  roster.add_results(edit tx, id, Map.of(results, graded => {
    (graded.line.value.id, Result { day, new_level: graded.new_level })
  }))

  _ = tx.insert_all(
    GradedLines.rows(),
    List.filled_by(results.size, place => {
      GradedLine { grading_id: id, place, graded: results[place] }
    }),
  )
  id
}

// The results take their lines with them.
fn undo_grading(_: Staff<Text>, edit tx: Tx, id: Int) {
  roster.remove_results(edit tx, id)
  tx.must_change("delete from {Gradings.rows()} where id = {id}")
}

data Summary is Json, Row { id: Int, day: Day, passed: Int, failed: Int }

fn list_gradings(_: SignedIn<Text>, edit tx: Tx, wanted: owned.Wanted<200>) -> Page<Summary> {
  summaries: sql.Rows<Summary> = """
    select grading.id, grading.day, counts.passed, counts.failed
    from {Gradings.rows()} cross join lateral (
      select count(*) filter (where outcome = 'passed') as passed,
        count(*) filter (where outcome = 'failed') as failed
      from {GradedLines.rows()} where grading_id = grading.id) as counts
    """
  tx.page<Summary>(summaries, "day desc, id desc", wanted.page())
}

data Grading is Json { id: Int, day: Day, results: List<Graded> }

fn show_grading(_: SignedIn<Text>, edit tx: Tx, id: Int) -> Grading { load(edit tx, id) }

fn export_results(_: SignedIn<Text>, edit tx: Tx, id: Int) -> http.Response {
  grading = load(edit tx, id)
  sheets.download("results-{grading.day}.csv", sheet.of_results(grading.results))
}

fn load(edit tx: Tx, id: Int) -> Grading {
  Grading {
    id,
    day: error.found(tx.one<Day>("select day from {Gradings.rows()} where id = {id}")),
    results: tx.all<Graded>(
      "select * from {GradedLines.rows()} where grading_id = {id} order by place"
    ),
  }
}

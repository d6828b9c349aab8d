// The list that's drawn up before a grading.
import csv
import format { Flat }
import json { Json }
import text_search
import unicode
import server/db { Tx }
import server/http { SignedIn }
import server/sheets
import server/verbs { Verbs }
import ./dates { Day }
import ./ranks { Level }
import ./roster
import ./rule { Rule }
import ./standing { Margin, MarginClasses, MarginDays, Standing }
import ./verdict { Status }

pub fn add_routes(edit router: http.Router<Text>) {
  router.query("GET /eligibility", show_list)
  router.query("GET /eligibility.csv", export_list)
}

data Grading is http.Query {
  date: Day,
  close_classes: MarginClasses = 5,
  close_days: MarginDays = 30,
}

data Line {
  id: Int,
  name: Text,
  rank: Text,
  status: Status,
  lacks: List<Text>,
  standing: Flat<Standing>,
}

data Listing is Json { date: Day, students: List<Line> }

fn show_list(_: SignedIn<Text>, edit tx: Tx, grading: Grading) -> Listing {
  Listing { date: grading.date, students: draw_up(edit tx, grading) }
}

fn export_list(_: SignedIn<Text>, edit tx: Tx, grading: Grading) -> http.Response {
  var sheet = csv.Writer.for_people(',', [:general, :words, :words])
  sheet.write_row([
    "id", "name", "rank", "status", "suspended", "since", "classes", "days_in_grade",
    "months_in_grade", "age", "lacks", "last_failed",
  ])
  for line in draw_up(edit tx, grading) { sheet.write_row(line.cells()) }

  sheets.download("eligibility-{grading.date}.csv", sheet)
}

fn Line.cells(self) -> List<Text> {
  standing = @standing.value
  [
    "{@id}",
    @name,
    @rank,
    @status.name,
    if standing.suspended { "yes" } else { "no" },
    "{standing.since}",
    "{standing.figures.classes}",
    "{standing.figures.days_in_grade}",
    "{standing.figures.months_in_grade}",
    "{standing.figures.age}",
    @lacks.join("; "),
    if standing.last_failed is some(day) { "{day}" } else { "" },
  ]
}

// Returns a line for each student who had started by the date, by status, then rank, then name.
fn draw_up(edit tx: Tx, grading: Grading) -> List<Line> {
  var rank_names = Map<Level, Text>(), rules = Map<Level, Rule>(), lines = List<Line>()
  for rank in ranks.ladder(edit tx) {
    rank_names[rank.level.value] = rank.name
    if rank.rule is some(text) { rules[rank.level.value] = rule.parse_saved(text) }
  }

  margin = Margin { classes: grading.close_classes, days: grading.close_days }
  roster.each_for_grading(edit tx, grading.date, (id, record) => {
    found = verdict.judge(record, rules, grading.date, margin) else return
    rank = rank_names.get(found.standing.level) else panic("a foreign key keeps a student's rank")
    lines.push(Line {
      id,
      name: record.student.name,
      rank,
      status: found.status,
      lacks: found.lacks,
      standing: Flat(found.standing),
    })
  })

  lines.sorted_by(
    line => (Int(line.status), line.standing.value.level, alphabetical(line.name), line.id)
  )
}

// A name's place in the list ignores its case, its accents and any spaces around it.
fn alphabetical(name: Str) -> Text { text_search.fold(unicode.name_key(name)) }

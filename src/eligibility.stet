// The list that's drawn up before a grading.
import json { Json }
import text_search
import unicode
import server/db { Tx }
import server/http { SignedIn }
import server/sheets
import server/verbs { Verbs }
import ./dates { Day }
import ./line { Ladder, Line }
import ./ranks
import ./roster
import ./sheet
import ./standing { Margin, MarginClasses, MarginDays, default_margin }

pub fn add_routes(edit router: http.Router<Text>) {
  router.query("GET /eligibility", show_list)
  router.query("GET /eligibility.csv", export_list)
}

data Asked is http.Query {
  date: Day,
  close_classes: MarginClasses = default_margin.classes,
  close_days: MarginDays = default_margin.days,
}

data Listing is Json { date: Day, students: List<Line> }

fn show_list(_: SignedIn<Text>, edit tx: Tx, asked: Asked) -> Listing {
  Listing { date: asked.date, students: draw_up(edit tx, asked) }
}

fn export_list(_: SignedIn<Text>, edit tx: Tx, asked: Asked) -> http.Response {
  sheets.download("eligibility-{asked.date}.csv", sheet.of_list(draw_up(edit tx, asked)))
}

// Returns a line for each student who had started by the date, by status, then rank, then name.
fn draw_up(edit tx: Tx, asked: Asked) -> List<Line> {
  ladder = Ladder.of(ranks.load_all(edit tx))
  margin = Margin { classes: asked.close_classes, days: asked.close_days }
  var lines = List<Line>()
  roster.each_for_list(edit tx, asked.date, (id, record) => {
    lines.push(ladder.line_for(id, record, asked.date, margin) else return)
  })

  lines.sorted_by(
    line => (Int(line.status), line.standing.value.level, alphabetical(line.name), line.id)
  )
}

// A name's place in the list ignores its case, its accents and any spaces around it.
fn alphabetical(name: Str) -> Text { text_search.fold(unicode.name_key(name)) }

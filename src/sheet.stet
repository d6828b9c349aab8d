// The panel's sheets: the list, and a grading's results. A column is a row of a table here, and a
// match then has to say what its cell holds.
import csv { ColumnFormat }
import ./line { Line }
import ./panel { Graded }

// A column's name is its heading. `:words` keeps a spreadsheet from reading text as a number.
table ListColumn  | format: ColumnFormat {
  id              | :general
  name            | :words
  rank            | :words
  status          | :general
  suspended       | :general
  since           | :general
  classes         | :general
  days_in_grade   | :general
  months_in_grade | :general
  age             | :general
  lacks           | :general
  last_failed     | :general
}

fn ListColumn.cell(self, line: Line) -> Text {
  standing = line.standing.value
  match self {
    :id => "{line.id}"
    :name => line.name
    :rank => line.rank
    :status => line.status.name
    :suspended => if standing.suspended { "yes" } else { "no" }
    :since => "{standing.since}"
    :classes => "{standing.figures.classes}"
    :days_in_grade => "{standing.figures.days_in_grade}"
    :months_in_grade => "{standing.figures.months_in_grade}"
    :age => "{standing.figures.age}"
    :lacks => line.lacks.join("; ")
    :last_failed => if standing.last_failed is some(day) { "{day}" } else { "" }
  }
}

// A grading's sheet has these after the list's.
table ResultColumn | format: ColumnFormat {
  rule             | :words
  outcome          | :words
  new_rank         | :words
  reason           | :words
}

fn ResultColumn.cell(self, graded: Graded) -> Text {
  match self {
    :rule => graded.rule else ""
    :outcome => graded.outcome.name
    :new_rank => graded.new_rank else ""
    :reason => graded.reason else ""
  }
}

pub fn of_list(lines: [Line]) -> csv.Writer {
  var sheet = with_headings(added: [])
  for line in lines { sheet.write_row(list_cells(line)) }
  sheet
}

pub fn of_results(results: [Graded]) -> csv.Writer {
  var sheet = with_headings(added: ResultColumn.all)
  for graded in results {
    sheet.write_row(
      list_cells(graded.line.value) + ResultColumn.all.map(column => column.cell(graded))
    )
  }

  sheet
}

// Starts a sheet that has the list's columns, and then those that are added.
fn with_headings(added: [ResultColumn]) -> csv.Writer {
  formats = ListColumn.all.map(column => column.format) + added.map(column => column.format)
  var sheet = csv.Writer.for_people(',', formats)
  sheet.write_row(
    ListColumn.all.map(column => copy column.name) + added.map(column => copy column.name)
  )
  sheet
}

fn list_cells(line: Line) -> List<Text> { ListColumn.all.map(column => column.cell(line)) }

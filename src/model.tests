// Runs random changes on the server and on a plain model, which calls none of the server's code.
// This covers what the proofs stop at: the routes, the SQL, and putting the list and sheet
// together.
import csv
import keys
import random
import server/scenarios { Reply, TestClient, kill, start }
import ./samples { date }
import ./school {
  attend, details, enrolled, flunks, graded, id_of, is_refused, listed, merged, open_school, passes,
  promoted, put_rule, rows_at, school_keys, span, suspended, with_server,
}

with scenarios
with keys.Keys, KeyChecks = school_keys()

// There are few days, so that changes often fall on the same one, or on neighbors.
const days: List<Text> = [
  "2026-01-30", "2026-01-31", "2026-02-01", "2026-02-28", "2026-03-01", "2026-03-02", "2026-04-30",
  "2026-05-01",
]

const levels = [10, 20, 30]

// Dates are kept as text, which sorts as they do.
data Attended { id: Int, day: Text, minute: Int }
data Barred { id: Int, first: Text, last: Text? }
data Reached { id: Int, day: Text, level: Int }

// `seen` is the student's row of the panel's sheet, from just before the grading.
data Sat { grading: Int, day: Text, passed: Bool, seen: Text }

data Pupil {
  path: Text,
  name: Text,
  started: Text,
  classes: List<Attended> = [],
  suspensions: List<Barred> = [],
  promotions: List<Reached> = [],
  results: List<Sat> = [],
}

fn Attended.is_near(self, other: Attended) -> Bool {
  @day == other.day and (@minute - other.minute).abs() < 30
}

fn Barred.covers(self, day: Str) -> Bool { @first <= day and day <= (@last else "9999") }

fn Pupil.is_barred(self, day: Str) -> Bool { @suspensions.any(barred => barred.covers(day)) }

// A change is accepted exactly when this is still true after it.
fn Pupil.makes_sense(self) -> Bool {
  ranks = [Reached { id: 0, day: @started, level: 10 }] + @promotions.sorted_by(rank => rank.level)
  for i in 1..ranks.size {
    if ranks[i - 1].day >= ranks[i].day or ranks[i - 1].level >= ranks[i].level { return false }
  }

  @classes.all(class => @classes.count(other => class.is_near(other)) == 1)
    and @classes.all(class => class.day >= @started)
    and @suspensions.all(barred => barred.first >= @started)
    and @promotions.all(rank => not @is_barred(rank.day))
    and @results.all(sat => sat.day >= @started)
    and @results.all(sat => not sat.passed or @promotions.any(rank => rank.day == sat.day))
}

// Lives through the days one at a time, and returns the student's row of the sheet, from its name
// to its age, and then its last failure. Being close is turned off. White's rule is `classes >= 1`,
// Yellow's is `months_in_grade >= 1`, and Green has none.
fn Pupil.row_on(self, grading: Str) -> Text {
  var level = 10, since = @started, classes = 0, served = 0, failed = ""
  for each_day in date(@started).through(date(grading)) {
    day = "{each_day}"
    classes += @classes.count(class => class.day == day)
    if @results.any(sat => sat.day == day and not sat.passed) { failed = day }
    if @promotions.first_where(rank => rank.day == day) is some(rank) {
      (level, since, classes, served, failed) = (rank.level, day, 0, 0, "")
    }

    if day != grading and not @is_barred(day) { served += 1 }
  }

  (from, to) = (date(since), date(since).plus_days(served) else panic("too far"))
  months = Int(to.month) - Int(from.month) - Int(to.day < from.day)
  rank_and_status = match level {
    10 => "White|{if classes >= 1 { "eligible" } else { "not_yet" }}"
    20 => "Yellow|{if months >= 1 { "eligible" } else { "not_yet" }}"
    else => "Green|no_rule"
  }

  marked = if @is_barred(grading) { "yes" } else { "no" }
  age = if grading < "2026-05-01" { 15 } else { 16 }
  "{@name}|{rank_and_status}|{marked}|{since}|{classes}|{served}|{months}|{age}|{failed}"
}

// Makes one random change to the model, and sends the same one to the server.
fn Pupil.change(edit self, head: TestClient, edit rng: random.Rng) -> Reply? {
  at = rng.below(days.size)
  day = days[at]
  last: Text? = days.get(at + rng.below(3))
  match rng.below(14) {
    0..=4 => {
      minute = [0, 1, 30, 59][rng.below(4)]
      reply = attend(head, @path, day, "18:{minute.zero_pad(2)}")
      @classes.push(Attended { id: new_id(reply), day, minute })
      reply
    }
    5 | 6 => {
      reply = suspended(head, @path, day, last)
      @suspensions.push(Barred { id: new_id(reply), first: day, last })
      reply
    }
    7 | 8 => {
      level = levels[1 + rng.below(2)]
      reply = promoted(head, @path, day, level)
      @promotions.push(Reached { id: new_id(reply), day, level })
      reply
    }
    9 => {
      edit barred = try @suspensions.first()
      (barred.first, barred.last) = (day, last)
      head.put("{@path}/suspensions/{barred.id}", span(day, last))
    }
    10 => {
      @started = days[at / 3]
      head.put(@path, details(@name, started_on: @started))
    }
    11 => head.delete("{@path}/classes/{(try @classes.pop()).id}")
    12 => head.delete("{@path}/suspensions/{(try @suspensions.pop()).id}")
    else => head.delete("{@path}/promotions/{(try @promotions.pop()).id}")
  }
}

// Keeps a random change if it makes sense, and expects the server to do the same.
fn Pupil.try_change(edit self, head: TestClient, edit rng: random.Rng) {
  var changed = copy self
  reply = changed.change(head, edit rng) else return
  if changed.makes_sense() {
    expect reply.status() is 201 | 204
    self = changed
  } else {
    expect reply.status() == 409
  }
}

// Moves the twin's rows into the model with no ids, or returns the code that it's refused with.
fn Pupil.absorb(edit self, twin: Pupil) -> Text? {
  if not twin.promotions.is_empty() or not twin.results.is_empty() { return "has_history" }
  begun = twin.classes.map(class => class.day) + twin.suspensions.map(barred => barred.first)
  if begun.any(day => day < @started) { return "before_start" }
  spans = @suspensions.map(barred => (barred.first, barred.last))
  for barred in twin.suspensions {
    if spans.has((barred.first, barred.last)) { continue }
    @suspensions.push(Barred { ..copy barred, id: 0 })
  }

  if not @makes_sense() { return "suspended" }

  // Each of the twin's classes is new, or has an entry of the pupil's all to itself.
  own = copy @classes
  var unmatched = own.sorted_by(class => class.minute)
  for class in twin.classes.sorted_by(class => class.minute) {
    if own.any(other => other.is_near(class)) {
      _ = unmatched.remove(
        unmatched.find_where(other => other.is_near(class)) else return "unclear_classes"
      )
    } else {
      @classes.push(Attended { ..copy class, id: 0 })
    }
  }

  none
}

// Enrolls the pupil again, makes random changes to that record, and merges it or else removes it.
fn Pupil.merge_a_twin(edit self, head: TestClient, edit rng: random.Rng) {
  path = enrolled(head, details("Twin", started_on: days[0]))
  var twin = Pupil { path, name: "Twin", started: days[0] }, after = copy self
  for barred in @suspensions {
    if rng.below(2) == 0 { continue }  // The rest were recorded on both.
    id = suspended(head, twin.path, barred.first, barred.last).int_at("id")
    twin.suspensions.push(Barred { ..copy barred, id })
  }

  for _ in 0..rng.below(6) { twin.try_change(head, edit rng) }
  reply = merged(head, @path, twin.path)
  if after.absorb(twin) is some(code) {
    expect is_refused(reply, 409, code)
    check_record(head, twin)
    expect head.delete(twin.path).status() == 204
    return
  }

  expect reply.status() == 204 and head.get(twin.path).status() == 404
  shown = head.get(@path)
  entries = rows_at(shown, "classes", ["day", "starts_at"])
  for edit class in after.classes[@classes.size..] {
    at = entries.find("{class.day}|18:{class.minute.zero_pad(2)}:00") else panic("a class was lost")
    class.id = shown.int_at("classes.{at}.id")
  }

  // Two suspensions may have the same dates, so each takes the last row that isn't taken.
  var spans = rows_at(shown, "suspensions", ["first_day", "last_day"])
  for edit barred in after.suspensions[@suspensions.size..] {
    at = spans.find_last_where(dates => dates == "{barred.first}|{barred.last else "null"}")
      else panic("a suspension was lost")
    (barred.id, spans[at]) = (shown.int_at("suspensions.{at}.id"), "")
  }

  self = after
}

// Adds a result to the model, or returns the code that it's refused with.
fn Pupil.sit(edit self, day: Str, passed: Bool, named: Int?, has_reason: Bool) -> Text? {
  if @results.any(sat => sat.day == day) { return "already_graded" }
  if day < @started { return "before_start" }
  is_eligible = @row_on(day).contains("|eligible|")
  @results.push(Sat { grading: 0, day, passed, seen: "" })
  if not passed { return none }

  held = @promotions.filter(rank => rank.day <= day).map(rank => rank.level).max() else 10
  level = named else (held + 10)
  if not levels.has(level) { return "no_such_rank" }
  if @is_barred(day) { return "suspended" }
  @promotions.push(Reached { id: 0, day, level })
  if not @makes_sense() { return "out_of_order" }
  if is_eligible or has_reason { none } else { "needs_reason" }
}

// Sends a random grading, which may name a student twice.
fn grade(edit pupils: List<Pupil>, head: TestClient, edit rng: random.Rng) {
  day = days[rng.below(days.size)]
  var after = copy pupils, named = List<Int>(), sent = List<Text>(), refused = List<Text>()
  for _ in 0..=rng.below(2) {
    (who, passed, has_reason) = (rng.below(2), rng.below(2) == 0, rng.below(3) > 0)
    level = [10, 20, 25, 30].get(rng.below(8))
    reason: Str? = if has_reason { "Ready" } else { none }
    sent.push(if passed { passes(after[who].path, level, reason) } else { flunks(after[who].path) })
    code: Text? = if named.has(who) {
      "already_graded"
    } else {
      after[who].sit(day, passed, level, has_reason)
    }

    if code is some(text) { refused.push("{id_of(after[who].path)}|{text}") }
    named.push(who)
  }

  before = head.get("/eligibility.csv?date={day}")
  reply = graded(head, day, sent)
  if not refused.is_empty() {
    expect reply.status() == 409 and rows_at(reply, "refused", ["student", "code"]) == refused
    return
  }

  for who in named {
    edit pupil = after[who]
    edit sat = pupil.results.last() else panic("they've just sat it")
    (sat.grading, sat.seen) = (reply.int_at("id"), panel_row(before, pupil.name))
    if not sat.passed { continue }
    made = rows_at(head.get(pupil.path), "promotions", ["day"]).find(day) else panic("no promotion")
    edit rank = pupil.promotions.last() else panic("they've just passed")
    rank.id = head.get(pupil.path).int_at("promotions.{made}.id")
  }

  pupils = after
}

fn undo_grading(edit pupils: List<Pupil>, head: TestClient, edit rng: random.Rng) {
  gradings = pupils.flat_map(pupil => pupil.results.map(sat => sat.grading))
  undone = copy rng.choice(gradings) else return
  expect head.delete("/gradings/{undone}").status() == 204
  for edit pupil in pupils {
    sat = pupil.results.remove(pupil.results.find_where(sat => sat.grading == undone) else continue)
    if sat.passed { pupil.promotions.retain(rank => rank.day != sat.day) }
  }
}

fn panel_row(sheet: Reply, name: Str) -> Text {
  (csv.rows(sheet.body, ',').first_where(cells => cells[1] == name)
    else panic("no row"))[..12].join("|")
}

fn new_id(reply: Reply) -> Int {
  if reply.status() == 201 { reply.int_at("id") } else { 0 }
}

fn check_record(head: TestClient, pupil: Pupil) {
  shown = head.get(pupil.path)
  expect shown.text_at("started_on") == pupil.started
  expect rows_at(shown, "classes", ["id", "day"]).sorted()
    == pupil.classes.map(class => "{class.id}|{class.day}").sorted()
  expect rows_at(shown, "suspensions", ["id", "first_day", "last_day"]).sorted()
    == pupil.suspensions
      .map(barred => "{barred.id}|{barred.first}|{barred.last else "null"}")
      .sorted()
  expect rows_at(shown, "promotions", ["id", "day", "level"]).sorted()
    == pupil.promotions.map(rank => "{rank.id}|{rank.day}|{rank.level}").sorted()
  expect rows_at(shown, "results", ["grading", "day", "outcome"])
    == pupil.results
      .sorted_by(sat => sat.day)
      .map(sat => "{sat.grading}|{sat.day}|{if sat.passed { "passed" } else { "failed" }}")
  for sat in pupil.results {
    expect panel_row(head.get("/gradings/{sat.grading}/results.csv"), pupil.name) == sat.seen
  }
}

fn check_list_and_sheet(head: TestClient, pupils: [Pupil], grading: Str) {
  query = "date={grading}&close_classes=0&close_days=0"
  sheet = csv.rows(head.get("/eligibility.csv?{query}").body, ',')[1..]
  expect sheet.map(cells => "{cells[1..10].join("|")}|{cells[11]}").sorted()
    == pupils.filter(pupil => pupil.started <= grading).map(pupil => pupil.row_on(grading))

  lines = listed(head, query, [
    "id", "name", "rank", "status", "suspended", "since", "figures.classes",
    "figures.days_in_grade", "figures.months_in_grade", "figures.age", "last_failed",
  ])
  expect lines.map(row => row.replace("true", "yes").replace("false", "no").replace("null", ""))
    == sheet.map(cells => "{cells[..10].join("|")}|{cells[11]}")
}

test "the records, the gradings, the list and the sheet agree with a plain model" (seed: u32) {
  set_time_limit(4m)
  with_server(() => {
    head = open_school()
    _ = (put_rule(head, 10, "classes >= 1"), put_rule(head, 20, "months_in_grade >= 1"))
    var rng = random.new(seed), pupils = List<Pupil>()
    for name in ["Kim", "Lee"] {
      path = enrolled(head, details(name, started_on: days[1]))
      pupils.push(Pupil { path, name, started: days[1] })
    }

    for _ in 0..40 {
      match rng.below(12) {
        0..=3 => grade(edit pupils, head, edit rng)
        4 => undo_grading(edit pupils, head, edit rng)
        5 => pupils[rng.below(2)].merge_a_twin(head, edit rng)
        else => {}
      }

      pupils[rng.below(2)].try_change(head, edit rng)
    }

    kill()
    start([])
    for pupil in pupils { check_record(head, pupil) }
    for grading in days { check_list_and_sheet(head, pupils, grading) }
  })
}

# Belt promotion eligibility

An HTTP service on Postgres that tells a martial arts school who is ready for promotion. The head
instructor saves a rule for each rank, and instructors record attendance and suspensions. For any
grading date, it lists who is eligible, who is close and what each student lacks, as JSON or as a
sheet for the panel. The head instructor then records the grading's results, and what the panel saw
is kept with them.

## Running it

Build it with `stet release`, which writes the server to out/. It takes these settings:

| Setting | What it is |
|-|-|
| `DATABASE_URL` | A database on Postgres 14 or later. The server creates its tables. |
| `HEAD_NAME`, `HEAD_PASSWORD` | The head instructor's account. The server doesn't start until it has one. |
| `HOST`, `PORT`, `HOSTS` | Where it listens (127.0.0.1:8080 by default), and the names that it answers to. |

A school has one head instructor, whom no route can disable. They hand over to another instructor with
`POST /instructors/:id/make_head`, and stay on as an ordinary one. That applies at once, even to someone
who is signed in. A disabled instructor gets 409 `disabled`, and the head's own id changes nothing.

To replace a head who can't hand over, start the server with a new `HEAD_NAME`. The former head becomes
an ordinary instructor, disabled, and their sessions end. The new head may enable them. A `HEAD_NAME` that
already has an account, even a former head's, gives it nothing.

So a mistyped `HEAD_NAME` retires the real head, and correcting the setting isn't enough. To recover:

1. Log in under the mistyped name, with the `HEAD_PASSWORD` that the server was started with.
2. Find the real head's id in `GET /instructors`, and send `POST /instructors/:id/enable` and then
   `POST /instructors/:id/make_head`.
3. Log in as the real head, with their old password, and disable the mistyped account.

With `HEAD_NAME` and `HEAD_PASSWORD` set in your shell too:

```sh
api=http://127.0.0.1:8080
token=$(curl -s $api/login -d "name=$HEAD_NAME" --data-urlencode "password=$HEAD_PASSWORD" |
  sed 's/.*"token":"\([^"]*\)".*/\1/')
call() { curl -s -w '\n' -H "Authorization: Bearer $token" -X "$1" "$api$2" ${3:+--json "$3"}; }

call PUT /ranks/10 '{"name": "White"}'
call PUT /ranks/10/rule '{"rule": "classes >= 3 and months_in_grade >= 6 and age >= 12"}'
call POST /students '{"name": "Kim", "born_on": "2012-05-01", "started_on": "2026-01-01", "first_level": 10}'
call POST /students/1/classes '{"day": "2026-01-05", "starts_at": "18:00"}'
call POST /students/1/suspensions '{"first_day": "2026-03-01", "last_day": "2026-03-10"}'
call GET '/eligibility?date=2026-07-01'
call GET '/eligibility.csv?date=2026-07-01'
```

Kim is then `close`, and lacks "2 more classes (has 1 of 3)" and "1 more month in grade (has 5 of 6)".

## Rules

A rank's rule says when someone who holds that rank is ready to leave it. It compares these figures
with whole numbers, by `=`, `!=`, `<`, `<=`, `>`, `>=` or `in (…)`, and joins the comparisons with
`and`, `or`, `not` and parentheses.

| Figure | On the grading date |
|-|-|
| `classes` | The classes attended since the last promotion. |
| `days_in_grade` | The days since the last promotion, or since the student started, less those spent suspended. |
| `months_in_grade` | The whole calendar months that those days would have filled without a break. |
| `age` | The student's age in whole years. |

A student's status is `eligible`, `close`, `not_yet`, or `no_rule` if their rank has none. They're
close if `close_classes` more classes (5 by default) and `close_days` more days (30) would make up
what they lack. Those days begin with the grading date. They all add to age, but only those that no
recorded suspension covers add to time in grade.

If a student who still has a way to pass will go over an upper limit on age at their next birthday,
their `lacks` ends with all that they'd lack a year older, with their other figures unchanged. Under
`classes >= 60 or (classes >= 48 and age <= 13)`, a 13-year-old lacks "48 more classes (has 0 of 48)" and
"from age 14: 60 more classes (has 0 of 60)". If every way would be out of reach, it ends with "from age
14: no way to pass". Nothing is added if they'd lack nothing, or the same as now, and their status is
the same either way. Only age, and only the next birthday, is looked at. So nothing warns of a later
birthday, or of an upper limit on classes or time in grade.

A line's `last_failed` is the day of the student's latest failure among the days whose classes count,
or null. It doesn't affect their status, and rules can't use it.

## Gradings

```sh
call PUT /ranks/20 '{"name": "Yellow"}'
call POST /gradings '{"day": "2026-07-01", "results": [{"student": 1, "outcome": "passed", "reason": "Trained at another club"}]}'
call GET /gradings/1/results.csv
```

A grading has 1 to 300 results, each `passed` or `failed`, and any of them may have a `reason` of up to
200 characters. A pass promotes the student on that day, to its `level` or else to the next rank up.
Each student is judged as that day's list showed them, with the default margins.

If any result is refused, nothing is saved. The reply is 409 `results_refused`, and its list `refused`
has the `student` and `code` of each, in the order sent. The code is the first of these that applies:

| Code | When |
|-|-|
| `no_such_student` | |
| `already_graded` | They have a result on that day, in another grading or earlier in this one. |
| `before_start` | |
| `no_such_rank` | A pass's level doesn't exist, or it has none and no rank is higher. |
| `suspended`, `out_of_order` | A single promotion would be refused so. |
| `needs_reason` | A pass has no reason, and the student isn't `eligible`. |

A saved result has the student's line of the list as they were judged, and `rule`, `outcome`,
`new_level`, `new_rank` and `reason`. No later change alters it. Undoing a grading removes its results
and the promotions that it made, and removing one of those by itself gets 409 `from_grading`. Removing a
student removes their results, and the grading stays.

## Merging a student who was enrolled twice

```sh
call POST /students/1/merge '{"duplicate": 2}'
```

That moves the duplicate's classes and suspensions to the student, under new ids, removes the duplicate,
and gives 204. The student keeps their own details, promotions and results. A class that's in both
records, less than 30 minutes apart, is kept once, as the student had it. So is a suspension with the
same first and last days in both, or with the same first day and no end.

A merge that's refused changes neither record. The first of these that applies gives the reply:

| Reply | When |
|-|-|
| 400 | The two ids are the same. |
| 404 | Either record doesn't exist. |
| 409 `has_history` | The duplicate has a promotion or a grading result. |
| 409 `before_start` | It has a class or a suspension from before the student's start. |
| 409 `record_full` | The student would have too many classes or suspensions. |
| 409 `suspended` | One of its suspensions covers one of the student's promotions. Correct whichever is wrong. |
| 409 `unclear_classes` | One entry would stand for two classes, as the student's 18:00 would for the duplicate's 17:45 and 18:15. Remove whichever is wrong. |

## Routes

All but `/login` and `/healthz` need a bearer token. Only the head instructor may call those in bold.

| Route | Body or query |
|-|-|
| `POST /login`, `POST /logout` | `name` and `password`, to log in |
| `POST /password` | `old_password`, `new_password` |
| **`GET`, `POST /instructors`** | `name`, `password` |
| **`POST /instructors/:id/disable`, `…/enable`, `…/make_head`** | |
| `GET /ranks`, **`PUT`, `DELETE /ranks/:level`** | `name`. A higher level is a higher rank. |
| **`PUT`, `DELETE /ranks/:level/rule`** | `rule` |
| `GET /students` | `limit`, and the last page's `next` as `after` |
| `GET /students/:id` | The reply has their classes, suspensions, promotions and results. |
| **`POST /students`, `PUT`, `DELETE /students/:id`** | `name`, `born_on`, `started_on`, `first_level` |
| **`POST /students/:id/merge`** | `duplicate`, the other record's id |
| `POST /students/:id/classes`, `DELETE …/classes/:id` | `day`, `starts_at` |
| `POST /students/:id/suspensions`, `PUT`, `DELETE …/suspensions/:id` | `first_day`, and `last_day` if it has an end |
| **`POST /students/:id/promotions`, `DELETE …/promotions/:id`** | `day`, `level` |
| `GET /eligibility`, `GET /eligibility.csv` | `date`, and optionally `close_classes` and `close_days` |
| **`POST /gradings`** | `day`, and `results`, each with `student`, `outcome`, and optionally `level` and `reason` |
| `GET /gradings` | `limit` and `after`. The latest day is first, and each has its counts `passed` and `failed`. |
| `GET /gradings/:id`, `GET …/results.csv`, **`DELETE /gradings/:id`** | |

A class that starts less than 30 minutes before or after another of that student's on the same day
gets 409 `already_recorded`. Exactly 30 minutes apart is two classes.

It's safe to send a change to a rank, a student or a grading again with the same `idempotency-key`
header.
NOTES.md has the smaller rules, and the choices that were made where SPEC.md is silent.

## What's proved, and what's tested

### Proved

The proofs are about the code that works things out. They assume that Stet's libraries do as they say.
These jobs around that code are only tested:

- Reading a request or a rule's text, and loading and saving data.
- Handing that code the right student, rules, date and margins, and making the change that a route names.
- Copying its answers into the list, the sheets and a grading's saved results.
- The routes' own checks, such as for a date in the future, a start before birth, a student who doesn't
  exist, or one who is named twice.

A student's figures, for any record and date:

- Their rank is the last one that they had reached, and they're marked as suspended exactly when a
  suspension covers the date.
- Days in grade are the days since the last promotion that no suspension covers, so overlapping
  suspensions never cost a day twice. Months in grade are the whole calendar months that those days
  fill. As time passes at one rank, neither ever falls, and both stand still during a suspension.
- The class count is the classes after the last promotion, up to the grading date. On the day of a
  promotion, it and the days and months in grade are all 0.
- `last_failed` is the latest failure after the last promotion, up to the grading date, if there is one.
- Age is the number of birthdays that they've had.
- To be quick, the list loads only the classes from the start of a student's rank up to the date.
  Leaving out the others changes no figure or status.

Rules, and what a student lacks:

- A rule is accepted exactly when all it does is compare figures with whole numbers from 0 to
  1,000,000, and it isn't nested too deeply. None is saved without being accepted.
- A student is eligible exactly when the rule of the rank that they held that day is true of their
  figures. src/meaning.stet spells out "true of".
- A student is told that they lack something exactly when their rank has a rule that they don't pass.
  They do miss each limit that's named, and they can't pass without making up what's listed for today.
- Making it up is enough, unless they go over an upper limit meanwhile, as by turning 14 under
  `age <= 13` or `age != 14`. So a student who is close may never pass. What's added about their next
  birthday changes no status or figure. That it's added when it should be, and is right, is only tested.
- They're close exactly when the margin's classes and days would make up what they lack, and a
  suspended day adds nothing to their time in grade.
- A choice ("either … or …") never has another choice as an option, and no two of its options are
  both just a minimum, or both just a maximum, for one figure. It leaves out an option whose upper limit
  they've already passed, unless that's so of every option. It may still offer one that they can't
  finish before they pass its limit.
- No upper limit that's named is below zero, and no choice offers an option that needs one, or `false`.
- Judging a student never crashes, unless it runs out of stack.
- Only tested: putting what they lack into words, keeping the other options when they've passed the
  limits of all, and that the deepest rule doesn't run out of stack.

Each result of a grading:

- It's accepted exactly when none of the codes in the table, from `already_graded` down, applies.
  Otherwise it gets the first that does. One that's accepted can be added to the student's record.
- Nobody passes without a reason unless they're eligible that day. A pass goes to the level that was
  named, or else to the next rank up.
- What's kept is the student's line of that day's list with the default margins, the text of their
  rank's rule, the new rank's name, and the outcome and reason that were sent.

Changes to a student's record:

- No change puts a promotion inside a suspension, ranks out of order, or anything before the student's
  start. Nor does any put a class less than 30 minutes from another on that day.
- No change leaves a pass without its promotion, or with a second promotion or result on its day.
- While the student is enrolled, only undoing a grading alters their results. That removes just its own
  result, and for a pass, its promotion. Removing the student deletes them all, which is only tested.
- A class, a suspension, a promotion, a result or a correction is accepted exactly when it keeps those
  rules, the record has room, and a result is the only one of its day and its grading. It's then in the
  record, with its promotion if it's a pass, and nothing else has changed.
- Amending or removing an entry changes only that entry. A promotion can be removed exactly when no
  grading made it.
- Which code a refused change gets is only tested, beyond what's said here of gradings and merges.

Merging:

- No class is lost. What's proved is that the student keeps all of their own, has an entry less than 30
  minutes from each of the duplicate's, and gains none that neither record had. That one entry never
  stands for two classes is checked on every merge.
- No suspended day is lost or added. The student keeps their own suspensions, and gets each of the
  duplicate's unless they had one with the same days, so none of theirs gains a copy.
- Nothing else in the student's record changes, and it stays within its limits. A merge that's refused
  changes nothing in it.
- It gets `has_history` or `before_start` exactly when the table of replies says. It gets `suspended`
  only if a promotion is covered, and `record_full` only if the student would have too many
  suspensions, or the two records' classes add up to more than the limit.
- Only tested: that a merge goes ahead whenever it should, that a class in both records counts once
  toward the limit, and that the duplicate is removed in the same step.

Routes:

- All but `/login` and `/healthz` ask for a signed-in instructor. The list of accounts asks for the
  head instructor, and so does every route that writes, except those for classes, suspensions and
  one's own session or password. Checking a password, a token and a role is only tested.

### Checked as it runs

After each change to a record, the server checks that it keeps the rules on promotions, passes and the
student's start, and that it reads back from the database as it was saved. The database refuses an
exact repeat of a class, two promotions on one day, a start before birth, and a rank that doesn't exist.

It also refuses two results on one day, a pass without its promotion, a start that's moved past a result,
a line that passes someone who wasn't eligible and has no reason, and any edit to what a panel saw. So a
build from before gradings can't break those rules while it's still serving.

Each merge checks that the record will show as many separate classes as the two did together, so that
no entry stands for two. src/record_merge.tests compares that count with a search of every selection.

### Only tested

- src/model.tests makes random changes, gradings and merges through the routes, and compares the
  refusals, the saved records and results, the list and the sheet with a plain day-by-day model. That the
  sheet says the same as the list isn't proved, and nor is the list's order, or that it has every student.
- A grading is saved or undone in one transaction. src/gradings.tests races that with copies of itself,
  and with changes that clash with it.
- A merge is saved, and its duplicate removed, in one transaction. src/merging.tests races that with
  other merges, and with changes to either record.
- src/wording.tests reads the words for what a student lacks back as a rule, and checks that they ask
  for the same, today and after the next birthday. It also checks that the options which are left out
  don't change who is close, and that regrouping a choice doesn't change its words.
- src/instructors.tests checks that there's just one head instructor, who is enabled and the right one,
  after random starts, handovers and changes to accounts, and after two copies start at once. It races a
  handover with other changes to accounts, and with a start.
- src/roster.tests and src/students.tests race changes that clash, and src/main.tests tries every
  route as a stranger and as an instructor.
- test/large_school.py compares the built server's list and sheet for 2,000 students with a day-by-day
  count, and needs `psql`. slow/huge_school.sh does so for 20,000, whose list takes 2 to 4 seconds.
  It also records, races and undoes the largest grading. slow/full_grading.sh does so with 300 full
  records, which take about 8 seconds to grade and 2 to undo. All three also race merges, and merge a
  full record, which takes about a second.

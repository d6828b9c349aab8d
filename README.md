# Belt promotion eligibility

This is an HTTP service that tells a martial arts school who is ready for promotion. The head
instructor saves a rule for each rank, and instructors record classes and suspensions. For any grading
date, it lists who is eligible, who is close and what each student lacks, as JSON or as a sheet for the
panel. The head instructor then records the grading's results. Its data is kept in Postgres.

## Getting your first list

You need Stet, Postgres and curl. Start the server from this folder, with a name and a password for the
head instructor. It starts a database of its own, which is empty the first time.

```sh
HEAD_NAME=sensei HEAD_PASSWORD='a long first password' stet run
```

Once it's listening, open a second terminal and log in. This also defines `call`, which sends a request
as the head instructor.

```sh
api=http://127.0.0.1:8080
token=$(curl -s $api/login -d name=sensei --data-urlencode 'password=a long first password' |
  sed 's/.*"token":"\([^"]*\)".*/\1/')
call() { curl -s -w '\n' -H "Authorization: Bearer $token" -X "$1" "$api$2" ${3:+--json} ${3:+"$3"}; }
```

Add a rank and its rule, enroll Kim, record a class and a suspension for her, and ask for the list.

```sh
call PUT /ranks/10 '{"name": "White"}'
call PUT /ranks/10/rule '{"rule": "classes >= 3 and months_in_grade >= 6 and age >= 12"}'
call POST /students '{"name": "Kim", "born_on": "2012-05-01", "started_on": "2026-01-01", "first_level": 10}'
call POST /students/1/classes '{"day": "2026-01-05", "starts_at": "18:00"}'
call POST /students/1/suspensions '{"first_day": "2026-03-01", "last_day": "2026-03-10"}'
call GET '/eligibility?date=2026-07-01'
```

The last call returns this, on one line. Kim has had her rank for six months, but the suspension paused
her clock for ten days.

```json
{"date": "2026-07-01", "students": [{
  "id": 1, "name": "Kim", "rank": "White", "status": "close",
  "lacks": ["2 more classes (has 1 of 3)", "1 more month in grade (has 5 of 6)"],
  "level": 10, "since": "2026-01-01", "suspended": false,
  "figures": {"classes": 1, "days_in_grade": 171, "months_in_grade": 5, "age": 14},
  "last_failed": null}]}
```

The panel's sheet is the same list as CSV.

```sh
call GET '/eligibility.csv?date=2026-07-01'
```

## Rules

A rank's rule says when someone who holds that rank is ready to leave it. It compares these figures
with whole numbers, by `=`, `!=`, `<`, `<=`, `>`, `>=` or `in (…)`, and joins the comparisons with
`and`, `or`, `not` and parentheses.

| Figure | On the grading date |
|-|-|
| `classes` | The classes attended since the last promotion. |
| `days_in_grade` | The days since the last promotion, or since the student started, less those spent suspended. |
| `months_in_grade` | The whole calendar months that those days would have filled without a break. |
| `age` | The student's age in whole years. |

A student's status is `eligible`, `close`, `not_yet`, or `no_rule` if their rank has none. They're
close if `close_classes` more classes (5 by default) and `close_days` more days (30) would make up
what they lack. Those days begin with the grading date. They all add to age, but only those that no
recorded suspension covers add to time in grade. A student may go over an upper limit before they make
up what they lack, as by turning 14 under `age <= 13`, so one who is close may never pass.

If a student who still has a way to pass will go over an upper limit on age at their next birthday,
their `lacks` ends with all that they'd lack a year older, with their other figures unchanged. Under
`classes >= 60 or (classes >= 48 and age <= 13)`, a 13-year-old lacks "48 more classes (has 0 of 48)" and
"from age 14: 60 more classes (has 0 of 60)". If every way would be out of reach, it ends with "from age
14: no way to pass". Nothing is added if they'd lack nothing, or the same as now, and their status is
the same either way. Only age, and only the next birthday, is looked at. So nothing warns of a later
birthday, or of an upper limit on classes or time in grade.

A line's `last_failed` is the day of the student's latest failure among the days whose classes count,
or null. It doesn't affect their status, and rules can't use it.

## Gradings

This carries on from the example above. It passes Kim although she isn't eligible, so it gives a reason.

```sh
call PUT /ranks/20 '{"name": "Yellow"}'
call POST /gradings '{"day": "2026-07-01", "results": [{"student": 1, "outcome": "passed", "reason": "Trained at another club"}]}'
call GET /gradings/1/results.csv
```

A grading has 1 to 300 results, each `passed` or `failed`, and any of them may have a `reason` of up to
200 characters. A pass promotes the student on that day, to its `level` or else to the next rank up.
Each student is judged as that day's list showed them, with the default margins.

If any result is refused, nothing is saved. The reply is 409 `results_refused`, and its list `refused`
has the `student` and `code` of each, in the order sent. The code is the first of these that applies:

| Code | When |
|-|-|
| `no_such_student` | |
| `already_graded` | They have a result on that day, in another grading or earlier in this one. |
| `before_start` | |
| `no_such_rank` | A pass's level doesn't exist, or it has none and no rank is higher. |
| `suspended`, `out_of_order` | A single promotion would be refused so. |
| `needs_reason` | A pass has no reason, and the student isn't `eligible`. |

A saved result has the student's line of the list as they were judged, and `rule`, `outcome`,
`new_level`, `new_rank` and `reason`. No later change alters it. Undoing a grading removes its results
and the promotions that it made, and removing one of those by itself gets 409 `from_grading`. Removing a
student removes their results, and the grading stays.

## Merging a student who was enrolled twice

This enrolls Kim a second time, as student 2, records a class there, and merges that record into her first.

```sh
call POST /students '{"name": "Kimberly", "born_on": "2012-05-01", "started_on": "2026-01-01", "first_level": 10}'
call POST /students/2/classes '{"day": "2026-01-12", "starts_at": "18:00"}'
call POST /students/1/merge '{"duplicate": 2}'
```

A merge moves the duplicate's classes and suspensions to the student, under new ids, removes the duplicate,
and gives 204. The student keeps their own details, promotions and results. A class that's in both
records, less than 30 minutes apart, is kept once, as the student had it. So is a suspension with the
same first and last days in both, or with the same first day and no end.

A merge that's refused changes neither record. The first of these that applies gives the reply:

| Reply | When |
|-|-|
| 400 | The two ids are the same. |
| 404 | Either record doesn't exist. |
| 409 `has_history` | The duplicate has a promotion or a grading result. |
| 409 `before_start` | It has a class or a suspension from before the student's start. |
| 409 `record_full` | The student would have too many classes or suspensions. |
| 409 `suspended` | One of its suspensions covers one of the student's promotions. Correct whichever is wrong. |
| 409 `unclear_classes` | One entry would stand for two classes, as the student's 18:00 would for the duplicate's 17:45 and 18:15. Remove whichever is wrong. |

## Routes

All but `/login` and `/healthz` need a bearer token. Only the head instructor may call those in bold.

| Route | Body or query |
|-|-|
| `POST /login`, `POST /logout` | `name` and `password`, to log in |
| `POST /password` | `old_password`, `new_password` |
| **`GET`, `POST /instructors`** | `name`, `password` |
| **`POST /instructors/:id/disable`, `…/enable`, `…/make_head`** | |
| `GET /ranks`, **`PUT`, `DELETE /ranks/:level`** | `name`. A higher level is a higher rank. |
| **`PUT`, `DELETE /ranks/:level/rule`** | `rule` |
| `GET /students` | `limit`, and the last page's `next` as `after` |
| `GET /students/:id` | The reply has their classes, suspensions, promotions and results. |
| **`POST /students`, `PUT`, `DELETE /students/:id`** | `name`, `born_on`, `started_on`, `first_level` |
| **`POST /students/:id/merge`** | `duplicate`, the other record's id |
| `POST /students/:id/classes`, `DELETE …/classes/:id` | `day`, `starts_at` |
| `POST /students/:id/suspensions`, `PUT`, `DELETE …/suspensions/:id` | `first_day`, and `last_day` if it has an end |
| **`POST /students/:id/promotions`, `DELETE …/promotions/:id`** | `day`, `level` |
| `GET /eligibility`, `GET /eligibility.csv` | `date`, and optionally `close_classes` and `close_days` |
| **`POST /gradings`** | `day`, and `results`, each with `student`, `outcome`, and optionally `level` and `reason` |
| `GET /gradings` | `limit` and `after`. The latest day is first, and each has its counts `passed` and `failed`. |
| `GET /gradings/:id`, `GET …/results.csv`, **`DELETE /gradings/:id`** | |

A class that starts less than 30 minutes before or after another of that student's on the same day
gets 409 `already_recorded`. Exactly 30 minutes apart is two classes. Removing a student deletes their
whole record.

It's safe to send a change to a rank, a student or a grading again with the same `idempotency-key`
header. NOTES.md has the smaller rules and the limits.

## Running it for a school

`stet release` writes the server to out/main, beside the files to ship with it. It takes these settings:

| Setting | What it is |
|-|-|
| `DATABASE_URL` | A database on Postgres 14 or later. The server creates its tables. |
| `HEAD_NAME`, `HEAD_PASSWORD` | The head instructor's account. The server doesn't start until it has one. |
| `HOST`, `PORT`, `HOSTS` | Where it listens (127.0.0.1:8080 by default), and the names that it answers to. |

These times are for a release, and were measured with the scripts in slow/, on four cores that also ran
Postgres. On another machine, or with a development build, they may be two or three times as long.

| Job | Seconds |
|-|-|
| The list or its sheet, for 20,000 students | 1.2 to 2.8 |
| Merging a record that has 20,000 classes | about 1 |
| Grading 300 students who each have 20,000 classes | 5.5, and 1.2 to undo |

### Changing the head instructor

A school has one head instructor, whom no route can disable. They hand over to another instructor with
`POST /instructors/:id/make_head`, and stay on as an ordinary one. That applies at once, even to someone
who is signed in. A disabled instructor gets 409 `disabled`, and the head's own id changes nothing.

To replace a head who can't hand over, start the server with a new `HEAD_NAME`. The former head becomes
an ordinary instructor, disabled, and their sessions end. The new head may enable them. A `HEAD_NAME` that
already has an account, even a former head's, gives it nothing.

So a mistyped `HEAD_NAME` retires the real head, and correcting the setting isn't enough. To recover:

1. Log in under the mistyped name, with the `HEAD_PASSWORD` that the server was started with.
2. Find the real head's id in `GET /instructors`, and send `POST /instructors/:id/enable` and then
   `POST /instructors/:id/make_head`.
3. Log in as the real head, with their old password, and disable the mistyped account.

## What's proved, and what's only tested

`stet prove --thorough` checks the proofs, and `stet test --thorough --scripts` runs the tests, which need
Python and `psql`. `stet prove --list-claims` shows each claim exactly.

### Proved

The proofs are about the code that works things out, and assume that Stet's libraries do as they say.

- **Figures.** A student's rank, classes, time in grade and age are as described above, for any record and
  date. Overlapping suspensions never cost a day twice, and a promotion starts the new rank from nothing.
- **Status.** A student is eligible exactly when their rank has a rule that's true of their figures. One
  who falls short of it is close exactly when the margin would make up what they lack. No rule is saved
  unless all it does is compare figures with whole numbers.
- **What a student lacks.** They miss every limit that's found for today, and can't pass without making up
  what's found. Making it up is enough, unless they go over an upper limit meanwhile.
- **Gradings.** A result gets the first code that applies, from `already_graded` down, or else is accepted.
  Nobody passes without a reason unless they're eligible, and what's kept is their line of that day's list.
- **Records.** No change puts a promotion inside a suspension, ranks out of order, anything before the
  student's start, or a class less than 30 minutes from another on that day. None leaves a pass without
  its promotion. While a student is enrolled, only undoing a grading alters their results.
- **Merging.** The student keeps their own classes, and has an entry less than 30 minutes from each of the
  duplicate's. No suspended day is lost or added, and none of their suspensions gains a copy.
- **Routes.** All but `/login` and `/healthz` ask for a signed-in instructor, and those in bold above ask
  for the head instructor.

### Checked as it runs

- After each change to a record, the server checks the rules on promotions, passes and the student's
  start, and that the record reads back as it was saved.
- Each merge checks that no entry stands for two classes.
- The database itself refuses an exact repeat of a class, two promotions or results on one day, a pass
  without its promotion or a reason that it needs, and any edit to what a panel saw.

### Only tested

- **The code around the proofs** reads requests and rules, loads and saves data, hands
  the proved code the right student, rules, date and margins, and copies its answers into the list, the
  sheets and saved results. src/model.tests compares the whole server with a plain day-by-day model.
- **The list as a whole** has every student, in order, and the sheet says the same. test/large_school.py
  checks the built server's list for 2,000 students, and slow/huge_school.sh for 20,000.
- **The words** for what a student lacks are read back as a rule, and have to ask for the same. Tests also
  cover the "from age 14" lines, a choice whose options are all out of reach, and the deepest rule.
- **Refusals** are mostly left to tests. That includes a date in the future, a student who is missing or
  named twice, which code a refused change gets, and that a merge goes ahead whenever it should.
- **Requests that clash** are sent at the same time. A grading, or a merge and the removal of its
  duplicate, has to be saved whole or not at all.
- **Accounts** have no proofs. Tests check passwords, tokens and roles, and that there's one enabled head.

# Belt promotion eligibility

An HTTP service on Postgres that tells a martial arts school who is ready for promotion. The head
instructor saves a rule for each rank, and instructors record attendance and suspensions. For any
grading date, it lists who is eligible, who is close and what each student lacks, as JSON or as a
sheet for the panel.

## Running it

Build it with `stet release`, which writes the server to out/. It takes these settings:

| Setting | What it is |
|-|-|
| `DATABASE_URL` | A database on Postgres 14 or later. The server creates its tables. |
| `HEAD_NAME`, `HEAD_PASSWORD` | The head instructor's account, which is added at the first start. |
| `HOST`, `PORT`, `HOSTS` | Where it listens (127.0.0.1:8080 by default), and the names that it answers to. |

With `HEAD_NAME` and `HEAD_PASSWORD` set in your shell too:

```sh
api=http://127.0.0.1:8080
token=$(curl -s $api/login -d "name=$HEAD_NAME" --data-urlencode "password=$HEAD_PASSWORD" |
  sed 's/.*"token":"\([^"]*\)".*/\1/')
call() { curl -s -w '\n' -H "Authorization: Bearer $token" -X "$1" "$api$2" ${3:+--json "$3"}; }

call PUT /ranks/10 '{"name": "White"}'
call PUT /ranks/10/rule '{"rule": "classes >= 3 and months_in_grade >= 6 and age >= 12"}'
call POST /students '{"name": "Kim", "born_on": "2012-05-01", "started_on": "2026-01-01", "first_level": 10}'
call POST /students/1/classes '{"day": "2026-01-05", "starts_at": "18:00"}'
call POST /students/1/suspensions '{"first_day": "2026-03-01", "last_day": "2026-03-10"}'
call GET '/eligibility?date=2026-07-01'
call GET '/eligibility.csv?date=2026-07-01'
```

Kim is then `close`, and lacks "2 more classes (has 1 of 3)" and "1 more month in grade (has 5 of 6)".

## Rules

A rank's rule says when someone who holds that rank is ready to leave it. It compares these figures
with whole numbers, by `=`, `!=`, `<`, `<=`, `>`, `>=` or `in (…)`, and joins the comparisons with
`and`, `or`, `not` and parentheses.

| Figure | On the grading date |
|-|-|
| `classes` | The classes attended since the last promotion. |
| `days_in_grade` | The days since the last promotion, or since the student started, less those spent suspended. |
| `months_in_grade` | The whole calendar months that those days would have filled without a break. |
| `age` | The student's age in whole years. |

A student's status is `eligible`, `close`, `not_yet`, or `no_rule` if their rank has none. They're
close if `close_classes` more classes (5 by default) and `close_days` more days (30) would make up
what they lack.

## Routes

All but `/login` and `/healthz` need a bearer token. Only the head instructor may call those in bold.

| Route | Body or query |
|-|-|
| `POST /login`, `POST /logout` | `name` and `password`, to log in |
| `POST /password` | `old_password`, `new_password` |
| **`GET`, `POST /instructors`** | `name`, `password` |
| **`POST /instructors/:id/disable`, `…/enable`** | |
| `GET /ranks`, **`PUT`, `DELETE /ranks/:level`** | `name`. A higher level is a higher rank. |
| **`PUT`, `DELETE /ranks/:level/rule`** | `rule` |
| `GET /students` | `limit`, and the last page's `next` as `after` |
| `GET /students/:id` | The reply has their classes, suspensions and promotions. |
| **`POST /students`, `PUT`, `DELETE /students/:id`** | `name`, `born_on`, `started_on`, `first_level` |
| `POST /students/:id/classes`, `DELETE …/classes/:id` | `day`, `starts_at` |
| `POST /students/:id/suspensions`, `PUT`, `DELETE …/suspensions/:id` | `first_day`, and `last_day` if it has an end |
| **`POST /students/:id/promotions`, `DELETE …/promotions/:id`** | `day`, `level` |
| `GET /eligibility`, `GET /eligibility.csv` | `date`, and optionally `close_classes` and `close_days` |

It's safe to send a change to a rank or a student again with the same `idempotency-key` header.
NOTES.md has the smaller rules, and the choices that were made where SPEC.md is silent.

## What's proved, and what's tested

Proved, for any student's record:

- Days in grade are the days since the last promotion that no suspension covers. So a suspension
  never takes away time that was served, and overlapping ones never cost a day twice.
- The class count is the classes after the last promotion, up to the grading date. On the day of a
  promotion, both it and the days in grade are 0.
- A student is judged eligible exactly when the filter for the rank that they held that day passes on
  those figures. Reading a rule's text, and giving the filter each figure by its name, are only tested.
- No change to a record leaves a promotion inside a suspension, whichever was recorded first. That
  other promotions and suspensions are accepted is only tested.
- A class that's already in a student's record is refused. A unique key in the database refuses it too.

Only tested: months in grade and age, who is close, what a student lacks, loading and saving records,
putting the list and the sheet together, who may call each route, and requests that arrive at once.
test/large_school.py compares the built server's list and sheet for 2,000 students with a day-by-day
count, and needs `psql`. slow/huge_school.sh does so for 20,000, whose list takes 2 to 3 seconds.

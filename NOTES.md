# Notes

## Rules that must always hold

1. A student is listed as eligible exactly when their rank's saved rule passes on their figures for
   the grading date.
2. Time in grade is the days since the last promotion, less the days spent suspended. A suspension
   never takes away time that was served, and overlapping suspensions never cost a day twice.
3. A promotion starts the new rank with no time in grade and no classes.
4. No promotion is dated inside a suspension, whichever of the two was recorded first.
5. No class is ever accepted less than 30 minutes from another of that student's on that day, even
   when both are sent at once.
6. The panel's sheet says the same as the list.
7. Only instructors see or record anything, and only the head instructor saves rules, promotes
   or merges students, records or undoes gradings and manages accounts.
8. Once the server has started, exactly one account has the head instructor's rights, and it's enabled,
   whatever is sent at the same time.
9. A suspended day never brings a student closer in time in grade.
10. No way to pass that's still open to a student is left out of what they're told.
11. Every saved pass has exactly its one promotion, and a grading is saved or undone whole or not at
    all, whatever is sent at the same time.
12. No grading passes a student who wasn't eligible, unless it gives a reason.
13. A saved result never changes until its grading or its student is removed.
14. A merge loses no class that the student attended, and no day on which they were suspended. It
    never adds a copy of a suspension that the student has.
15. A merge happens whole or not at all, whatever is sent at the same time. One that's refused changes
    neither record.

## Other rules

### Records

- Nothing in a record is dated before the student's start. A student who joins with a rank is enrolled
  at it, with the day that they reached it as their start.
- A class, a promotion, a grading or a start can't be dated in the future, though a suspension can. The
  school's time zone isn't known, so a day has begun once it has anywhere.
- Each promotion is later and higher than the rank before it, and may skip ranks. One that was missed
  can be added between two others.
- To record a suspension that would cover a promotion, first remove the promotion, or undo the grading
  that made it.
- Classes that an earlier version saved less than 30 minutes apart each count, and block no other change
  to the record. But if they're in a duplicate, a merge keeps that class once, by rule 5.
- A class or a suspension that's in both records of a merge counts once toward the limit. No other
  suspension is dropped, even if it overlaps one, or one record has it twice.
- A rank that any student started at or was promoted to can't be removed. One that's only named in what
  a panel saw can.

### Figures and the list

- A suspension includes its first and last days. Time in grade counts the day of the promotion and
  not the grading date, so a suspension that begins on the grading date costs nothing yet.
- A suspension only stops the clock. A class that was attended during one counts, and a student who is
  suspended on the grading date can be eligible, though the list marks them as suspended.
- A class or a failure on the day of a promotion belongs to the rank before. One on the day that the
  student started, or on the grading date, counts.
- A month or a year is whole once its day of the month is reached. So six months from August 31 are
  up on March 1, as is the birthday of someone born on February 29 in a common year.
- A list has the students who had started by its date, at the ranks that they held then, under the rules
  that are saved now. A later promotion doesn't change who is close. For a future date it counts the
  days until then, but only the classes that are recorded.
- The list is in order of status, then rank from the lowest, then name, ignoring case, accents and
  spaces around it.

### What a student is told

- No figure goes down while a student holds a rank. So an upper limit that they've passed is out of
  reach, as is an `and` with any part out of reach, and a choice whose options all are. `false` and a
  limit below zero, as in `age < 0`, are out of everyone's reach, and are worded "a rule that can be met".
- A choice ("either … or …"), at any depth, has its options in the rule's order, with those of an inner
  choice among them, and an option with several needs in brackets. It leaves out:
  - the options that are out of the student's reach, or if they all are, only those out of everyone's
  - all but the nearest of several limits on the same side of a figure, so that an 11-year-old lacks
    "age 12 or over" under `age in (12, 13)`.

  If one option is left, it's worded as plain needs. If none is, it's worded as `false` is.
- What a student would lack after their next birthday is the same as now if the same needs and options
  are only in another order, or repeated. An age in it is still given as today's, as in "(is 13)".

### Gradings

- Only a grading's pass ever needs a reason, and it always does at a rank that has no rule.
- A student who is named twice in a grading gets `already_graded` the second time, even if their first
  result is refused too.
- A student can't pass on the day that they started or were promoted (`out_of_order`), but can fail on
  it, or while they're suspended. A failure blocks no suspension and no single promotion.

### Accounts and the server

- An instructor who forgets their password is disabled and given a new account. A head instructor who
  does starts the server with a new `HEAD_NAME`.
- A head who has handed over gets 403 if they repeat the request, even with its `idempotency-key`.
- Data with several heads keeps the one who was added last, by the clocks of the machines that added
  them, whichever of them `HEAD_NAME` names.
- `/healthz` says that the server is up, even if its database isn't.

### Limits

- Levels are 0 to 1,000. Any other gets 400 in a request's body, and 404 in its path, as in
  `PUT /ranks/1001`.
- Dates are in the years 1900 to 2999. A student's name has up to 200 characters, and a record up to
  20,000 classes and 500 suspensions. The margins for being close go up to 1,000 classes and 3,660 days.
- A rule has up to 2,000 bytes, and its numbers are 0 to 1,000,000. Each part that a student misses is
  spelled out for them, and twice if their next birthday changes what they lack, so beware of a very
  large rule. With 20,000 students, 125 parts like `classes > 999` joined by `and` are saved, and the
  list then fails with 507 until they're replaced. With 50 it works.

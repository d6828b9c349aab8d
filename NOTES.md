# Notes

## Open questions about the spec

None.

## Rules that must always hold

1. A student is listed as eligible exactly when their rank's saved rule passes on their figures for
   the grading date.
2. Time in grade is the days since the last promotion, less the days spent suspended. A suspension
   never takes away time that was served, and overlapping suspensions never cost a day twice.
3. A promotion starts the new rank with no time in grade and no classes.
4. No promotion is dated inside a suspension, whichever of the two was recorded first.
5. No class is ever accepted less than 30 minutes from another of that student's on that day, even
   when both are sent at once.
6. The panel's sheet says the same as the list.
7. Only instructors see or record anything, and only the head instructor saves rules, promotes
   students and manages accounts.
8. Once the server has started, exactly one account has the head instructor's rights.
9. A suspended day never brings a student closer in time in grade.
10. No way to pass that's still open to a student is left out of what they're told.

## Other rules

- A student who is suspended on the grading date can be eligible. The list marks them as suspended, and
  a promotion on that day is refused.
- A class that was attended during a suspension counts.
- The head instructor may promote anyone, eligible or not. The list only advises the panel.
- A suspension includes its first and last days. Time in grade counts the day of the promotion and
  not the grading date, so a suspension that begins on the grading date costs nothing yet.
- A suspension that would cover a promotion is refused. To record it, remove the promotion first.
- A class on the day of a promotion belongs to the rank before. One on the day that the student
  started, or on the grading date, counts.
- Classes that an earlier version saved less than 30 minutes apart stay, each counts, and they block no
  other change to the record.
- A month or a year is whole once its day of the month is reached. So six months from August 31 are
  up on March 1, as is the birthday of someone born on February 29 in a common year.
- The margins for being close are 5 classes and 30 days, unless others are asked for. A student is
  judged at the rank that they hold on the grading date, even if a later promotion is recorded. They
  can be close although they're about to pass an upper limit.
- A list for a past date shows the ranks and figures of that day, under the rules that are saved now.
  It leaves out students who hadn't started.
- A list for a future date counts the days until then, but only the classes that are recorded.
- Where a rule offers several limits on the same side of a figure, as `in (…)` does, a student is told
  only of the nearest. So an 11-year-old lacks "age 12 or over" under `age in (12, 13)`. That's so even
  if they're all out of reach.
- No figure goes down while a student holds a rank. So an upper limit that they've passed is out of
  reach, as is an `and` with any part out of reach, and a choice whose options all are. At any depth, a
  choice leaves out the options that are out of reach, unless they all are. If one option is left, it's
  worded as plain needs, with no "either".
- The list is in order of status, then rank from the lowest, then name, ignoring case and accents.
- A class, a promotion or a start can't be dated in the future, though a suspension can. The school's
  time zone isn't known, so a day has begun once it has anywhere.
- Nothing in a record is dated before the student's start. Each promotion is later and higher than the
  rank before it, and may skip ranks. One that was missed can be added between two others.
- A student who joins with a rank is enrolled at it, with the day that they reached it as their start.
- Removing a student deletes their whole record. A rank that's in any record can't be removed.
- An instructor who forgets their password is disabled and given a new account. A head instructor who
  does starts the server with a new `HEAD_NAME`.
- Data with several heads keeps the one who was added last, by the clocks of the machines that added
  them, whichever of them `HEAD_NAME` names.
- `/healthz` says that the server is up, even if its database isn't.
- A rule has no limit on its parts beyond its size. But each part that a student misses is spelled out
  for them, so beware of a very large one. With 20,000 students, 125 parts like `classes > 999` joined
  by `and` are saved, and the list then fails with 507 until they're replaced. With 50 it works.
- Sizes: dates are in the years 1900 to 2999, and levels are 0 to 1,000. A rule has up to 2,000 bytes,
  and its numbers are 0 to 1,000,000. A record has up to 20,000 classes and 500 suspensions. The
  margins for being close go up to 1,000 classes and 3,660 days.

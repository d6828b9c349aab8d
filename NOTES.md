# Notes

## Open questions about the spec

None.

## Rules that must always hold

1. A student is listed as eligible exactly when their rank's saved rule passes on their figures for
   the grading date.
2. Time in grade is the days since the last promotion, less the days spent suspended. A suspension
   never takes away time that was served, and overlapping suspensions never cost a day twice.
3. A promotion starts the new rank with no time in grade and no classes.
4. No promotion is dated inside a suspension, whichever of the two was recorded first.
5. No class is ever accepted less than 30 minutes from another of that student's on that day, even
   when both are sent at once.
6. The panel's sheet says the same as the list.
7. Only instructors see or record anything, and only the head instructor saves rules, promotes
   or merges students, records or undoes gradings and manages accounts.
8. Once the server has started, exactly one account has the head instructor's rights, and it's enabled,
   whatever is sent at the same time.
9. A suspended day never brings a student closer in time in grade.
10. No way to pass that's still open to a student is left out of what they're told.
11. Every saved pass has exactly its one promotion, and a grading is saved or undone whole or not at
    all, whatever is sent at the same time.
12. No grading passes a student who wasn't eligible, unless it gives a reason.
13. A saved result never changes until its grading or its student is removed.
14. A merge loses no class that the student attended, and no day on which they were suspended. It
    never adds a copy of a suspension that the student has.
15. A merge happens whole or not at all, whatever is sent at the same time. One that's refused changes
    neither record.

## Other rules

- A student who is suspended on the grading date can be eligible. The list marks them as suspended, and
  a promotion on that day is refused.
- A class that was attended during a suspension counts.
- A single promotion needs no reason, whether or not the student is eligible. A pass at a rank that has
  no rule needs one.
- A student who is named twice in a grading gets `already_graded` the second time, even if their first
  result is refused too. A `level` outside 0 to 1,000 gets 400, as it does elsewhere.
- A student can't pass on the day that they started or were promoted (`out_of_order`), but can fail on
  it, or while they're suspended. A failure blocks no suspension and no single promotion.
- Undoing a grading leaves later gradings' results as they were judged.
- A suspension includes its first and last days. Time in grade counts the day of the promotion and
  not the grading date, so a suspension that begins on the grading date costs nothing yet.
- A suspension that would cover a promotion is refused. To record it, first remove the promotion, or
  undo the grading that made it.
- A class or a failure on the day of a promotion belongs to the rank before. One on the day that the
  student started, or on the grading date, counts.
- Classes that an earlier version saved less than 30 minutes apart stay, each counts, and they block no
  other change to the record. But if they're in a duplicate, a merge keeps that class once, by rule 5.
- A class or a suspension that's in both records of a merge counts once toward the limit. Suspensions
  that only overlap both stay, and so do two with the same days that only one of the records has.
- A month or a year is whole once its day of the month is reached. So six months from August 31 are
  up on March 1, as is the birthday of someone born on February 29 in a common year.
- The margins for being close are 5 classes and 30 days, unless others are asked for. A student is
  judged at the rank that they hold on the grading date, even if a later promotion is recorded. They
  can be close although they're about to pass an upper limit.
- A list for a past date shows the ranks and figures of that day, under the rules that are saved now.
  It leaves out students who hadn't started.
- A list for a future date counts the days until then, but only the classes that are recorded.
- Where a rule offers several limits on the same side of a figure, as `in (…)` does, a student is told
  only of the nearest. So an 11-year-old lacks "age 12 or over" under `age in (12, 13)`. That's so even
  if they're all out of reach. Where all that's left of an option is itself a choice, the two are worded
  as one choice, in the rule's order. An option with several needs keeps its brackets.
- No figure goes down while a student holds a rank. So an upper limit that they've passed is out of
  reach, as is an `and` with any part out of reach, and a choice whose options all are. At any depth, a
  choice leaves out the options that are out of reach, unless they all are. If one option is left, it's
  worded as plain needs, with no "either".
- A limit below zero, as in `age < 0`, is worded as `false` is: "a rule that can be met". A choice always
  leaves out an option that needs one of those, and is itself worded that way if no option is left.
- What a student would lack after their next birthday is the same as now if the same needs and options
  are only in another order, or repeated. An age in it is still given as today's, as in "(is 13)".
- The list is in order of status, then rank from the lowest, then name, ignoring case and accents.
- A class, a promotion, a grading or a start can't be dated in the future, though a suspension can. The
  school's time zone isn't known, so a day has begun once it has anywhere.
- Nothing in a record is dated before the student's start. Each promotion is later and higher than the
  rank before it, and may skip ranks. One that was missed can be added between two others.
- A student who joins with a rank is enrolled at it, with the day that they reached it as their start.
- Removing a student deletes their whole record, with their results. A rank that any student started at
  or was promoted to can't be removed. One that's only named in what a panel saw can.
- An instructor who forgets their password is disabled and given a new account. A head instructor who
  does starts the server with a new `HEAD_NAME`.
- A head who has handed over gets 403 if they repeat the request, even with its `idempotency-key`.
- Data with several heads keeps the one who was added last, by the clocks of the machines that added
  them, whichever of them `HEAD_NAME` names.
- `/healthz` says that the server is up, even if its database isn't.
- A rule has no limit on its parts beyond its size. But each part that a student misses is spelled out
  for them, so beware of a very large one. With 20,000 students, 125 parts like `classes > 999` joined
  by `and` are saved, and the list then fails with 507 until they're replaced. With 50 it works. A
  student who is told what their next birthday changes has those parts spelled out twice.
- Sizes: dates are in the years 1900 to 2999, and levels are 0 to 1,000. A rule has up to 2,000 bytes,
  and its numbers are 0 to 1,000,000. A record has up to 20,000 classes and 500 suspensions. The
  margins for being close go up to 1,000 classes and 3,660 days.

# Notes

## Open questions about the spec

- **Can a student who is suspended on the grading date be eligible?** The spec says "exactly when
  the rule passes", so yes. The list marks them as suspended, and their promotion is refused.
- **Does a class that was attended during a suspension count?** The spec pauses only the clock, so
  it's recorded, and it counts.
- **Must a student be eligible to be promoted?** The spec doesn't say so. The list advises the
  panel, and the head instructor may promote anyone.
- **What is "close"?** Here it's being short by no more than 5 classes and 30 days. Whoever asks for
  the list can choose other margins.

## Rules that must always hold

1. A student is listed as eligible exactly when their rank's saved rule passes on their figures for
   the grading date.
2. Time in grade is the days since the last promotion, less the days spent suspended. A suspension
   never takes away time that was served, and overlapping suspensions never cost a day twice.
3. A promotion starts the new rank with no time in grade and no classes.
4. No promotion is dated inside a suspension, whichever of the two was recorded first.
5. No class is counted twice.
6. The panel's sheet says the same as the list.
7. Only instructors see or record anything, and only the head instructor saves rules, promotes
   students and manages accounts.

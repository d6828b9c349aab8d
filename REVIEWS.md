# Reviews

## 2027-01-07, at e320cc5

**No bug found.** I tried these on the running server:

- 10,000 random steps (classes, suspensions, promotions, rules, gradings, undoing and merging), against
  a day-by-day model of my own. The refusals, figures, eligibility, sheets and saved results agreed.
- Odd rules, dates, times, ids and names, such as February 29, a NUL, accents and spreadsheet formulas.
- A stranger, an ordinary instructor, another student's row ids, and repeated idempotency keys.
- 40 callers at once, three merges in a ring against classes and a grading, and gradings of 300 while
  classes were recorded on two copies of the server.
- Killing the server during a full record's merge, and then repeating it. Replacing the head instructor.
- The list for 20,000 students, which took 3 seconds, and merges of 20,000 classes.

### For the owner to decide

Each of these does what README.md or NOTES.md says, but could hurt someone. The worst is first. Kim was
born on 2012-05-01 and started on 2026-01-01, and the list is for 2026-04-25.

1. **After a merge, a suspension may have to be lifted twice.** Both of Kim's records have one from
   2026-03-01 with no end. Merge them, and end the one that she had on 2026-03-10. That gets 204, but
   the copy keeps her suspended, with 59 days in grade and not 104. Should an exact copy be kept once?
2. **A student can be told to work toward something that won't let them pass,** since an upper limit is
   only noticed once they're over it. Should the list look ahead, or name the limit?
   - Under `age <= 13 and months_in_grade >= 4`, Kim is `close`, and lacks "1 more month in grade". She
     has it on the day that she turns 14, so she never passes.
   - Under `age not in (13, 14)`, she's `close`, and lacks "age 14 or over". She needs to be 15.
   - Under `(age <= 13 and months_in_grade >= 24) or classes >= 50`, she's offered "21 more months in
     grade", by when she'll be 15.
3. **A suspended student can be `eligible`, on classes taken while suspended.** Suspend Kim from
   2026-03-01 with no end, and record a class on 2026-04-01. Under `classes >= 1 and days_in_grade >= 30`
   she's `eligible`, and marked as suspended. Her pass that day then gets the whole grading refused.
4. **One wrong id can't be taken back.** Merging Bob, born in 1990 and enrolled two ranks higher, into
   Kim gets 204 and removes him, as the ticket asks. Removing a student also takes their lines out of
   past gradings, with no sign that they were there.
5. **Undoing a grading leaves a later pass that was built on it.** Pass Kim to Yellow and later to Green,
   and undo the first. That gets 204, and her record goes straight from White to Green.
6. **A class that an earlier version saved twice still counts twice.** With entries at 18:00 and 18:05,
   added by SQL, Kim is `eligible` under `classes >= 2`. Merged into an empty record, she has 1 class.
7. **Handing over to an existing instructor silently does nothing.** Start the server with their name as
   `HEAD_NAME`, and the former head keeps their rights and their session.
8. **A very large rule is saved, and then breaks the list.** With 20,000 students, 111 copies of
   `classes > 999` joined by `and` make the list and the sheet fail with 507. With 50, both work.

## 2027-01-07, at 020df02

**One small bug, in wording.** I found no lost data, and no wrong figure or status. I looked where the
review above didn't, on the running server:

- Cutting the database's connections about 1,400 times, often at the commit, during enrollments, merges,
  gradings and undoing. Repeated under its key, each change happened exactly once.
- Upgrading the data of a build from before gradings (c548702) while that build went on serving. A dump
  and restore. A database with another time zone, date style and client encoding.
- 250 races on two copies, in which a student, a rank or a grading is removed during other requests.
  Gradings of 300 while eight callers recorded classes.
- Accounts: email addresses and other scripts as names, changing a password, disabling someone who is
  signed in to another copy, one key from two instructors, and 14 starts with different head settings.
- Paging through ties and removed rows, misspelled and repeated fields, 39 spellings of rules, the order
  of names with letters such as Ł and Đ, and line breaks in the results sheet.
- Wide and deep rules for 20,000 students (3 to 8 seconds), and 1,001 ranks with the longest rules.
  After I filled the tables by SQL, the list got 504 for as long as Postgres took `attendance` to be
  empty. `analyze` cured it.

Kim is as above, with no classes, and the list is again for 2026-04-25.

### The bug

**A choice inside a choice offers two minimums for one figure.** Her status is right, and each option
would let her pass, but the panel is shown a needless one.

- **Input:** the rule `classes >= 60 or (age <= 15 and (classes >= 48 or months_in_grade >= 12))`.
- **Right answer:** "either 48 more classes (has 0 of 48) or 9 more months in grade (has 3 of 12)".
  NOTES.md says that of several limits on the same side of a figure, a student is told only of the
  nearest. README.md says, under "Proved", that a choice never offers two minimums for one figure.
- **What it did:** the list, the sheet and her saved result say "either 60 more classes (has 0 of 60) or
  [either 48 more classes (has 0 of 48) or 9 more months in grade (has 3 of 12)]".
- Parentheses alone are enough. `(classes >= 48 or age >= 18) or classes >= 60` offers both 48 and 60,
  and the same rule without them offers only 48.

### For the owner to decide

These follow README.md or NOTES.md too, and the worst is first. Cases 1 to 8 are still open.

9. **Correcting one result means judging the whole grading again, under today's rules.** Kim and Bob
   pass with a class each under `classes >= 1`, and the rule is later raised to 2. A suspension that
   covers Bob's pass can only be recorded once the grading is undone. Kim's pass, sent again, then gets
   `needs_reason`. With a reason, it's saved as `close` under `classes >= 2`, which the panel never saw.
   Should it be possible to undo a single result?
10. **The nearest limit can hide the only one that will work.** Under
    `classes >= 60 or (classes >= 48 and age <= 13)`, Kim lacks just "48 more classes". She turns 14 six
    days later, and then lacks 60. Unlike in case 2, the way that she can pass isn't mentioned at all.
11. **One mistyped `HEAD_NAME` retires the head's account for good.** Start once with `haed`, and the
    head is demoted and disabled. Starting with the right name again only logs a warning, as it does in
    case 7, and their login gets 403. They can only be head under another name.
12. **From 10:00 UTC, tomorrow's date is accepted.** At 17:06 UTC on 2027-01-07, a grading dated
    2027-01-08 passed a student who only turned 12 on that day, under `age >= 12` and with no reason.
    Should the school's time zone be a setting?

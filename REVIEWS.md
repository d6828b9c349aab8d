# Reviews

## 2027-01-07, at e320cc5

**No bug found.** I tried these on the running server:

- 10,000 random steps (classes, suspensions, promotions, rules, gradings, undoing and merging), against
  a day-by-day model of my own. The refusals, figures, eligibility, sheets and saved results agreed.
- Odd rules, dates, times, ids and names, such as February 29, a NUL, accents and spreadsheet formulas.
- A stranger, an ordinary instructor, another student's row ids, and repeated idempotency keys.
- 40 callers at once, three merges in a ring against classes and a grading, and gradings of 300 while
  classes were recorded on two copies of the server.
- Killing the server during a full record's merge, and then repeating it. Replacing the head instructor.
- The list for 20,000 students, which took 3 seconds, and merges of 20,000 classes.

### For the owner to decide

Each of these does what README.md or NOTES.md says, but could hurt someone. The worst is first. Kim was
born on 2012-05-01 and started on 2026-01-01, and the list is for 2026-04-25.

1. **After a merge, a suspension may have to be lifted twice.** Both of Kim's records have one from
   2026-03-01 with no end. Merge them, and end the one that she had on 2026-03-10. That gets 204, but
   the copy keeps her suspended, with 59 days in grade and not 104. Should an exact copy be kept once?
2. **A student can be told to work toward something that won't let them pass,** since an upper limit is
   only noticed once they're over it. Should the list look ahead, or name the limit?
   - Under `age <= 13 and months_in_grade >= 4`, Kim is `close`, and lacks "1 more month in grade". She
     has it on the day that she turns 14, so she never passes.
   - Under `age not in (13, 14)`, she's `close`, and lacks "age 14 or over". She needs to be 15.
   - Under `(age <= 13 and months_in_grade >= 24) or classes >= 50`, she's offered "21 more months in
     grade", by when she'll be 15.
3. **A suspended student can be `eligible`, on classes taken while suspended.** Suspend Kim from
   2026-03-01 with no end, and record a class on 2026-04-01. Under `classes >= 1 and days_in_grade >= 30`
   she's `eligible`, and marked as suspended. Her pass that day then gets the whole grading refused.
4. **One wrong id can't be taken back.** Merging Bob, born in 1990 and enrolled two ranks higher, into
   Kim gets 204 and removes him, as the ticket asks. Removing a student also takes their lines out of
   past gradings, with no sign that they were there.
5. **Undoing a grading leaves a later pass that was built on it.** Pass Kim to Yellow and later to Green,
   and undo the first. That gets 204, and her record goes straight from White to Green.
6. **A class that an earlier version saved twice still counts twice.** With entries at 18:00 and 18:05,
   added by SQL, Kim is `eligible` under `classes >= 2`. Merged into an empty record, she has 1 class.
7. **Handing over to an existing instructor silently does nothing.** Start the server with their name as
   `HEAD_NAME`, and the former head keeps their rights and their session.
8. **A very large rule is saved, and then breaks the list.** With 20,000 students, 111 copies of
   `classes > 999` joined by `and` make the list and the sheet fail with 507. With 50, both work.

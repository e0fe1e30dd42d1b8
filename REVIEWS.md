# Reviews

## 2027-01-07, of f787c30
Three small bugs. None gives a deadline a wrong due date, status or version, or loses data.

### What was tried
All of it was on the built program, with Postgres.
- README.md's examples, the edges of `live_on`, odd text and numbers, strangers, wrong roles, repeated keys, and direct SQL against the database's rules.
- 400 random dockets of 60 actions each, against a model in Python that was written after reading NOTES.md and the code. Dates, versions and statuses agreed in all 195,757 comparisons. No flag was lost, and `live_on` only narrowed the list.
- 800 writes, 12 at a time, to two copies, one of which was killed midway. With retries by key, each event and version was saved once, and nothing was stale.
- An upgrade of 200,000 deadlines from the build before `live_on`. Then the same fill-in was killed partway, and finished by two copies at once. Nothing was revised or flagged. A page with `live_on` took 0.1 s.

In the cases below, the office closes on Saturday and Sunday. Unless one says otherwise, the case was opened on 2024-01-05, and a rule begins with a `new_events` version of 2020-01-01. `respond` is 3 months from an `action`, with an extension of 3 months, and is met by `response`.

### Bugs, worst first
**1. A retired deadline can come back open with no flag.**
- Input: `respond` has `"ended_by": ["appeal"]`. An appeal of 2026-12-01 responds to an action of 2026-11-16, so the deadline is `not_needed`. The supervisor finds that the condition was a mistake, withdraws the version, and then enters it again without the condition.
- Right answer: `open` and flagged. Rule 9 of NOTES.md says that once the record doesn't support `not_needed`, "an open or late deadline is back on the worklist, flagged". The same two changes in the other order do flag it.
- What it did: `not_applicable` after the withdrawal, and then `open`, due on 2027-02-16, with no flag. With an action of 2026-06-16 and an appeal of 2026-07-01, it comes back already run out, and `live_on=2027-01-07` doesn't list it. So an attorney who uses that filter never learns that it's now missed.
- A clerk can do it too. An allowance of 2026-12-10 retires the deadline of an action of 2026-11-16, and that's acknowledged. The action is corrected to 2016-12-16 by a slip, and then to 2026-12-16. The deadline is `open`, with no flag.

**2. `moved_from` can hold a pair of dates that the deadline never had.**
- Input: an action of 2026-11-16 gives 2027-02-16 and 2027-05-17. `respond` gets a `pending` version of 2027-01-01, of 2 months with an extension of 6, and `"ended_by": ["allowance"]`. That gives 2027-01-18 and 2027-07-16, and a flag. An allowance of 2027-01-05 retires the deadline, the attorney acknowledges it, and the allowance is voided.
- Right answer: `moved_from` is 2027-02-16 and 2027-05-17. NOTES.md says that after a move that was never accepted, it has "the dates from before that move, and not those last shown", and the last ticket confirms that.
- What it did: 2027-02-16 and 2027-07-16, one date from each revision.

**3. `live_on` can hide a deadline that a filing on that day meets.** This is rare: it was seen only for a day before the case's opening.
- Input: `support` is 1 month from the ordinary date of `respond`, and is also met by `response`. A case opened on 2027-01-05 has an action of 2026-07-15. `respond` gets a `pending` version of 2026-12-01, of 1 month with an extension of 3. `support` gets a `new_cases` version of 2027-01-01, of 1 month. The attorney acknowledges both flags, and asks with `live_on=2026-10-15`.
- Right answer: both are listed, by rule 11. A response of 2026-10-15 with `"meets": ["respond", "support"]` makes both `met`.
- What it did: it listed only `respond`.

### For the owner to decide
Each of these follows the written rules, and was seen to happen. Each could hurt a user.
1. **Should a notice that's first entered with a wrong year raise a flag?** An action entered as 2016-11-16, for 2026, gets 201 and `revised` 1, just as the right date would. No version governs, so its deadline is `not_applicable` and never reaches the worklist. The same slip in a correction is flagged.
2. **Should a repeal that isn't in effect yet get a "Take care" line?** An action of 2026-10-15 is due on 2027-01-15. A `pending` repeal of 2027-03-01 makes it `not_applicable` today, with a flag. Once that's acknowledged it's on no worklist, though the old rule is in force on its ordinary date.
3. **Should a timely appeal protect a deadline, as a response does?** An appeal of 2026-11-02 retires one that's due on 2026-11-16. A `pending` version of 2027-01-01 cuts the period to 2 months with no extension, and keeps the `ended_by`. The deadline is then `open`, flagged, and missed since 2026-10-14. Its reasoning doesn't mention the appeal.
4. **Should `live_on` list the flags of deadlines that ran out long ago?** This is the first open question in NOTES.md. On 200,000 open deadlines from six years, one backdated, shorter version flagged 189,376 that had run out. They then came first, and each needs its own acknowledgement.
5. **Should `live_on` list a link that can't be met on that day?** This bears on the second open question. A rule's first version is `pending` from 2027-03-01, and gives the link after it a last date of 2026-08-17. `live_on=2027-01-07` lists that link, though a filing on that day is `filed_late`.

These gaps are in README.md, and earlier tickets accepted them. They're still there:
- A fee that was stored without `meets` also met a second renewal whose rule was added later. That renewal never reached the worklist. This isn't only old data: `meets` is still optional while just one rule names the kind.
- After a repeal that was undone the next day, a deadline showed 2027-03-15 with no warning. A filing of 2027-01-07 was `met_in_extension`.
- In both cases that the proof of "never late" leaves out, a filing before the date shown was `filed_late`.
- With 17 writes waiting behind a recalculation of 15 s, a worklist took 13 s.

## 2027-01-07, a second review, of 9d9bf07
Two small bugs, both in the reasoning. Neither gives a deadline a wrong date, status, version or flag. The code hasn't changed since the review above, so its three bugs stand.

### What was tried
This looked where that review didn't, on the built program, with Postgres.
- **Order of entry.** 200 random dockets were each entered twice, once directly and once in another order, by way of wrong dates and corrections. All 6,400 deadlines came out the same, down to the reasoning. Each history had every revision. Entering every version again, as README.md's way to add a condition does, changed no date or status.
- **The reasoning** of those deadlines. Its 6,655 sums, and the closures, starts and governing versions that it names, were checked in Python. So was each "ran out", which found bug 2.
- **Size.** 10,000 cases, with 100,000 deadlines, were entered through the routes with no slowing. Paging listed each of 82,858 items once. With 5,000 closures, and 50 rules of 49 versions, a notice took 0.1 s. The longest chain ended in the year 8000.
- **Interruptions.** The database's connections were cut during a recalculation, and a client hung up during another. A retry by key saved each once. A dump and restore kept the deadlines, the tokens and a page's `next`. The history can't be truncated.
- **A reassignment, a correction and both attorneys' acknowledgements at once,** 200 times. No flag was lost.
- Odd references, misspelled fields, another list's `next`, and one key used by several callers.

The cases below have the same office, opening and `respond` rule as those above.

### Bugs, worst first
**1. The reasoning doesn't point out that a version has cut a later link to before its effective date.**
- Input: `support` is 1 month from the ordinary date of `respond`, with no extension, and is met by `evidence`. An action of 2026-10-01 makes it due on 2027-02-01. `respond` gets a `pending` version of 2027-01-01, of 1 month with an extension of 3.
- Right answer: both deadlines have a "Take care" line. NOTES.md says that "a version may shorten a pending deadline to before its effective date. The reasoning points that out."
- What it did: only `respond` has one, though that can still be met until 2027-02-01. `support` is the one that's lost, since it now ran out on 2026-12-02. It's flagged, but its reasoning has no such line, and names neither the new version nor its date. It reads as an ordinary missed deadline.
- If the action is recorded after the version, `support` is new, and so has no flag either. `live_on=2027-01-07` then lists only `respond`.

**2. The reasoning can say that an open deadline both has and hasn't run out.** This is rare: it takes a new rule that's then lengthened.
- Input: a rule's first version is `pending` from 2026-12-01, of 1 month. Its second is `pending` from 2027-01-01, of 4 months. Neither has an extension. The action is dated 2026-10-15.
- Right answer: `open` and due on 2027-02-15, with reasoning that agrees. Version 1 never gave it a date, so it never ran out.
- What it did: the status and date are right. But version 1's line says "this one ran out on 2026-11-16", and the next says of 2027-01-01 that "it hasn't been met or run out by then".

### For the owner to decide
Each of these follows the written rules, and was seen to happen. Each could hurt a user.
1. **Should it raise a flag when the dates for a filing today move earlier, but those shown don't?** An action of 2026-10-15 shows 2027-02-15, under a `pending` version of 2027-02-01, of 4 months with an extension of 3. A `pending` version of 2026-12-01 is then entered, of 2 months with an extension of 3. The ordinary date for a filing today goes from 2027-01-15 to 2026-12-15. Only the "Take care" line changes: `revised` is 0, with no flag and nothing in the history. A response of 2027-01-07 is then `met_in_extension`.
2. **Should a deadline be flagged when it goes from met to missed?** An action of 2026-06-16 was answered on its last day, 2026-12-16. Correcting that to 2026-12-17 makes it `filed_late`, and voiding it makes it `open`. Neither raises a flag, so an attorney who asks with `live_on=2027-01-07` never sees it.
3. **Should a slip that moves a deadline much later be caught?** A holiday closure entered as 2026-12-24 to 2027-12-28, for 2026, moved a deadline from 2027-01-15 to 2027-12-29. An action corrected to 2062, for 2026, moved one to 2063. Neither was flagged, and both dropped out of `due_by=2027-03-01`.
4. **Should a weekend have an effective date?** NOTES.md says that it applies to past dates too, so an office that really changes its weekend can't be entered. Under 3 months with no extension, an action of 2024-03-16 was met on Monday 2024-06-17. Changing the weekend to Friday and Saturday made it `filed_late`, with a flag. On 100,000 deadlines, that change moved 40,184 earlier.
5. **Should the reasoning mention a filing of the right kind that doesn't count?** A response that's recorded without `responds_to` gets 201, and the deadline still says "No response has been filed." If a fee names the wrong rule in `meets`, the right one says "No fee has been filed." An attorney might file or pay again. A filing that's dated too early is mentioned.
6. **Should paging say that the worklist has changed?** Of four deadlines, the attorney read two with `limit=2`. The fourth was then corrected a week earlier, and its flag took it to the front. The second page had only the third, and no `next`, so that reading missed the one that had moved.

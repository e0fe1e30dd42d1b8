# Notes

## Open questions about the spec
- **Should the reasoning name a chain's own event as a filing that doesn't count?** It doesn't, though the ticket makes no exception. Say a fee sets off a deadline that the next fee meets. The first fee has no `responds_to`, but it can't respond to itself, and naming it would suggest that the next had been paid.

## Rules that must always hold
1. A new rule never changes a deadline unless its transition terms reach that deadline, even by way of the one that it follows.
2. Adding months clamps to the month's last day first. Only then does a closure move the date, to the first day that the office is open.
3. The last extendable date is never before the ordinary date.
4. A deadline that moves earlier stays flagged, and on the worklist, until the responsible attorney acknowledges the dates that it has now.
5. No deadline is stale: once a change is answered, every deadline that depends on it has been recalculated.
6. An open deadline leaves the worklist without its responsible attorney's decision only because of a filing that responds to its chain's event.
7. Only supervisors change the rules, and attorneys don't change the record of notices and filings.
8. A filing never meets a deadline that its `meets` leaves out.
9. A deadline is `not_needed` only while the record supports that. Once it doesn't, an open or late deadline is back on the worklist, flagged.
10. A condition never changes which version governs, or the dates of a deadline that's needed.
11. `live_on` never hides a deadline that can still be met on that day.
12. `live_on` only narrows the worklist. It adds nothing, reorders nothing and changes no deadline.
13. A deadline that was met or retired never becomes open or late without a flag, by any path.

## Other rules that a user would notice
- A version has one of three terms: `new_cases` (cases opened on or after its effective date), `new_events` (notices and filings dated on or after it, in any case) and `pending` (those, and also deadlines still pending on that date).
- A deadline is pending on a date if it wasn't met before it, and its last extendable date as it stood until then isn't before it. So one that's in its extension is pending. It's then pending for every version of that date, wherever the first of them moves it.
- There's no grace period: a version may shorten a pending deadline to before its effective date. The reasoning points that out. A later link that shows dates has a "Take care" line too, if the last version to set or change them is a `pending` one of an earlier link, and takes effect after both the chain's event and this link's ordinary date. That gives the rule's code, and the version's number and effective date.
- A version counts as soon as it's entered, even if it isn't in effect yet. If the deadline is then met before the effective date, it was never pending, and goes back to the earlier version. The deadlines that follow it go back too, and each is flagged if that makes it earlier.
- When `pending` versions that take effect after the chain's event move either date of an open deadline later, directly or through an earlier link, its reasoning has a "Take care" line. That gives their effective date, and the two dates by which an earlier filing is judged. There's a line for each of the latest five such days, whatever today's date is. If a `new_cases` version takes effect from that day on and by the case's opening, the line adds that it may change those dates. A repeal that's undone on a later day gets no line, and one that's undone on the same day does.
- A change of wording alone is no revision.
- The versions of all a chain's rules go in order of effective date, then of their rules, and then of entry. The latest one whose terms reach a deadline governs it.
- Every link of a chain is judged by the date of the notice or filing at the chain's head, and not by its own start.
- A `pending` version with no earlier deadline to change, as for a new rule, applies if its own last extendable date isn't before its effective date. It also applies to a link that has nothing to count from on that date.
- If no version governs, or a repeal does, or the event is void, the deadline is `not_applicable`, and so are those that follow it, unless the repeal spares them. The case shows why, and the worklist leaves it out unless it's flagged.
- A deadline counts from the one that it follows after closures have moved that, and moves with it. But a version spares a later link that was met or had run out before its effective date, and the reasoning says so. So a link that has run out isn't reopened. One that's been met keeps its start even if no version gives it dates. Unless it has `only_if_missed`, a link stands whether or not the one that it follows is met.
- An extension in its period's own unit counts from the period's start: 3 months from 30 November end on 28 February, and a month's extension ends on 30 March. One in another unit counts from the period's end, before closures.
- Closures and the weekend apply to all dates, past ones too.
- A filing meets the deadlines, in the chain of the event that it responds to, whose rule names its kind. If it has `meets`, it meets only the rules listed there, and counts for nothing for the others, even in judging what's pending. The earliest such filing counts, unless it's dated before that event. Extension requests and fees aren't tracked.
- An open deadline's reasoning names a filing of its `met_by` kind that doesn't count, and says why. That's one in its case that isn't void or dated before the chain's event, and that has no `responds_to`, or responds to that event with a `meets` that leaves this rule out. Of several, it's the latest by date, and then the last recorded. If a response for this rule is dated too early, the reasoning says that as well.
- A filing can't be dated in the future, going by the easternmost time zone. A notice can.
- A void event can't be corrected or restored. To mend a kind, a `responds_to` or a `meets`, void the event and record it again.
- A rule's code, trigger and `met_by` never change. To replace a rule, repeal it or withdraw its versions, and add one with another code.
- A deadline is flagged if either of its dates moves earlier, even if it's met. The flag stays if it moves back. A new deadline hasn't moved, but one that stops applying and comes back earlier has.
- A deadline is flagged whenever it becomes `open` or `filed_late` from any status but those two, unless it's new or has only ever been `not_applicable`. That counts in `moved_earlier` only if a date moved earlier. What it was before an upgrade counts too.
- A deadline that's open or filed late, and isn't dismissed, is flagged when it becomes `not_applicable`, for any cause. `moved_from` has the dates that it had, unless it's already flagged. That doesn't count in `moved_earlier`. One that's already stored as `not_applicable` gets no such flag.
- A version may have the conditions `only_if_missed` and `ended_by`, and inherits neither. A repeal has neither, though it may say `false` and `[]`. `only_if_missed` is only for a rule that follows a deadline. `ended_by` has up to 20 of the office's kinds of event, and not the rule's own `met_by`.
- A deadline that would be `open` or `filed_late` is `not_needed` if its governing version has `only_if_missed` and the deadline that it follows is `met` or `met_in_extension`, or if the one that it follows is `not_needed`. That goes by the other's present status, even where a version spared this one's dates.
- It's also `not_needed` if that version's `ended_by` has the kind of an event in its case that isn't void, and is dated after the chain's event and by this deadline's last extendable date. A filing with `responds_to` ends deadlines only in that event's chain, whatever its `meets` says.
- Conditions play no part in counting dates, or in judging what's pending and which version governs.
- A `not_needed` deadline shows its version and no dates, so it doesn't move earlier. It's on the worklist only while it's flagged, and can't be dismissed. Its reasoning gives every reason that holds: the deadline that it follows, and the earliest ending event. Of several on one day, it names the kind whose code sorts first.
- A deadline that becomes `not_needed` is flagged, even if it's new, unless it was dismissed, or the filings that respond to its chain's event are enough to make it so. One that goes from `not_needed` to `not_applicable` isn't.
- A deadline that stays `not_needed` is flagged whenever those filings stop being enough, even if it was once dismissed. That's a revision, even if it's already flagged, and doesn't count in `moved_earlier`. Their becoming enough is no revision. An upgrade raises no flag, even where they had stopped being enough before it.
- When a deadline is flagged for being retired, or for becoming open or late, `moved_from` has the dates that it last showed, unless it's already flagged. If it never showed any, they're those that its version gives it then.
- Acknowledging a deadline that doesn't apply, or isn't needed, accepts no dates, since it shows none. It's flagged again if it comes back earlier than it was before the flag. Where a move to earlier dates was never accepted, the next `moved_from` has the dates from before that move, and not those last shown, because of rule 4. That goes for each date by itself, so `moved_from` may take each of its dates from a different revision. Such an acknowledgement may be a revision of its own.
- When a case is reassigned, its flags are the new attorney's to acknowledge.
- A missed deadline stays `open`. It, or one that was `filed_late`, is on the worklist until its attorney dismisses it. A dismissal ends at the deadline's next revision, and doesn't hide a flag.
- The worklist has the flagged deadlines first, and then goes by ordinary date. A deadline that shows no dates goes by those that it last had, or else by its `moved_from`. `due_by` hides no flag. An attorney gets their own by default, and others get the whole firm's.
- With `live_on`, the worklist has only the deadlines that are flagged, even if they've run out or show no dates, or whose last extendable date is that day or later, or whose dates a `pending` version sets or changes after that day. But for a day before a case's opening, it hides none of that case's deadlines. One that was `filed_late` is judged as an open one is. An empty `live_on` gets 400.
- A supervisor issues everyone's tokens, and so is trusted not to sign in as an attorney.
- Entered dates are in the years 1900 to 2999, and a period or an extension is at most 50 years. An office may have 5,000 closures, a kind of event may set off 50 rules, and a rule may have 50 versions, not counting those withdrawn.

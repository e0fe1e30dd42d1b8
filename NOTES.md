# Notes

## Rules that must always hold
1. A new rule never changes a deadline unless its transition terms reach that deadline, even by way of the one that it follows.
2. Adding months clamps to the month's last day first. Only then does a closure move the date, to the first day that the office is open.
3. The last extendable date is never before the ordinary date.
4. A deadline that moves earlier stays flagged, and on the worklist, until the responsible attorney acknowledges the dates that it has now.
5. No deadline is stale: once a change is answered, every deadline that depends on it has been recalculated.
6. An open deadline leaves the worklist without its responsible attorney's decision only because of a filing that responds to its chain's event.
7. Only supervisors change the rules, and attorneys don't change the record of notices and filings.
8. A filing never meets a deadline that its `meets` leaves out.
9. A deadline is `not_needed` only while the record supports that. One that was retired or met never becomes open or late, by any path, without being flagged and back on the worklist.
10. A condition never changes which version governs, or the dates of a deadline that's needed.
11. `live_on` never hides a deadline that can still be met on that day.
12. `live_on` only narrows the worklist. It adds nothing, reorders nothing and changes no deadline.

## Other rules that a user would notice
These are the ones that neither SPEC.md nor README.md gives.

### Dates and versions
- An extension in its period's own unit counts from the period's start: 3 months from 30 November end on 28 February, and a month's extension ends on 30 March. One in another unit counts from the period's end, before closures. A closure applies to past dates too.
- The versions of all a chain's rules go in order of effective date, then of their rules, and then of entry. They judge every link by the date of the event at the chain's head, and not by the link's own start.
- A deadline is pending on a date if it wasn't met before it, and its last extendable date as it stood until then isn't before it. It's then pending for every version of that date, wherever the first of them moves it. Conditions play no part in that, and nor does a filing whose `meets` leaves the rule out. So a deadline that's met before a `pending` version takes effect goes back to the earlier version, and those that follow it go back too.
- A `pending` version with no earlier deadline to change, as for a new rule, applies if its own last extendable date isn't before its effective date. It also applies to a link that has nothing to count from on that date.
- A link moves with the deadline that it follows, unless a version spares it for having been met or run out, which the reasoning then says. One that's been met keeps its start even if no version gives it dates. Unless it has `only_if_missed`, a link stands whether or not the one that it follows is met.
- If no version governs, or a repeal does, or the event is void, the deadline is `not_applicable`, and so are those that follow it, unless the repeal spares them. Its reasoning says why.
- A rule's code, trigger and `met_by` never change. To replace a rule, repeal it or withdraw its versions, and add one with another code.

### Notices and filings
- A filing can't be dated in the future, going by the easternmost time zone. A notice can.
- A void event can't be corrected or restored, and neither meets nor ends a deadline. To mend a kind, a `responds_to` or a `meets`, void the event and record it again.

### Conditions
- `only_if_missed` is only for a rule that follows a deadline. `ended_by` may only have the office's kinds of event, and not the rule's own `met_by`. A repeal has neither condition, though it may say `false` and `[]`.
- A link is retired by the present status of the deadline that it follows, even where a version spared the link's dates. For `only_if_missed`, `met_in_extension` counts as met. For `ended_by`, a filing's `meets` plays no part.

### Flags and revisions
README.md lists the five causes of a flag, under what's proved.
- A deadline is flagged for moving earlier even if it's met, and stays flagged if it moves back. A new deadline hasn't moved, and one that shows no dates doesn't move, but one that comes back earlier than it was has. Only such a move counts in `moved_earlier`.
- A deadline is flagged for being retired even if it's new, and for its responses ceasing to be enough even if it was once dismissed. The latter is a revision even if it's already flagged. A change of wording alone is no revision.
- `moved_from` is set when a flag is raised, and stays until that's acknowledged. Acknowledging a deadline that shows no dates accepts none, because of rule 4, and may be a revision of its own. So where a move was never accepted, the deadline is flagged again if it comes back earlier than it was before that move, and the next `moved_from` has, for each date by itself, the later of the one from before the move and the one last shown.
- When a case is reassigned, its flags are the new attorney's to acknowledge.

### The reasoning
- A later link that shows dates has a "Take care" line about an earlier link's version if that's a `pending` one, was the last to set or change those dates, and takes effect after both the chain's event and this link's ordinary date.
- The "Take care" lines about moving later are for `pending` versions that take effect after the chain's event, and move either date of an open deadline later, directly or through an earlier link. There's a line for each of the latest five such days, whatever today's date is. If a `new_cases` version takes effect from that day on and by the case's opening, the line adds that it may change those dates. A repeal that's undone on the same day does get a line.
- A filing that an open deadline names as not counting is in its case, isn't void or dated before the chain's event, and responds to that event or to nothing. Of several on the latest date, it's the last recorded. The chain's own event is never named: if one fee sets off the deadline for the next, naming it would suggest that the next had been paid. If a response for this rule is dated too early, the reasoning says that as well.
- A `not_needed` deadline shows its version, and every reason that holds: the deadline that it follows, and the earliest ending event. Of several on one day, it names the kind whose code sorts first.

### The worklist
- The worklist has the flagged deadlines first, and then goes by ordinary date. A deadline that shows no dates goes by those that it last had, or else by its `moved_from`. An attorney gets their own by default, and others get the whole firm's.
- A missed deadline stays `open`, and so stays on the worklist until its attorney dismisses it. `live_on` judges one that was `filed_late` as it does an open one. An empty `live_on` gets 400.

### Accounts
- A supervisor issues everyone's tokens, and so is trusted not to sign in as an attorney.

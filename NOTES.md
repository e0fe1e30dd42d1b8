# Notes

## Open questions about the spec
- **What can transition terms say?** The spec only says that a rule states whether it affects cases underway. A version has one of three terms: `new_cases` (cases opened on or after its effective date), `new_events` (notices and filings dated on or after it, in any case) and `pending` (those, and also deadlines still pending on that date).
- **When is a deadline "pending"?** Taken as: not met before the effective date, and its last extendable date under the earlier version isn't before the effective date. So a deadline that's already in its extension is pending.
- **May a new rule shorten a pending deadline to before the rule takes effect?** Some offices would give a grace period. None is assumed, since a date that's too early does less harm than one that's too late. The reasoning points it out.
- **From where does an extension in months count?** From the period's start, if the period is in months too: 3 months from 30 November end on 28 February, and a month's extension ends on 30 March. An office that counts from the 28th would end two days sooner.

## Rules that must always hold
1. A new rule never changes a pending deadline unless its transition terms say so.
2. Adding months clamps to the month's last day first. Only then does a closure move the date, to the first day that the office is open.
3. The last extendable date is never before the ordinary date.
4. A deadline that moves earlier stays flagged, and on the worklist, until the responsible attorney acknowledges the dates that it has now.
5. No deadline is stale: once a change is answered, every deadline that depends on it has been recalculated.
6. An open deadline never leaves the worklist unless a filing met it in time, it no longer applies, or its attorney dismissed it.
7. Only supervisors change the rules, and attorneys don't change the record of notices and filings.

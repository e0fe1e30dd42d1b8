# Deadlines Under Changing Rules

This is a patent firm's docket. It works out the deadlines for filing papers at a patent office, keeps them right when the office changes its rules midway through a case, and says which version of a rule governs each one and why. It's an HTTP service that keeps its data in Postgres, and it comes with no real office's rules.

Supervisors enter each office's rules and the days when it's closed. Clerks record what happens in each case. Attorneys get a worklist of what they have to file.

## The main ideas
- An **event** is a notice from the office or a filing by the firm, in one case.
- A **rule** sets a deadline, and names the kind of filing that meets it. It counts from an event, or from another rule's deadline. So one event sets off a **chain** of deadlines, each of which is a **link**.
- A deadline has an **ordinary date** and a **last extendable date**. Each moves to the next day that the office is open.
- A rule changes by getting a new **version**, whose transition terms say whether it reaches cases that are already underway.
- A deadline is **retired** when a version's condition says that it's no longer needed.
- Each change to a deadline's status, version or dates is a new **revision**, which its history keeps.
- A **flag** tells the case's attorney of a change that they mustn't miss, such as a deadline moving earlier. It stays on their worklist until they acknowledge it, and its `moved_from` has the dates from before.

## Running it
You need Stet, and an empty database on Postgres 14 or later. The server creates its own tables.

    stet build                                   # writes tmp/main
    createdb docket
    export ADMIN_TOKEN=$(openssl rand -hex 16)   # signs in the first supervisor
    DATABASE_URL=postgres://localhost/docket tmp/main &

It listens on 127.0.0.1:8080, unless HOST and PORT say otherwise. Set HOSTS to the names that it's called by. Several copies may share a database.

## An example
In this example an office shortens a deadline that's already running, and the attorney is told. Once the server has started, run it in the same bash shell. It needs curl and jq.

```sh
api() { curl -sS --fail-with-body "127.0.0.1:${PORT:-8080}$2" -H "Authorization: Bearer $1" ${3:+--json "$3"}; echo; }
A=$ADMIN_TOKEN

# The people, and an office.
api $A /accounts '{"name": "Ann", "role": "attorney"}'
api $A /accounts '{"name": "Cal", "role": "clerk"}'
ANN=$(api $A /accounts/2/token '{}' | jq -r .token)
CAL=$(api $A /accounts/3/token '{}' | jq -r .token)
api $A /offices '{"name": "Examplia", "weekend": ["saturday", "sunday"]}'
api $A /offices/1/closures '{"first_day": "2027-03-01", "last_day": "2027-03-01", "reason": "Founding Day"}'
api $A /offices/1/event-kinds '{"code": "office_action", "category": "notice"}'
api $A /offices/1/event-kinds '{"code": "response", "category": "filing"}'
api $A /offices/1/event-kinds '{"code": "evidence", "category": "filing"}'

# A deadline that counts from a notice, and one that counts from that deadline.
api $A /offices/1/rules '{"code": "respond", "title": "Respond to the action", "met_by": "response",
  "trigger": {"type": "event", "kind": "office_action"},
  "first_version": {"effective_on": "2020-01-01", "transition": "new_events", "citation": "Rule 12",
    "period": {"count": 4, "unit": "months"}, "extension": {"count": 2, "unit": "months"}}}'
api $A /offices/1/rules '{"code": "support", "title": "File supporting evidence", "met_by": "evidence",
  "trigger": {"type": "deadline", "rule": "respond", "anchor": "ordinary_date"},
  "first_version": {"effective_on": "2020-01-01", "transition": "new_events", "citation": "Rule 13",
    "period": {"count": 30, "unit": "days"}}}'

# A case gets a notice, and then the rule changes for pending deadlines too.
api $CAL /cases '{"office_id": 1, "reference": "P-1", "title": "Teapot", "opened_on": "2026-01-05", "attorney_id": 2}'
api $CAL /cases/1/events '{"kind": "office_action", "date": "2026-11-30"}'
api $A /rules/1/versions '{"effective_on": "2027-01-01", "transition": "pending", "citation": "Order 7",
  "period": {"count": 3, "unit": "months"}, "extension": {"count": 1, "unit": "months"}}'

api $ANN /worklist | jq '.items[0] | {version, ordinary_on, last_extendable_on, is_flagged, reasoning}'
api $ANN /deadlines/1/acknowledge '{"revision": 2}'
```

The worklist begins with:

```json
{
  "version": 2,
  "ordinary_on": "2027-03-02",
  "last_extendable_on": "2027-03-30",
  "is_flagged": true,
  "reasoning": [
    "It counts from the office_action of 2026-11-30.",
    "Version 1, for events from 2020-01-01, would govern but for a later version: the office_action is dated 2026-11-30.",
    "Version 2, for new events and deadlines pending on 2027-01-01, governs: the earlier terms ran to 2027-05-31, and no filing before 2027-01-01 meets it.",
    "Ordinary date: 3 months from 2026-11-30 is 2027-02-28, clamped to the month's last day. The office is closed then (a Sunday; Founding Day), and next opens on 2027-03-02.",
    "Last extendable date: 3 months plus an extension of 1 month from 2026-11-30 is 2027-03-30.",
    "No response has been filed."
  ]
}
```

### Adding a condition to a rule
Versions are never edited. So to add a condition, enter the version again with the same `effective_on`, `transition` and periods, and with the condition. Of one day's versions the last that's entered governs, so this reaches the deadlines that the first did. This goes on from the example:

```sh
# A petition to revive, which stays open even though the response is filed in time.
api $A /offices/1/event-kinds '{"code": "petition", "category": "filing"}'
api $A /offices/1/rules '{"code": "revive", "title": "Petition to revive", "met_by": "petition",
  "trigger": {"type": "deadline", "rule": "respond", "anchor": "last_extendable_date"},
  "first_version": {"effective_on": "2020-01-01", "transition": "new_events", "citation": "Rule 14",
    "period": {"count": 2, "unit": "months"}}}'
api $CAL /cases/1/events '{"kind": "response", "date": "2027-01-04", "responds_to": 1}'

# The same version again, with a condition. The petition is now not_needed, and off the worklist.
api $A /rules/3/versions '{"effective_on": "2020-01-01", "transition": "new_events", "citation": "Rule 14",
  "period": {"count": 2, "unit": "months"}, "only_if_missed": true}'
api $ANN /cases/1/deadlines | jq '.items[2] | {status, version, is_flagged, reasoning}'
```

A version inherits no condition. If the rule has later versions, enter each of those again too, in order, and repeat the condition in every new one. A change of version is a revision, and so ends a dismissal: a dismissed deadline that's still needed comes back on the worklist.

## Upgrading
1. Stop every older copy first. One from before `meets` or conditions would ignore them when it recalculates, and can't read a `not_needed` deadline. Nor does an older copy keep up all the facts that `live_on` and the flags rely on.
2. Start the new build. If the older one stored fewer of those facts, or worded its reasoning in another way, the first start goes through every deadline to bring those up to date before it serves. It revises and flags none, even one whose responses had already stopped being enough to retire it. What a deadline was before the upgrade still counts toward its later flags.
3. If the upgrade changes how dates are derived, `PUT` each office's weekend as it is, which recalculates the whole office. A stored deadline's dates change only when it's recalculated.

## Routes
Every route but /healthz takes a bearer token. Everyone in the firm may read everything.

| Who | Route | Body |
|-|-|-|
| Supervisor | `POST /accounts` | `name`, `role` (`attorney`, `clerk` or `supervisor`) |
| | `POST` or `DELETE /accounts/:id/token` | Not for account 1. To end its token, change ADMIN_TOKEN and restart |
| | `POST /offices` | `name`, `weekend` |
| | `PUT /offices/:id/weekend` | `weekend` |
| | `POST /offices/:id/event-kinds` | `code`, `category` (`notice` or `filing`) |
| | `POST /offices/:id/closures` | `first_day`, `last_day`, `reason` |
| | `POST /offices/:id/rules` | `code`, `title`, `trigger`, `met_by`, `first_version` |
| | `POST /rules/:id/versions` | `effective_on`, `transition`, `citation`, and either `period` with an optional `extension`, `only_if_missed` and `ended_by`, or `"is_repeal": true` |
| | `DELETE /offices/:id/closures/:id`, `DELETE /rules/:id/versions/:id` | These withdraw one, which stays on record |
| | `PUT /cases/:id/attorney` | `attorney_id` |
| Clerk or supervisor | `POST /cases` | `office_id`, `reference`, `title`, `opened_on`, `attorney_id` |
| | `PUT /cases/:id/opened-on` | `opened_on` |
| | `POST /cases/:id/events` | `kind`, `date`, an optional `note`, and for a filing that's to meet a deadline, `responds_to`: the deadline's `event_id`, with an optional `meets` |
| | `POST /events/:id/corrections` | `date`, `reason` |
| | `POST /events/:id/void` | `reason` |
| The case's attorney | `POST /deadlines/:id/acknowledge`, `/dismiss` or `/restore` | `revision`, and a `note`, which a dismissal needs |
| Anyone | `GET /worklist?attorney_id=&due_by=&live_on=` | |
| | `GET /cases?reference=&attorney_id=`, `/cases/:id`, and its `/events` and `/deadlines` | |
| | `GET /deadlines/:id`, `/deadlines/:id/history`, `/events/:id/corrections` | |
| | `GET /accounts`, `/offices`, an office's `/event-kinds`, `/closures` and `/rules`, and `/rules/:id/versions` | |

A list has a page of `items`. If it also has a `next`, pass that as `after` to get the next page. A write that recalculates answers with its subject's `id`, and how many deadlines were `revised` and `moved_earlier`. A write that's repeated with the same `idempotency-key` header is done once, except that a repeated request for a token gets a new one.

## How deadlines are decided
NOTES.md has the finer points.

### Rules and versions
A rule's `trigger` is a kind of event, or another rule's deadline. In that case its `anchor` is `ordinary_date` or `last_extendable_date`.

A version's `transition` says what it reaches:
- `new_cases` reaches the cases that are opened on or after its effective date.
- `new_events` reaches the notices and filings that are dated on or after it, in any case.
- `pending` reaches those notices and filings, and also the deadlines that are still pending on that date.

A version counts as soon as it's entered, even if it isn't in effect yet. The reasoning has a "Take care" line for two things that a `pending` version can do:
- It may move an open deadline later. A filing before the effective date is still judged by the dates that stood before, so the line gives that date and those. With several such lines, each has the dates for a filing on the eve of its own day.
- It may leave a deadline due before the version takes effect, since there's no grace period. The line says so, and names the rule, the version and its date if the version is an earlier link's.

### Filings
To meet a deadline, a filing has to name the chain's event in `responds_to`. Its `meets` lists the codes of the rules whose deadlines it meets. Each has to be in that event's chain, with the filing's kind as its `met_by`. The list can't be empty, and is needed if two or more of that chain's rules name the kind, whether or not they apply. Without it, the filing meets every rule of the chain that names its kind. A case's events show the list, or null.

An open deadline's reasoning names the latest filing of the right kind that doesn't count, because it has no `responds_to` or its `meets` leaves the rule out.

### Conditions
- `"only_if_missed": true` retires a deadline once the one that it follows is met in time.
- `ended_by` lists kinds of event that retire it, if one in its case is dated after the chain's event and by the last extendable date. A filing with `responds_to` does so only in that event's chain.

The deadlines that follow a retired one are retired too, and one that's been met in time never is.

### Statuses and flags
A deadline's `status` is `open`, `met`, `met_in_extension`, `filed_late`, `not_applicable` or, if it's retired, `not_needed`. The last two show no dates.

A deadline may be flagged because it has moved earlier, stopped applying, been retired, or become open or late again. It's also flagged if it stays retired when the filings that respond to its chain's event stop being enough for that, as when an appeal is voided and an allowance remains. The exact causes are listed under what's proved.

### The worklist
The worklist has the deadlines that are flagged, and those that are open or late and haven't been dismissed. Its filters can be combined, and keep the order. **Neither `due_by` nor `live_on` hides a flag.**
- `due_by` narrows it to the deadlines whose ordinary date is that day or earlier.
- `live_on` narrows it to what can still be filed on that day: the deadlines whose last extendable date, after closures, is that day or later. It also keeps a deadline whose dates a `pending` version sets or changes after that day, since a filing on that day is judged by the earlier terms. For a day before a case's opening, it hides none of that case's deadlines.

## Limits
**Where an attorney may get no warning:**
- **A filing that's stored without `meets` meets every rule of its chain that names its kind, even one that's added later.** So an older fee may still have met two renewals. To narrow it, void it and record it again with `meets`.
- **A mistyped year may raise no flag.** A notice that's first entered in a year that no version covers never reaches the worklist. A correction or a closure that moves a deadline years later takes it out of `due_by`.
- **A repeal that's undone on a later day gets no "Take care" line,** since neither day moves a date later. So if one `pending` version repeals a rule from 1 March, and another brings it back longer from 2 March, a filing in February is judged by the old dates, with no warning.
- A repeal that isn't in effect yet ends a deadline at once, with a flag but no "Take care" line.
- Under a version that isn't in effect yet, the dates for a filing today can move earlier with no flag. Only a "Take care" line changes.
- A filing by the last extendable date that's shown can be late in two cases. In one, it's dated before the case was opened, and a `new_cases` version takes effect after the filing and by the opening. In the other, the deadline had nothing to count from on that day, and the filing also meets a deadline that it follows.
- Paging can miss a deadline that moves up the worklist between two pages.

**What else may surprise you:**
- An ending event, such as an appeal, doesn't protect a deadline from a later version as a response does. The deadline can come back flagged, and already missed.
- A weekend has no effective date, so changing it moves past deadlines too.
- A backdated change can flag many deadlines that ran out long ago, and each needs its own acknowledgement.
- `live_on` may list a deadline that can't be met on that day.
- After a new rule is lengthened, a deadline's reasoning can say both that it ran out and that it hasn't. Its dates are right.
- Extension requests and fees aren't tracked.

**Quotas:**
- Entered dates are in the years 1900 to 2999, and a period or an extension is at most 50 years.
- An office may have 5,000 closures, a kind of event may set off 50 rules, and a rule may have 50 versions, not counting those withdrawn.
- An `ended_by` may have 20 kinds, and a page has at most 100 items, or `limit`.

**Size,** as measured on four cores:
- A change to rules or closures recalculates in one transaction. One that revised 20,000 deadlines took 2 to 4 s, and 200,000 took 30 to 45 s. Other writes to that office wait meanwhile, and fail after 30 s. If 16 are waiting, they hold all of a server's connections (SQL_POOL), and reads wait too.
- A change to an event recalculates each chain in its case that it may end, or whose reasoning may name it, and also has 30 s. One that ended 4,000 chains took 2 s, and one that 5,000 named took 1 s.
- A worklist with `live_on` reads past the deadlines that have run out, which took 0.6 s for 100,000.
- The first start after an upgrade took 3 to 16 s with 200,000 deadlines.

## What's proved, and what's only tested
The proofs about deadlines cover the calculation, whenever it finishes. **What goes into it, and saving what comes out, are only tested.** That includes finding an event's filings and the events that could end its deadlines, putting one day's versions in order, and looking up who is calling and whose case it is.

**Proved of dates and versions,** before any condition is applied:
- Adding months clamps to the month's last day, and the due date is the first day from then on that the office is open. The last extendable date is never before the ordinary date.
- Each deadline of a chain counts from its event, or from the named date of the deadline that it follows, after closures. But one that was met or had run out before a version moved that date may keep its old start. A void event gives no deadline.
- The version that governs is the latest whose transition terms reach the deadline, and "pending" is judged by the last extendable date. A version that takes effect after both the case's opening and the chain's event governs only if it says `pending`.
- A version changes a deadline's dates only if its terms reach that very deadline. So once a deadline has been met or has run out, no version that takes effect after that, and after the case's opening, changes it, even by way of an earlier deadline.
- If a version's terms don't reach its own rule's deadline, adding or withdrawing it changes no date, status or governing version in that chain.
- A filing never meets a deadline that its `meets` leaves out. The earliest filing that's for a deadline, and isn't dated before its event, decides the status: `met` by the ordinary date, `met_in_extension` by the last extendable date, and `filed_late` after that. With none, it's `open`.
- A filing by the last extendable date that's shown is never late, even if it changes which versions govern. There's no such promise for the ordinary date: a filing by then may turn out to be in the extension. The proof also leaves out the two cases under Limits in which a filing can be late.

**Proved of conditions:**
- A deadline is `not_needed` exactly if it would be open or late, and either its governing version's `only_if_missed` or `ended_by` retires it, or the one that it follows is `not_needed`. Any other keeps its status.
- A condition never changes which version governs, or the dates of a deadline that's needed.
- Recalculating an event gives every deadline of its chain that status, version and dates. Those are shown as they're stored, except that a deadline which isn't needed, or doesn't apply, shows no dates.

**Proved of flags and the worklist.** Here a deadline's "responses" are the filings that respond to its chain's event.
- A recalculation never lowers a flag. It raises one exactly when a deadline:
  - has either date move earlier.
  - stops applying while it's open or late, and isn't dismissed.
  - becomes `not_needed`, unless it was dismissed or its responses are enough to retire it.
  - stays `not_needed` when its responses stop being enough. That's a revision, and their becoming enough isn't.
  - becomes open or late from any status but those two, unless it's new or has only ever been `not_applicable`. So one that was met or retired never becomes open or late without a flag, even by way of `not_applicable`.
- A new flag's `moved_from` has the dates that were stored for the deadline, or its version's if there were none. Those are the dates that it last showed, unless it was then acknowledged while it showed none. After that, each may come from a different revision.
- A recalculation takes a deadline that has had dates off the worklist only if its responses meet it in time, or are enough to retire it. If another event later comes to be all that keeps it retired, it's back on the worklist.
- Only an acknowledgement lowers a flag, by the responsible attorney and of the current revision. It accepts earlier dates only if the deadline shows them. A `not_needed` deadline can't be dismissed.
- A deadline is marked for the worklist exactly when it's flagged, or is open or late and hasn't been dismissed. A revision ends a dismissal.

**Proved of the routes:** a change to a weekend, a closure, a rule, a version, a case's opening or an event is committed only if the same request has run a recalculation. The routes that open and reassign a case are exempt. That the recalculation runs after the change, and covers every deadline that the change affects, is only tested.

**Checked by the database as it runs, whoever writes:**
- A deadline that's flagged, or that's open or filed late and not dismissed, can't be marked off the worklist.
- An update can't change a status, a version or a date without a new revision, or move a date earlier without a flag. Nor can it make a deadline `not_applicable` without one, if that's open or filed late and not dismissed, or make it open or late from any other status, unless it has only ever been `not_applicable`.
- An update can't lower a flag or dismiss a deadline unless the history has that decision, by the responsible attorney and of the current revision.
- An entry in the history can't be updated or deleted, and a deadline that has one can't be deleted.

The database doesn't check that a status or a date is the right one, that a deadline is flagged as it's retired, or who really wrote an entry in the history.

**Only tested:**
- That every change recalculates all that it affects, and what the worklist and the history list. Generated actions on two offices are compared with a slow model (src/model.tests).
- That `live_on` only narrows the worklist, and hides nothing that a filing on that day would meet. The slow model and drawn chains try such filings, before and after a case's opening.
- That an upgrade refreshes the deadlines of an older build, including whether each has ever applied, and flags none (src/upgrade.tests).
- That a deadline which is pending on a day ends up under its rule's last version of that day. Drawn chains are tried (src/chain_harms.tests).
- That each day which moves an open deadline later has its "Take care" line, with the dates by which a filing on its eve is judged. Drawn chains are tried for that too.
- That the reasoning names a filing that doesn't count, and an earlier link's version that leaves a deadline due before it takes effect. Both are compared with the slow model.
- That writes take turns. Every two of 17 kinds of write are overlapped, with the second beginning at each of the first's trips to the database (src/races.tests). For more than two at once, only about ten orders of four writes are tried, and a burst of notices during a rule change.
- That a write is saved whole and once. Every single fault that the simulator offers is tried during a new version, a notice and an acknowledgement (src/faults.tests). Faults in combination are only sampled, and other writes get none.
- Which rules a filing has to choose among, which conditions are refused, the wording of the reasoning, and the roles.

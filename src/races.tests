// Overlaps every two writes, with the second beginning at each of the first's trips to the
// database. The result has to be that of making them one after the other, in either order, and
// model.tests says whether that's right.
import json
import keys
import tasks
import server/scenarios { Reply, set_peer, wait }
import server/test_db
import ./firm { Firm, Person, admin, created, version_body, with_firms }

with scenarios
with Keys, KeyChecks = firm.server_keys()

type Write =
  | notice
  | filing
  | loose_filing  // It responds to nothing, and open deadlines name it.
  | correction
  | voiding
  | opening
  | rule
  | rival_rule  // After it, the filing is refused for not saying which rule it meets.
  | version
  | condition  // After it, the later notice ends the first one's deadlines.
  | withdrawal
  | closure
  | reopening
  | weekend
  | reassignment
  | acknowledgement
  | dismissal

// An office of its own for one trial, with a closure, a version for cases that are opened later
// than this one, and a notice whose first deadline has moved earlier.
data Trial { ours: Firm, bo: Person, closure: Int, notice: Int, deadline: Int }

fn Trial.new(ours: Firm, bo: Person) -> Trial {
  closure = created(firm.close_office(ours.office, "2027-06-01", "2027-06-10"))
  _ = created(firm.enter_version(ours.respond, version_body("2026-02-01", "new_cases", 4, 1)))
  notice = created(ours.record("office_action", "2026-12-08"))
  expect ours.correct(notice, "2026-12-01").int_at("moved_earlier") == 1
  deadline = ours.ann.client.get("/cases/{ours.case}/deadlines").int_at("items.0.id")
  Trial { ours, bo, closure, notice, deadline }
}

fn Trial.send(self, write: Write) -> Reply {
  Firm { office, respond, case, ann, clerk } = @ours
  match write {
    :notice => @ours.record("office_action", "2026-12-15")
    :filing => @ours.record("response", "2027-02-15", @notice)
    :loose_filing => @ours.record("response", "2027-02-16")
    :correction => @ours.correct(@notice, "2026-11-20")
    :voiding => @ours.void(@notice)
    :opening => clerk.client.put("/cases/{case}/opened-on", `{"opened_on":"2026-02-02"}`)
    :rule => {
      terms = version_body("2020-01-01", "pending", 1)
      firm.enter_rule(office, "appeal", firm.after_respond, "petition", terms)
    }
    :rival_rule => {
      terms = version_body("2020-01-01", "pending", 1)
      firm.enter_rule(office, "rival", firm.after_action, "response", terms)
    }
    :version => firm.enter_version(respond, version_body("2027-01-01", "pending", 2, 1))
    :condition => {
      terms = firm.three_and_three()
      firm.enter_version(respond, firm.with_fields(terms, `"ended_by":["office_action"]`))
    }

    // A seeded rule's first version has the rule's own id.
    :withdrawal => admin().delete("/rules/{respond}/versions/{respond}")
    :closure => firm.close_office(office, "2027-02-01", "2027-03-20")
    :reopening => admin().delete("/offices/{office}/closures/{@closure}")
    :weekend => @ours.set_weekend(["monday", "friday"])
    :reassignment =>
      admin().put("/cases/{case}/attorney", json.object().put("attorney_id", @bo.id).finish())
    :acknowledgement => ann.decide("acknowledge", @deadline, 2)
    :dismissal => ann.decide("dismiss", @deadline, 2)
  }
}

data Ending { statuses: (Int, Int), deadlines: List<List<Text?>> }

// Each deadline is whole, with the causes in its history, but has no ids.
fn Trial.ending(self, first: Reply, second: Reply) -> Ending {
  deadlines = test_db.rows("""
    select (to_jsonb(deadline) - 'id' - 'event_id' - 'rule_id')::text,
      (select string_agg(cause, ' ' order by history.id) from history
        where history.event_id = deadline.event_id and history.rule_id = deadline.rule_id)
    from deadline join event on event.id = deadline.event_id
    where event.case_id = {@ours.case} order by event_id, rule_id
    """)
  Ending { statuses: (first.status(), second.status()), deadlines }
}

const trip = 10ms

// No write takes this many trips.
const most_trips = 30

test "two writes that overlap end as if they had taken turns" {
  set_time_limit(5m)
  (first, second) = (each(Write.all), each(Write.all))
  with_firms(most_trips + 2, (firms, bo) => {
    var trial = Trial(firms[most_trips], bo)
    in_order = trial.ending(trial.send(first), trial.send(second))
    trial = Trial(firms[most_trips + 1], bo)
    earlier = trial.send(second)
    reversed = trial.ending(trial.send(first), earlier)
    expect in_order.statuses.0 < 300 and reversed.statuses.1 < 300

    for trips in 0..most_trips {
      trial = Trial(firms[trips], bo)
      set_peer("sql", :slow(trip / 2))  // in each direction
      began = Clock.monotonic()
      ((one, took), other) = tasks.all(
        () => (trial.send(first), Clock.monotonic() - began),
        () => {
          wait(trip * trips)
          trial.send(second)
        },
      )
      set_peer("sql", :ok)
      expect [in_order, reversed].has(trial.ending(one, other))
      if trip * trips >= took {
        expect trips >= 5  // Otherwise the delay isn't spreading the write out.
        return
      }
    }

    panic("the first write outlasted the trials")
  })
}

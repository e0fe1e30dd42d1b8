// Races, faults and roles, across all of the routes.
import json
import keys
import sim
import tasks
import server/access_test { Customer }
import server/request_search
import server/scenarios { kill, start }
import ./firm { Firm, admin, created, enter_version, hire, set_up, version_body, with_server }

with scenarios
with Keys, KeyChecks = firm.server_keys()

// Faults are left out so that every request has an exact answer. The next test has them.
test "a notice, a correction, a closure and a new version at once leave nothing stale" {
  set_time_limit(5m)
  firm.with_firm((ours, _) => {
    action = created(ours.record("office_action", "2026-12-08"))
    statuses = simulate(only: [], () => tasks.map_index(4, who => match who {
      0 => ours.record("office_action", "2026-12-01").status()
      1 => ours.correct(action, "2026-12-01").status()
      2 => firm.close_office(ours.office, "2027-02-01", "2027-02-02").status()
      else => enter_version(ours.respond, version_body("2027-01-01", "pending", 2)).status()
    }))

    expect statuses == [201, 200, 201, 201]

    // Whether the second notice is flagged depends on whether it came before the new version.
    chain: List<Text> = [
      "respond open 2 2027-02-03 2027-02-03",
      "revive open 1 2027-04-05 2027-04-05",
    ]
    expect ours.docket()[..2] == chain.map(line => line + " !")
    expect ours.docket()[2..].map(line => line.replace(" !", "")) == chain
  })
}

// This samples faults of all kinds together. faults.tests tries each single one.
test "a version and its deadlines are saved together and once, whatever is lost" {
  set_time_limit(5m)
  firm.with_firm((ours, _) => {
    _ = ours.record("office_action", "2026-12-01")
    (path, body) = ("/rules/{ours.respond}/versions", version_body("2027-01-01", "pending", 2))
    retrying = admin().with_header("idempotency-key", "k")
    _ = simulate(() => retrying.post(path, body))

    kill()
    start([])
    is_saved = admin().get(path).int_at("items.size") == 2
    expect ours.docket()[0]
      == if is_saved {
        "respond open 2 2027-02-01 2027-02-01 !"
      } else {
        "respond open 1 2027-03-01 2027-06-01"
      }

    expect retrying.post(path, body).int_at("moved_earlier") == 2
    expect admin().get(path).int_at("items.size") == 2
  })
}

test "an acknowledgement that races a second move doesn't clear its flag" {
  set_time_limit(5m)
  firm.with_firm((ours, _) => {
    action = created(ours.record("office_action", "2026-12-08"))
    _ = ours.correct(action, "2026-12-03")
    statuses = simulate(only: [], () => tasks.map_index(2, who => {
      if who == 0 {
        ours.ann.decide("acknowledge", 1, 2).status()
      } else {
        ours.correct(action, "2026-12-01").status()
      }
    }))

    expect statuses == [204, 200] or statuses == [409, 200]
    expect ours.docket()[0] == "respond open 1 2027-03-01 2027-06-01 !"
  })
}

// There's one firm, whose people share everything, so this is about their roles.
fn set_up_team(name: Str) -> Customer {
  (ann, clerk, office) =
    (hire(name, "attorney"), hire("{name}'s clerk", "clerk"), firm.add_office(name))
  case = created(clerk.client.post("/cases", firm.case_body(office, name, "2026-01-05", ann.id)))
  ours = Firm { office, respond: firm.add_chain(office), case, ann, clerk }
  action = created(ours.record("office_action", "2026-12-08"))
  _ = created(ours.file("petition", "2027-01-04", action, ["revive"]))
  _ = ours.correct(action, "2026-12-01")
  _ = firm.close_office(office, "2027-12-24", "2027-12-26")
  _ = enter_version(ours.respond, version_body("2027-01-01", "new_cases", 2, 1))
  _ = enter_version(ours.respond, firm.repeal_body("2028-01-01", "new_cases"))
  pending = `{"effective_on":"2029-01-01","transition":"pending","citation":"Order","is_repeal":false,"period":{"count":9,"unit":"days"},"ended_by":["office_action"]}`
  _ = created(enter_version(ours.respond, pending))
  if_missed = firm.with_fields(pending, `"only_if_missed":true`)
  _ = created(enter_version(ours.respond + 1, if_missed))
  ended = `"only_if_missed":false,"ended_by":["office_action","petition"]`
  _ = created(
    enter_version(ours.respond, firm.with_fields(version_body("2030-01-01", "new_cases", 2), ended))
  )
  after_ordinary = firm.after_ordinary_date("respond")
  _ = created(firm.enter_rule(office, "appeal", after_ordinary, "petition", if_missed))
  _ = admin().put("/cases/{case}/attorney", json.object().put("attorney_id", ann.id).finish())
  first = ann.client.get("/worklist").int_at("items.0.id")
  for decision in ["dismiss", "restore", "acknowledge"] { _ = ann.decide(decision, first, 2) }

  Customer {
    people: [admin(), clerk.client, ann.client],
    refused: [
      (ann.client, "POST PUT DELETE /* except /deadlines/*"),
      (
        clerk.client,
        "POST PUT DELETE /* except /cases /cases/:case_id/events /cases/:id/opened-on /events/*",
      ),
      (admin(), "POST /deadlines/*"),
    ],
  }
}

test "each role is refused the writes that aren't its own" {
  set_time_limit(5m)
  access_test.run(with_server, set_up_team, [:shared("/*")])
}

test "no generated request breaks a rule or gets a 500" (seed: sim.Seed) {
  set_time_limit(5m)
  request_search.run(with_server, seed, set_up_team, requests: 200)
}

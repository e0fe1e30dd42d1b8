// Tries every single fault during each shape of write: one that recalculates a whole rule, one that
// adds deadlines, and an attorney's decision.
import keys
import sim { FaultKind }
import server/scenarios { Reply, TestClient, kill, start }
import server/test_db
import ./firm { Firm, admin, version_body, with_firm }

with scenarios
with Keys, KeyChecks = firm.server_keys()

// A simulation has a budget of runs, which is too small for all of these at once. The kinds that
// are missing are for disks, child processes and ports, and never come up here.
const fault_groups: List<List<FaultKind>> = [
  [:lost_request, :silence, :cut_short],
  [:lost_reply, :slow, :outage],
  [:crash, :power_loss, :cancel, :task_panic, :clock_jump],
]

// What the database holds: the counts of versions, events and history entries, and each deadline.
fn stored() -> List<Text> {
  test_db.rows("""
    select concat_ws(' ', (select count(*) from rule_version), (select count(*) from event),
      (select count(*) from history))
    union all
    (select concat_ws(' ', revision, ordinary_on, last_extendable_on, moved_from_ordinary_on)
      from deadline order by id)
    """)
    .map(row => copy row[0] else "")
}

// `send` has an idempotency key. It's sent once under faults, and then again.
fn expect_all_or_nothing(status: Int, after: [Text], send: fn() -> Reply) -> Reply {
  before = stored()
  first = simulate(only: fault_groups[each(0..fault_groups.size)], send)
  kill()
  start([])

  saved = stored()
  expect saved == after or (saved == before and first.end != :status(status))

  second = send()
  expect second.status() == status
  expect stored() == after
  second
}

fn with_key(client: TestClient) -> TestClient { client.with_header("idempotency-key", "k") }

test "under any fault, a version is saved with its deadlines or not at all, and once" {
  set_time_limit(5m)
  with_firm((ours, _) => {
    _ = ours.record("office_action", "2026-12-01")
    body = version_body("2027-01-01", "pending", 2)
    reply = expect_all_or_nothing(
      201,
      ["3 1 4", "2 2027-02-01 2027-02-01 2027-03-01", "2 2027-04-01 2027-04-01 2027-08-02"],
      () => with_key(admin()).post("/rules/{ours.respond}/versions", body),
    )
    expect reply.int_at("moved_earlier") == 2
  })
}

test "under any fault, a notice is saved with its chain or not at all, and once" {
  set_time_limit(5m)
  with_firm((ours, _) => {
    body = `{"kind":"office_action","date":"2026-12-01"}`
    reply = expect_all_or_nothing(
      201,
      ["2 1 2", "1 2027-03-01 2027-06-01", "1 2027-08-02 2027-08-02"],
      () => with_key(ours.clerk.client).post("/cases/{ours.case}/events", body),
    )
    expect reply.int_at("revised") == 2
  })
}

test "under any fault, a flag is lowered with its acknowledgement or not at all, and once" {
  set_time_limit(5m)
  with_firm((ours, _) => {
    _ = ours.record("office_action", "2026-12-08")
    _ = ours.correct(1, "2026-12-01")
    _ = expect_all_or_nothing(
      204,
      ["2 1 5", "2 2027-03-01 2027-06-01", "2 2027-08-02 2027-08-02 2027-08-09"],
      () => with_key(ours.ann.client).post("/deadlines/1/acknowledge", `{"revision":2}`),
    )
  })
}

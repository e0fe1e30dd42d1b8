import keys
import server/scenarios { Reply }
import ./firm {
  Firm, admin, case_body, created, enter_version, hire, set_up, version_body, with_server,
}

with scenarios
with Keys, KeyChecks = firm.server_keys()

fn ids(reply: Reply) -> List<Int> {
  List.filled_by(reply.int_at("items.size"), at => reply.int_at("items.{at}.id"))
}

// Deadlines 1 and 2 are due in January and June. Deadlines 3 and 4 are due in March and August, and
// have moved earlier, in their second revision.
fn with_flags() -> Firm {
  ours = set_up()
  _ = ours.record("office_action", "2026-10-01")
  _ = ours.correct(created(ours.record("office_action", "2026-12-08")), "2026-12-01")
  ours
}

test "the worklist has the flags first, and then goes by ordinary date, page by page" {
  with_server(() => {
    ann = with_flags().ann.client
    expect ids(ann.get("/worklist")) == [3, 4, 1, 2]
    expect ids(ann.get("/worklist?after={ann.get("/worklist?limit=1").text_at("next")}"))
      == [4, 1, 2]
    expect ids(ann.get("/worklist?due_by=2027-01-01")) == [3, 4, 1]
  })
}

test "an attorney gets their own worklist, and a clerk the firm's" {
  with_server(() => {
    (ours, bo) = (with_flags(), hire("bo", "attorney"))
    case = created(admin().post("/cases", case_body(ours.office, "P-2", "2026-01-05", bo.id)))
    _ = Firm { ..copy ours, case }.record("office_action", "2027-02-01")
    expect bo.client.get("/worklist").int_at("items.size") == 2
    expect bo.client.get("/worklist?attorney_id={ours.ann.id}").int_at("items.size") == 4
    expect ours.clerk.client.get("/worklist").int_at("items.size") == 6
    expect bo.client.get("/worklist?attorney_id=99").status() == 400
  })
}

test "only the responsible attorney acknowledges, and only the current revision" {
  with_server(() => {
    (ours, bo) = (with_flags(), hire("bo", "attorney"))
    for other in [admin(), ours.clerk.client, bo.client] {
      expect other.post("/deadlines/3/acknowledge", `{"revision":2}`).status() == 403
    }

    expect ours.ann.decide("acknowledge", 3, 1).text_at("code") == "stale_revision"
    expect ours.ann.decide("acknowledge", 3, 2).status() == 204
    expect ids(ours.ann.client.get("/worklist")) == [4, 1, 3, 2]
    expect bo.client.get("/deadlines/3/history").text_at("items.2.cause") == "acknowledged"

    _ = admin().put("/cases/{ours.case}/attorney", json.object().put("attorney_id", bo.id).finish())
    expect ours.ann.decide("acknowledge", 4, 2).text_at("code") == "not_responsible"
    expect bo.decide("acknowledge", 4, 2).status() == 204
  })
}

test "a filing in time takes a deadline off the worklist, unless it's flagged" {
  with_server(() => {
    ours = with_flags()
    _ = ours.record("response", "2027-02-01", 1)
    _ = ours.record("response", "2027-02-01", 2)
    expect ids(ours.ann.client.get("/worklist")) == [3, 4, 2]
    expect ours.ann.decide("acknowledge", 3, 3).status() == 204
    expect ids(ours.ann.client.get("/worklist")) == [4, 2]
  })
}

test "a late filing stays on the worklist until it's dismissed, with a reason" {
  with_server(() => {
    ours = set_up()
    _ = ours.record("response", "2027-02-01", created(ours.record("office_action", "2026-06-01")))
    expect ours.ann.client.get("/worklist").text_at("items.0.status") == "filed_late"
    expect ours.ann.client.post("/deadlines/1/dismiss", `{"revision":2}`).text_at("field") == "note"
    expect ours.ann.decide("dismiss", 1, 2).status() == 204
    expect ids(ours.ann.client.get("/worklist")) == [2]
    expect ours.ann.client.get("/deadlines/1/history").text_at("items.2.note") == "client told"
    expect ours.ann.decide("restore", 1, 2).status() == 204
    expect ids(ours.ann.client.get("/worklist")) == [1, 2]
  })
}

test "a deadline that's acknowledged while it doesn't apply is flagged if it comes back earlier" {
  with_server(() => {
    ours = set_up()
    _ = ours.record("office_action", "2026-12-01")
    _ = enter_version(ours.respond, version_body("2027-01-01", "pending", 2))
    repeal = created(enter_version(ours.respond, firm.repeal_body("2027-01-02")))
    expect ours.docket()[0] == "respond not_applicable 3 null null !"
    expect ours.ann.decide("acknowledge", 1, 3).status() == 204
    expect ours.docket()[0] == "respond not_applicable 3 null null"

    _ = admin().delete("/rules/{ours.respond}/versions/{repeal}")
    expect ours.docket()[0] == "respond open 2 2027-02-01 2027-02-01 !"
    expect ours.ann.client.get("/deadlines/1").text_at("moved_from.ordinary_on") == "2027-03-01"
  })
}

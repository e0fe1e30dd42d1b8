import keys
import server/scenarios
import ./firm { Firm, admin, case_body, hire, with_server }

with scenarios
with Keys, KeyChecks = firm.server_keys()

test "a case needs an office, an attorney and a reference of its own" {
  with_server(() => {
    Firm { office, ann, clerk, .. } = firm.set_up()
    expect clerk.client.post("/cases", case_body(99, "P-2", "2026-01-05", ann.id)).text_at("field")
      == "office_id"
    expect clerk.client.post("/cases", case_body(office, "P-2", "2026-01-05", clerk.id))
        .text_at("field")
      == "attorney_id"
    expect clerk.client.post("/cases", case_body(office, "P-1", "2026-01-05", ann.id)).status()
      == 409
    expect clerk.client.post("/cases", case_body(office, "P-2", "2026-01-05", ann.id)).status()
      == 201
    expect ann.client.get("/cases?reference=P-2").int_at("items.size") == 1
  })
}

test "a clerk corrects a case's opening, but only a supervisor reassigns it" {
  with_server(() => {
    Firm { case, ann, clerk, .. } = firm.set_up()
    expect clerk.client.put("/cases/{case}/opened-on", `{"opened_on":"2026-02-02"}`).status() == 200
    expect ann.client.get("/cases/{case}").text_at("opened_on") == "2026-02-02"

    to_bo = json.object().put("attorney_id", hire("bo", "attorney").id).finish()
    expect clerk.client.put("/cases/{case}/attorney", to_bo).status() == 403
    expect admin().put("/cases/{case}/attorney", to_bo).status() == 204
    expect ann.client.get("/cases?attorney_id={ann.id}").int_at("items.size") == 0
  })
}

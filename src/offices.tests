import keys
import server/scenarios
import ./firm { admin, close_office, created, with_server }

with scenarios
with Keys, keys.KeyChecks = firm.server_keys()

test "an office has a name of its own, and opens on some day of the week" {
  with_server(() => {
    id = firm.add_office()
    expect admin().post("/offices", `{"name":"Examplia","weekend":[]}`).status() == 409

    week = `["monday","tuesday","wednesday","thursday","friday","saturday","sunday"]`
    expect admin().put("/offices/{id}/weekend", "\{\"weekend\":{week}}").status() == 400
    expect admin().put("/offices/{id}/weekend", `{"weekend":["friday"]}`).status() == 200
    expect admin().get("/offices").json_at("items.0.weekend") == `["friday"]`
  })
}

test "a kind of event is declared once" {
  with_server(() => {
    path = "/offices/{firm.add_office()}/event-kinds"
    expect admin().post(path, `{"code":"response","category":"notice"}`).status() == 409
    expect admin().post(path, `{"code":"Final Action","category":"notice"}`).status() == 400
    expect admin().get(path).int_at("items.size") == 3
    expect admin().get("/offices/99/event-kinds").status() == 404
  })
}

test "a closure needs sensible dates, and stays on record once it's withdrawn" {
  with_server(() => {
    (office, other) = (firm.add_office(), firm.add_office("Elsewhere"))
    expect close_office(office, "2027-03-02", "2027-03-01").status() == 400
    expect close_office(office, "2027-03-01", "9027-03-01").status() == 400
    expect close_office(99, "2027-03-01", "2027-03-01").status() == 404

    id = created(close_office(office, "2027-03-01", "2027-03-01"))
    expect admin().delete("/offices/{other}/closures/{id}").status() == 404
    expect admin().delete("/offices/{office}/closures/{id}").status() == 200
    expect admin().delete("/offices/{office}/closures/{id}").status() == 404
    expect admin().get("/offices/{office}/closures").json_at("items.0.is_withdrawn") == "true"
  })
}

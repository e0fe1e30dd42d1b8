import keys
import server/scenarios
import ./firm {
  enter_rule, enter_version, admin, after_action, after_respond, created, version_body, with_fields,
  with_server,
}

with scenarios
with Keys, KeyChecks = firm.server_keys()

test "a rule that follows another joins its chain" {
  with_server(() => {
    office = firm.add_office()
    respond = firm.add_chain(office)
    rules = admin().get("/offices/{office}/rules")
    expect rules.text_at("items.1.event_kind") == "office_action"
    expect rules.int_at("items.1.follows_id") == respond
  })
}

test "a rule can only name its own office's kinds and earlier rules" {
  with_server(() => {
    _ = firm.add_chain(firm.add_office("Elsewhere"))
    (office, version) = (firm.add_office(), version_body("2020-01-01", "pending", 1))
    expect enter_rule(office, "respond", after_respond, "response", version).text_at("field")
      == "trigger.rule"
    expect enter_rule(office, "respond", after_action, "office_action", version).text_at("field")
      == "met_by"

    unknown = `{"type":"event","kind":"summons"}`
    expect enter_rule(office, "respond", unknown, "response", version).text_at("field")
      == "trigger.kind"
    expect enter_rule(office, "respond", after_action, "response", version).status() == 201
    expect enter_rule(office, "respond", after_action, "response", version).status() == 409
  })
}

test "a version needs transition terms, and a period unless it's a repeal" {
  with_server(() => {
    rule = firm.add_chain(firm.add_office())
    head = `{"effective_on":"2027-01-01","citation":"Order 9"`
    for rest in [
      `,"period":{"count":1,"unit":"days"}}`,
      `,"transition":"pending"}`,
      `,"transition":"pending","period":{"count":0,"unit":"days"}}`,
      `,"transition":"pending","period":{"count":601,"unit":"months"}}`,
      `,"transition":"pending","period":{"count":1,"unit":"days"},"is_repeal":true}`,
    ] {
      expect enter_version(rule, head + rest).status() == 400
    }

    expect enter_version(rule, head + `,"transition":"pending","is_repeal":true}`).status() == 201
    versions = admin().get("/rules/{rule}/versions")
    expect versions.json_at("items.0.extension") == `{"count":3,"unit":"months"}`
    expect versions.json_at("items.1.is_repeal") == "true"
  })
}

test "a version shows its conditions, and inherits none" {
  with_server(() => {
    (office, plain) = (firm.add_office(), version_body("2020-01-01", "new_events", 2))
    _ = firm.add_chain(office)
    first = with_fields(plain, `"only_if_missed":true,"ended_by":["response","office_action"]`)
    rule = created(enter_rule(office, "appeal", after_respond, "petition", first))
    _ = created(enter_version(rule, plain))
    versions = admin().get("/rules/{rule}/versions")
    expect versions.json_at("items.0.only_if_missed") == "true"
    expect versions.json_at("items.0.ended_by") == `["response","office_action"]`
    expect versions.json_at("items.1.only_if_missed") == "false"
    expect versions.json_at("items.1.ended_by") == "[]"
  })
}

test "a condition that doesn't suit its rule is refused, and nothing is recorded" {
  with_server(() => {
    (office, plain) = (firm.add_office(), version_body("2020-01-01", "new_events", 2))
    respond = firm.add_chain(office)
    firm.add_kind(firm.add_office("Elsewhere"), "summons", "notice")
    for (field, value) in [
      ("only_if_missed", "true"),
      ("ended_by", `["petition","response"]`),
      ("ended_by", `["petition","nonesuch"]`),
      ("ended_by", `["summons"]`),
      ("ended_by", json.encode(List.filled(21, "petition"))),
    ] {
      version = with_fields(plain, "\"{field}\":{value}")
      refusal = enter_version(respond, version)
      expect refusal.status() == 400 and refusal.text_at("field") == field

      as_first = enter_rule(office, "appeal", after_action, "response", version)
      expect as_first.status() == 400 and as_first.text_at("field") == "first_version.{field}"
    }

    expect admin().get("/offices/{office}/rules").int_at("items.size") == 2
    expect admin().get("/rules/{respond}/versions").int_at("items.size") == 1

    twenty = json.encode(List.filled(20, "petition"))
    _ = created(enter_version(respond, with_fields(plain, "\"ended_by\":{twenty}")))
  })
}

test "a rule that has conditions takes no version with a wrong one" {
  terms = firm.three_and_three()
  firm.with_respond(with_fields(terms, `"ended_by":["allowance","appeal","action"]`), ours => {
    repeal = firm.repeal_body("2027-01-01")
    for version in [
      with_fields(terms, `"only_if_missed":true`),
      with_fields(terms, `"ended_by":["response"]`),
      with_fields(terms, `"ended_by":["nonesuch"]`),
      with_fields(repeal, `"ended_by":["allowance"]`),
    ] {
      expect enter_version(ours.respond, version).status() == 400
    }

    expect admin().get("/rules/{ours.respond}/versions").int_at("items.size") == 1
  })
}

test "a repeal has no conditions" {
  with_server(() => {
    revive = firm.add_chain(firm.add_office()) + 1
    repeal = firm.repeal_body("2027-01-01")
    for condition in [`"only_if_missed":true`, `"ended_by":["office_action"]`] {
      expect enter_version(revive, with_fields(repeal, condition)).status() == 400
    }

    expect admin().get("/rules/{revive}/versions").int_at("items.size") == 1
    _ = created(enter_version(revive, with_fields(repeal, `"only_if_missed":false,"ended_by":[]`)))
  })
}

test "a withdrawn version keeps its number" {
  with_server(() => {
    rule = firm.add_chain(firm.add_office())
    expect admin().delete("/rules/{rule}/versions/1").status() == 200
    expect admin().delete("/rules/{rule}/versions/1").status() == 404
    _ = created(enter_version(rule, version_body("2020-01-01", "pending", 1)))
    expect admin().get("/rules/{rule}/versions").int_at("items.1.number") == 2
  })
}

test "a chain and a rule's versions have quotas" {
  with_server(() => {
    (office, version) = (firm.add_office(), version_body("2020-01-01", "pending", 1))
    rule = firm.add_chain(office)
    for n in 2..max_chain {
      _ = created(enter_rule(office, "rule_{n}", after_respond, "response", version))
    }

    expect enter_rule(office, "one_more", after_action, "response", version).text_at("code")
      == "quota"
    for _ in 1..max_versions { _ = created(enter_version(rule, version)) }
    expect enter_version(rule, version).text_at("code") == "quota"
  })
}

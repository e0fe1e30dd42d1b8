// Helpers for the tests that run the real server beside an empty database. The clock starts on
// 2027-03-01.
import json
import keys { FakeKeys }
import sql { Sql }
import server/db { Schema }
import server/scenarios { Reply, TestClient, as_user }
import server/test_db
import ./calendar { Period }
import ./database
import ./main

// ## The server and its people

const admin_token: Str = "the admin's token for tests"

// The test database accepts any client, so its password is empty.
pub fn server_keys() -> FakeKeys {
  FakeKeys.with_keys([("DATABASE_URL", "".bytes), ("ADMIN_TOKEN", admin_token.bytes)])
}

pub fn with_server(scene: fn()) { test_db.run(main.main, database.Migrations.steps, scene) }

fn with_token(name: Str, token: Str) -> TestClient {
  as_user(name).with_header("authorization", "Bearer {token}")
}

pub fn admin() -> TestClient { with_token("admin", admin_token) }

pub fn created(reply: Reply) -> Int {
  expect reply.status() == 201
  reply.int_at("id")
}

pub data Person { id: Int, client: TestClient }

pub fn hire(name: Str, role: Str) -> Person {
  id = created(
    admin().post("/accounts", json.object().put("name", name).put("role", role).finish())
  )
  Person { id, client: with_token(name, admin().post("/accounts/{id}/token", "").text_at("token")) }
}

// ## Offices and their rules

// Adds an office that's closed at weekends, with the kinds of event that the tests use.
pub fn add_office(name: Str = "Examplia") -> Int {
  body = json.object().put("name", name).put("weekend", ["saturday", "sunday"]).finish()
  id = created(admin().post("/offices", body))
  for (code, category) in [
    ("office_action", "notice"),
    ("response", "filing"),
    ("petition", "filing"),
  ] {
    add_kind(id, code, category)
  }

  id
}

pub fn add_kind(office_id: Int, code: Str, category: Str) {
  kind = json.object().put("code", code).put("category", category).finish()
  _ = created(admin().post("/offices/{office_id}/event-kinds", kind))
}

pub fn close_office(office_id: Int, first_day: Str, last_day: Str) -> Reply {
  body = json.object().put("first_day", first_day).put("last_day", last_day).put("reason", "storm")
  admin().post("/offices/{office_id}/closures", body.finish())
}

fn in_months(count: Int) -> Period { Period { count, unit: :months } }

pub fn version_body(
  effective_on: Str,
  transition: Str,
  period: Int,
  extension: Int? = none,
) -> Text {
  json.object()
    .put("effective_on", effective_on)
    .put("transition", transition)
    .put("citation", "Order of {effective_on}")
    .put("period", in_months(period))
    .put("extension", extension.map(count => in_months(count)))
    .finish()
}

// Three months, and three more by extension, for events from 2020 on.
pub fn three_and_three() -> Text { version_body("2020-01-01", "new_events", 3, 3) }

pub fn repeal_body(effective_on: Str, transition: Str = "pending") -> Text {
  json.object()
    .put("effective_on", effective_on)
    .put("transition", transition)
    .put("citation", "Repeal")
    .put("is_repeal", true)
    .finish()
}

// Adds fields, such as `"only_if_missed":true`, to a version's body.
pub fn with_fields(version: Str, fields: Str) -> Text { "\{{fields},{version[1..]}" }

pub fn after_event(kind: Str) -> Text {
  json.object().put("type", "event").put("kind", kind).finish()
}

pub fn after_ordinary_date(rule: Str) -> Text {
  json.object().put("type", "deadline").put("rule", rule).put("anchor", "ordinary_date").finish()
}

pub const after_action: Str = `{"type":"event","kind":"office_action"}`

pub const after_respond: Str =
  `{"type":"deadline","rule":"respond","anchor":"last_extendable_date"}`

pub fn enter_rule(office_id: Int, code: Str, trigger: Str, met_by: Str, version: Str) -> Reply {
  admin().post(
    "/offices/{office_id}/rules",
    """
      \{"code": "{code}", "title": "Time to {code}", "met_by": "{met_by}",
       "trigger": {trigger}, "first_version": {version}}
      """,
  )
}

// Adds the rule "revive", of two months from when "respond" runs out, and returns its id.
pub fn add_revive(office_id: Int) -> Int {
  terms = version_body("2020-01-01", "new_events", 2)
  created(enter_rule(office_id, "revive", after_respond, "petition", terms))
}

// Adds the rules "respond", after an office action, and "revive", and returns the id of the first.
pub fn add_chain(office_id: Int) -> Int {
  id = created(enter_rule(office_id, "respond", after_action, "response", three_and_three()))
  _ = add_revive(office_id)
  id
}

pub fn enter_version(rule_id: Int, body: Str) -> Reply {
  admin().post("/rules/{rule_id}/versions", body)
}

// ## A firm with a case

pub fn case_body(office_id: Int, reference: Str, opened_on: Str, attorney_id: Int) -> Text {
  json.object()
    .put("office_id", office_id)
    .put("reference", reference)
    .put("title", "Self-stirring teapot")
    .put("opened_on", opened_on)
    .put("attorney_id", attorney_id)
    .finish()
}

// An office, its rule "respond", and one case there, which is Ann's.
pub data Firm { office: Int, respond: Int, case: Int, ann: Person, clerk: Person }

// The office's one rule is "respond", which counts from `notice` and is met by a response.
pub fn new_firm(
  first_version: Str,
  notice: Str = "action",
  reference: Str = "P-1",
  opened_on: Str = "2024-01-05",
) -> Firm {
  (office, ann, clerk) = (add_office(), hire("ann", "attorney"), hire("cal", "clerk"))
  for kind in ["action", "allowance", "grant"] { add_kind(office, kind, "notice") }
  for kind in ["appeal", "evidence", "fee"] { add_kind(office, kind, "filing") }

  respond = created(enter_rule(office, "respond", after_event(notice), "response", first_version))
  case = created(clerk.client.post("/cases", case_body(office, reference, opened_on, ann.id)))
  Firm { office, respond, case, ann, clerk }
}

// Starts the server, and gives the scene a new firm. The stories begin this way.
pub fn with_respond(first_version: Str, scene: fn(Firm)) {
  with_server(() => scene(new_firm(first_version)))
}

// A new firm with the rules of `add_chain`.
pub fn set_up() -> Firm {
  ours = new_firm(three_and_three(), "office_action", opened_on: "2026-01-05")
  _ = add_revive(ours.office)
  ours
}

// Like `with_server` and `set_up`, but the rows are put in directly, and there's a second attorney,
// Bo. A simulation tries more faults and orders when each run is short.
pub fn with_firm(scene: fn(Firm, Person)) { with_firms(1, (firms, bo) => scene(firms[0], bo)) }

// The same, with `count` copies of the office, its rules and its case.
pub fn with_firms(count: Int, scene: fn([Firm], Person)) {
  rows: [Sql] = [
    """
      insert into account (name, role, token_hash) values
        ('ann', 'attorney', sha256('ann')), ('cal', 'clerk', sha256('cal')), ('bo', 'attorney', sha256('bo'))
      """,
    """
      insert into office (name, weekend)
        select 'Office ' || n, array['saturday', 'sunday'] from generate_series(1, {count}) n
      """,
    """
      insert into event_kind (office_id, code, category)
        select id, code, category from office,
          (values ('office_action', 'notice'), ('response', 'filing'), ('petition', 'filing')) kind (code, category);
      insert into patent_case (office_id, reference, title, opened_on, attorney_id)
        select id, 'P-' || id, 'Self-stirring teapot', '2026-01-05', 2 from office order by id;
      insert into rule (office_id, code, title, event_kind, met_by)
        select id, 'respond', 'Time to respond', 'office_action', 'response' from office order by id;
      insert into rule (office_id, code, title, event_kind, follows_id, anchor, met_by)
        select office_id, 'revive', 'Time to revive', 'office_action', id, 'last_extendable_date', 'petition'
        from rule order by id;
      insert into rule_version (rule_id, number, effective_on, transition, period_count, period_unit,
          extension_count, extension_unit, citation, entered_by)
        select id, 1, '2020-01-01', 'new_events', 3, 'months', 3, 'months', 'Order', 1
        from rule where code = 'respond' order by id;
      insert into rule_version (rule_id, number, effective_on, transition, period_count, period_unit,
          citation, entered_by)
        select id, 1, '2020-01-01', 'new_events', 2, 'months', 'Order', 1
        from rule where code = 'revive' order by id
      """,
  ]
  test_db.run(main.main, database.Migrations.steps, inserts: rows, () => {
    firms = List.filled_by(count, at => Firm {
      office: at + 1,
      respond: at + 1,
      case: at + 1,
      ann: seeded(2, "ann"),
      clerk: seeded(3, "cal"),
    })

    scene(firms, seeded(4, "bo"))
  })
}

pub fn seeded(id: Int, name: Str) -> Person { Person { id, client: with_token(name, name) } }

// ## What the firm does

// Adds a rule of one month from the ordinary date of another, and returns its id.
pub fn Firm.add_follower(self, code: Str, followed: Str, met_by: Str) -> Int {
  terms = version_body("2020-01-01", "new_events", 1)
  created(enter_rule(@office, code, after_ordinary_date(followed), met_by, terms))
}

pub fn Firm.set_weekend(self, days: [Text]) -> Reply {
  admin().put("/offices/{@office}/weekend", json.object().put("weekend", days).finish())
}

// Returns the firm at work on a new case, which is Ann's unless another attorney is named.
pub fn Firm.open_case(
  self,
  reference: Str,
  opened_on: Str = "2024-01-05",
  attorney_id: Int? = none,
) -> Firm {
  body = case_body(@office, reference, opened_on, attorney_id else @ann.id)
  Firm { ..copy self, case: created(@clerk.client.post("/cases", body)) }
}

pub fn Firm.record(self, kind: Str, date: Str, responds_to: Int? = none) -> Reply {
  body = json.object().put("kind", kind).put("date", date).put("responds_to", responds_to)
  @clerk.client.post("/cases/{@case}/events", body.finish())
}

// Records a filing that names the rules whose deadlines it meets.
pub fn Firm.file(self, kind: Str, date: Str, responds_to: Int?, meets: [Text]) -> Reply {
  body = json.object().put("kind", kind).put("date", date).put("responds_to", responds_to)
  @clerk.client.post("/cases/{@case}/events", body.put("meets", meets).finish())
}

pub fn Firm.correct(self, event_id: Int, date: Str) -> Reply {
  body = json.object().put("date", date).put("reason", "misread the stamp")
  @clerk.client.post("/events/{event_id}/corrections", body.finish())
}

pub fn Firm.void(self, event_id: Int) -> Reply {
  @clerk.client.post("/events/{event_id}/void", `{"reason":"wrong case"}`)
}

pub fn Person.decide(self, decision: Str, deadline_id: Int, revision: Int) -> Reply {
  body = json.object().put("revision", revision).put("note", "client told").finish()
  @client.post("/deadlines/{deadline_id}/{decision}", body)
}

// Ann decides about the current revision of one of the case's deadlines. Returns the HTTP status.
pub fn Firm.decide(self, decision: Str, at: Int) -> Int {
  reply = @deadlines()
  @ann.decide(decision, reply.int_at("items.{at}.id"), reply.int_at("items.{at}.revision")).status()
}

// ## What the firm sees
// `at` is a deadline's position among those of its case.

// How many deadlines a change revised, and how many of them moved earlier.
pub fn tally(reply: Reply) -> (Int, Int) {
  (reply.int_at("revised"), reply.int_at("moved_earlier"))
}

fn Firm.deadlines(self) -> Reply { @ann.client.get("/cases/{@case}/deadlines") }

// Each of the case's deadlines, as its rule, status, version and dates, and a "!" if it's flagged.
pub fn Firm.docket(self) -> List<Text> {
  reply = @deadlines()
  List.filled_by(reply.int_at("items.size"), at => {
    fields = ["rule", "status", "version", "ordinary_on", "last_extendable_on"].map(
      field => reply.json_at("items.{at}.{field}").replace("\"", "")
    )
    fields.join(" ") + if reply.json_at("items.{at}.is_flagged") == "true" { " !" } else { "" }
  })
}

pub fn Firm.moved_from(self, at: Int) -> Text {
  reply = @deadlines()
  ["ordinary_on", "last_extendable_on"]
    .map(field => reply.text_at("items.{at}.moved_from.{field}"))
    .join(" ")
}

// The lines of a deadline's reasoning that begin with `opening`.
pub fn Firm.reasoning(self, at: Int, opening: Str = "") -> List<Text> {
  json.decode<List<Text>>(@deadlines().json_at("items.{at}.reasoning"))
    .filter(line => line.starts_with(opening))
}

// The dates in each "Take care" line of a deadline's reasoning.
pub fn Firm.take_care_dates(self, at: Int) -> List<Text> {
  @reasoning(at, "Take care").map(line => {
    line.words().filter(word => word.starts_with("20")).map(word => word.first_bytes(10)).join(" ")
  })
}

// The rule of each deadline on Ann's worklist.
pub fn Firm.worklist(self, query: Str = "") -> List<Text> {
  reply = @ann.client.get("/worklist{query}")
  List.filled_by(reply.int_at("items.size"), at => reply.text_at("items.{at}.rule"))
}

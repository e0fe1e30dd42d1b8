import keys
import server/scenarios { anonymous }
import ./firm { Person, admin, hire, with_server }

with scenarios
with Keys, keys.KeyChecks = firm.server_keys()

test "only supervisors hand out tokens, and a new token ends the last one" {
  with_server(() => {
    ann = hire("ann", each("attorney", "clerk"))
    expect ann.client.get("/accounts").text_at("items.1.name") == "ann"
    expect anonymous().get("/accounts").status() == 401
    expect ann.client.post("/accounts/{ann.id}/token", "").status() == 403
    expect hire("sue", "supervisor").client.post("/accounts/{ann.id}/token", "").status() == 201
    expect ann.client.get("/accounts").status() == 401
  })
}

test "a revoked token stops working" {
  with_server(() => {
    ann = hire("ann", "attorney")
    expect admin().delete("/accounts/{ann.id}/token").status() == 204
    expect ann.client.get("/accounts").status() == 401
  })
}

test "the first supervisor's token is a setting, so no route says that it has ended" {
  with_server(() => {
    sue = hire("sue", "supervisor").client
    expect sue.delete("/accounts/1/token").status() == 409
    expect sue.post("/accounts/1/token", "").text_at("code") == "token_is_a_setting"
  })
}

test "a token ends exactly when revoking or replacing it succeeds, whoever has it" {
  with_server(() => {
    var people: List<Person> = [Person { id: 1, client: admin() }]
    for role in Role.all { people.push(hire(role.name, role.name)) }

    (sue, is_revoking) = (hire("sue", "supervisor").client, each(true, false))
    for person in people {
      path = "/accounts/{person.id}/token"
      reply = if is_revoking { sue.delete(path) } else { sue.post(path, "") }
      expect person.client.get("/accounts").status() == if reply.status() < 300 { 401 } else { 200 }
    }
  })
}

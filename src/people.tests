import keys
import server/scenarios { anonymous }
import ./fixtures {
  add, add_representative, admin, signed_in, spelled, win, with_acme, with_server,
}

with scenarios
with keys.Keys, keys.KeyChecks = fixtures.server_keys()

test "an administrator adds a person, who needs a name" {
  with_server(() => {
    ann = `{"name":"Ann","role":"representative"}`
    expect anonymous().post("/people", ann).status() == 401
    expect admin().post("/people", ann).int_at("id") == 2
    expect admin().post("/people", `{"name":" ","role":"representative"}`).status() == 400
    expect admin().get("/people").json_at("items.1")
      == `{"id":2,"name":"Ann","role":"representative"}`
  })
}

test "only an administrator hands out tokens, and a new token ends the last one" {
  with_server(() => {
    id = add_representative("Ann")
    ann = signed_in(id)
    expect ann.get("/people").status() == 200 and anonymous().get("/people").status() == 401
    expect ann.post("/people/{id}/token", "").status() == 403
    expect admin().post("/people/99/token", "").status() == 404
    expect signed_in(id).get("/people").status() == 200
    expect ann.get("/people").status() == 401
  })
}

test "a revoked token stops working" {
  with_server(() => {
    id = add_representative("Ann")
    ann = signed_in(id)
    expect admin().delete("/people/{id}/token").status() == 204
    expect ann.get("/people").status() == 401
  })
}

test "another administrator can revoke tokens, but that ends neither ADMIN_TOKEN nor a territory" {
  with_acme(() => {
    di = signed_in(add("/people", `{"name":"Di","role":"admin"}`))
    revoked = signed_in(fixtures.ann)
    for id in [fixtures.ann, 1] { expect di.delete("/people/{id}/token").status() == 204 }
    expect revoked.get("/people").status() == 401
    expect spelled(win(1, "2026-07-31"), "credits") == ["Ann 900000 West"]
  })
}

import keys
import server/scenarios
import ./fixtures { admin, with_server }

with scenarios
with keys.Keys, keys.KeyChecks = fixtures.server_keys()

test "an account is saved with its region and industry in lower case" {
  with_server(() => {
    _ = fixtures.add_account(" CA")
    expect admin().get("/accounts").json_at("items.0.profile")
      == `{"region":"ca","industry":"tech","employees":50}`
  })
}

test "an account needs a whole profile" {
  with_server(() => {
    for profile in [
      `{"region":"ca","industry":"tech"}`,
      `{"region":"","industry":"tech","employees":1}`,
      `{"region":"ca","industry":"tech","employees":-1}`,
      `{"region":"c\u0000a","industry":"tech","employees":1}`,
    ] {
      expect admin().post("/accounts", `{"name":"Acme","profile":` + profile + "}").status() == 400
    }
  })
}

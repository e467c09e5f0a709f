// Fixing an account that was entered wrongly.
import keys
import server/scenarios { Reply }
import server/test_db
import ./fixtures {
  add, add_account, add_deal, add_representative, admin, ann, signed_in, spelled, with_server,
}

with scenarios
with keys.Keys, keys.KeyChecks = fixtures.server_keys()

// From January 1, Ann has West and Cy has East. Acme is in CA, and deal 1 is its open deal.
fn with_acme(scene: fn()) {
  with_server(() => {
    for name in ["Ann", "Bo", "Cy"] { _ = add_representative(name) }
    _ = add(
      "/redraws",
      `
        {"starts_on":"2026-01-01",
         "territories":[{"name":"West","covers":{"regions":["CA"]}},
                        {"name":"East","covers":{"regions":["NY"]}}],
         "assignments":[{"territory":"West","person_id":2},{"territory":"East","person_id":4}]}
        `,
    )
    _ = add_deal(add_account("CA", "tech", 250), 900_000, "2026-05-10")
    scene()
  })
}

fn fix(body: Str) -> Reply { admin().patch("/accounts/1", body) }

// Spells an account as in "Acme ca tech 250".
fn listed(at: Int = 0) -> Text {
  page = admin().get("/accounts")
  ["name", "profile.region", "profile.industry", "profile.employees"]
    .map(field => page.text_at("items.{at}.{field}"))
    .join(" ")
}

fn forecast() -> List<Text> {
  spelled(admin().get("/deals/1/forecast?closed_on=2026-07-31"), "credits")
}

test "a new name leaves the profile, the deals and other accounts alone" {
  with_acme(() => {
    _ = add_account("NY")
    expect fix(`{"name":"Acme Corp"}`).status() == 204
    expect listed() == "Acme Corp ca tech 250" and listed(1) == "Acme ny tech 50"
    expect forecast() == ["Ann 900000 West"]
  })
}

test "a fix needs an administrator, an account and a sound body, or it changes nothing" {
  with_acme(() => {
    (representative, renamed) = (signed_in(ann), `{"name":"Acme Corp"}`)
    rows = test_db.read_rows()
    expect representative.patch("/accounts/1", renamed).status() == 403
    expect admin().patch("/accounts/999", renamed).status() == 404
    for body in [
      `{}`,
      `{"name":" "}`,
      `{"name":null}`,
      `{"name":"A\u0000"}`,
      `{"name":"` + "a".repeat(101) + `"}`,
    ] {
      expect fix(body).status() == 400
    }

    expect listed() == "Acme ca tech 250" and test_db.read_rows() == rows
  })
}

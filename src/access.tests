import keys
import server/scenarios { anonymous }
import ./fixtures { add_deal, ann, draw_first_map, in_california, signed_in, win, with_server }

with scenarios
with keys.Keys, keys.KeyChecks = fixtures.server_keys()

const shared_reads: List<Text> = [
  "/people", "/accounts", "/accounts/1/owners", "/map", "/redraws", "/redraws/1", "/deals",
  "/deals/1", "/deals/1/credits", "/deals/2/forecast",
  "/statements?first_day=2027-01-01&last_day=2027-01-01",
  "/ledger?first_day=2027-01-01&last_day=2027-12-31",
]

test "a representative can read, and a stranger can't" {
  with_server(() => {
    draw_first_map()
    expect win(add_deal(in_california, 1), "2027-02-01").status() == 200
    _ = add_deal(in_california, 1)

    representative = signed_in(ann)
    for path in shared_reads {
      expect representative.get(path).status() == 200 and anonymous().get(path).status() == 401
    }

    expect representative.get("/targets").status() == 403
  })
}

test "a representative can't change anything" {
  with_server(() => {
    draw_first_map()
    representative = signed_in(ann)
    for path in [
      "/people", "/people/1/token", "/accounts", "/redraws", "/targets", "/deals", "/deals/1/win",
      "/deals/1/lose", "/deals/1/corrections",
    ] {
      expect representative.post(path, "\{}").status() == 403
    }

    for path in ["/people/1/token", "/redraws/1", "/targets/1"] {
      expect representative.delete(path).status() == 403
    }

    for path in ["/accounts/1", "/deals/1"] {
      expect representative.patch(path, "\{}").status() == 403
    }
  })
}

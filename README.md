# Redrawn Sales Territories

An HTTP service on Postgres that decides who earns each deal when territories are redrawn and representatives move while the deal is still open. It also prorates sales targets, and previews whom a proposed map would help or hurt.

## Running it
Build it with `stet build`. It needs Postgres 14 or later, and creates its own tables.

    export ADMIN_TOKEN=$(openssl rand -hex 16)
    DATABASE_URL=postgres://sales@localhost/sales tmp/main   # on your own database, or
    kit/bin/with-database tmp/main                           # on a local one, to try it out

It listens on 127.0.0.1:8080, unless HOST or PORT says otherwise. In this example Ann hands West over to Bo, and a deal of hers closes 30 days later:

    post() { curl -s "127.0.0.1:8080$1" -H "Authorization: Bearer $ADMIN_TOKEN" --json "$2"; echo; }
    post /people '{"name":"Ann","role":"representative"}'
    post /people '{"name":"Bo","role":"representative"}'
    post /accounts '{"name":"Acme","profile":{"region":"CA","industry":"tech","employees":250}}'
    post /redraws '{"starts_on":"2026-01-01",
      "territories":[{"name":"West","covers":{"regions":["CA","NV"],"min_employees":100}}],
      "assignments":[{"territory":"West","person_id":2}]}'
    post /targets '{"territory":"West","period":{"first_day":"2026-01-01","last_day":"2026-12-31"},"cents":36500000}'
    post /deals '{"account_id":1,"name":"Renewal","value_cents":900000,"opened_on":"2026-05-10"}'

    handover='{"starts_on":"2026-07-01","assignments":[{"territory":"West","person_id":3}]}'
    post /previews "$handover"
    post /redraws "$handover"
    post /deals/1/win '{"closed_on":"2026-07-31"}'

Ann keeps a third:

    {"value_cents":900000,"closed_on":"2026-07-31","credits":[
      {"basis":"territory","person_id":2,"territory":"West","handed_over_on":"2026-07-01","cents":300000},
      {"basis":"territory","person_id":3,"territory":"West","cents":600000}]}

## How it decides
**The map changes only by a redraw,** which takes effect whole on its `starts_on`, past or future. What it doesn't mention stays as it was. All of its other fields are optional:

| Field | Holds |
|-|-|
| `territories` | Up to 2,000 of `{name, covers}`, new or redrawn. `covers` may have up to 100 `regions`, up to 100 `industries`, `min_employees` and `max_employees`. One that's left out or empty means any |
| `retired` | The names of territories that end |
| `assignments` | `{territory, person_id}`. With a null person, the territory is vacant |
| `exceptions` | `{account_id, person_id}`. With a null person, the exception is lifted |
| `reclassified` | `{account_id, profile}`, for an account whose region, industry or size has changed |
| `grace` | `{days, percent}` for the handovers that it causes. The default is 90 days and 50% |

A redraw is refused if two territories could cover one account, then or on any later day.

**A deal goes to whoever owns its account on the day that it closes.** That's the person that the account is named for, or else the holder of its territory. With neither, it's unassigned.

**A previous owner keeps a share of deals that were opened before the handover.** It's `percent` on the day of the handover, and falls evenly to nothing after `days`. If the account changes hands again, the second owner's share is a percentage of what the first one's left them on that day. An exception ends any shares that came from a territory.

**A target belongs to a territory,** and each holder carries it for the days that they held that. Vacant days are unassigned.

**A preview** gives each affected person's totals before and after. `credit_cents` is what they'd earn if every open deal closed on `closed_on`, which is by default the later of today and the redraw's day. `pipeline_cents` is the whole value of the open deals that they'd then own. `target_cents` is their part of the targets that end on or after the redraw's day. Their `effect` is `helped`, `hurt`, `mixed` or `neither`, going by the first two.

## Routes
Each needs a bearer token, apart from `GET /healthz`. Money is in whole cents, up to 10^12. Lists take `limit` and `after`, and a write may have an `Idempotency-Key`.

| Administrators | |
|-|-|
| `POST /people`, `POST` and `DELETE /people/:id/token` | Add a `representative` or an `admin`, and issue or revoke their token |
| `POST /accounts` | Add a customer |
| `POST /previews?closed_on=` | Try a redraw |
| `POST /redraws`, `DELETE /redraws/:id` | Publish or withdraw one |
| `POST` and `GET /targets`, `DELETE /targets/:id` | Set, list or remove targets |
| `POST /deals`, `PATCH /deals/:id` | Open a deal, or change its `value_cents` |
| `POST /deals/:id/win`, `POST /deals/:id/lose` | Close it on `closed_on`, or with `{}`, today |

| Everyone | |
|-|-|
| `GET /people`, `/accounts`, `/redraws`, `/redraws/:id` | What has been added |
| `GET /map?on=` | The territories, holders and exceptions on a day |
| `GET /accounts/:id/owners` | Who owns an account from each day, and why |
| `GET /deals?account_id=&status=&credited_to=`, `/deals/:id` | Deals |
| `GET /deals/:id/credits` | A won deal's credits |
| `GET /deals/:id/forecast?closed_on=` | An open deal's, if it closed on that day |
| `GET /statements?first_day=&last_day=` | Credits and prorated targets by person. A representative gets only their own |

## What's proved, and what's tested
**Proved,** for every input:
- A deal's credits add up to its value to the cent, and none is negative, however many handovers there were.
- Given the list of an account's owners, the main credit goes to the owner on the closing day. A grace share goes only to someone who handed the account over after the deal was opened, and only within that grace period. If the account is named for someone on the closing day, nothing is earned through a territory.
- On any one day, an exception decides the owner ahead of every territory. Building the list of owners from the redraws is only tested.
- The formula for a grace share never exceeds its percentage, and never grows from one day to the next. That this holds across several handovers is only tested.
- When two territories are compared, any account that both could cover on one day is noticed. Which accounts a territory covers, and which territories to compare, are only tested.
- A target's shares add up to it to the cent. Each is for a run of days on which that person held the territory, and is within a cent of exact. Finding each day's holder in the redraws, and adding shares up for a statement, are only tested.
- Only an administrator can call a route that writes.

**Checked by the database** at every commit: a won deal's saved credits add up to its value, a closed deal is never edited, and a saved credit is never edited or removed.

**Only tested:**
- Owners, the size of each share, targets by person and the refusal of a redraw agree with a plain day-by-day model, on generated histories.
- Publishing does what the preview said, and a preview saves nothing.
- A redraw can't contradict a won deal, even if the two race. A deal is credited once, despite races, retries and crashes.
- Who may read what, the SQL that loads the map, and that each reply and saved credit names the right person.
- test/large_company.py runs the built program with a map of the largest size, which takes about 3 seconds to publish. In a trial by hand with ten such maps and 200,000 open deals, a win took 0.1 seconds, and a preview took 6 seconds and 800 MB.

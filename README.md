# Redrawn Sales Territories

When sales territories change, representatives argue about the deals in progress. This HTTP service, which keeps its data in Postgres, decides who earns each one. Administrators draw dated territories, assign people to them and record deals. The service credits each won deal to the cent, prorates sales targets, and previews whom a new map would help or hurt.

## Try it
You need Stet, curl and Postgres 14 or later. From the project's folder, build the server and start it on a new local database:

    stet build
    export ADMIN_TOKEN=$(openssl rand -hex 16)
    DATA=$(mktemp -d) kit/bin/with-database tmp/main &
    until curl -s 127.0.0.1:8080/healthz; do sleep 1; done

In this example Ann holds West, and opens a deal of $9,000 with Acme. She hands West over to Bo on July 1, and the deal is won 30 days later. Person 1 is the administrator, so Ann is 2 and Bo is 3.

    post() { curl -s "127.0.0.1:8080$1" -H "Authorization: Bearer $ADMIN_TOKEN" --json "$2"; echo; }
    post /people '{"name":"Ann","role":"representative"}'
    post /people '{"name":"Bo","role":"representative"}'
    post /accounts '{"name":"Acme","profile":{"region":"CA","industry":"tech","employees":250}}'
    post /redraws '{"starts_on":"2026-01-01",
      "territories":[{"name":"West","covers":{"regions":["CA","NV"],"min_employees":100}}],
      "assignments":[{"territory":"West","person_id":2}]}'
    post /deals '{"account_id":1,"name":"Renewal","value_cents":900000,"opened_on":"2026-05-10"}'
    post /redraws '{"starts_on":"2026-07-01","assignments":[{"territory":"West","person_id":3}]}'
    post /deals/1/win '{"closed_on":"2026-07-31"}'

The last reply shows that Ann keeps a third:

    {"value_cents":900000,"closed_on":"2026-07-31","credits":[
      {"basis":"territory","person_id":2,"territory":"West","handed_over_on":"2026-07-01","cents":300000},
      {"basis":"territory","person_id":3,"territory":"West","cents":600000}],"adjustments":[]}

Stop the server with `kill $!`.

## Run it on your own database
Set `ADMIN_TOKEN` and `DATABASE_URL`, such as `postgres://sales@localhost/sales`, and run `tmp/main`. It creates its own tables, and listens on 127.0.0.1:8080 unless `HOST` or `PORT` says otherwise.

**When you upgrade, first stop every copy from before adjustments.** One that's left running shows wrong statements, and none can start again once this build has run on the database.

One request can restate somewhere under 300,000 deals, depending on the machine. In a trial by hand, 200,000 took about 25 seconds. A request that runs past the limit of 30 seconds gets 503 and saves nothing.

## How it decides
**The map changes only by a redraw,** which takes effect whole on its `starts_on`, past or future. What it doesn't mention stays as it was. It's refused if two territories could cover one account, then or on any later day. Its other fields are optional:

| Field | Holds |
|-|-|
| `territories` | Up to 2,000 of `{name, covers}`, new or redrawn. `covers` may have up to 100 `regions`, up to 100 `industries`, `min_employees` and `max_employees`. One that's left out or empty means any |
| `retired` | The names of territories that end |
| `assignments` | `{territory, person_id}`. With a null person, the territory is vacant |
| `exceptions` | `{account_id, person_id}`. With a null person, the exception is lifted |
| `reclassified` | `{account_id, profile}`, for an account whose region, industry or size has changed |
| `grace` | `{days, percent}` for the handovers that it causes. The default is 90 days and 50% |

**A deal goes to whoever owns its account on the day that it closes.** That's the person that the account is named for, or else the holder of its territory. With neither, it's unassigned.

**A previous owner keeps a share of deals that were opened before the handover.** It's `percent` on the day of the handover, falls evenly to nothing after `days`, and is rounded down. If the account changes hands again, the second owner's share is a percentage of what the first one's left them on that day. An exception ends any shares that came from a territory.

**A won deal is put right by an adjustment,** and nothing that's booked is ever edited. An adjustment takes the deal from its present credits to those that the map now gives it. It has a `reason`, a `booked_on` that's today unless given, and `lines` of signed `cents`. There are two ways to get one:
- A correction sets a won deal's `value_cents`. Zero cancels the deal, which stays won.
- A redraw, a withdrawal or a fix of an account that would change won deals' credits gets 409 `settled`, unless its query has `restate=true` and a `reason`. Then the change is made and all of those deals are adjusted.

**An account that was entered wrongly can be fixed,** with a new `name`, a whole new `profile` or both. The profile replaces the one that the account was added with, as though it had been entered that way, so a fix isn't a handover. If a customer has really changed, reclassify it in a redraw.

A fix can only change that first profile, though the list shows a reclassification's from its day on. So once a reclassification has started, a fix that would change the first profile gets 409 `reclassified`, unless its query has `replace_first=true`.

**A target belongs to a territory,** and each holder carries it for the days that they held that. Vacant days are unassigned.

**A statement** counts a win as it was first credited, on its closing day, and each adjustment on its `booked_on`. So `credited_cents` may be negative. `grace_cents` is the part of it from grace shares, and `adjusted_cents` is the part from adjustments.

**A preview** gives each affected person's totals before and after a redraw, and saves nothing.

| Field | Holds |
|-|-|
| `credit_cents` | What they'd earn if every open deal closed on `closed_on`, which is by default the later of today and the redraw's day |
| `pipeline_cents` | The whole value of the open deals that they'd then own |
| `target_cents` | Their part of the targets that end on or after the redraw's day |
| `adjusted_cents` | The net that restating would book to them, for the won deals in `restated_deal_ids` |
| `effect` | `helped`, `hurt`, `mixed` or `neither`, going by credit, pipeline and that net |

Its `changed_deal_ids` has the open deals whose lines would have other people or amounts, even if each person's total stays the same.

## Routes
Each needs a bearer token, apart from `GET /healthz`. Money is in whole cents, up to 10^12. Lists take `limit` and `after`, and a write may have an `Idempotency-Key`. A name that a route doesn't take, in its body or its query, gets 400 `unknown_name` with that `field`, and nothing is changed. Only `/healthz` ignores its query.

| Administrators | |
|-|-|
| `POST /people`, `POST` and `DELETE /people/:id/token` | Add a `representative` or an `admin`, and issue or revoke their token |
| `POST /accounts` | Add a customer, with a `name` and a `profile` |
| `PATCH /accounts/:id` | Fix its `name` or `profile`. This may have `?replace_first=true&restate=true&reason=&booked_on=` |
| `POST /previews?closed_on=` | Try a redraw |
| `POST /redraws`, `DELETE /redraws/:id` | Publish or withdraw one. Either may have `?restate=true&reason=&booked_on=` |
| `POST` and `GET /targets`, `DELETE /targets/:id` | Set, list or remove targets. Each has a `territory`, `cents`, and a `period` with a `first_day` and a `last_day` |
| `POST /deals`, `PATCH /deals/:id` | Open a deal, or change its `value_cents` |
| `POST /deals/:id/win`, `POST /deals/:id/lose` | Close it on `closed_on`, or with `{}`, today |
| `POST /deals/:id/corrections` | Correct a won deal, with `value_cents`, `reason` and perhaps `booked_on` |

| Everyone | |
|-|-|
| `GET /people`, `/accounts`, `/redraws`, `/redraws/:id` | What has been added |
| `GET /map?on=` | The territories, holders and exceptions on a day |
| `GET /accounts/:id/owners` | Who owns an account from each day, and why |
| `GET /deals?account_id=&status=&credited_to=`, `/deals/:id` | Deals. `credited_to` finds any on which that person has ever had a line |
| `GET /deals/:id/credits` | A won deal's present value and credits, and its `adjustments` |
| `GET /deals/:id/forecast?closed_on=` | An open deal's, if it closed on that day |
| `GET /statements?first_day=&last_day=` | Credits and prorated targets by person. A representative gets only their own |
| `GET /ledger?first_day=&last_day=&person_id=` | The lines behind those statements, by day, then deal, then as booked |

## What is proved
`stet prove` shows that these hold for every input, in any call that doesn't panic or run out of memory or time. A proof can't see what SQL does, so each starts from the rows that were loaded, and ends with what is handed to the database.

**Splitting a deal** (src/rules/credit.stet)
- The credits add up to the deal's value to the cent, and none is negative. The main credit goes to the owner on the closing day.
- Each previous owner gets exactly the share that's described above, once, and nobody else gets one.
- Once an account has been handed over, closing a deal later never makes that share larger.

**Owners and the map** (src/rules/plan.stet, vetting.stet and guarantees.stet)
- On every day, an account's owner is the person that it's named for, or else the holder of its territory, or else nobody, going by the latest redraw to mention each. A handover has the grace terms of its day's redraw.
- If an account is named for someone on the closing day, the deal is theirs, and nobody earns on it through a territory.
- A map with no overlaps has none after a redraw or a withdrawal that passes vetting. On such a map, a redraw that starts after a deal closed doesn't change its split.
- A retirement that passes vetting keeps its territory off the map, unless that was already due to be retired later and then drawn again.

**Adjustments** (src/rules/credit_lines.stet and adjustment.stet)
- Given the credits that a deal should have, its adjustment brings it to exactly those. It has a line only where an amount differs.
- A deal's present credits give everyone what its booked lines add up to.
- A search through a list of won deals for adjustments skips none, and each one that it finds leaves its deal adding up to its value.

**What the routes save** (src/main.stet, and each handler)
- Only a win, a correction or a restating saves a credit. A win saves and returns exactly the lines of its split, and a correction brings the deal to the split of its new value.
- No adjustment is booked before the earliest day that was worked out for it.
- A redraw is only published or withdrawn if it passes vetting, and every adjustment that's then found is booked with it.
- A fix saves what was sent and keeps what was left out. A new profile is saved with every adjustment that's then found, or not at all, and a fix books nothing without `restate=true`.
- Without `replace_first=true`, a fix only saves a new profile after a search has found no reclassification that has started.
- Nothing else changes a redraw or an existing account. Every route that writes asks for an administrator, and the database is opened for serializable transactions.

**Targets** (src/rules/proration.stet and src/statements.stet)
- Each of a target's days in a period is in exactly one share, which goes to that day's holder and is within a cent of exact. The shares of a whole target add up to it to the cent.
- A representative gets no statement but their own. A target whose territory they held on none of its days in the period makes no difference to what that statement says.
- Targets are only read to add, list or remove one, and for statements and previews.

## What the database checks
At every commit, a won deal's lines have to add up to its present value. Nothing else about a closed deal can be edited, and nor can a redraw's day or grace terms. A booked line can't be edited or removed.

## What is only tested
`stet test --scripts` runs these tests. None of this is proved.

- **The whole server** agrees with a plain day-by-day model, on generated histories of four accounts. This covers the SQL, and these jobs that the proofs rely on:
  - loading every change and every won deal that matters, and storing what was worked out
  - telling whether a territory covers an account, and finding a reclassification that has started
  - passing a sound redraw, and checking a withdrawal against the map without its redraw
  - closing a deal on the day that was sent, and restating it by its own days under the new map
  - ordering an adjustment's lines, and working out its earliest day
  - restating for a redraw or a withdrawal only when asked to
  - putting targets' shares into statements and previews, and adding them up
- **A preview** saves nothing, and publishing and restating do what it said.
- **A fix** leaves an account as though it had been added that way, and one that's refused changes no row.
- **The ledger** has each line once and in order, whatever its pages, and statements add up the same lines.
- **Races and crashes** leave each deal credited once, and in agreement with the map. Wins, corrections, redraws and fixes are raced at every round trip to the database.
- **Access** is as the tables of routes give it, including telling who is an administrator. Other representatives' replies don't show whether someone has a target, or its size. How long a reply takes isn't checked.
- **Each route** takes just its own query names.
- **Large inputs** get through, in the scripts in test/. They include thirty maps of the largest size, restating 20,000 deals, a ledger of 200,000 lines, and a slow redraw while deals keep being won. They also check that lists read each row only a few times, that requests skip history that has no bearing on them, and that no shape of map is much slower than another.

NOTES.md has the rules that must always hold, and the finer points that this page leaves out.

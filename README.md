# Redrawn Sales Territories

An HTTP service on Postgres that decides who earns each deal when territories are redrawn and representatives move while the deal is still open. It also prorates sales targets, previews whom a proposed map would help or hurt, and puts won deals right with dated adjustments.

## Running it
Build it with `stet build`. It needs Postgres 14 or later, and creates its own tables. Once this build has started on a database, one from before adjustments can't. When you upgrade, first stop every copy from before adjustments, since one that's left running shows wrong statements.

    export ADMIN_TOKEN=$(openssl rand -hex 16)
    DATABASE_URL=postgres://sales@localhost/sales tmp/main   # on your own database, or
    kit/bin/with-database tmp/main                           # on a local one, to try it out

It listens on 127.0.0.1:8080, unless HOST or PORT says otherwise. In this example Ann hands West over to Bo, and a deal of hers closes 30 days later:

    post() { curl -s "127.0.0.1:8080$1" -H "Authorization: Bearer $ADMIN_TOKEN" --json "$2"; echo; }
    post /people '{"name":"Ann","role":"representative"}'
    post /people '{"name":"Bo","role":"representative"}'
    post /accounts '{"name":"Acme","profile":{"region":"CA","industry":"tech","employees":250}}'
    post /redraws '{"starts_on":"2026-01-01",
      "territories":[{"name":"West","covers":{"regions":["CA","NV"],"min_employees":100}}],
      "assignments":[{"territory":"West","person_id":2}]}'
    post /targets '{"territory":"West","period":{"first_day":"2026-01-01","last_day":"2026-12-31"},"cents":36500000}'
    post /deals '{"account_id":1,"name":"Renewal","value_cents":900000,"opened_on":"2026-05-10"}'

    handover='{"starts_on":"2026-07-01","assignments":[{"territory":"West","person_id":3}]}'
    post /previews "$handover"
    post /redraws "$handover"
    post /deals/1/win '{"closed_on":"2026-07-31"}'

Ann keeps a third:

    {"value_cents":900000,"closed_on":"2026-07-31","credits":[
      {"basis":"territory","person_id":2,"territory":"West","handed_over_on":"2026-07-01","cents":300000},
      {"basis":"territory","person_id":3,"territory":"West","cents":600000}],"adjustments":[]}

## How it decides
**The map changes only by a redraw,** which takes effect whole on its `starts_on`, past or future. What it doesn't mention stays as it was. All of its other fields are optional:

| Field | Holds |
|-|-|
| `territories` | Up to 2,000 of `{name, covers}`, new or redrawn. `covers` may have up to 100 `regions`, up to 100 `industries`, `min_employees` and `max_employees`. One that's left out or empty means any |
| `retired` | The names of territories that end |
| `assignments` | `{territory, person_id}`. With a null person, the territory is vacant |
| `exceptions` | `{account_id, person_id}`. With a null person, the exception is lifted |
| `reclassified` | `{account_id, profile}`, for an account whose region, industry or size has changed |
| `grace` | `{days, percent}` for the handovers that it causes. The default is 90 days and 50% |

A redraw is refused if two territories could cover one account, then or on any later day. A retirement gets 409 `unknown_territory` if the territory is on the map on the next later day that it's drawn or retired, and the details give that `territory` and day as `on`. Withdraw that later redraw, or first retire the territory from its day. Once a retirement is published, the territory can be drawn again.

**A deal goes to whoever owns its account on the day that it closes.** That's the person that the account is named for, or else the holder of its territory. With neither, it's unassigned.

**A previous owner keeps a share of deals that were opened before the handover.** It's `percent` on the day of the handover, and falls evenly to nothing after `days`. If the account changes hands again, the second owner's share is a percentage of what the first one's left them on that day. An exception ends any shares that came from a territory.

**A won deal is put right by an adjustment,** and nothing that's booked is ever edited. An adjustment takes the deal from its present credits to those that the map now gives for its value, on its own opening and closing days. It has a `booked_on`, which is today unless given, a `reason`, and `lines` with signed `cents`: first the reductions, and then the increases. If no amount differs, nothing is booked. There are two ways to get one:
- A correction sets a won deal's `value_cents`. Zero cancels the deal, which stays won.
- A redraw, a withdrawal or a fix of an account that would change won deals' credits gets 409 `settled`, unless its query has `restate=true` and a `reason`. Then the change is made and all of those deals are adjusted.

One request can restate somewhere under 300,000 deals, depending on the machine. 200,000 take about 25 seconds, and one that runs past the limit of 30 gets 503 and saves nothing.

**An account that was entered wrongly can be fixed,** with a new `name`, a whole new `profile` or both. The profile replaces the one that the account was added with, as though it had been entered that way. So a fix has no day, and isn't a handover or a redraw. A reclassification still takes over from its own day, and is the way to record a customer that has really changed.

Once a reclassification has started, the list shows its profile, but a fix can only change the first one. So a fix that would do that gets 409 `reclassified` and changes nothing, unless its query has `replace_first=true`. The details give the first profile's `region`, `industry` and `employees`. This comes before `settled`. A name alone, or with the unchanged first profile, needs no asking.

**A statement** counts a win as it was first credited, on its closing day, and each adjustment on its `booked_on`. So `credited_cents` may be negative. `grace_cents` is the part of it from grace shares, and `adjusted_cents` is the part from adjustments.

**A target belongs to a territory,** and each holder carries it for the days that they held that. Vacant days are unassigned.

**A preview** gives each affected person's totals before and after. `credit_cents` is what they'd earn if every open deal closed on `closed_on`, which is by default the later of today and the redraw's day. `pipeline_cents` is the whole value of the open deals that they'd then own. `target_cents` is their part of the targets that end on or after the redraw's day. Beside those, `adjusted_cents` is the net that restating would book to them, for the won deals in `restated_deal_ids`. Their `effect` is `helped`, `hurt`, `mixed` or `neither`, going by credit, pipeline and that net. `changed_deal_ids` has the open deals whose credit lines would have other people or amounts, even if each person's total stays the same.

## Routes
Each needs a bearer token, apart from `GET /healthz`. Money is in whole cents, up to 10^12. Lists take `limit` and `after`, and a write may have an `Idempotency-Key`. A name that a route doesn't take, in its body or its query, gets 400 `unknown_name` with that `field`, and nothing is changed. Only `/healthz` ignores its query.

| Administrators | |
|-|-|
| `POST /people`, `POST` and `DELETE /people/:id/token` | Add a `representative` or an `admin`, and issue or revoke their token |
| `POST /accounts` | Add a customer |
| `PATCH /accounts/:id` | Fix its `name` or `profile`. This may have `?replace_first=true&restate=true&reason=&booked_on=` |
| `POST /previews?closed_on=` | Try a redraw |
| `POST /redraws`, `DELETE /redraws/:id` | Publish or withdraw one. Either may have `?restate=true&reason=&booked_on=` |
| `POST` and `GET /targets`, `DELETE /targets/:id` | Set, list or remove targets |
| `POST /deals`, `PATCH /deals/:id` | Open a deal, or change its `value_cents` |
| `POST /deals/:id/win`, `POST /deals/:id/lose` | Close it on `closed_on`, or with `{}`, today |
| `POST /deals/:id/corrections` | Correct a won deal, with `value_cents`, `reason` and perhaps `booked_on` |

| Everyone | |
|-|-|
| `GET /people`, `/accounts`, `/redraws`, `/redraws/:id` | What has been added |
| `GET /map?on=` | The territories, holders and exceptions on a day |
| `GET /accounts/:id/owners` | Who owns an account from each day, and why |
| `GET /deals?account_id=&status=&credited_to=`, `/deals/:id` | Deals. `credited_to` finds any on which that person has ever had a line |
| `GET /deals/:id/credits` | A won deal's present value and credits, and its `adjustments` |
| `GET /deals/:id/forecast?closed_on=` | An open deal's, if it closed on that day |
| `GET /statements?first_day=&last_day=` | Credits and prorated targets by person. A representative gets only their own |
| `GET /ledger?first_day=&last_day=&person_id=` | The lines behind those statements, by day, then deal, then as booked |

## What's proved, and what's tested
### Proved
These hold for every input. A proof says nothing of a call that panics or runs out of memory or time. It can't see what a SQL statement does either, so loading and storing are only tested, in every rule below.

**A deal's split** (src/rules/credit.stet)
- The credits add up to the deal's value to the cent, and none is negative, however many handovers there were. The main credit goes to the owner on the closing day.
- Everyone who handed the account over while the deal was open gets exactly the share that's described above, once, unless it's under a cent or an exception has ended it. Nobody else gets one.
- Closing a deal later never makes a grace share larger.

**From the redraws to the split** (src/rules/plan.stet, vetting.stet and guarantees.stet). These start from the redraws that a request has loaded. That it loads every change that matters is only tested. So is whether a territory's regions, industries and sizes cover an account.
- On every day, an account's owner is the person that it's named for, or else the holder of its territory, or else nobody. Each of those goes by the latest redraw to mention it. A handover has the grace terms of its day's redraw.
- If an account is named for me on the closing day, its deal is mine and nobody earns on it through a territory.
- If no two territories could cover one account on the same day, that's still so after a redraw or a withdrawal that passes vetting. That a sound one passes is only tested.
- On such a map, a deal is split in the same way with or without a redraw that starts after it closed.
- When a retirement passes vetting, its territory stays off the map, unless it was already due to be retired later and drawn again after that.

**Adjustments** (src/rules/credit_lines.stet and adjustment.stet)
- Given the credits that a deal should have, its adjustment brings it to exactly those, for each basis, person, territory and handover day. It has a line only where the amounts differ, and there's no adjustment only if none do. The order of the lines is only tested.
- A deal's present credits give everyone what its booked lines add up to.
- A late redraw or a fix adjusts every won deal that needs it, and no other, and a preview lists the same deals. Only part of this is proved: the search through a list of deals skips none, and each adjustment keeps its deal's credits adding up to its value. That it's given all the deals and the new map, and splits each by the right days, is only tested.

**What the routes save** (src/credits.stet, adjustments.stet, redraws.stet, accounts.stet and main.stet)
- A win splits the deal among its account's owners, and saves and returns exactly the lines of that split. That it closes the deal on the day that was sent is only tested.
- Only a win, a correction or a restating saves a credit.
- A correction brings the deal's credits to the split of its new value.
- No adjustment is booked before its deal's earliest allowed day. Working out that day is only tested.
- A redraw is only published or withdrawn if it passes vetting, and every adjustment that's found for won deals from its day on is booked with it. That this books nothing without `restate=true` is only tested. So is that a withdrawal's checks see the map without that redraw.
- A fix saves the name and the profile that were sent, and keeps whichever was left out. A new profile is only kept if every adjustment that's found for the account's won deals is booked with it. A fix books nothing without `restate=true`.
- Without `replace_first=true`, a fix only saves a new profile if no reclassification of that account was found to have started. Finding one is only tested.
- Nothing else changes a redraw or an existing account. Transactions are serializable, so they behave as if they ran one at a time.
- Every route that writes asks for an administrator. Telling who is one is only tested.

**Targets** (src/rules/proration.stet and src/statements.stet)
- Each of a target's days in a period is in exactly one share, which goes to whoever held the territory that day, and is within a cent of exact. The shares of a whole target add up to it to the cent. Putting those shares into a statement or a preview, and adding them up by person, are only tested.
- A representative gets no statement but their own. If they held a territory on none of a target's days in the period, that target makes no difference to their reply. This says nothing of timing, or of the request's limits on time and memory. Someone who held it on some of those days can estimate the rest from their own share.
- The only other handlers that read targets are those that add, list and remove them, and the preview. That those need an administrator is tested.

### Checked by the database at every commit
- A won deal's first credits and adjustments add up to its present value. Nothing else about a closed deal is ever edited, and a booked line is never edited or removed.
- A redraw's day and grace terms are never edited. The database can't tell whether credits agree with the map and the accounts' profiles, so it doesn't stop another program from changing that.

### Only tested
- The rules agree with a plain day-by-day model, on generated histories with four accounts, two industries and up to five changes to a redraw. So does the whole server, through its SQL: refusals, withdrawals, wins, corrections, restating, fixes, forecasts, previews, statements and the map. Won deals are compared with the map again after later changes.
- After a fix, an account's owners, forecasts and previews are those of a model in which it was added that way. A fix that's refused changes no row.
- Publishing and restating do what the preview said, and a preview saves nothing.
- Each route takes just its own query names, and a request with any other changes no row.
- The ledger's order and pages. A statement adds up the same query's rows. A year of 200,000 lines takes about 10 seconds to read, as one period or a day at a time (test/long_ledger.py).
- Following a list to its end reads each row only a few times, with any one filter (test/lists.py).
- When a win races a backdated redraw or withdrawal, the credits agree with the map. A deal is credited once, despite retries, crashes and a race with another win, a loss or a revaluation. Each of those races is started at every round trip of the win in turn. So is a restating redraw against a win or a correction, and it's saved whole or not at all despite crashes. The same goes for a fix against a win, a correction or a late redraw.
- A redraw that takes some seconds gets through while deals keep being won (test/busy_day.py).
- A win, a forecast or a fix reads nothing of territories that never covered its account. Redraws, previews, statements and the map read no changes that were replaced before the days that they need (test/reads.py). So a map of the largest size can be redrawn thirty times, with a win under each (test/long_history.py).
- Finding accounts' territories takes about as long whether those are told apart by region, industry or size, and whatever they share (test/map_shapes.py). After a year of monthly maps of one country, a preview or a late redraw over 20,000 deals takes under a second (test/one_country.py). By hand, a preview of 200,000 took about one.
- Who may read what. Other representatives get the same replies from every GET, and from the routes for targets and previews, whether or not someone has a target, and whatever its size.
- test/large_company.py runs the built program with a map of the largest size, which takes 1 to 3 seconds to publish. In a trial by hand with ten such maps and 200,000 deals that were open through them all, a forecast took 0.1 seconds, and a preview took 4 seconds and 900 MB.
- test/restating.py restates 20,000 deals on as many accounts, under a map of the largest size, which takes about 6 seconds on a busy machine. By hand, that also got through beside two wins a second, and finding and restating 20,000 among 200,000 won deals took 3 seconds. The script also fixes an account that has won 20,000 deals, and restating those takes about 3 seconds.

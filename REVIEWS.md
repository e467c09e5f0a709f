# Reviews
The bugs in both of these reviews have since been fixed, and the owner has answered their questions. README.md and NOTES.md say what holds today.

## 2027-01-07, at 672bfe8
A second review, of what the one below didn't try. One new bug: reading a year's ledger takes minutes. No wrong credit or lost data turned up. The bug below is still open too.

### Bug: reading a year's ledger takes six minutes, where seconds would do
**Input.** Someone exports the year's ledger, to check it against the statements.
1. Add 50 representatives, and from 2026-01-01 give each a territory with one region.
2. Add 20,000 accounts and 200,000 won deals of 100,000 cents, with one credit line each. Their closing days are spread evenly over 2026, in the order of their ids. README.md's own trials have that many deals. (I loaded these by SQL, and then ran `vacuum analyze`.)
3. `GET /ledger?first_day=2026-01-01&last_day=2026-12-31`, and follow `next` to the end. That's 2,000 pages, since `limit` can't be over 100.

**The right answer** is those 200,000 lines within seconds. The same lines take 11 seconds if they're asked for one day at a time. Following `GET /deals?status=won` through its 2,000 pages takes 3 seconds.

**What it did.** It took 363 seconds, and 370 on a second try, with no other callers. The number of lines and their total were right. The time grows much faster than the period: March's 17,000 lines took 7 seconds, a quarter's 49,000 took 34, and half a year's 99,000 took 100. README.md says that one page takes 0.2 seconds, but neither it nor NOTES.md gives a limit on reading the whole ledger.

### More on the open bug about a shared region
It doesn't need any history. I published one map of 2,000 territories in `US` (200 industries and 10 sizes), with 200,000 accounts that each had an open deal. A preview of one handover took 14 seconds, and 0.8 with `regions` left out. So try a fix on a single map too.

### For the owner to decide
- **A retired territory comes back if a later redraw was already scheduled for it.** West covers CA, and is due to gain NV on 2027-04-01. Retiring it from 2027-02-01 gets 201, with no warning. On April 1 it's on the map again, vacant, and for that reason drawing Pacific over CA from February 1 gets 409 `overlap`. That follows from "the latest redraw to mention it". Should such a retirement be refused, or also end the scheduled change?
- **A backdated win changes a month that may have been paid.** A win sent in January with `closed_on` 2026-07-31 added 900,000 cents to July's statement. It needs no `restate` or reason, and no route shows when it was entered. NOTES.md allows that, but the ticket on adjustments wanted paid months left alone. Should there be a way to close a month?
- **A copy from before adjustments that's still running gives wrong statements.** README.md says that one can't start after the upgrade, but one that's already up carries on. I corrected a July deal to 90,001 through the new build, booked on August 5. The old copy (4b70038) then showed July as 30,000 and 60,001, where the new one rightly showed 300,000 and 600,000. Should README.md say to stop every old copy first?
- **Restating has a ceiling even on a small map.** With 50 territories, a late redraw that changed about 230,000 won deals got through in 29 seconds. One that changed about 300,000 got 503 `it may have been done, so check before you try again` after 31, and saved nothing. That's far above the 20,000 that the ticket asked for, but NOTES.md only warns of many large maps. Is it within the accepted limit?

### What I tried, and found right
All of it was through the built program, on Postgres.
- Two copies of the server on one database, with 8 to 32 callers. They raced the same target, the same win, overlapping territories, and corrections with one `Idempotency-Key`. Each was saved once.
- Cutting the database's connections while 1,500 deals were opened, won and corrected, with retries under their keys. Despite about 1,100 replies of 503, nothing was lost or booked twice. A key that's reused for another deal, route or query is refused.
- Upgrading a database from before adjustments, and then correcting and restating its deal, and repeating a win under its old key.
- Breaking the database's rules by SQL: adding, editing, deleting or truncating credits, revaluing or reopening a won deal, and editing a redraw. Each was refused.
- A database with another date style and time zone, and paging through the years 1 and 99.
- About 1,450 regions and territory names that mix combining marks, odd spaces, quotes and backslashes. Each account found its territory. Also odd JSON, dates and queries, and reading back the largest map with Chinese labels.
- A map of 50 territories with 100 regions each, published every night for four years. Wins, forecasts and statements stayed under half a second. A preview that reached back three years got 507, as NOTES.md says it will.
- Reclassifying 20,000 accounts every week for a year, after which a preview took 8 seconds. Restating about 12,000 among 600,000 won deals took 5.
- The gap that NOTES.md names for a large redraw during an import of wins. With 4 callers winning deals, the largest map and a restating of about 20,000 deals both got through, and no win failed or waited much over 3 seconds.

As this review's issue asked, I didn't check what README.md calls proved.

## 2027-01-07, at cd51a41
One bug: a map whose territories share a region makes previews and late redraws fail. No wrong credit or lost data turned up.

### Bug: previews and late redraws run out of time when the territories share a region
**Input.** A company sells in one country, splits it by industry and size, and publishes its map each month.
1. Add 20 representatives.
2. On the first of each month of 2026, publish the same 1,000 territories, each with a holder. For `i` in 0 to 99 and `s` in 0 to 9, `I{i}-S{s}` covers `{"regions":["US"],"industries":["ind{i}"],"min_employees":100*s,"max_employees":100*s+99}`. Each redraw is about 160 KB.
3. Add 20,000 accounts. Account `n` has region `us`, industry `ind{n % 100}` and `n % 1000` employees. Each has one open deal of 100,000 cents. The first was opened on 2026-01-15, and the rest on 2026-12-15. (I loaded these accounts and deals by SQL.)
4. `POST /previews` with `{"starts_on":"2027-02-01","assignments":[{"territory":"I0-S0","person_id":1}]}`.
5. Win every deal on 2026-12-20. Then send the same assignment from 2026-12-18 to `POST /redraws?restate=true&reason=Left`.

**The right answer** is 200 for step 4 and 201 for step 5, within seconds. With `regions` left out of every territory, each account has the same owners, and those steps take 0.4 and 0.3 seconds. The limits that NOTES.md gives are for many maps of the largest size, and these have half the territories and under a tenth of the bytes. The ticket on adjustments asked that restating 20,000 deals fit in one request, and this changes only 20.

**What it did.** Step 4 got 504 `the request took too long` after 30 seconds, on both tries. Step 5 got 500 `this needs more CPU time than a request's limit of 15000 ms` after 15 seconds, and saved nothing. So the administrator can't preview the handover, or record it late.

It grows quickly with the history. The preview took 0.7 seconds after one such redraw, and 11 after six. With only 200 territories (50 industries, 4 sizes), it took 0.2 seconds after one, 6 after 12, and 22 after 24.

### For the owner to decide
- **Renaming a reclassified account can take away a grace share, with no warning.** Ann holds CA and Cy holds NY. An account is added in CA, has a deal of 900,000 cents open since May 10, and is reclassified to NY from July 1. The forecast for July 31 gives Ann 300,000. A form then sends a new name with the profile that `GET /accounts` shows, which is `ny`. It gets 204, Ann's share and her time as owner are gone, and the CA profile is kept nowhere. NOTES.md says so, and it's right where the reclassification only stood in for a fix. But the ticket also says that sending what the account already has changes nothing. Should this have to ask, or should a route show the first profile?
- **A misspelled query name is ignored,** though one in a body gets 400. A fix with `?restate=true&reason=Typo&bookedon=2026-08-05` got 204, and its adjustment was booked today. That can't be moved, and no later adjustment of that deal can be booked before it. Should it be refused?
- **An assignment that leaves out `person_id` gets 201,** and by NOTES.md it vacates the territory. So a client that drops the field takes a territory from its holder. Should vacating need an explicit null?

### What I tried, and found right
All of it was through the built program, on Postgres.
- A day-by-day model of my own, on 40 random histories of redraws, withdrawals, wins, corrections and fixes. About 6,000 credits and forecasts agreed, as did refusals for overlap and of withdrawals, each preview's `adjusted_cents`, and the ledger's total across pages. Each history ended with 8 callers writing at once.
- A late redraw and a fix during 6,000 wins from 8 callers. Every request got through, and the statements added up.
- A stranger, a representative and a revoked token. Repeats with an `Idempotency-Key`, including after a refusal. Killing the server during a fix of 20,000 won deals, which saved nothing, and was booked once when sent twice more.
- Bad and empty fields, the years 1 and 9999, and the largest amounts. Labels with quotes, braces and `NULL`, and about 8,000 cased, accented or combining characters.
- Reading back the largest map, a redraw with 50,000 exceptions, statements over 72,000 targets, and a forecast after 100,000 redraws. Each took under half a second. A preview of one deal still worked after 19 maps of 2,000 territories with 100 regions each, which is more than NOTES.md promises.
- The gap that NOTES.md names for a deal of no cents. It does list its old owner after a fix, but no money depends on that.

### What README.md calls proved
I made these slips together in a scratch copy, and `stet prove` still passed. None is in the program. README.md now says that these parts are only tested.
- Restating splits a deal as though it had been opened on its closing day, or looks at only the first deal that it loaded.
- A preview works out its adjustments under the old map.
- Publishing restates won deals without being asked.
- A withdrawal does its vetting and restating before it removes the redraw.
- A win closes the deal today, whatever day was sent.
- A statement shows the whole target in place of each share.

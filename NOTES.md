# Notes

## Rules that must always hold
1. A deal's credits, with any adjustments, add up to its present value to the cent, and what nobody owns is shown as unassigned.
2. If an account is named for me, no territory takes any of its deals from me, not even as a grace share.
3. The previous representative only gets a share of deals that were opened before the handover. That share never grows, and it ends with the grace period.
4. No account is in two territories on the same day.
5. A won deal's first credits plus its adjustments give everyone exactly what the map now would, even when wins, corrections, redraws and fixes of accounts arrive at once.
6. Nothing booked is ever edited or removed, so an adjustment changes nobody's credit for the days before it's booked.
7. I carry a territory's target only for the days that I held it, and the shares of a target add up to it to the cent.
8. A preview changes nothing, and shows what publishing the same redraw would do, including exactly what restating would then book.
9. A representative learns nothing of a target, unless they held its territory on one of its days. Then they can estimate the other holders' shares from their own.
10. After a fix, an account's owners, and the forecasts and previews of its open deals, are what they would be had it been added that way.
11. A fix that's refused changes nothing, not even the name.
12. Once a reclassification has taken effect, the account's first profile never changes unless I ask for exactly that.
13. No request is carried out with a name in its query that its route doesn't take.

## Other rules

### Days and deals
- Today is the day in UTC. A deal can't be opened or closed after it, and a preview's closing day can't be before it.
- A deal can't be closed before it was opened, and is never reopened.

### The map
- One person holds a territory at a time, and may hold several.
- An assignment or an exception that leaves out `person_id` vacates or lifts, as one with null does.
- Of two redraws for one day, the later one wins where they differ. They have to have the same grace terms.
- Retiring a territory ends its assignment. It can be drawn again once the retirement is published, and is then vacant.
- A retirement gets 409 `unknown_territory` if the territory is on the map on the next later day that it's drawn or retired. The details give the `territory`, and that day as `on`, even if an assignment is due sooner or a successor would overlap. To get past it, withdraw the later redraw, or first retire the territory from its day.
- A redraw can't be withdrawn if that would leave an overlap, or someone holding a territory that doesn't exist. It can be if that brings a retired territory back.
- Regions and industries are compared and shown in lower case, without outer spaces, and with letters such as ß spelled out as ss. A territory's name has to match exactly. No name, region or industry can have a NUL character.

### Handovers
- A redraw's day is the new owner's first, so a deal that's opened on it is all theirs.
- It isn't a handover if the same person keeps an account, even through another territory or an exception.
- Someone who loses an exception keeps a grace share. So does someone who loses an account to nobody, and the rest is unassigned. When a vacancy is filled, the new holder gets what would have been unassigned.
- A grace share of no cents isn't listed, and the odd cents go with the main credit.

### Adjustments
- An adjustment goes by its deal's own opening and closing days, and lists reductions before increases. If no amount differs, nothing is booked. So until a deal has an adjustment, it may list no cents for an owner that the map has since replaced.
- It can't be booked in the future, or before its deal's closing day or latest adjustment. A deal that needs no adjusting doesn't make a day too early, but if one that does can't be adjusted, nothing changes.
- `restate=true` needs a reason and a day that has come, even if no deal needs adjusting. Without it, a `reason` or a `booked_on` has no effect.

### Fixes of accounts
- A fix's `profile` is compared with the first profile, which isn't kept once it's replaced. A name alone, or with that profile unchanged, needs no `replace_first=true`. Nor does a fix of an account whose reclassifications have been withdrawn.
- A null `name` or `profile` gets 400.

### Refusals
- An unknown query name is refused after 401 and 403, and before the route looks at its id, its body or any row. If there are several, `field` has the first. One with no value counts too.
- `settled` comes after any other refusal, including `reclassified`. Its details have the number of `deals`, as text like every detail. Their `through` is the day of the latest win, or for a fix, of that account's latest.
- The details of `reclassified` give the first profile's `region`, `industry` and `employees`.

### Targets and statements
- A territory's targets can't overlap in time. Redrawing its borders doesn't change them, and an exception moves no target. Once it's retired, the rest of its target is unassigned, even if another territory takes its place.
- Targets follow the map as it now is, so a late redraw moves them for past days too.
- Someone with no line and no target in the period has no statement. Lines that cancel out still give them one.

### People
- ADMIN_TOKEN always signs in person 1, and is only revoked by changing that setting.
- Revoking someone's token doesn't take their territories or exceptions. That takes a redraw.

### Limits
- A preview reads the map's history back to the oldest open deal, and can get 507 if that has more than 16 maps of the largest size.
- A late redraw, and its preview, load every deal that was won from its day on, and the map's history back to the oldest of their opening days. One that reaches back through many maps of the largest size can run out of memory or time, and then changes nothing.
- Other writes may wait up to 10 seconds for a large redraw. It can get 503 during a bulk import of wins, or if one try takes over about 7 seconds on a day with many, and then has to be sent again.
- No other program may write to the database, which can't tell whether credits agree with the map.

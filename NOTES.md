# Notes

## Open questions
None.

## Rules that must always hold
1. A deal's credits add up to its value to the cent, and what nobody owns is shown as unassigned.
2. If an account is named for me, no territory takes any of its deals from me.
3. The previous representative only gets a share of deals that were opened before the handover. That share never grows, and it ends with the grace period.
4. No account is in two territories on the same day.
5. A won deal's first credits plus its adjustments add up to its present value, and give everyone exactly what the map now would, even when wins, corrections, redraws and fixes of accounts arrive at once.
6. Nothing booked is ever edited or removed, so an adjustment changes nobody's credit for the days before it's booked.
7. I carry a territory's target only for the days that I held it, and the shares of a target add up to it to the cent.
8. A preview changes nothing, and shows what publishing the same redraw would do, including exactly what restating would then book.
9. A representative learns nothing of a target, unless they held its territory on one of its days.
10. After a fix, an account's owners, and the forecasts and previews of its open deals, are what they would be had it been added that way.
11. A fix that's refused changes nothing, not even the name.
12. Once a reclassification has taken effect, the account's first profile never changes unless I ask for exactly that.
13. No request is carried out with a name in its query that its route doesn't take.

## Other rules
- Today is the day in UTC. A deal can't be opened or closed after it, or closed before it was opened.
- A closed deal is never reopened. A won deal's value can be corrected, and one that's corrected to zero stays won.
- An adjustment is booked today unless it says otherwise. It can't be booked in the future, or before its deal's closing day or latest adjustment. A deal that needs no adjusting doesn't make a day too early.
- A redraw, a withdrawal or a fix of an account that would change a won deal's credit lines is refused as `settled`, unless it asks to restate them. Then every such deal is adjusted, or nothing changes. Any other refusal comes first.
- `settled` has the number of `deals` in its details, as text like every detail. Its `through` is the day of the latest win, or for a fix, of that account's latest.
- `restate=true` needs a reason and a day that has come, even if no deal needs adjusting. Without it, a `reason` or a `booked_on` has no effect.
- A fix's `profile` is compared with, and replaces, the one that the account was added with, which isn't kept. A reclassification that has been withdrawn no longer makes it ask for `replace_first=true`.
- An unknown query name is refused after 401 and 403, and before the route looks at its id, its body or any row. If there are several, `field` has the first. One with no value counts too.
- In a fix, a null `name` or `profile` gets 400, as it does when an account is added.
- A line of no cents is never adjusted. So until a deal has an adjustment, it may list no cents for an owner that the map has since replaced.
- A redraw can't be withdrawn if that would leave an overlap, or someone holding a territory that doesn't exist.
- One person holds a territory at a time, and may hold several.
- From the day an account is named, nobody earns on it through a territory, not even a grace share. Someone who loses an exception does keep a grace share.
- Of two redraws for one day, the later one wins where they differ. They have to have the same grace terms.
- A redraw's day is the new owner's first, so a deal that's opened on it is all theirs.
- It isn't a handover if the same person keeps an account, even through another territory or an exception.
- Someone who loses an account to nobody still keeps a grace share, and the rest is unassigned. When a vacancy is filled, the new holder gets what would have been unassigned.
- A grace share is rounded down, and one of no cents isn't listed. The odd cents go with the main credit.
- Retiring a territory ends its assignment, so it's vacant if it's drawn again.
- If a scheduled redraw would bring a retired territory back, the refusal gives that redraw's day, even if an assignment is due sooner or a successor would overlap. A withdrawal may still bring one back.
- An assignment or an exception that leaves out `person_id` is the same as one with null, so it vacates or lifts.
- Regions and industries are compared and shown in lower case, without outer spaces, and with letters such as ß spelled out as ss. A territory's name has to match exactly. No name, region or industry can have a NUL character.
- A territory's targets can't overlap in time. Redrawing its borders doesn't change them, and an exception moves no target. Once it's retired, the rest of its target is unassigned, even if another territory takes its place.
- Targets follow the map as it now is, so a late redraw moves them for past days too.
- A statement counts a win as it was first credited, on its closing day, and each adjustment on the day that it's booked. Someone with no line and no target in the period has no statement. Lines that cancel out still give them one.
- Everyone who's signed in may see any deal's credits, and the whole ledger. Targets are private to their holders and the administrators, though two holders of one territory can estimate each other's.
- A preview's closing day can't be in the past.
- A preview reads the map's history back to the oldest open deal, and can get 507 if that has more than 16 maps of the largest size.
- A late redraw, and its preview, load every deal that was won from its day on, and the map's history back to the oldest of their opening days. One that reaches back through many maps of the largest size can run out of memory or time, and then changes nothing. The owner accepts that limit.
- Other writes may wait up to 10 seconds for a large redraw. It can get 503 during a bulk import of wins, or if one try takes over about 7 seconds on a day with many, and then has to be sent again.
- No other program writes to the database.
- Person 1 is the first administrator. ADMIN_TOKEN always signs them in, and is only revoked by changing that setting.
- Revoking someone's token doesn't take their territories or exceptions. That takes a redraw.

# Notes

## Open questions
- **Is it all right that two holders of one territory can estimate each other's target?** A target is spread evenly over its days, and the map is public. So someone who carried part of one knows its daily rate, and so about what the next holder carries of it. We assumed so, since only a separate target for each holder would hide that.
- **Will any other program write to this database?** We assumed not. One that did could edit a settled redraw's territories, assignments, exceptions or reclassifications, and the map would then contradict the saved credits, which wouldn't change. The alternative is a database rule on each of those rows, which would slow large redraws.
- **Are these limits on size acceptable?** A preview reads the map's history back to the oldest open deal, and gets 507 if that has more than 16 maps of the largest size. Closing the stale deal cures it. A large redraw can get 503 during a bulk import of wins, or if one try takes over about 7 seconds on a day with many, and then has to be sent again. Lifting these means previewing in batches, and vetting outside the transaction.
- **Does an exception end a territory's grace shares?** The spec says both that an exception beats any territory and that a departing representative keeps a share. We took the first as the stronger: from the day an account is named, nobody earns on it through a territory, not even a grace share. Someone who loses an *exception* does keep a grace share.
- **How large is the share, and how does it shrink?** The spec doesn't say. Each redraw sets its own terms, and the default is 50%, falling evenly to nothing over 90 days.
- **Can several people hold one territory at once?** We assumed not. A person may hold several territories.
- **Can a deal that was closed by mistake be reopened?** We assumed not, since commission may have been paid on it. There are no refunds or corrections yet.
- **Who may see a deal's credits?** Everyone who's signed in, so that an argument can be settled by looking. Targets are private to their holder and the administrators.

## Rules that must always hold
1. A deal's credits add up to its value to the cent, and what nobody owns is shown as unassigned.
2. If an account is named for me, no territory takes any of its deals from me.
3. The previous representative only gets a share of deals that were opened before the handover. That share never grows, and it ends with the grace period.
4. No account is in two territories on the same day.
5. Once a deal is won, its credits never change, and no later redraw contradicts them.
6. I carry a territory's target only for the days that I held it, and the shares of a target add up to it to the cent.
7. A preview changes nothing, and shows what publishing the same redraw would do.
8. A representative learns nothing of a target, unless they held its territory on one of its days.

## Other rules
- Today is the day in UTC. A deal can't be opened or closed after it, or closed before it was opened.
- A redraw can't be published or withdrawn if it starts on or before the day of the latest won deal, for any account. So load the map's history before the old deals.
- A redraw can't be withdrawn if that would leave an overlap, or someone holding a territory that doesn't exist.
- Of two redraws for one day, the later one wins where they differ. They have to have the same grace terms.
- A redraw's day is the new owner's first, so a deal that's opened on it is all theirs.
- It isn't a handover if the same person keeps an account, even through another territory or an exception.
- Someone who loses an account to nobody still keeps a grace share, and the rest is unassigned. When a vacancy is filled, the new holder gets what would have been unassigned.
- A grace share is rounded down, and one of no cents isn't listed. The odd cents go with the main credit.
- Retiring a territory ends its assignment, so it's vacant if it's drawn again.
- An assignment or an exception that leaves out `person_id` is the same as one with null, so it vacates or lifts.
- Regions and industries are compared and shown in lower case, without outer spaces, and with letters such as ß spelled out as ss. A territory's name has to match exactly. No name, region or industry can have a NUL character.
- A territory's targets can't overlap in time. Redrawing its borders doesn't change them, and an exception moves no target. Once it's retired, the rest of its target is unassigned, even if another territory takes its place.
- A statement counts a deal on the day that it was won. Someone with no credit and no target in the period has no statement.
- A preview's closing day can't be in the past.
- Other writes may wait up to 10 seconds for a large redraw.
- Person 1 is the first administrator. ADMIN_TOKEN always signs them in, and is only revoked by changing that setting.
- Revoking someone's token doesn't take their territories or exceptions. That takes a redraw.

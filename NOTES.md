# Notes

## Open questions about the spec
None.

## Rules that must always hold
1. A parcel goes into the smallest free compartment that fits it and is neither closed nor barred to it, and is turned away only if there is none.
2. No compartment holds two parcels.
3. Nobody is sent further for a parcel than they allowed.
4. A customer gets the whole collection period, counted from when the parcel is actually placed.
5. An expired parcel or a return keeps its compartment until a courier removes it.
6. No parcel is lost, or is in two places.
7. Every redirection leads back to one original shortage, which came no later than it did.
8. Neither a redirected parcel nor a closed or barred door is ever blamed for two different parcels that would have needed the door at the same time.
9. No report rests on a habit that was left unset.
10. No parcel is placed in a closed door, and no door holds a parcel while it's withdrawn.
11. A parcel's own earlier attempt never stops anything from being blamed for it.
12. A parcel is extended once at most, and only if its customer extends and it was still there when its period ended.
13. A plan in which nobody extends gives the same report, if it's accepted, as it would with no extension on offer.
14. Adding rounds that leave after both a plan's end and its last stop never changes an accepted plan's report.

## Other rules

### Doors and collection
- The smallest compartment is the one of least volume, and then the lower number. A parcel may be turned onto any side, but not tilted.
- An expired parcel can't be collected. A customer who comes exactly as it expires is too late, and a courier who comes then removes it.
- A customer whose wait is zero collects once the stop that brought their parcel is over. The door is free for whatever comes later at that moment, but not for the rest of that stop's parcels.
- A reminder is timed from the parcel's placing, and is only sent while the parcel can be collected, which includes an extension.
- A return is refused if its site has no room, and isn't tried again.
- Things that fall at one moment happen in this order: extensions, collections, reminders, rounds leaving, stops, redirected parcels arriving, and returns. Redirected parcels arrive in the order that they were sent, and collections and reminders go in the order that their parcels were placed. Of two rounds or two returns, the lower number goes first.

### Rounds and side trips
- Vans and the depot have no limit on what they hold. A parcel that no round takes out stays pending, and isn't a failed delivery.
- If a round stops at a site twice, its parcels are only offered at the first stop.
- A customer's distance is measured from the site that they chose. Neighbors are one-way, and a site that isn't listed is too far. A site at exactly the allowed distance is allowed, and of two at one distance, the lower number is tried first.
- The search for another site counts a door as room if it fits, is empty and unbroken just then, and no withdrawal would close or bar it on arrival, even after the plan's end. So it doesn't count on a courier or a repair, even later at the same moment, and doesn't foresee a breakdown.
- No door is reserved for a redirected parcel. Many may set off for one free door, and each that's turned away counts as another overflow.
- A side trip doesn't delay its round, and doesn't remove returns or expired parcels.
- A parcel is pending or undeliverable from the moment that its delivery fails. It can go out again once its round is back and its side trips are over, and starts again from the site that was chosen.

### Closures
- A closure includes its start and not its end. Closures may overlap, and may list a door twice. They stop no customer or courier from taking a parcel out.
- A stop is sure to clear a door in time if it's no later than the withdrawal's start, and is at or after the end of a delivery's collection period, or after a return is brought. Neither the customer's habit nor an extension counts.
- Stops and withdrawals count even after the plan's end. The stops that are listed are taken to be all that there are until the last of them, so a long gap in the rounds can bar a door.
- A reading counts the doors that are both closed and empty, and not those that are only barred. A plan has no start, so a closure makes a reading when it begins, however long before the first parcel.

### Extensions
- A delivery can be extended at any site, and never in part. It isn't if its period doesn't end before the plan does, or if the extension is zero.
- A withdrawal doesn't stop an extension if the customer or a courier would take the parcel just as it starts.

### Causes and blame
- An overflow's cause is the first that applies of continued, too large, displaced, closed and full. A parcel is only too large if no door fits, open or closed, and it's redirected like any other. A refused return is an overflow too.
- All that a site turns away at one moment as too large, closed or full shares one shortage.
- A redirected parcel, even an expired one, can be blamed if its door fits the parcel that's turned away and is open to it. A door can be blamed if it's empty and fits, but is closed or barred. Of several, the smallest door is chosen, whichever parcel came first.
- A parcel that was kept out is imagined in the door from that moment, whatever really becomes of it and whatever is withdrawn. What kept it out isn't blamed for another until it would have left, in the usual order within a moment. A return leaves at the site's next stop, and a delivery when its customer comes, by their habit for the chosen site, with reminders and any extension.
- If that customer wouldn't have come in time, a redirected parcel is never blamed for another, but a door may be from the site's first stop at or after the expiry.
- What was last blamed for a parcel may be blamed for it again at once, on the usual conditions and in the usual order, and the parcel is then imagined there from the new moment. If something else is blamed instead, it's imagined in both doors.
- Blame stays with a door from one closure to the next, whatever the door holds in between. Each door and each redirected parcel is blamed separately, so two parcels that have one door in turn may be blamed for two that it couldn't both have held.

### Plans that are refused
- Times and durations are rounded down to the microsecond before they're judged, but any negative duration is refused, even an extension that nobody buys.
- A habit is unset if it has a wait of zero and no waits after reminders. With at least one of those, a wait of zero means "at once". A customer needs `AtChosenSite` if they have a delivery, and `WhenRedirected` if the chosen site of one lists a neighbor within their distance.
- A closure is refused if it has no doors, a door that its site lacks, an unset time, or an end that isn't after its start.
- A plan is refused if a whole collection period after its end would pass the last time that can be held, some 18,000 years from now. So it is if a whole extension would, and anybody extends.
- A withdrawal after the plan's end needs its later rounds whatever parcels there are, and they have to allow for the policy's extension even if nobody extends.
- Every other mistake is named first, then a withdrawal that needs later rounds, and then an unset habit. Of several withdrawals, it's the lowest site's first. Of several habits, it's the lowest customer's, and the one for the chosen site first.

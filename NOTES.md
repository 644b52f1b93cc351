# Notes

## Open questions about the spec
None.

## Rules that must always hold
1. A parcel goes into the smallest free compartment that fits it and is neither closed nor barred to it, and is turned away only if there is none.
2. No compartment holds two parcels.
3. Nobody is sent further for a parcel than they allowed.
4. A customer gets the whole collection period, counted from when the parcel is actually placed.
5. An expired parcel or a return keeps its compartment until a courier removes it.
6. No parcel is lost, or is in two places.
7. Every redirection leads back to one original shortage, which came no later than it did.
8. Neither a redirected parcel nor a closed or barred door is ever blamed for two different parcels that would have needed the door at the same time.
9. No report rests on a habit that was left unset.
10. No parcel is placed in a closed door, and no door holds a parcel while it's withdrawn.
11. A parcel's own earlier attempt never stops anything from being blamed for it.
12. A parcel is extended once at most, and only if its customer extends and it was still there when its period ended.
13. A plan in which nobody extends gives the same report, if it's accepted, as it would with no extension on offer.
14. Adding rounds that leave after both a plan's end and its last stop never changes an accepted plan's report.

## Other rules
- A customer's allowed distance is measured from the site that they chose, by the planner's own distances.
- The smallest compartment is the one of least volume, and then the lower number. A parcel may be turned onto any side, but not tilted.
- A side trip with a redirected parcel has a fixed length, and doesn't delay its round.
- No door is reserved for a redirected parcel. Many may set off for one free door, and each that's turned away counts as another overflow.
- One redirection only causes another if its parcel holds a door that the next would have fitted, and that's neither closed nor barred to the next. A longer cause isn't followed, such as a redirected parcel that pushed a small one into the only large door.
- An expired parcel can't be collected, though it's still in its locker.
- A return is refused if its site has no room. It's never redirected or tried again.
- Things that fall at one moment happen in this order: extensions, collections, reminders, rounds leaving, stops, redirected parcels arriving, and returns. Redirected parcels arrive in the order that they were sent, and collections and reminders go in the order that their parcels were placed. Of two rounds or two returns, the lower number goes first.
- The search for another site sees its doors as they are just then. It doesn't count on a door that a courier is about to empty, even later at the same moment, or on a repair. It doesn't foresee a breakdown either. Only withdrawals are judged as of the parcel's arrival, even if that's after the plan's end.
- A customer whose wait is zero collects once the stop that brought their parcel is over. The door is free for whatever comes later at that moment, but not for the rest of that stop's parcels.
- A customer who comes exactly as a parcel expires is too late, and a courier who comes then removes the parcel.
- A reminder is only sent while the parcel can be collected, so one that's set for its expiry or later never is. One that falls within an extension is sent.
- Only a round's own stops remove returns and expired parcels. A side trip with a redirected parcel doesn't.
- Vans and the depot have no limit on what they hold.
- If a round stops at a site twice, its parcels are only offered at the first stop.
- After a failed delivery, a parcel can go out again once its round is back and its side trips are over. It starts again from the site that was chosen.
- A parcel is pending or undeliverable from the moment that its delivery fails, though its van may still be out.
- A parcel that no round takes out stays pending, and isn't a failed delivery.
- A parcel that's too large for every door at its site is redirected like any other, and counts as a shortage there.
- Neighbors are one-way, and a site that isn't listed is too far. A site at exactly the allowed distance is allowed, and of two at one distance, the lower number is tried first.
- If several redirected parcels could be blamed, it's the one in the smallest door that fits. Of two doors of one volume it's the lower number, whichever parcel came first. An expired one still counts. Closed doors are chosen for blame in the same order.
- A parcel that was kept out is imagined in the door from that moment, whatever really becomes of it. A delivery's customer follows their habit for the chosen site, reminders and any extension included, and a return leaves at the site's next stop, before the unloading.
- If a later attempt is blamed on something else, the parcel is imagined in both doors, each from its own moment.
- No withdrawal stops such an imagined parcel from being extended, just as none stops it from being in the door.
- That keeps the usual order within a moment. So blame is possible again at the very moment of the collection, but after a wait of zero, only once the stop is over.
- If the customer of a delivery that a door kept out wouldn't have come in time, the door may be blamed for another parcel from the site's first stop at or after the expiry, before the unloading.
- Blame stays with a door from one closure to the next, whatever the door holds in between. Each door and each redirected parcel is blamed separately, so two parcels that have one door in turn may be blamed for two that it couldn't both have held.
- A refused return is an overflow too, so it can begin or join a chain.
- All that a site turns away at one moment, with no redirected parcel to blame, shares one shortage.
- A closure includes its start and not its end. Closures may overlap, and may list a door twice.
- A parcel that's inside a broken door is collected, expires or is taken away as usual. Couriers still stop at a site whose doors are all closed.
- A door with a withdrawal ahead is barred to a parcel unless a stop at that site, no later than the withdrawal's start, is sure to clear it. For a delivery that's a stop at or after the end of its collection period, whatever its customer's habit and whether or not they extend, and for a return it's one later than the moment when it's brought. Stops and withdrawals count even after the plan's end.
- A parcel isn't extended if it would then be in its door at the start of a withdrawal, even one after the plan's end, so rule 10 comes before the extension. That goes by when its customer really comes, and the door isn't barred to them because they extend. A customer or a courier who comes just as it starts is in time. An extension is never given in part.
- A stay whose period doesn't end before the plan does isn't extended, and nor is any if the extension is zero once it's rounded down to the microsecond.
- A negative extension is refused, even if nobody extends. If anybody does, a plan is also refused if a whole extension after its end would pass the last time that can be held, some 18,000 years from now.
- An overflow's cause is the first that applies of continued, too large, displaced, closed and full. A parcel is only too large if no door fits, open or closed.
- A reading counts the doors that are both closed and empty, and not those that are only barred. A plan has no start, so a closure makes a reading when it begins, however long before the first parcel.
- A closure is refused if it has no doors, a door that its site lacks, an unset time, or an end that isn't after its start once both are rounded down to the microsecond.
- A withdrawal after the plan's end needs stops that allow for the policy's extension, even if nobody extends. The stops that are listed are taken to be all that there are until the last of them, so a long gap before one can still bar a door.
- A withdrawal that needs later rounds is named after every other mistake but an unset habit. Of several, it's the lowest site's first.
- Any other mistake in a plan is named ahead of an unset habit. Of several unset habits, it's the lowest customer's, and the one for the chosen site first.

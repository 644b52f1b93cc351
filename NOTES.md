# Notes

## Open questions about the spec
- **Where is a customer's allowed distance measured from?** Here it's from the site that they chose, by the planner's own distances. It might mean from their home.
- **What is the "smallest" compartment?** Here it's the least volume, and the lower door number in a tie. A parcel may be turned onto any side, but not tilted.
- **How does a redirected parcel travel?** Here it takes a side trip of a fixed length, which doesn't delay the rest of the round. No door is reserved for it.
- **When does one redirection count as causing another?** Here, when a redirected parcel holds a door that the next parcel would have fitted. A longer cause isn't followed, such as a redirected parcel that pushed a small one into the only large door.
- **Can a customer still collect an expired parcel that's in its locker?** Here they can't.
- **Is a return redirected?** Here it's refused if its site has no room, and the customer doesn't try again.

## Rules that must always hold
1. A parcel goes into the smallest free compartment that fits it, and is turned away only if there is none.
2. No compartment holds two parcels.
3. Nobody is sent further for a parcel than they allowed.
4. A customer gets the whole collection period, counted from when the parcel is actually placed.
5. An expired parcel or a return keeps its compartment until a courier removes it.
6. No parcel is lost, or is in two places.
7. Every redirection leads back to one original shortage, which came no later than it did.

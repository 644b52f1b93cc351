# Lockers Full by Thursday
A library for Go that simulates a neighborhood's parcel lockers. Your planner supplies compartments, closures, distances, courier rounds, parcels and customers' habits. The library assigns doors, accepts returns, sends reminders, extends collection periods and redirects overflow. It reports occupancy, failed deliveries, and the original shortage behind each chain of redirections.

## Running it
You need Stet, Go 1.23 or later, and a C compiler for cgo.

```sh
stet release lockers.stet --lib c -o go/lib
cd go
go run ./cmd/thursday -seed 3
```

That's a small planner, which invents a week:

```text
Doors in use at 12:30 (# waiting, + redirected here, x expired, r return)
                Monday       Tuesday     Wednesday      Thursday        Friday      Saturday
Rynek     ########....  #########...  ##########..  ##########..  ##########+.  ########....
Dworzec   #####.......  #######+....  #########++.  ######+++...  #######++++.  ######+.....
Lipowa    #####.......  #######.....  #########...  ########....  #########+..  ###r........
Szkolna   ######......  ########+...  #########+..  #########+++  ######+++...  #####+......
Polna     #####.......  ########....  #######+....  #########...  #########...  #####.......
Ogrodowa  #####.......  ######......  ########....  ########++..  ####+++.....  #####+......

The shortage at Rynek on Thursday is behind 43 of 137 overflows. Its longest chain:
  Thu 09:00  parcel 507 finds no room at Rynek, and goes to Dworzec
  Fri 09:30  parcel 767 finds no room at Dworzec, where 507 has its door, and goes to Rynek
  Fri 09:45  parcel 767 finds no room at Rynek, and goes to Szkolna
  Fri 10:30  parcel 828 finds no room at Szkolna, where 767 has its door, and goes to Ogrodowa
  Fri 11:30  parcel 875 finds no room at Ogrodowa, where 828 has its door, and has nowhere to go

At a second-choice site, people are   3x slower just as fast
Hours in a locker, if not redirected         15           15
Hours in a locker, if redirected             26           12
Kept out by a redirected parcel              50           34
Failed deliveries                            64           46

A temporary locker with 24 doors comes to Rynek on Wednesday at 08:00.
                      Parcels it takes  Overflows  Failed deliveries
Without it                           0        137                 64
Leaves Fri 18:00                     8        102                 50
Leaves Sat 18:00                    17         73                 37
```

A site with dots can still be short of a size. `go test ./...` runs the Go tests.

## Calling it
Build the library as above, and add `require lockers v0.0.0` and `replace lockers => PATH/go` to your go.mod. If you vendor your dependencies, run `go mod vendor` after each build of the library. Then `import "lockers"`:

```go
monday := time.Date(2027, time.January, 11, 8, 0, 0, 0, time.UTC)
door := lockers.Shape{Width: 380, Height: 190, Depth: 640}
book := lockers.Parcel{Site: 0, Shape: lockers.Shape{Width: 200, Height: 50, Depth: 300}, ReadyAt: monday}

report, err := lockers.Simulate(lockers.Plan{
	Sites: []lockers.Site{
		{Compartments: []lockers.Shape{door}, Neighbors: []lockers.Neighbor{{Site: 1, Meters: 400}}},
		{Compartments: []lockers.Shape{door}},
	},
	Customers: []lockers.Customer{{
		AllowedMeters:  500,
		AtChosenSite:   lockers.Habit{CollectsAfter: 8 * time.Hour},
		WhenRedirected: lockers.Habit{CollectsAfter: 30 * time.Hour},
	}},
	Parcels: []lockers.Parcel{book, book},
	Rounds: []lockers.Round{{
		LeavesAt: monday,
		Stops:    []lockers.Stop{{Site: 0, At: monday.Add(time.Hour)}},
		BackAt:   monday.Add(2 * time.Hour),
	}},
	Policy: lockers.Policy{CollectionPeriod: 48 * time.Hour, Detour: 15 * time.Minute, MaxAttempts: 2},
	EndsAt: monday.AddDate(0, 0, 7),
})
if err != nil {
	log.Fatal(err)
}
for _, stay := range report.Stays {
	fmt.Println("site", stay.Site, stay.PlacedAt.Format("Mon 15:04"), "to", stay.EndedAt.Format("Mon 15:04"))
}
// Output:
// site 0 Mon 09:00 to Mon 17:00
// site 1 Mon 09:15 to Tue 15:15
```

Everything is known by its position in its slice. Nothing is random, and any number of goroutines may call at once. A plan with a mistake gives a `*PlanError` that names the field. [go/plan.go](go/plan.go) and [go/report.go](go/report.go) describe each field.

| In the report | What it has |
|-|-|
| `Occupancy`, `OccupancyAt(site, time)` | Each site's waiting, redirected, expired and returned parcels, and its closed, empty doors, at any moment before `EndsAt` |
| `FailedDeliveries` | Each time that a round found nowhere to leave a parcel, and the overflow that led to it |
| `Overflows`, `Chain(n)` | Each time that a site turned a parcel away: why, where it went, and its original shortage |
| `Shortages` | Where and when each chain began |
| `Stays`, `Reminders`, `Statuses` | Which door each parcel had and for how long, who was reminded, and where each parcel ended up |

### Planning a temporary locker
Add its doors to a site, and withdraw them before it arrives and again once it leaves:

```go
site := &plan.Sites[0]
hired := []int{len(site.Compartments), len(site.Compartments) + 1}
site.Compartments = append(site.Compartments, door, door)
site.Closures = append(site.Closures,
	lockers.Closure{Doors: hired, StartsAt: weekBegins, EndsAt: arrives},
	lockers.Closure{Doors: hired, StartsAt: leaves, EndsAt: leaves.AddDate(1, 0, 0)},
)
```

- Start the first withdrawal before any parcel comes, and end the second well after the plan does.
- The locker stops taking deliveries one collection period before the last stop that's in time to empty it. With stops at 09:00 and 48 hours to collect, one that leaves on Friday evening takes none after Wednesday at 09:00.
- If it leaves after `EndsAt`, list the site's later rounds too, since only a stop that's in the plan counts. They have to go on until it leaves, or until `EndsAt` plus the policy's `Detour`, `CollectionPeriod` and `Extension` if that's sooner. Without a stop at or after that time, the plan is refused.
- While it's away, its doors count as closed in the readings, and may be blamed for overflows.

Building works are a single withdrawal, with the same limit: if they start after `EndsAt`, list those later rounds or leave the works out. A fault is a closure with `IsBreakdown: true`, and needs no later rounds. [go/example_test.go](go/example_test.go) has the whole example.

### Offering an extension
Give the policy an `Extension`, and say which customers buy it. Here two customers have 48 hours from Monday at 09:00, and both take 60:

```go
plan.Policy.Extension = 24 * time.Hour
plan.Customers[0].Extends = true

report, err := lockers.Simulate(plan)
if err != nil {
	log.Fatal(err)
}
for _, stay := range report.Stays {
	fmt.Println(stay.IsExtended, stay.ExpiresAt.Format("Mon 15:04"), report.Statuses[stay.Parcel])
}
// Output:
// true Thu 09:00 collected
// false Wed 09:00 removed
```

To weigh the offer, run the plan with and without it. Run both plans on, with more rounds and a later `EndsAt`, until no delivery is pending, on the road or in a locker. Otherwise an extension seems to save parcels whose removal it has only put off until after the end. A report's `Statuses` show whether you've gone far enough:

```go
func isFinished(plan lockers.Plan, report *lockers.Report) bool {
	for parcel, status := range report.Statuses {
		isUnderWay := status == lockers.Pending || status == lockers.OnTheRoad || status == lockers.InLocker
		if isUnderWay && !plan.Parcels[parcel].IsReturn {
			return false
		}
	}
	return true
}
```

Once that's true of both, compare the deliveries that are `Removed` and the `FailedDeliveries`. [go/example_test.go](go/example_test.go) has both examples in full.

## What happens in a simulation
- **Rounds.** A parcel goes on the first round to its site that leaves once it's ready. At a stop, the courier removes returns and expired parcels, and then unloads, oldest first.
- **Customers** come when their habit says, or sooner if they answer a reminder. They have one habit for the site that they chose, and one for any other.
- **Extensions.** If a delivery is still in its door as its period ends, at any site, and its customer extends, it expires later by `Extension`. That happens once, before all else at that moment. Until then it can be collected, and reminders are still sent, timed from its placing. Doors and sites are chosen without regard to extensions, so there's one exception: a parcel isn't extended if it would then be in its door when that's withdrawn, because neither its customer nor a courier would have taken it. That goes by when the customer really comes, which an operator couldn't know, so near a withdrawal a plan may save more parcels than they could.
- **An unset habit** has a wait of zero, after rounding down to the microsecond, and no waits after reminders. The plan is refused if it could be needed: `AtChosenSite` if the customer has a delivery, and `WhenRedirected` if the chosen site of one of their deliveries lists a neighbor within their distance. A wait of zero with at least one wait after a reminder means "at once", as in `Habit{AfterReminders: []time.Duration{0}}`.
- **Closures** stop some of a site's doors from taking parcels, from their start up to their end. A *breakdown* comes without warning, and a parcel that's inside leaves as usual. A *withdrawal* is known in advance, so before it a door is *barred* to a parcel unless a stop at that site is sure to clear it by then: one at or after the end of a delivery's collection period, or after a return is brought. A door that's neither closed nor barred is *open* to that parcel.
- **A withdrawal that starts after the plan's end** is refused, whatever parcels there are, unless its site has a stop at or after the earlier of its start and `EndsAt` plus `Detour`, `CollectionPeriod` and `Extension`. So adding rounds that leave after both the end and the last stop never changes an accepted plan's report.
- **Overflow** goes to the nearest site within the customer's distance that has room, and gets there after `Detour`. A door counts as room if it's empty and unbroken just then, and no withdrawal would close or bar it on arrival. If the room has gone by then, it goes on to the nearest such site that it hasn't tried. With none left, the delivery fails, and a later round tries again, up to `MaxAttempts` in all.
- **Side trips have no time limit,** since a plan doesn't say when couriers give up. A parcel goes from site to site for as long as an untried one has room, even at night and after its round is back, and counts as delivered whenever it's placed. So in a wide outage, the report may have too few failed deliveries.
- **Chains.** If a redirected parcel holds an open door that would have fitted, the new overflow joins that parcel's chain. It only took one door, so it isn't blamed for another parcel until the one that it kept out would have left: a delivery when its customer came, and a return at the next courier's stop. If that customer wouldn't have come in time, even with the extension that they'd have bought, it's never blamed for another. Any other overflow at a parcel's chosen site belongs to that site's own shortage.
- **Closed doors.** If no redirected parcel is to blame, but an empty door that fits is closed or barred, the overflow's cause is `Closed`, and its `Door` is the smallest such door. It begins or shares a shortage as a full one does. That door too isn't blamed for another parcel until this one would have left, which for a customer who wouldn't have come in time is the first stop at or after the expiry.
- **A parcel that's tried again** doesn't keep itself out. A redirected parcel or closed door that was last blamed for it may be blamed for it again at once, even if its customer would never have come. The other conditions and the usual order still apply, and the parcel is then imagined in that door from the new moment.
- **Blame is an estimate.** The site isn't replayed without its redirected parcels, so the number of displaced overflows may differ from the number that would have been avoided. A longer cause isn't followed: if a redirected parcel pushes a small one into the only large door, a large parcel that then finds no room counts as the site's own shortage.

[NOTES.md](NOTES.md) has the finer rules.

## How sure it is
The claims on whole reports are on `simulate` in [lockers.stet](lockers.stet), and those on single steps are in src/. They cover the Stet library, and stop where Go begins.

**Proved,** of every plan: it's refused if it makes no sense, has a withdrawal that needs later rounds, or leaves unset a habit that could be needed, and not otherwise. No plan makes the library panic, unless an occupancy count passes 64 bits. This assumes that memory doesn't run out, and that Stet's own library works as it says.

**Proved,** of every report, up to the plan's end:
- **Doors.** A parcel gets the smallest free door that fits and is open to it, and of two equal ones the lower number. A site only turns it away if there's none.
- **Sharing.** No compartment holds two parcels at once.
- **Closures.** No parcel is placed in a door that's closed or barred to it, and no door holds a parcel while it's withdrawn.
- **Distance.** A parcel is only sent to, or placed at, the site that its customer chose or one within their allowed distance of it. A return is never redirected.
- **Collection.** A delivery expires exactly one collection period after it's placed, plus one extension if it was extended. Until then only its customer takes it, at the first time that their habit or a reminder brings them.
- **Extensions.** A delivery is extended if an extension is on offer, its customer extends, and it's still in its door as its period ends. The exception is one that would then be in its door when that's withdrawn. Nothing else is extended.
- **Habits.** An unset habit never decides how long a delivery stays, or how long one that was kept out would have stayed.
- **Removal.** An expired parcel or a return only leaves at a courier's stop at that site. It's gone by the first stop at or after its expiry, or for a return, the first stop after it was brought.
- **No parcel is doubled.** It has at most one stay. Its status is in a locker, collected or removed exactly when its stay says so.
- **No parcel is lost.** Every other status has a reason:
  - A pending return isn't due before the end.
  - A pending delivery has attempts left, and no round has left for its site since it was ready, or back from its last failure.
  - For a parcel on the road, a round that could have taken it has yet to reach its site, or it was redirected too late to arrive.
  - An undeliverable parcel has used up its attempts, and a refused return has an overflow.
- **Chains.** Following any overflow back ends at the site and time of the shortage that it names, which came no later. A parcel is only placed away from its chosen site if an overflow sent it there. Each cause fits the facts:
  - *Continued:* the previous overflow sent this parcel here, to arrive just then.
  - *Displaced:* the previous overflow sent its parcel here, and that was in a door that this one could have had.
  - *Closed:* the door that's named fits and was empty, but was closed or barred to this parcel.
  - *Too large:* no door at the site fits. For *full*, one does.
- **Blame.** If two different parcels are blamed on the same redirected parcel, or the same closed door, the first would have left by the time that the second was turned away. That allows for any extension. It doesn't hold between two redirected parcels that have one door in turn, since each is blamed separately.
- **Failed deliveries.** There's one for each overflow that left a delivery with nowhere to go, with the same parcel and time, and there are no others. Attempts count up from 1, and the round that's named could have brought the parcel.

These rules go by the report's times, so they don't settle the order within one moment. For example, the rule on doors lets a door that's filled at 09:00 count as taken for every parcel that comes at 09:00.

**Proved,** of single steps:
- A parcel is only turned away if no free, open door fitted when it was offered, whatever was filled later at that moment.
- A delivery that's turned away is sent to the nearest untried site within the distance that has room, as described under Overflow above. It only fails if there's none.
- Of the parcels and doors that may still be blamed, blame goes to the redirected parcel in the smallest open door that fits. With none, it goes to the smallest empty door that fits and is closed or barred. A site is only called full if there's neither.
- Earlier blame only spares a redirected parcel or a door if it was last blamed for a different parcel.
- In an accepted plan, adding stops after both its end and its last stop changes neither which doors are barred, up to a detour after the end, nor whether a given stay is extended.

**Only tested:**
- Occupancy, with its count of closed doors, and the list of reminders.
- Keeping track of which sites a parcel has tried.
- Keeping track of what may still be blamed, beyond the rules on blame above. That includes blaming a parcel or a door for another as soon as the rules allow, and never blaming a parcel for another once it has kept out one that wouldn't have been collected. So how overflows divide between displaced, closed and full is only partly proved.
- Which overflows share a shortage, and that the report lists no extra overflow or shortage.
- Which round takes a parcel, that a failed delivery names that round, and when a parcel is first offered to its site.
- The order of unloading, of events within one moment, and of the report's lists.
- That an accepted plan in which nobody extends gives the same whole report as one with no extension on offer.
- That later rounds leave an accepted plan's whole report as it was, and that running on changes no delivery's fate once none is under way.
- That a simulation ends, and which mistake a refusal names.
- All of the Go code. Its tests cover each field that's copied, to the microsecond, and with glibc they check that a call leaves no memory behind. A script builds the first example and the demo with their dependencies vendored.

Whole reports are compared with a plain model on thousands of small, crowded plans, with and without closures and extensions. A week of 2,500 sites and 486,000 parcels takes about 3 seconds and 400 MB, or 4 seconds and 600 MB with 420,000 closures, whether or not everybody extends. A city that's nearly full takes much longer if customers will travel far, since parcels go from site to site: 400 sites at twice the demand, with distances of up to 5 km, give 7 million overflows in about 50 seconds and 1.2 GB.

**Checked at run time:** Go refuses a time that's unset or out of range, and the library checks that occupancy's counts don't overflow. If a check in the library failed, `Simulate` would return an error.

# Lockers Full by Thursday
A library for Go that simulates a neighborhood's parcel lockers. Your planner supplies compartments, closures, distances, courier rounds, parcels and customers' habits. The library assigns doors, accepts returns, sends reminders, extends collection periods and redirects overflow. It reports occupancy, failed deliveries, and the original shortage behind each chain of redirections.

## Running it
You need Stet, Go 1.23 or later, and a C compiler for cgo.

```sh
stet release lockers.stet --lib c -o go/lib
cd go
go run ./cmd/thursday -seed 3
```

That's a small planner, which invents a week:

```text
Doors in use at 12:30 (# waiting, + redirected here, x expired, r return)
                Monday       Tuesday     Wednesday      Thursday        Friday      Saturday
Rynek     ########....  #########...  ##########..  ##########..  ##########+.  ########....
Dworzec   #####.......  #######+....  #########++.  ######+++...  #######++++.  ######+.....
Lipowa    #####.......  #######.....  #########...  ########....  #########+..  ###r........
Szkolna   ######......  ########+...  #########+..  #########+++  ######+++...  #####+......
Polna     #####.......  ########....  #######+....  #########...  #########...  #####.......
Ogrodowa  #####.......  ######......  ########....  ########++..  ####+++.....  #####+......

The shortage at Rynek on Thursday is behind 43 of 137 overflows. Its longest chain:
  Thu 09:00  parcel 507 finds no room at Rynek, and goes to Dworzec
  Fri 09:30  parcel 767 finds no room at Dworzec, where 507 has its door, and goes to Rynek
  Fri 09:45  parcel 767 finds no room at Rynek, and goes to Szkolna
  Fri 10:30  parcel 828 finds no room at Szkolna, where 767 has its door, and goes to Ogrodowa
  Fri 11:30  parcel 875 finds no room at Ogrodowa, where 828 has its door, and has nowhere to go

At a second-choice site, people are   3x slower just as fast
Hours in a locker, if not redirected         15           15
Hours in a locker, if redirected             26           12
Kept out by a redirected parcel              50           34
Failed deliveries                            64           46

A temporary locker with 24 doors comes to Rynek on Wednesday at 08:00.
                      Parcels it takes  Overflows  Failed deliveries
Without it                           0        137                 64
Leaves Fri 18:00                     8        102                 50
Leaves Sat 18:00                    17         73                 37
```

A site with dots can still be short of a size. `go test ./...` runs the Go tests.

## Calling it
Build the library as above, and add `require lockers v0.0.0` and `replace lockers => PATH/go` to your go.mod. Then `import "lockers"`:

```go
monday := time.Date(2027, time.January, 11, 8, 0, 0, 0, time.UTC)
door := lockers.Shape{Width: 380, Height: 190, Depth: 640}
book := lockers.Parcel{Site: 0, Shape: lockers.Shape{Width: 200, Height: 50, Depth: 300}, ReadyAt: monday}

report, err := lockers.Simulate(lockers.Plan{
	Sites: []lockers.Site{
		{Compartments: []lockers.Shape{door}, Neighbors: []lockers.Neighbor{{Site: 1, Meters: 400}}},
		{Compartments: []lockers.Shape{door}},
	},
	Customers: []lockers.Customer{{
		AllowedMeters:  500,
		AtChosenSite:   lockers.Habit{CollectsAfter: 8 * time.Hour},
		WhenRedirected: lockers.Habit{CollectsAfter: 30 * time.Hour},
	}},
	Parcels: []lockers.Parcel{book, book},
	Rounds: []lockers.Round{{
		LeavesAt: monday,
		Stops:    []lockers.Stop{{Site: 0, At: monday.Add(time.Hour)}},
		BackAt:   monday.Add(2 * time.Hour),
	}},
	Policy: lockers.Policy{CollectionPeriod: 48 * time.Hour, Detour: 15 * time.Minute, MaxAttempts: 2},
	EndsAt: monday.AddDate(0, 0, 7),
})
if err != nil {
	log.Fatal(err)
}
for _, stay := range report.Stays {
	fmt.Println("site", stay.Site, stay.PlacedAt.Format("Mon 15:04"), "to", stay.EndedAt.Format("Mon 15:04"))
}
// Output:
// site 0 Mon 09:00 to Mon 17:00
// site 1 Mon 09:15 to Tue 15:15
```

Everything is known by its position in its slice. Nothing is random, and any number of goroutines may call at once. A plan with a mistake gives a `*PlanError` that names the field. [go/plan.go](go/plan.go) and [go/report.go](go/report.go) describe each field.

| In the report | What it has |
|-|-|
| `Occupancy`, `OccupancyAt(site, time)` | Each site's waiting, redirected, expired and returned parcels, and its closed, empty doors, at any moment before `EndsAt` |
| `FailedDeliveries` | Each time that a round found nowhere to leave a parcel, and the overflow that led to it |
| `Overflows`, `Chain(n)` | Each time that a site turned a parcel away: why, where it went, and its original shortage |
| `Shortages` | Where and when each chain began |
| `Stays`, `Reminders`, `Statuses` | Which door each parcel had and for how long, who was reminded, and where each parcel ended up |

### Planning a temporary locker
Add its doors to a site, and withdraw them before it arrives and again once it leaves:

```go
site := &plan.Sites[0]
hired := []int{len(site.Compartments), len(site.Compartments) + 1}
site.Compartments = append(site.Compartments, door, door)
site.Closures = append(site.Closures,
	lockers.Closure{Doors: hired, StartsAt: weekBegins, EndsAt: arrives},
	lockers.Closure{Doors: hired, StartsAt: leaves, EndsAt: leaves.AddDate(1, 0, 0)},
)
```

- Start the first withdrawal before any parcel comes, and end the second well after the plan does.
- The locker stops taking deliveries one collection period before the last stop that's in time to empty it. With stops at 09:00 and 48 hours to collect, one that leaves on Friday evening takes none after Wednesday at 09:00.
- If it leaves after `EndsAt`, list the rounds that will empty it too. Only a stop that's in the plan counts.
- While it's away, its doors count as closed in the readings, and may be blamed for overflows.

Building works are a single withdrawal, and a fault is a closure with `IsBreakdown: true`. [go/example_test.go](go/example_test.go) has the whole example.

### Offering an extension
Give the policy an `Extension`, and say which customers buy it. Here two customers have 48 hours from Monday at 09:00, and both take 60:

```go
plan.Policy.Extension = 24 * time.Hour
plan.Customers[0].Extends = true

report, err := lockers.Simulate(plan)
if err != nil {
	log.Fatal(err)
}
for _, stay := range report.Stays {
	fmt.Println(stay.IsExtended, stay.ExpiresAt.Format("Mon 15:04"), report.Statuses[stay.Parcel])
}
// Output:
// true Thu 09:00 collected
// false Wed 09:00 removed
```

To weigh the offer, run the plan with and without it, and compare the deliveries that are `Removed` and the `FailedDeliveries`. [go/example_test.go](go/example_test.go) has the whole example.

## What happens in a simulation
- **Rounds.** A parcel goes on the first round to its site that leaves once it's ready. At a stop, the courier removes returns and expired parcels, and then unloads, oldest first.
- **Customers** come when their habit says, or sooner if they answer a reminder. They have one habit for the site that they chose, and one for any other.
- **Extensions.** If a delivery is still in its door as its period ends, at any site, and its customer extends, it expires later by `Extension`. That happens once, before all else at that moment. Until then it can be collected, and reminders are still sent, timed from its placing. Doors and sites are chosen without regard to extensions, so there's one exception: a parcel isn't extended if it would then be in its door when that's withdrawn, because neither its customer nor a courier would have taken it.
- **An unset habit** has a wait of zero, after rounding down to the microsecond, and no waits after reminders. The plan is refused if it could be needed: `AtChosenSite` if the customer has a delivery, and `WhenRedirected` if the chosen site of one of their deliveries lists a neighbor within their distance. A wait of zero with at least one wait after a reminder means "at once", as in `Habit{AfterReminders: []time.Duration{0}}`.
- **Closures** stop some of a site's doors from taking parcels, from their start up to their end. A *breakdown* comes without warning, and a parcel that's inside leaves as usual. A *withdrawal* is known in advance, so before it a door is *barred* to a parcel unless a stop at that site is sure to clear it by then: one at or after the end of a delivery's collection period, or after a return is brought. A door that's neither closed nor barred is *open* to that parcel.
- **Overflow** goes to the nearest site within the customer's distance that has room, and gets there after `Detour`. A door counts as room if it's empty and unbroken just then, and no withdrawal would close or bar it on arrival. If the room has gone by then, it goes on to the nearest such site that it hasn't tried. With none left, the delivery fails, and a later round tries again, up to `MaxAttempts` in all.
- **Chains.** If a redirected parcel holds an open door that would have fitted, the new overflow joins that parcel's chain. It only took one door, so it isn't blamed again until the parcel that it kept out would have left: a delivery when its customer came, and a return at the next courier's stop. If that customer wouldn't have come in time, even with the extension that they'd have bought, it's never blamed again. Any other overflow at a parcel's chosen site belongs to that site's own shortage.
- **Closed doors.** If no redirected parcel is to blame, but an empty door that fits is closed or barred, the overflow's cause is `Closed`, and its `Door` is the smallest such door. It begins or shares a shortage as a full one does. That door too isn't blamed again until the parcel would have left, which for a customer who wouldn't have come in time is the first stop at or after the expiry.
- **Blame is an estimate.** The site isn't replayed without its redirected parcels, so the number of displaced overflows may differ from the number that would have been avoided. A longer cause isn't followed: if a redirected parcel pushes a small one into the only large door, a large parcel that then finds no room counts as the site's own shortage.

[NOTES.md](NOTES.md) has the finer rules.

## How sure it is
The claims are on `simulate` in [lockers.stet](lockers.stet). They cover the Stet library, and stop where Go begins.

**Proved,** of every plan: it's refused if it makes no sense or leaves unset a habit that could be needed, and not otherwise. No plan makes the library panic, unless an occupancy count passes 64 bits. This assumes that memory doesn't run out, and that Stet's own library works as it says.

**Proved,** of every report:
- **Doors.** Each parcel fits its compartment. When it was placed, every smaller one that fits was taken, closed or barred to it, and so was every equal one with a lower number. A site only turns a parcel away if every door that fits is taken, closed or barred to it. A door that's emptied at that very moment counts as free. But one that's filled at that moment counts as taken for all of it, since a report has no finer order than its times.
- **Sharing.** No compartment holds two parcels at once.
- **Closures.** No parcel is placed in a door that's closed or barred to it. At no time before the plan's end does a door hold a parcel while it's withdrawn.
- **Distance.** A parcel is only sent to, or placed at, the site that its customer chose or one within their allowed distance of it. A return is never redirected.
- **Collection.** A delivery expires exactly one collection period after it's placed, and exactly one extension later if its stay says that it was extended. Until then only its customer takes it, at the first time that their habit or a reminder brings them.
- **Extensions.** A stay is only extended if it's a delivery's, its customer extends, the extension isn't zero, and the parcel was still there when its period ended, before the plan did. Every such stay is extended, unless neither its customer nor a courier would then have taken it by the time that its door is withdrawn.
- **Habits.** No delivery is placed where its customer's habit is unset, and none is reported as displaced or closed if their habit for that site is.
- **Removal.** An expired parcel or a return only leaves at a courier's stop at that site. It's gone by the first stop once it has expired, or after the moment at which it was returned.
- **No parcel is doubled.** It has at most one stay. Its status is in a locker, collected or removed exactly when its stay says so.
- **No parcel is lost.** Every other status has a reason:
  - A pending return isn't due before the end. A pending delivery has attempts left, and no round to its site left between the time that it was ready, or back from its last failure, and the end.
  - For a parcel on the road, a round that left once it was ready has yet to reach its site, or it was redirected too late to arrive.
  - An undeliverable parcel has used up its attempts, and a refused return has an overflow.
- **Chains.** Following any overflow back ends at the site and time of the shortage that it names, which came no later. A continued overflow is the same parcel, arriving where and when the previous one sent it. A displaced one's culprit was sent to that site by the previous one, and was then in a door that would have fitted and was open to it. A closed one names a door that would have fitted but was closed or barred, and that held no parcel from before that moment. Every stay away from the chosen site has an overflow that sent it there.
- **Blame.** Of any two parcels that are blamed on one redirected parcel, or on one closed door, a customer or a courier would have come for the first by the time that the second was turned away, allowing for the extension that it would have had. The order within one moment is only tested, such as that a wait of zero lasts until the stop is over.
- **Failed deliveries.** There's one for each overflow that left a delivery with nowhere to go, with the same parcel and time, and there are no others. Attempts count up from 1. The round that it names could have brought the parcel. That it's the round that did is only tested.

**Proved,** of single steps:
- An overflow is only recorded if the site had no free, open door that fits when the parcel was offered, whatever was filled later at that moment.
- A delivery that's turned away is sent to the nearest untried site within the distance that has a door that fits, is empty and unbroken just then, and won't be withdrawn or barred on arrival. It only fails if there's none. Keeping track of which were tried is only tested.
- Blame goes to the redirected parcel in the smallest open door that fits, of those that may still be blamed. With none, it goes to the smallest empty door that fits, is closed or barred, and may still be blamed. A site is only called full if there's neither. That a parcel or a door may be blamed again as soon as the parcel that it kept out would have left is only tested.
- The time at which a delivery that was kept out would have been collected is the first that its customer's habit for the chosen site or a reminder brings them, and there's none if that's too late even with their extension.

**Only tested:**
- That a simulation ends, which round takes a parcel, when it's first offered to its site, and the order of unloading.
- The list of reminders, occupancy with its count of closed doors, which overflows share a shortage, the order of the report's lists, and which mistake a refusal names.
- That a plan in which nobody extends gives the same whole report as one with no extension on offer.
- All of the Go code. Its tests cover each field that's copied, to the microsecond, and with glibc they check that a call leaves no memory behind.

Whole reports are compared with a plain model on thousands of small, crowded plans, with and without closures and extensions. A week of 2,500 sites and 486,000 parcels takes about 3 seconds and 400 MB, or 4 seconds and 600 MB with 420,000 closures, whether or not everybody extends. A city that's nearly full takes much longer if customers will travel far, since parcels go from site to site: 400 sites at twice the demand, with distances of up to 5 km, give 7 million overflows in about 50 seconds and 1.2 GB.

**Checked at run time:** Go refuses a time that's unset or out of range, and the library checks that occupancy's counts don't overflow. If a check in the library failed, `Simulate` would return an error.

# Lockers Full by Thursday
A library for Go that simulates a neighborhood's parcel lockers. Your planner supplies compartments, distances, courier rounds, parcels and customers' habits. The library assigns doors, accepts returns, sends reminders and redirects overflow. It reports occupancy, failed deliveries, and the original shortage behind each chain of redirections.

## Running it
You need Stet, Go 1.23 or later, and a C compiler for cgo.

```sh
stet release lockers.stet --lib c -o go/lib
cd go
go run ./cmd/thursday -seed 3
```

That's a small planner, which invents a week:

```text
Doors in use at 12:30 (# waiting, + redirected here, x expired, r return)
                Monday       Tuesday     Wednesday      Thursday        Friday      Saturday
Rynek     ########....  #########...  ##########..  ##########..  ##########+.  ########....
Dworzec   #####.......  #######+....  #########++.  ######+++...  #######++++.  ######+.....
Lipowa    #####.......  #######.....  #########...  ########....  #########+..  ###r........
Szkolna   ######......  ########+...  #########+..  #########+++  ######+++...  #####+......
Polna     #####.......  ########....  #######+....  #########...  #########...  #####.......
Ogrodowa  #####.......  ######......  ########....  ########++..  ####+++.....  #####+......

The shortage at Rynek on Thursday is behind 43 of 137 overflows. Its longest chain:
  Thu 09:00  parcel 507 finds no room at Rynek, and goes to Dworzec
  Fri 09:30  parcel 767 finds no room at Dworzec, where 507 has its door, and goes to Rynek
  Fri 09:45  parcel 767 finds no room at Rynek, and goes to Szkolna
  Fri 10:30  parcel 828 finds no room at Szkolna, where 767 has its door, and goes to Ogrodowa
  Fri 11:30  parcel 875 finds no room at Ogrodowa, where 828 has its door, and has nowhere to go

At a second-choice site, people are   3x slower just as fast
Hours in a locker, if not redirected         15           15
Hours in a locker, if redirected             26           12
Kept out by a redirected parcel              53           35
Failed deliveries                            64           46
```

A site with dots can still be short of a size. `go test ./...` runs the Go tests.

## Calling it
Build the library as above, and add `require lockers v0.0.0` and `replace lockers => PATH/go` to your go.mod. Then `import "lockers"`:

```go
monday := time.Date(2027, time.January, 11, 8, 0, 0, 0, time.UTC)
door := lockers.Shape{Width: 380, Height: 190, Depth: 640}
book := lockers.Parcel{Site: 0, Shape: lockers.Shape{Width: 200, Height: 50, Depth: 300}, ReadyAt: monday}

report, err := lockers.Simulate(lockers.Plan{
	Sites: []lockers.Site{
		{Compartments: []lockers.Shape{door}, Neighbors: []lockers.Neighbor{{Site: 1, Meters: 400}}},
		{Compartments: []lockers.Shape{door}},
	},
	Customers: []lockers.Customer{{
		AllowedMeters:  500,
		AtChosenSite:   lockers.Habit{CollectsAfter: 8 * time.Hour},
		WhenRedirected: lockers.Habit{CollectsAfter: 30 * time.Hour},
	}},
	Parcels: []lockers.Parcel{book, book},
	Rounds: []lockers.Round{{
		LeavesAt: monday,
		Stops:    []lockers.Stop{{Site: 0, At: monday.Add(time.Hour)}},
		BackAt:   monday.Add(2 * time.Hour),
	}},
	Policy: lockers.Policy{CollectionPeriod: 48 * time.Hour, Detour: 15 * time.Minute, MaxAttempts: 2},
	EndsAt: monday.AddDate(0, 0, 7),
})
if err != nil {
	log.Fatal(err)
}
for _, stay := range report.Stays {
	fmt.Println("site", stay.Site, stay.PlacedAt.Format("Mon 15:04"), "to", stay.EndedAt.Format("Mon 15:04"))
}
// Output:
// site 0 Mon 09:00 to Mon 17:00
// site 1 Mon 09:15 to Tue 15:15
```

Everything is known by its position in its slice. Nothing is random, and any number of goroutines may call at once. A plan with a mistake gives a `*PlanError` that names the field. [go/plan.go](go/plan.go) and [go/report.go](go/report.go) describe each field.

| In the report | What it has |
|-|-|
| `Occupancy`, `OccupancyAt(site, time)` | Each site's waiting, redirected, expired and returned parcels, at any moment |
| `FailedDeliveries` | Each time that a round found nowhere to leave a parcel, and the overflow that led to it |
| `Overflows`, `Chain(n)` | Each time that a site turned a parcel away: why, where it went, and its original shortage |
| `Shortages` | Where and when each chain began |
| `Stays`, `Reminders`, `Statuses` | Which door each parcel had and for how long, who was reminded, and where each parcel ended up |

## What happens in a simulation
- **Rounds.** A parcel goes on the first round to its site that leaves once it's ready. At a stop, the courier removes returns and expired parcels, and then unloads, oldest first.
- **Customers** come when their habit says, or sooner if they answer a reminder. They have one habit for the site that they chose, and one for any other.
- **Overflow** goes to the nearest site within the customer's distance that has room, and gets there after `Detour`. If the room has gone by then, it goes on to the nearest such site that it hasn't tried. With none left, the delivery fails, and a later round tries again, up to `MaxAttempts` in all.
- **Chains.** If a redirected parcel holds a door that would have fitted, the new overflow joins that parcel's chain. Each is blamed for at most one parcel from one courier's stop to the next, since it only took one door. Any other overflow at a parcel's chosen site belongs to that site's own shortage.

[NOTES.md](NOTES.md) has the finer rules, and the questions that the spec leaves open.

## How sure it is
**Proved,** of every report that the library returns:
- Each parcel fits its compartment, and every smaller one that fits was taken when it was placed.
- No compartment holds two parcels at once.
- A parcel is only placed at the site that its customer chose, or within their allowed distance of it.
- A delivery expires exactly one collection period after it's placed.
- Following any overflow back ends at the site and time of the shortage that it names, which came no later. Which parcel gets the blame is only tested.

**Proved,** of single steps:
- A site only turns a parcel away if no free compartment fits it.
- The search for another site only gives up if no untried one within the distance has room. That it picks the nearest is only tested.
- A customer can collect exactly while the parcel is there and hasn't expired. Clearing a site removes its expired parcels and returns, and nothing else.

**Only tested:** that a valid plan always gives a report, that no parcel is lost or doubled, when each step happens, reminders, retries, occupancy, the checks on a plan, and all of the Go code. Whole reports are compared with a plain model on thousands of small, crowded plans. A week of 2,500 sites and 486,000 parcels takes about 2 seconds and 400 MB.

**Checked at run time:** indexes, and that simulated time never goes back. If one of those checks failed, `Simulate` would return an error.

package lockers_test

import (
	"fmt"
	"log"
	"time"

	"lockers"
)

// Two parcels come for a site with one door. README.md shows this example.
func ExampleSimulate() {
	monday := time.Date(2027, time.January, 11, 8, 0, 0, 0, time.UTC)
	door := lockers.Shape{Width: 380, Height: 190, Depth: 640}
	book := lockers.Parcel{Site: 0, Shape: lockers.Shape{Width: 200, Height: 50, Depth: 300}, ReadyAt: monday}

	report, err := lockers.Simulate(lockers.Plan{
		Sites: []lockers.Site{
			{Compartments: []lockers.Shape{door}, Neighbors: []lockers.Neighbor{{Site: 1, Meters: 400}}},
			{Compartments: []lockers.Shape{door}},
		},
		Customers: []lockers.Customer{{
			AllowedMeters:  500,
			AtChosenSite:   lockers.Habit{CollectsAfter: 8 * time.Hour},
			WhenRedirected: lockers.Habit{CollectsAfter: 30 * time.Hour},
		}},
		Parcels: []lockers.Parcel{book, book},
		Rounds: []lockers.Round{{
			LeavesAt: monday,
			Stops:    []lockers.Stop{{Site: 0, At: monday.Add(time.Hour)}},
			BackAt:   monday.Add(2 * time.Hour),
		}},
		Policy: lockers.Policy{CollectionPeriod: 48 * time.Hour, Detour: 15 * time.Minute, MaxAttempts: 2},
		EndsAt: monday.AddDate(0, 0, 7),
	})
	if err != nil {
		log.Fatal(err)
	}
	for _, stay := range report.Stays {
		fmt.Println("site", stay.Site, stay.PlacedAt.Format("Mon 15:04"), "to", stay.EndedAt.Format("Mon 15:04"))
	}
	// Output:
	// site 0 Mon 09:00 to Mon 17:00
	// site 1 Mon 09:15 to Tue 15:15
}

// A locker is hired from Tuesday to Friday, at a site with no doors of its own.
func ExampleClosure() {
	day := func(number, hour int) time.Time {
		return time.Date(2027, time.January, 11+number, hour, 0, 0, 0, time.UTC)
	}
	door := lockers.Shape{Width: 380, Height: 190, Depth: 640}
	plan := lockers.Plan{
		Sites:     []lockers.Site{{}},
		Customers: []lockers.Customer{{AtChosenSite: lockers.Habit{CollectsAfter: 8 * time.Hour}}},
		Policy:    lockers.Policy{CollectionPeriod: 48 * time.Hour, MaxAttempts: 1},
		EndsAt:    day(7, 0),
	}
	for number := range 5 {
		plan.Parcels = append(plan.Parcels, lockers.Parcel{Shape: door, ReadyAt: day(number, 0)})
		stops := []lockers.Stop{{Site: 0, At: day(number, 9)}}
		plan.Rounds = append(plan.Rounds, lockers.Round{LeavesAt: day(number, 8), Stops: stops, BackAt: day(number, 10)})
	}
	weekBegins, arrives, leaves := day(0, 0), day(1, 8), day(4, 18)

	site := &plan.Sites[0]
	hired := []int{len(site.Compartments), len(site.Compartments) + 1}
	site.Compartments = append(site.Compartments, door, door)
	site.Closures = append(site.Closures,
		lockers.Closure{Doors: hired, StartsAt: weekBegins, EndsAt: arrives},
		lockers.Closure{Doors: hired, StartsAt: leaves, EndsAt: leaves.AddDate(1, 0, 0)},
	)

	report, err := lockers.Simulate(plan)
	if err != nil {
		log.Fatal(err)
	}
	for parcel, status := range report.Statuses {
		fmt.Println(plan.Parcels[parcel].ReadyAt.Weekday(), status)
	}
	// Output:
	// Monday undeliverable
	// Tuesday collected
	// Wednesday collected
	// Thursday undeliverable
	// Friday undeliverable
}

// Two customers come half a day late, and one of them buys another day.
func ExamplePolicy_extension() {
	monday := time.Date(2027, time.January, 11, 9, 0, 0, 0, time.UTC)
	door := lockers.Shape{Width: 380, Height: 190, Depth: 640}
	late := lockers.Customer{AtChosenSite: lockers.Habit{CollectsAfter: 60 * time.Hour}}
	plan := lockers.Plan{
		Sites:     []lockers.Site{{Compartments: []lockers.Shape{door, door}}},
		Customers: []lockers.Customer{late, late},
		Parcels: []lockers.Parcel{
			{Customer: 0, Shape: door, ReadyAt: monday},
			{Customer: 1, Shape: door, ReadyAt: monday},
		},
		Policy: lockers.Policy{CollectionPeriod: 48 * time.Hour, MaxAttempts: 1},
		EndsAt: monday.AddDate(0, 0, 7),
	}
	for day := range 7 {
		at := monday.AddDate(0, 0, day)
		plan.Rounds = append(plan.Rounds, lockers.Round{LeavesAt: at, Stops: []lockers.Stop{{Site: 0, At: at}}, BackAt: at})
	}

	plan.Policy.Extension = 24 * time.Hour
	plan.Customers[0].Extends = true

	report, err := lockers.Simulate(plan)
	if err != nil {
		log.Fatal(err)
	}
	for _, stay := range report.Stays {
		fmt.Println(stay.IsExtended, stay.ExpiresAt.Format("Mon 15:04"), report.Statuses[stay.Parcel])
	}
	// Output:
	// true Thu 09:00 collected
	// false Wed 09:00 removed
}

// isFinished says whether a plan ran on until no delivery was pending, on the road or in a locker.
func isFinished(plan lockers.Plan, report *lockers.Report) bool {
	for parcel, status := range report.Statuses {
		isUnderWay := status == lockers.Pending || status == lockers.OnTheRoad || status == lockers.InLocker
		if isUnderWay && !plan.Parcels[parcel].IsReturn {
			return false
		}
	}
	return true
}

// A day is sold to a customer who never comes, which can save nothing. On Wednesday it seems to have
// saved their parcel, but that plan ends too soon to compare.
func ExamplePolicy_weighingAnExtension() {
	day := func(number, hour int) time.Time {
		return time.Date(2027, time.January, 11+number, hour, 0, 0, 0, time.UTC)
	}
	door := lockers.Shape{Width: 380, Height: 190, Depth: 640}
	plan := lockers.Plan{
		Sites:     []lockers.Site{{Compartments: []lockers.Shape{door}}},
		Customers: []lockers.Customer{{AtChosenSite: lockers.Habit{CollectsAfter: lockers.Never}, Extends: true}},
		Parcels:   []lockers.Parcel{{Shape: door, ReadyAt: day(0, 0)}},
		Policy:    lockers.Policy{CollectionPeriod: 48 * time.Hour, MaxAttempts: 2},
	}
	for number := range 7 {
		stops := []lockers.Stop{{Site: 0, At: day(number, 9)}}
		plan.Rounds = append(plan.Rounds, lockers.Round{LeavesAt: day(number, 8), Stops: stops, BackAt: day(number, 10)})
	}

	for _, end := range []time.Time{day(2, 12), day(7, 0)} {
		for _, extension := range []time.Duration{0, 24 * time.Hour} {
			plan.EndsAt, plan.Policy.Extension = end, extension
			report, err := lockers.Simulate(plan)
			if err != nil {
				log.Fatal(err)
			}
			fmt.Printf("Until %s, with %.0f more hours: %s, finished %t\n",
				end.Weekday(), extension.Hours(), report.Statuses[0], isFinished(plan, report))
		}
	}
	// Output:
	// Until Wednesday, with 0 more hours: removed, finished true
	// Until Wednesday, with 24 more hours: in a locker, finished false
	// Until Monday, with 0 more hours: removed, finished true
	// Until Monday, with 24 more hours: removed, finished true
}

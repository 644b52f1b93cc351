package main

import (
	"math"
	"math/rand/v2"
	"slices"
	"time"

	"lockers"
)

// The planner's side of the job: a map, a forecast and invented customers.

// A place is a site on the map.
type place struct {
	name        string
	east, north float64 // In meters.
	columns     int     // Each has the doors in `column`.
	demand      float64 // Parcels on an average day.
}

var neighborhood = []place{
	{"Rynek", 0, 0, 4, 47},
	{"Dworzec", 350, 100, 4, 33},
	{"Lipowa", -300, 250, 3, 24},
	{"Szkolna", 700, 300, 3, 24},
	{"Polna", -550, 600, 3, 22},
	{"Ogrodowa", 1050, 550, 3, 21},
}

const rynek = 0 // The busiest site.

var (
	small  = lockers.Shape{Width: 380, Height: 80, Depth: 640}
	medium = lockers.Shape{Width: 380, Height: 190, Depth: 640}
	large  = lockers.Shape{Width: 380, Height: 410, Depth: 640}
	column = []lockers.Shape{
		small, small, small, small, small, small, small, medium, medium, medium, medium, large,
	}
)

// The demand on each day from Monday, against an average one.
var forecast = []float64{0.8, 1.0, 1.15, 1.25, 1.0, 0.5}

var monday = time.Date(2027, time.January, 11, 0, 0, 0, 0, time.FixedZone("CET", 3600))

func at(day int, hour float64) time.Time { return monday.AddDate(0, 0, day).Add(hours(hour)) }

func hours(count float64) time.Duration { return time.Duration(count * float64(time.Hour)) }

// planWeek invents a week. Customers take `slowdown` times as long to go to a second-choice site,
// and all else depends only on the seed.
func planWeek(places []place, seed uint64, slowdown float64) lockers.Plan {
	plan := lockers.Plan{
		Sites: sites(places),
		Policy: lockers.Policy{
			CollectionPeriod: hours(48),
			Reminders:        []time.Duration{hours(24), hours(40)},
			Detour:           15 * time.Minute,
			MaxAttempts:      2,
		},
		EndsAt: at(7, 0),
	}
	random := rand.New(rand.NewPCG(seed, 0))
	for day, busyness := range forecast {
		plan.Rounds = append(plan.Rounds, rounds(day, len(places))...)
		for site, place := range places {
			for range int(math.Round(place.demand * busyness)) {
				plan.Parcels = append(plan.Parcels, parcel(random, day, site, len(plan.Customers)))
				plan.Customers = append(plan.Customers, customer(random, slowdown))
			}
		}
	}
	return plan
}

func sites(places []place) []lockers.Site {
	sites := make([]lockers.Site, len(places))
	for i, from := range places {
		sites[i].Compartments = slices.Repeat(column, from.columns)
		for j, to := range places {
			// Streets make a walk about a quarter longer than the straight line.
			meters := int(1.25 * math.Hypot(from.east-to.east, from.north-to.north))
			if i != j && meters <= 1000 {
				sites[i].Neighbors = append(sites[i].Neighbors, lockers.Neighbor{Site: j, Meters: meters})
			}
		}
	}
	return sites
}

// withTemporaryLocker gives a copy of a plan in which a site has more doors for a while. They're
// numbered after its own.
func withTemporaryLocker(plan lockers.Plan, site int, compartments []lockers.Shape, arrives, leaves time.Time) lockers.Plan {
	plan.Sites = slices.Clone(plan.Sites)
	host := &plan.Sites[site]
	var doors []int
	for i := range compartments {
		doors = append(doors, len(host.Compartments)+i)
	}
	host.Compartments = slices.Concat(host.Compartments, compartments)
	host.Closures = slices.Concat(host.Closures, []lockers.Closure{
		{Doors: doors, StartsAt: monday, EndsAt: arrives},
		{Doors: doors, StartsAt: leaves, EndsAt: leaves.AddDate(1, 0, 0)},
	})
	return plan
}

// rounds sends out a courier for every six sites.
func rounds(day, siteCount int) (rounds []lockers.Round) {
	for first := 0; first < siteCount; first += 6 {
		round := lockers.Round{LeavesAt: at(day, 8), BackAt: at(day, 13)}
		for i := range min(6, siteCount-first) {
			round.Stops = append(round.Stops, lockers.Stop{Site: first + i, At: at(day, 9+float64(i)/2)})
		}
		rounds = append(rounds, round)
	}
	return rounds
}

func parcel(random *rand.Rand, day, site, customer int) lockers.Parcel {
	heights := []uint32{30, 40, 50, 60, 70, 80, 80, 120, 150, 180, 190, 300}
	parcel := lockers.Parcel{
		Customer: customer,
		Site:     site,
		Shape:    lockers.Shape{Width: 300, Height: heights[random.IntN(len(heights))], Depth: 450},
		ReadyAt:  at(day, 6*random.Float64()),
	}
	if random.Float64() < 0.08 {
		parcel.IsReturn = true
		parcel.ReadyAt = at(day, 8+13*random.Float64())
	}
	return parcel
}

func customer(random *rand.Rand, slowdown float64) lockers.Customer {
	wait, answer := 2+14*random.ExpFloat64(), 2+8*random.ExpFloat64()
	habit := func(factor float64) lockers.Habit {
		return lockers.Habit{
			CollectsAfter:  hours(wait * factor),
			AfterReminders: []time.Duration{hours(answer * factor), hours(answer * factor / 2)},
		}
	}
	customer := lockers.Customer{
		AllowedMeters:  []int{0, 500, 600, 1000, 1000}[random.IntN(5)],
		AtChosenSite:   habit(1),
		WhenRedirected: habit(slowdown),
	}
	if random.Float64() < 0.03 { // They're away all week.
		customer.AtChosenSite = lockers.Habit{CollectsAfter: lockers.Never}
		customer.WhenRedirected = customer.AtChosenSite
	}
	return customer
}

package main

import (
	"slices"
	"strings"
	"testing"
	"time"

	"lockers"
)

func simulate(t *testing.T, plan lockers.Plan) *lockers.Report {
	t.Helper()
	report, err := lockers.Simulate(plan)
	if err != nil {
		t.Fatal(err)
	}
	return report
}

func TestOutput(t *testing.T) {
	var out strings.Builder
	if err := run(&out, 3); err != nil {
		t.Fatal(err)
	}
	for _, want := range []string{
		"The shortage at Rynek on Thursday is behind 43 of 137 overflows.",
		"parcel 767 finds no room at Dworzec, where 507 has its door, and goes to Rynek",
		"Without it                           0        137                 64",
		"Leaves Fri 18:00                     8        102                 50",
		"Leaves Sat 18:00                    17         73                 37",
	} {
		if !strings.Contains(out.String(), want) {
			t.Errorf("%q is missing from:\n%s", want, &out)
		}
	}
}

func TestSlowCollectionSpreadsTheShortage(t *testing.T) {
	for seed := range uint64(10) {
		slowPlan, promptPlan := planWeek(neighborhood, seed, 3), planWeek(neighborhood, seed, 1)
		slow := summarize(slowPlan, simulate(t, slowPlan))
		prompt := summarize(promptPlan, simulate(t, promptPlan))
		if slow.hoursElsewhere <= slow.hoursAtChosen || slow.displaced <= prompt.displaced {
			t.Errorf("seed %d: slow %+v, prompt %+v", seed, slow, prompt)
		}
	}
}

// withExtension gives a copy of a plan in which everybody buys another day.
func withExtension(plan lockers.Plan) lockers.Plan {
	plan.Policy.Extension = hours(24)
	plan.Customers = slices.Clone(plan.Customers)
	for i := range plan.Customers {
		plan.Customers[i].Extends = true
	}
	return plan
}

func TestNothingIsTowedAwayInATemporaryLocker(t *testing.T) {
	arrives, leaves := at(2, 8), at(4, 18)
	for seed := range uint64(60) {
		plan := planWeek(neighborhood, seed, 3)
		if seed >= 30 {
			plan = withExtension(plan)
		}
		report := simulate(t, withTemporaryLocker(plan, rynek, column, arrives, leaves))
		taken := 0
		for _, stay := range report.Stays {
			if stay.Site != rynek || stay.Door < len(plan.Sites[rynek].Compartments) {
				continue
			}
			taken++
			if stay.PlacedAt.Before(arrives) || stay.EndedAt.IsZero() || stay.EndedAt.After(leaves) {
				t.Errorf("seed %d: %+v", seed, stay)
			}
		}
		if taken == 0 {
			t.Errorf("seed %d: the locker wasn't used", seed)
		}
	}
}

// A week of a whole city, with 2,500 sites and about half a million parcels.
func cityWeek() lockers.Plan {
	var city []place
	for i := range 2500 {
		city = append(city, place{"", float64(i % 50 * 300), float64(i / 50 * 300), 4, float64(22 + i%7*4)})
	}
	return planWeek(city, 1, 3)
}

func TestCity(t *testing.T) {
	plan := cityWeek()
	start := time.Now()
	report := simulate(t, plan)
	t.Logf("%d parcels and %d overflows in %v", len(plan.Parcels), len(report.Overflows), time.Since(start))

	freeFrom := map[[2]int]time.Time{}
	for _, stay := range report.Stays {
		door := [2]int{stay.Site, stay.Door}
		if stay.PlacedAt.Before(freeFrom[door]) {
			t.Fatalf("a second parcel in one compartment: %+v", stay)
		}
		freeFrom[door] = stay.EndedAt
		if stay.EndedAt.IsZero() {
			freeFrom[door] = plan.EndsAt
		}
	}
	for number, overflow := range report.Overflows {
		first, shortage := report.Chain(number)[0], report.Shortages[overflow.Shortage]
		if first.Site != shortage.Site || !first.At.Equal(shortage.At) {
			t.Fatalf("%+v leads back to %+v, and not to %+v", overflow, first, shortage)
		}
	}
	if len(report.Stays) < len(plan.Parcels)*9/10 || len(report.Overflows) == 0 {
		t.Errorf("%d stays and %d overflows", len(report.Stays), len(report.Overflows))
	}
}

func TestCityWithClosures(t *testing.T) { runWithClosures(t, cityWeek()) }

func TestCityWithClosuresAndExtensions(t *testing.T) {
	report := runWithClosures(t, withExtension(cityWeek()))
	if !slices.ContainsFunc(report.Stays, func(stay lockers.Stay) bool { return stay.IsExtended }) {
		t.Error("nothing was extended")
	}
}

// Every site has a column withdrawn for a day, and a different door breaks in each hour of the week.
func runWithClosures(t *testing.T, plan lockers.Plan) *lockers.Report {
	for number := range plan.Sites {
		site := &plan.Sites[number]
		works := lockers.Closure{StartsAt: at(number%7, 12), EndsAt: at(number%7+1, 12)}
		for door := range column {
			works.Doors = append(works.Doors, door)
		}
		site.Closures = []lockers.Closure{works}
		for hour := range 7 * 24 {
			site.Closures = append(site.Closures, lockers.Closure{
				IsBreakdown: true,
				Doors:       []int{(number + hour) % len(site.Compartments)},
				StartsAt:    at(0, float64(hour)),
				EndsAt:      at(0, float64(hour+3)),
			})
		}
	}
	start := time.Now()
	report := simulate(t, plan)
	t.Logf("%d overflows in %v", len(report.Overflows), time.Since(start))

	for _, stay := range report.Stays {
		for _, closure := range plan.Sites[stay.Site].Closures {
			if !slices.Contains(closure.Doors, stay.Door) || !stay.PlacedAt.Before(closure.EndsAt) {
				continue
			}
			isInsideAtStart := stay.EndedAt.After(closure.StartsAt) ||
				stay.EndedAt.IsZero() && closure.StartsAt.Before(plan.EndsAt)
			if !stay.PlacedAt.Before(closure.StartsAt) || isInsideAtStart && !closure.IsBreakdown {
				t.Fatalf("%+v runs into %+v", stay, closure)
			}
		}
	}
	isClosed := func(overflow lockers.Overflow) bool { return overflow.Cause == lockers.Closed }
	if len(report.Stays) < len(plan.Parcels)*8/10 || !slices.ContainsFunc(report.Overflows, isClosed) {
		t.Errorf("%d stays and %d overflows", len(report.Stays), len(report.Overflows))
	}
	return report
}

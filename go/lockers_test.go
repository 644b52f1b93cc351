package lockers

import (
	"errors"
	"reflect"
	"sync"
	"testing"
	"time"
)

var (
	small  = Shape{380, 80, 640}
	large  = Shape{380, 410, 640}
	warsaw = time.FixedZone("CET", 3600)
)

const prompt, absent = 0, 1

func hour(n int) time.Time { return time.Date(2027, 1, 4, n, 0, 0, 0, warsaw) }

// round takes an hour to reach each site, and an hour to get back.
func round(leaves int, sites ...int) Round {
	round := Round{LeavesAt: hour(leaves), BackAt: hour(leaves + 1 + len(sites))}
	for i, site := range sites {
		round.Stops = append(round.Stops, Stop{site, hour(leaves + 1 + i)})
	}
	return round
}

// crowded has three parcels for a site with two doors.
func crowded() Plan {
	return Plan{
		Sites: []Site{{Compartments: []Shape{large, small}}, {Compartments: []Shape{small}}},
		Customers: []Customer{
			{AtChosenSite: Habit{CollectsAfter: 5 * time.Hour}},
			{AtChosenSite: Habit{CollectsAfter: Never}},
		},
		Parcels: []Parcel{
			{Customer: prompt, Shape: small, ReadyAt: hour(0)},
			{Customer: absent, Shape: small, ReadyAt: hour(0)},
			{Customer: prompt, Shape: small, ReadyAt: hour(0)},
		},
		Rounds: []Round{round(0, 0)},
		Policy: Policy{CollectionPeriod: 48 * time.Hour, MaxAttempts: 1},
		EndsAt: hour(100),
	}
}

func simulate(t *testing.T, plan Plan) *Report {
	t.Helper()
	report, err := Simulate(plan)
	if err != nil {
		t.Fatal(err)
	}
	return report
}

func expect[T any](t *testing.T, got, want T) {
	t.Helper()
	if !reflect.DeepEqual(got, want) {
		t.Errorf("\n got %+v\nwant %+v", got, want)
	}
}

func TestDeliveries(t *testing.T) {
	report := simulate(t, crowded())
	expect(t, report.Statuses, []Status{Collected, InLocker, Undeliverable})
	expect(t, report.Stays, []Stay{
		{Parcel: 0, Door: 1, PlacedAt: hour(1), ExpiresAt: hour(49), EndedAt: hour(6)},
		{Parcel: 1, Door: 0, PlacedAt: hour(1), ExpiresAt: hour(49)},
	})
	expect(t, report.FailedDeliveries, []FailedDelivery{{Parcel: 2, At: hour(1), Attempt: 1}})
}

func TestParcelsThatAreNotInLockers(t *testing.T) {
	plan := crowded()
	plan.Parcels[0].ReadyAt = hour(99)
	plan.Parcels[2].Site = 1
	plan.Rounds = append(plan.Rounds, round(98, 0, 1))
	expect(t, simulate(t, plan).Statuses, []Status{Pending, Removed, OnTheRoad})
}

func TestReturns(t *testing.T) {
	plan := crowded()
	parcel := Parcel{IsReturn: true, Site: 1, Shape: small, ReadyAt: hour(2)}
	plan.Parcels = []Parcel{parcel, parcel}
	report := simulate(t, plan)
	expect(t, report.Statuses, []Status{InLocker, Refused})
	expect(t, report.Stays, []Stay{{Site: 1, PlacedAt: hour(2)}})
}

func TestReminders(t *testing.T) {
	plan := crowded()
	plan.Policy.Reminders = []time.Duration{10 * time.Hour, 20 * time.Hour}
	plan.Customers[absent].AtChosenSite.AfterReminders = []time.Duration{Never, time.Hour}
	report := simulate(t, plan)
	expect(t, report.Reminders, []Reminder{{1, hour(11)}, {1, hour(21)}})
	expect(t, report.Stays[1].EndedAt, hour(22))
}

// spilling is crowded, but its third parcel can go to the other site.
func spilling() Plan {
	plan := crowded()
	plan.Sites[0].Neighbors = []Neighbor{{Site: 1, Meters: 300}}
	plan.Customers[prompt].AllowedMeters = 300
	plan.Customers[prompt].WhenRedirected.CollectsAfter = 30 * time.Hour
	plan.Policy.Detour = time.Hour
	return plan
}

func TestRedirection(t *testing.T) {
	plan := spilling()
	expect(t, simulate(t, plan).Stays[2],
		Stay{Parcel: 2, Site: 1, PlacedAt: hour(2), ExpiresAt: hour(50), EndedAt: hour(32)})

	plan.Customers[prompt].AllowedMeters = 299
	expect(t, simulate(t, plan).Statuses[2], Undeliverable)
}

func TestChains(t *testing.T) {
	plan := spilling()
	plan.Parcels = append(plan.Parcels,
		plan.Parcels[2],
		Parcel{IsReturn: true, Site: 1, Shape: large, ReadyAt: hour(3)},
		Parcel{IsReturn: true, Site: 1, Shape: small, ReadyAt: hour(4)})
	report := simulate(t, plan)
	expect(t, report.Shortages, []Shortage{{0, hour(1)}, {1, hour(3)}})
	expect(t, report.Overflows, []Overflow{
		{Parcel: 2, Site: 0, At: hour(1), Cause: Full, Door: None, Previous: None, Shortage: 0, SentTo: 1},
		{Parcel: 3, Site: 0, At: hour(1), Cause: Full, Door: None, Previous: None, Shortage: 0, SentTo: 1},
		{Parcel: 3, Site: 1, At: hour(2), Cause: Continued, Door: None, Previous: 1, Shortage: 0, SentTo: None},
		{Parcel: 4, Site: 1, At: hour(3), Cause: TooLarge, Door: None, Previous: None, Shortage: 1, SentTo: None},
		{Parcel: 5, Site: 1, At: hour(4), Cause: Displaced, Door: None, Previous: 0, Shortage: 0, SentTo: None},
	})
	expect(t, report.FailedDeliveries, []FailedDelivery{{Parcel: 3, At: hour(2), Attempt: 1, Overflow: 2}})
	expect(t, report.Chain(2), report.Overflows[1:3])
}

func TestOccupancy(t *testing.T) {
	plan := spilling()
	plan.Parcels = append(plan.Parcels, Parcel{IsReturn: true, Shape: small, ReadyAt: hour(7)})
	report := simulate(t, plan)
	expect(t, report.Occupancy[1], []Reading{{At: hour(2), Redirected: 1}, {At: hour(32)}})
	expect(t, report.OccupancyAt(0, hour(0)), Reading{At: hour(0)})
	expect(t, report.OccupancyAt(0, hour(1)), Reading{At: hour(1), Waiting: 2})
	expect(t, report.OccupancyAt(0, hour(8)), Reading{At: hour(8), Waiting: 1, Returns: 1})
	expect(t, report.OccupancyAt(0, hour(60)), Reading{At: hour(60), Expired: 1, Returns: 1})
	expect(t, Reading{Waiting: 1, Redirected: 2, Expired: 4, Returns: 8, Closed: 16}.Used(), 15)
}

// closing is crowded, but its small door is withdrawn before any courier comes back.
func closing() Plan {
	plan := crowded()
	plan.Sites[0].Closures = []Closure{{Doors: []int{1}, StartsAt: hour(3), EndsAt: hour(10)}}
	return plan
}

func TestAWithdrawalBarsADoor(t *testing.T) {
	report := simulate(t, closing())
	expect(t, report.Overflows, []Overflow{
		{Parcel: 1, At: hour(1), Cause: Closed, Door: 1, Previous: None, SentTo: None},
		{Parcel: 2, At: hour(1), Cause: Full, Door: None, Previous: None, SentTo: None},
	})
	expect(t, report.Chain(0), report.Overflows[:1])
	expect(t, report.OccupancyAt(0, hour(3)), Reading{At: hour(3), Waiting: 1, Closed: 1})
}

func TestABreakdownComesWithoutWarning(t *testing.T) {
	plan := closing()
	plan.Sites[0].Closures[0].IsBreakdown = true
	report := simulate(t, plan)
	expect(t, report.Stays, simulate(t, crowded()).Stays)
	expect(t, report.OccupancyAt(0, hour(6)), Reading{At: hour(6), Waiting: 1, Closed: 1})
}

func TestMistakenClosures(t *testing.T) {
	for want, spoil := range map[PlanError]func(*Closure){
		{"doors", "is empty"}:                         func(c *Closure) { c.Doors = nil },
		{"doors[1]", "isn't one of the site's doors"}: func(c *Closure) { c.Doors = []int{1, 2} },
		{"starts_at", "is unset or out of range"}:     func(c *Closure) { c.StartsAt = time.Time{} },
		{"ends_at", "is unset or out of range"}:       func(c *Closure) { c.EndsAt = time.Time{} },
		{"ends_at", "isn't after its start"}:          func(c *Closure) { c.EndsAt = c.StartsAt },
	} {
		plan := closing()
		spoil(&plan.Sites[0].Closures[0])
		_, err := Simulate(plan)
		expect[error](t, err, &PlanError{"sites[0].closures[0]." + want.Field, want.Reason})

		// The site's number and the closure's aren't mixed up.
		plan.Sites[0], plan.Sites[1] = plan.Sites[1], plan.Sites[0]
		_, err = Simulate(plan)
		expect[error](t, err, &PlanError{"sites[1].closures[0]." + want.Field, want.Reason})
	}
}

func TestAWithdrawalAfterTheEndNeedsLaterRounds(t *testing.T) {
	plan := crowded()
	plan.Sites[0].Closures = []Closure{{Doors: []int{1}, StartsAt: hour(9000), EndsAt: hour(9024)}}
	_, err := Simulate(plan)
	expect[error](t, err, &PlanError{"sites[0].closures[0]", "is a withdrawal after the plan's end, " +
		"and its site's stops run out too soon, so list later rounds or leave the closure out"})

	plan.Rounds = append(plan.Rounds, round(147, 0))
	expect(t, simulate(t, plan), simulate(t, crowded()))
}

// extending is crowded, but its absent customer buys another day.
func extending() Plan {
	plan := crowded()
	plan.Policy.Extension = 24 * time.Hour
	plan.Customers[absent].Extends = true
	return plan
}

func TestAnExtension(t *testing.T) {
	plan := extending()
	plan.Policy.Extension += tick
	expect(t, simulate(t, plan).Stays, []Stay{
		{Parcel: 0, Door: 1, PlacedAt: hour(1), ExpiresAt: hour(49), EndedAt: hour(6)},
		{Parcel: 1, Door: 0, PlacedAt: hour(1), ExpiresAt: hour(73).Add(tick), IsExtended: true},
	})

	plan.Policy.Extension = Never
	expect(t, simulate(t, plan).Stays[1].ExpiresAt, hour(49).Add(Never.Truncate(tick)))
}

func TestAnExtensionNeedsAnOfferAndABuyer(t *testing.T) {
	unbought, tooShort := extending(), extending()
	unbought.Customers[absent].Extends = false
	tooShort.Policy.Extension = tick - 1
	expect(t, simulate(t, unbought), simulate(t, crowded()))
	expect(t, simulate(t, tooShort), simulate(t, crowded()))
}

func TestEmptyPlan(t *testing.T) {
	report := simulate(t, Plan{Policy: crowded().Policy, EndsAt: hour(0)})
	expect(t, report.Stays, []Stay{})
}

func TestMistakes(t *testing.T) {
	for want, spoil := range map[PlanError]func(*Plan){
		{"parcels[2].site", "isn't a site"}:     func(p *Plan) { p.Parcels[2].Site = -1 },
		{"ends_at", "is unset or out of range"}: func(p *Plan) { p.EndsAt = time.Time{} },
		{"customers[1].at_chosen_site.collects_after", "is negative"}: func(p *Plan) {
			p.Customers[absent].AtChosenSite.CollectsAfter = None
		},
		{"policy.extension", "is negative"}: func(p *Plan) { p.Policy.Extension = -time.Nanosecond },
		{"rounds[0].stops[0].at", "is unset or out of range"}: func(p *Plan) {
			p.Rounds[0].Stops[0].At = hour(0).AddDate(600_000, 0, 0)
		},
	} {
		plan := crowded()
		spoil(&plan)
		var got *PlanError
		if _, err := Simulate(plan); !errors.As(err, &got) || *got != want {
			t.Errorf("got %v, want %v", err, want)
		}
	}
}

func TestAnUnsetHabitIsRefused(t *testing.T) {
	plan := spilling()
	for _, habit := range []Habit{{}, {CollectsAfter: tick - 1}, {AfterReminders: []time.Duration{}}} {
		plan.Customers[prompt].WhenRedirected = habit
		_, err := Simulate(plan)
		expect[error](t, err, &PlanError{"customers[0].when_redirected", "is unset"})
	}

	plan.Customers[prompt].WhenRedirected = Habit{CollectsAfter: tick}
	expect(t, simulate(t, plan).Stays[2].EndedAt, hour(2).Add(tick))
	plan.Customers[prompt].WhenRedirected = Habit{AfterReminders: []time.Duration{0}}
	expect(t, simulate(t, plan).Stays[2].EndedAt, hour(2))
}

func TestManyCallersAtOnce(t *testing.T) {
	plan := crowded()
	want := simulate(t, plan)
	var callers sync.WaitGroup
	for range 16 {
		callers.Add(1)
		go func() {
			defer callers.Done()
			for range 100 {
				got, err := Simulate(plan)
				expect(t, err, nil)
				expect(t, got, want)
			}
		}()
	}
	callers.Wait()
}

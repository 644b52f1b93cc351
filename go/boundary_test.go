package lockers

// These tests are about what crosses between Go and the library. Each value is chosen so that the
// report would differ if it were copied to the wrong field, rounded or dropped.

import (
	"errors"
	"fmt"
	"math"
	"math/rand/v2"
	"reflect"
	"runtime"
	"strings"
	"testing"
	"time"

	"lockers/internal/cmemory"
)

const tick = time.Microsecond

func TestEverySideOfAShapeCounts(t *testing.T) {
	// The sides need all 32 bits.
	const short, middle, long = 1<<31 + 10, 1<<31 + 20, 1<<32 - 2
	for _, door := range []Shape{{short, middle, long}, {middle, long, short}, {long, short, middle}} {
		for shape, want := range map[Shape]Status{
			door:                                  Collected,
			{door.Height, door.Depth, door.Width}: Collected,
			{1 << 30, 1 << 30, 1 << 30}:           Collected,
			{door.Width + 1, door.Height, door.Depth}: Undeliverable,
			{door.Width, door.Height + 1, door.Depth}: Undeliverable,
			{door.Width, door.Height, door.Depth + 1}: Undeliverable,
		} {
			plan := crowded()
			plan.Sites[0].Compartments = []Shape{door}
			plan.Parcels = []Parcel{{Shape: shape, ReadyAt: hour(0)}}
			if got := simulate(t, plan).Statuses[0]; got != want {
				t.Errorf("%v in %v: got %q, want %q", shape, door, got, want)
			}
		}
	}
}

func TestRetriesWaitExactlyUntilTheRoundIsBack(t *testing.T) {
	plan := crowded()
	plan.Sites[0].Compartments = nil
	plan.Parcels = []Parcel{{Shape: small, ReadyAt: hour(0).Add(tick)}}
	plan.Policy.MaxAttempts = 3
	plan.Rounds = []Round{
		round(0, 0), round(9, 1), round(10, 0), round(12, 0), round(12, 0), round(20, 0), round(30, 0),
	}
	plan.Rounds[2].BackAt = hour(12).Add(tick)
	plan.Rounds[4].LeavesAt = hour(12).Add(tick)

	// Rounds 0 and 3 each leave a microsecond too soon, and round 6 isn't needed.
	expect(t, simulate(t, plan).FailedDeliveries, []FailedDelivery{
		{Parcel: 0, Round: 2, At: hour(11), Attempt: 1, Overflow: 0},
		{Parcel: 0, Round: 4, At: hour(13), Attempt: 2, Overflow: 1},
		{Parcel: 0, Round: 5, At: hour(21), Attempt: 3, Overflow: 2},
	})
}

func TestTimesAreKeptToTheMicrosecond(t *testing.T) {
	plan := spilling()
	plan.Rounds[0].Stops[0].At = hour(1).Add(tick)
	plan.Policy.Detour += 10 * tick
	plan.Policy.CollectionPeriod += 100 * tick
	plan.Policy.Reminders = []time.Duration{20*time.Hour + 200*tick}
	plan.Customers[prompt].AtChosenSite.CollectsAfter += 400 * tick
	plan.Customers[prompt].WhenRedirected.AfterReminders = []time.Duration{2000 * tick}
	at := func(hours int, ticks time.Duration) time.Time { return hour(hours).Add(ticks * tick) }

	plan.EndsAt = at(22, 2212)
	report := simulate(t, plan)
	expect(t, report.Stays, []Stay{
		{Parcel: 0, Site: 0, Door: 1, PlacedAt: at(1, 1), ExpiresAt: at(49, 101), EndedAt: at(6, 401)},
		{Parcel: 1, Site: 0, Door: 0, PlacedAt: at(1, 1), ExpiresAt: at(49, 101)},
		{Parcel: 2, Site: 1, Door: 0, PlacedAt: at(2, 11), ExpiresAt: at(50, 111), EndedAt: at(22, 2211)},
	})
	expect(t, report.Reminders, []Reminder{{1, at(21, 201)}, {2, at(22, 211)}})

	plan.EndsAt = at(22, 2211)
	expect(t, simulate(t, plan).Statuses[2], InLocker)
}

// eachDuration visits every duration in a value, so a field that's added later is tested too.
func eachDuration(value reflect.Value, path string, visit func(path string, d *time.Duration)) {
	switch {
	case value.Type() == reflect.TypeFor[time.Duration]():
		visit(path, value.Addr().Interface().(*time.Duration))
	case value.Kind() == reflect.Slice:
		for i := range value.Len() {
			eachDuration(value.Index(i), fmt.Sprintf("%s[%d]", path, i), visit)
		}
	case value.Kind() == reflect.Struct:
		for i := range value.NumField() {
			name := strings.TrimPrefix(path+"."+value.Type().Field(i).Name, ".")
			eachDuration(value.Field(i), name, visit)
		}
	}
}

// reminded is spilling, with something in each of its lists of durations.
func reminded() Plan {
	plan := spilling()
	plan.Policy.Reminders = []time.Duration{time.Hour, 20 * time.Hour}
	for i := range plan.Customers {
		plan.Customers[i].AtChosenSite.AfterReminders = []time.Duration{30 * time.Hour, 0}
		plan.Customers[i].WhenRedirected.AfterReminders = []time.Duration{25 * time.Hour, time.Hour}
	}
	return plan
}

func TestEveryNegativeDurationIsRefused(t *testing.T) {
	random := rand.New(rand.NewPCG(1, 0))
	negatives := []time.Duration{math.MinInt64}
	for bits := range 63 {
		negatives = append(negatives, -1<<bits, -1<<bits-time.Duration(random.Int64N(1<<bits)))
	}

	plan := reminded()
	eachDuration(reflect.ValueOf(&plan).Elem(), "", func(path string, d *time.Duration) {
		before := *d
		for _, negative := range negatives {
			*d = negative
			_, err := Simulate(plan)
			var got *PlanError
			if !errors.As(err, &got) || !strings.EqualFold(strings.ReplaceAll(got.Field, "_", ""), path) {
				t.Errorf("%s is %v, and the error is %v", path, negative, err)
				break
			}
		}
		*d = before
	})
}

func TestAFractionOfAMicrosecondIsDropped(t *testing.T) {
	plan := reminded()
	plan.Customers[absent].AtChosenSite.CollectsAfter = 1000 * time.Hour // Never can't be added to.
	want := simulate(t, plan)
	eachDuration(reflect.ValueOf(&plan).Elem(), "", func(_ string, d *time.Duration) { *d += tick - 1 })
	expect(t, simulate(t, plan), want)
}

func TestPositionsOtherThanZeroAndOne(t *testing.T) {
	plan := spilling()
	plan.Sites = []Site{
		{}, {}, {Neighbors: []Neighbor{{Site: 3, Meters: 300}}}, {Compartments: []Shape{large, large, small}},
	}
	plan.Customers = []Customer{{}, {}, plan.Customers[prompt]}
	plan.Parcels = []Parcel{{Customer: 2, Site: 2, Shape: small, ReadyAt: hour(0)}}
	plan.Rounds = []Round{round(0, 2)}

	report := simulate(t, plan)
	expect(t, report.Shortages, []Shortage{{2, hour(1)}})
	expect(t, report.Overflows, []Overflow{{Site: 2, At: hour(1), Cause: TooLarge, Door: None, Previous: None, SentTo: 3}})
	expect(t, report.Stays, []Stay{{Site: 3, Door: 2, PlacedAt: hour(2), ExpiresAt: hour(50), EndedAt: hour(32)}})
}

func TestClosuresAreKeptToTheMicrosecond(t *testing.T) {
	plan := crowded()
	plan.Sites[1].Compartments = []Shape{small, small, small}
	plan.Sites[1].Closures = []Closure{
		{Doors: []int{2, 0, 2}, StartsAt: hour(1).Add(tick), EndsAt: hour(2).Add(2 * tick)},
		{Doors: []int{1}, StartsAt: hour(2), EndsAt: hour(0).AddDate(10_000, 0, 0)},
	}
	expect(t, simulate(t, plan).Occupancy[1], []Reading{
		{At: hour(1).Add(tick), Closed: 2}, {At: hour(2), Closed: 3}, {At: hour(2).Add(2 * tick), Closed: 1},
	})
}

func TestNoMemoryIsLeftBehind(t *testing.T) {
	if _, ok := cmemory.InUse(); !ok {
		t.Skip("this C library can't say how much memory is in use")
	}
	// Each thread keeps some freed blocks for itself, so stay on one.
	runtime.LockOSThread()
	defer runtime.UnlockOSThread()

	mistaken := spilling()
	mistaken.Parcels[0].Site = -1
	const calls = 10_000
	for name, plan := range map[string]Plan{"a report": spilling(), "closures": closing(), "a mistake": mistaken} {
		inUseAfterCalls := func() int64 {
			for range calls {
				Simulate(plan)
			}
			runtime.GC() // This panics if Go memory was left pinned.
			bytes, _ := cmemory.InUse()
			return bytes
		}

		// The smallest block that a call could lose is 16 bytes.
		before := inUseAfterCalls()
		if lost := inUseAfterCalls() - before; lost >= 8*calls {
			t.Errorf("%s leaves %d bytes behind", name, lost/calls)
		}
	}
}

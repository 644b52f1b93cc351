package lockers

// #include <lockers.h>
import "C"

import (
	"fmt"
	"runtime"
	"time"
)

// The latest time that the library can hold, some 18,000 years from now.
var lastMoment = time.UnixMicro(1 << 59)

// An encoder copies a Plan into the library's types, in Go memory that it keeps pinned.
type encoder struct {
	pinner runtime.Pinner
	err    error // The first time that couldn't be passed.
}

// encodeAll converts each item, and returns the data and size of a C list.
func encodeAll[From, To any](e *encoder, items []From, encode func(int, From) To) (*To, C.size_t) {
	if len(items) == 0 {
		return nil, 0
	}
	list := make([]To, len(items))
	for i, item := range items {
		list[i] = encode(i, item)
	}
	e.pinner.Pin(&list[0])
	return &list[0], C.size_t(len(list))
}

func (e *encoder) plan(plan Plan) (out C.lockers_Plan) {
	out.sites.data, out.sites.size = encodeAll(e, plan.Sites, e.site)
	out.customers.data, out.customers.size = encodeAll(e, plan.Customers, e.customer)
	out.parcels.data, out.parcels.size = encodeAll(e, plan.Parcels, e.parcel)
	out.rounds.data, out.rounds.size = encodeAll(e, plan.Rounds, e.round)
	out.policy = e.policy(plan.Policy)
	out.ends_at = e.moment(plan.EndsAt, "ends_at")
	return out
}

func (e *encoder) site(number int, site Site) (out C.lockers_Site) {
	out.compartments.data, out.compartments.size = encodeAll(e, site.Compartments,
		func(_ int, compartment Shape) C.lockers_Shape { return shape(compartment) })
	out.neighbors.data, out.neighbors.size = encodeAll(e, site.Neighbors,
		func(_ int, n Neighbor) C.lockers_Neighbor {
			return C.lockers_Neighbor{site: C.int64_t(n.Site), meters: C.int64_t(n.Meters)}
		})
	out.closures.data, out.closures.size = encodeAll(e, site.Closures,
		func(i int, closure Closure) C.lockers_Closure { return e.closure(number, i, closure) })
	return out
}

func (e *encoder) closure(site, number int, closure Closure) (out C.lockers_Closure) {
	out.kind = C.lockers_ClosureKind_withdrawal
	if closure.IsBreakdown {
		out.kind = C.lockers_ClosureKind_breakdown
	}
	out.doors.data, out.doors.size = encodeAll(e, closure.Doors,
		func(_ int, door int) C.int64_t { return C.int64_t(door) })
	out.starts_at = e.moment(closure.StartsAt, "sites[%d].closures[%d].starts_at", site, number)
	out.ends_at = e.moment(closure.EndsAt, "sites[%d].closures[%d].ends_at", site, number)
	return out
}

func (e *encoder) customer(_ int, customer Customer) C.lockers_Customer {
	return C.lockers_Customer{
		allowed_meters:  C.int64_t(customer.AllowedMeters),
		at_chosen_site:  e.habit(customer.AtChosenSite),
		when_redirected: e.habit(customer.WhenRedirected),
		extends:         C.bool(customer.Extends),
	}
}

func (e *encoder) habit(habit Habit) (out C.lockers_Habit) {
	out.collects_after = duration(habit.CollectsAfter)
	out.after_reminders.data, out.after_reminders.size = e.durations(habit.AfterReminders)
	return out
}

func (e *encoder) parcel(number int, parcel Parcel) C.lockers_Parcel {
	kind := C.lockers_Kind(C.lockers_Kind_delivery)
	if parcel.IsReturn {
		kind = C.lockers_Kind_customer_return
	}
	return C.lockers_Parcel{
		kind:     kind,
		customer: C.int64_t(parcel.Customer),
		site:     C.int64_t(parcel.Site),
		shape:    shape(parcel.Shape),
		ready_at: e.moment(parcel.ReadyAt, "parcels[%d].ready_at", number),
	}
}

func (e *encoder) round(number int, round Round) (out C.lockers_Round) {
	out.leaves_at = e.moment(round.LeavesAt, "rounds[%d].leaves_at", number)
	out.stops.data, out.stops.size = encodeAll(e, round.Stops, func(i int, stop Stop) C.lockers_Stop {
		at := e.moment(stop.At, "rounds[%d].stops[%d].at", number, i)
		return C.lockers_Stop{site: C.int64_t(stop.Site), at: at}
	})
	out.back_at = e.moment(round.BackAt, "rounds[%d].back_at", number)
	return out
}

func (e *encoder) policy(policy Policy) (out C.lockers_Policy) {
	out.collection_period = duration(policy.CollectionPeriod)
	out.reminders.data, out.reminders.size = e.durations(policy.Reminders)
	out.detour = duration(policy.Detour)
	out.max_attempts = C.int64_t(policy.MaxAttempts)
	out.extension = duration(policy.Extension)
	return out
}

// moment refuses the zero time and all before it, since a Report uses that to mean "none".
func (e *encoder) moment(t time.Time, field string, positions ...any) C.lockers_Moment {
	if e.err == nil && (t.Before(time.Time{}.Add(time.Microsecond)) || t.After(lastMoment)) {
		e.err = &PlanError{Field: fmt.Sprintf(field, positions...), Reason: "is unset or out of range"}
	}
	return C.lockers_Moment(t.UnixMicro())
}

func (e *encoder) durations(all []time.Duration) (*C.lockers_Duration, C.size_t) {
	return encodeAll(e, all, func(_ int, d time.Duration) C.lockers_Duration { return duration(d) })
}

// duration rounds down, and not toward zero, so that the library sees and refuses any negative one.
func duration(d time.Duration) C.lockers_Duration {
	micros := d.Microseconds()
	if d%time.Microsecond < 0 {
		micros--
	}
	return C.lockers_Duration(micros)
}

func shape(s Shape) C.lockers_Shape {
	return C.lockers_Shape{
		width:  C.uint32_t(s.Width),
		height: C.uint32_t(s.Height),
		depth:  C.uint32_t(s.Depth),
	}
}

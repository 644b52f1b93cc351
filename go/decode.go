package lockers

// #include <lockers.h>
import "C"

import (
	"time"
	"unsafe"
)

// A decoder copies a report out of the library's memory.
type decoder struct{ location *time.Location }

func decodeAll[From, To any](data *From, size C.size_t, decode func(From) To) []To {
	items := make([]To, size)
	for i, item := range unsafe.Slice(data, size) {
		items[i] = decode(item)
	}
	return items
}

func (d decoder) report(r *C.lockers_Report) *Report {
	return &Report{
		Statuses:         decodeAll(r.statuses.data, r.statuses.size, d.status),
		Occupancy:        d.occupancy(r),
		Stays:            decodeAll(r.stays.data, r.stays.size, d.stay),
		Reminders:        decodeAll(r.reminders.data, r.reminders.size, d.reminder),
		Overflows:        decodeAll(r.overflows.data, r.overflows.size, d.overflow),
		Shortages:        decodeAll(r.shortages.data, r.shortages.size, d.shortage),
		FailedDeliveries: decodeAll(r.failed_deliveries.data, r.failed_deliveries.size, d.failure),
	}
}

var statuses = [...]Status{
	C.lockers_Status_pending:       Pending,
	C.lockers_Status_on_the_road:   OnTheRoad,
	C.lockers_Status_in_locker:     InLocker,
	C.lockers_Status_collected:     Collected,
	C.lockers_Status_removed:       Removed,
	C.lockers_Status_undeliverable: Undeliverable,
	C.lockers_Status_refused:       Refused,
}

func (d decoder) status(status C.lockers_Status) Status { return statuses[status] }

// This is a loop because cgo can't name the header's list types, which are also macros.
func (d decoder) occupancy(r *C.lockers_Report) [][]Reading {
	sites := make([][]Reading, r.occupancy.size)
	for site, list := range unsafe.Slice(r.occupancy.data, r.occupancy.size) {
		sites[site] = decodeAll(list.data, list.size, d.reading)
	}
	return sites
}

func (d decoder) reading(reading C.lockers_Reading) Reading {
	return Reading{
		At:         d.moment(reading.at),
		Waiting:    int(reading.waiting),
		Redirected: int(reading.redirected),
		Expired:    int(reading.expired),
		Returns:    int(reading.returns),
		Closed:     int(reading.closed),
	}
}

func (d decoder) stay(stay C.lockers_Stay) Stay {
	return Stay{
		Parcel:     int(stay.parcel),
		Site:       int(stay.site),
		Door:       int(stay.door),
		PlacedAt:   d.moment(stay.placed_at),
		ExpiresAt:  d.momentOrZero(stay.expires_at),
		EndedAt:    d.momentOrZero(stay.ended_at),
		IsExtended: bool(stay.is_extended),
	}
}

func (d decoder) reminder(reminder C.lockers_Reminder) Reminder {
	return Reminder{Parcel: int(reminder.parcel), At: d.moment(reminder.at)}
}

var causes = [...]Cause{
	C.lockers_Cause_full:      Full,
	C.lockers_Cause_too_large: TooLarge,
	C.lockers_Cause_closed:    Closed,
	C.lockers_Cause_displaced: Displaced,
	C.lockers_Cause_continued: Continued,
}

func (d decoder) overflow(overflow C.lockers_Overflow) Overflow {
	out := Overflow{
		Parcel:   int(overflow.parcel),
		Site:     int(overflow.site),
		At:       d.moment(overflow.at),
		Cause:    causes[overflow.cause.kind],
		Door:     None,
		Previous: None,
		Shortage: int(overflow.shortage),
		SentTo:   None,
	}
	position := (*C.int64_t)(unsafe.Pointer(&overflow.cause.anon0))
	switch out.Cause {
	case Closed:
		out.Door = int(*position)
	case Displaced, Continued:
		out.Previous = int(*position)
	}
	if overflow.sent_to.is_some {
		out.SentTo = int(overflow.sent_to.value)
	}
	return out
}

func (d decoder) shortage(shortage C.lockers_Shortage) Shortage {
	return Shortage{Site: int(shortage.site), At: d.moment(shortage.at)}
}

func (d decoder) failure(failure C.lockers_FailedDelivery) FailedDelivery {
	return FailedDelivery{
		Parcel:   int(failure.parcel),
		Round:    int(failure.round),
		At:       d.moment(failure.at),
		Attempt:  int(failure.attempt),
		Overflow: int(failure.overflow),
	}
}

func (d decoder) moment(at C.lockers_Moment) time.Time {
	return time.UnixMicro(int64(at)).In(d.location)
}

func (d decoder) momentOrZero(at C.lockers_MomentOrNone) time.Time {
	if !at.is_some {
		return time.Time{}
	}
	return d.moment(at.value)
}

func planError(invalid *C.lockers_InvalidPlan) error {
	return &PlanError{
		Field:  C.GoStringN(invalid.field.data, C.int(invalid.field.size)),
		Reason: C.GoStringN(invalid.reason.data, C.int(invalid.reason.size)),
	}
}

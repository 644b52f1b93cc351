package lockers

import "time"

// A Report says what happened. Every slice but Statuses is in order of time, and its times are in
// the location of the plan's EndsAt.
type Report struct {
	Statuses         []Status // Where each of the plan's parcels is at the end.
	Stays            []Stay
	Reminders        []Reminder
	FailedDeliveries []FailedDelivery
}

// A Status says where a parcel is.
type Status string

const (
	Pending       Status = "pending" // Waiting for a round, or a return that hasn't been brought yet.
	OnTheRoad     Status = "on the road"
	InLocker      Status = "in a locker"
	Collected     Status = "collected"
	Removed       Status = "removed"       // A courier took it, as a return or because it expired.
	Undeliverable Status = "undeliverable" // It used up its attempts, and went back to its sender.
	Refused       Status = "refused"       // A return that found no room.
)

// A Stay is one parcel's time in a compartment.
type Stay struct {
	Parcel, Site, Door int
	PlacedAt           time.Time
	ExpiresAt          time.Time // The first moment at which it's too late to collect it. Zero for a return.
	EndedAt            time.Time // Zero if it's still there.
}

// A Reminder is a message for the customer of a parcel that they can still collect.
type Reminder struct {
	Parcel int
	At     time.Time
}

// A FailedDelivery is a round that took a parcel out, and found nowhere to leave it.
type FailedDelivery struct {
	Parcel, Round int
	At            time.Time
	Attempt       int // This is 1 for the parcel's first failure.
}

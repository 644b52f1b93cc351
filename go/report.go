package lockers

import (
	"slices"
	"sort"
	"time"
)

// None stands for a position that doesn't apply.
const None = -1

// A Report says what happened. Its events and readings are in order of time, and its times are in
// the location of the plan's EndsAt.
type Report struct {
	Statuses         []Status    // Where each of the plan's parcels is at the end.
	Occupancy        [][]Reading // For each site, a reading whenever its counts changed.
	Stays            []Stay
	Reminders        []Reminder
	Overflows        []Overflow
	Shortages        []Shortage
	FailedDeliveries []FailedDelivery
}

// OccupancyAt returns what a site held at a time within the simulation.
func (r *Report) OccupancyAt(site int, at time.Time) Reading {
	readings := r.Occupancy[site]
	var reading Reading
	if n := sort.Search(len(readings), func(i int) bool { return readings[i].At.After(at) }); n > 0 {
		reading = readings[n-1]
	}
	reading.At = at
	return reading
}

// Chain returns the overflows that led to one, from its original shortage up to and including it.
func (r *Report) Chain(overflow int) []Overflow {
	var chain []Overflow
	for ; overflow != None; overflow = r.Overflows[overflow].Previous {
		chain = append(chain, r.Overflows[overflow])
	}
	slices.Reverse(chain)
	return chain
}

// A Reading is what a site holds once everything at that moment has happened.
type Reading struct {
	At         time.Time
	Waiting    int // Parcels that can be collected, whose customers chose this site.
	Redirected int // Parcels that can be collected, whose customers chose another.
	Expired    int
	Returns    int
	Closed     int // Doors that are both closed and empty. One that's only barred isn't counted.
}

// Used returns how many compartments hold a parcel, which leaves out those in Closed.
func (r Reading) Used() int { return r.Waiting + r.Redirected + r.Expired + r.Returns }

// A Status says where a parcel is.
type Status string

const (
	Pending       Status = "pending" // Waiting for a round, or a return that hasn't been brought yet.
	OnTheRoad     Status = "on the road"
	InLocker      Status = "in a locker"
	Collected     Status = "collected"
	Removed       Status = "removed"       // A courier took it, as a return or because it expired.
	Undeliverable Status = "undeliverable" // It used up its attempts, and went back to its sender.
	Refused       Status = "refused"       // A return that found no room.
)

// A Stay is one parcel's time in a compartment.
type Stay struct {
	Parcel, Site, Door int
	PlacedAt           time.Time
	ExpiresAt          time.Time // The first moment at which it's too late to collect it. Zero for a return.
	EndedAt            time.Time // Zero if it's still there.
	IsExtended         bool      // If so, ExpiresAt includes the policy's Extension.
}

// A Reminder is a message for the customer of a parcel that they can still collect.
type Reminder struct {
	Parcel int
	At     time.Time
}

// An Overflow is a parcel that found no room at a site.
type Overflow struct {
	Parcel, Site int
	At           time.Time
	Cause        Cause
	Door         int // The door that's to blame if the cause is Closed, and otherwise None.
	Previous     int // The overflow before this one in its chain, or None if this begins one.
	Shortage     int // The original shortage behind it.
	SentTo       int // Where it was redirected, or None for a failed delivery or a refused return.
}

// A Cause says why there was no room. Full, TooLarge and Closed begin a chain.
type Cause string

const (
	Full      Cause = "full"      // No redirected parcel or closed door is to blame.
	TooLarge  Cause = "too large" // The site has no door that fits, open or closed.
	Closed    Cause = "closed"    // An empty door fits, but is closed or barred.
	Displaced Cause = "displaced" // The previous overflow's parcel has a door that this could have had.
	Continued Cause = "continued" // The previous overflow sent this parcel here, too late.
)

// A Shortage is a time when a site was short of room for its own parcels.
type Shortage struct {
	Site int
	At   time.Time
}

// A FailedDelivery is a round that took a parcel out, and found nowhere to leave it.
type FailedDelivery struct {
	Parcel, Round int
	At            time.Time
	Attempt       int // This is 1 for the parcel's first failure.
	Overflow      int // The last time that a site turned it away.
}

package lockers

import (
	"math"
	"time"
)

// Never is the wait of a customer who doesn't come. Adding to it or multiplying it overflows.
const Never time.Duration = math.MaxInt64

// A Plan is what the planner supplies. Sites, doors, customers, parcels and rounds are known by
// their positions in its slices. Every time has to be set, and no duration may be negative. Both
// are rounded down to the microsecond.
type Plan struct {
	Sites     []Site
	Customers []Customer
	Parcels   []Parcel
	Rounds    []Round
	Policy    Policy
	EndsAt    time.Time // The simulation covers everything before this.
}

// A Shape is the sides of a box, in millimeters.
type Shape struct{ Width, Height, Depth uint32 }

// A Site is a bank of lockers.
type Site struct {
	Compartments []Shape
	Neighbors    []Neighbor // The other sites that this one's parcels could be sent to, in any order.
	Closures     []Closure  // In any order. They may overlap.
}

// A Closure is a time when some of a site's doors take no parcels.
//
// Unless it's a breakdown, it's a withdrawal, which is known in advance. The doors have to be empty
// by its start, so until then they only take a parcel that a stop in the plan's Rounds is sure to
// clear in time. Stops and withdrawals count even after the plan's EndsAt.
//
// A withdrawal that starts after the plan's EndsAt is refused, unless its site has a stop at or after
// the earlier of its start and that EndsAt plus the policy's Detour, CollectionPeriod and Extension.
//
// A temporary locker is doors that are withdrawn before it arrives, and again once it leaves.
type Closure struct {
	IsBreakdown bool  // It comes without warning, and a parcel that's inside leaves as usual.
	Doors       []int // Positions in the site's Compartments. There has to be at least one.
	StartsAt    time.Time
	EndsAt      time.Time // The first moment at which it's over.
}

// A Neighbor is another site, and how far away it is.
type Neighbor struct{ Site, Meters int }

// A Customer may have any number of parcels.
type Customer struct {
	AllowedMeters  int   // How far from the site that they chose a parcel may be left.
	AtChosenSite   Habit // Needed if they have a delivery.
	WhenRedirected Habit // Needed if a delivery's site lists a neighbor within AllowedMeters.
	Extends        bool  // They buy the policy's Extension for a delivery that they haven't collected in time.
}

// A Habit says when a customer comes. One with a wait of zero and no AfterReminders is unset, and
// the plan is refused if it could be needed. To say that they come at once, list at least one wait
// in AfterReminders.
type Habit struct {
	CollectsAfter time.Duration // How long after a parcel is placed they come for it.

	// How soon they come after the first reminder, the second and so on, if they haven't by then.
	// They ignore any further reminders.
	AfterReminders []time.Duration
}

// A Parcel is something that needs a compartment.
type Parcel struct {
	IsReturn bool // The customer brings it to the site, for a courier to take.
	Customer int
	Site     int // The site that the customer chose.
	Shape    Shape
	ReadyAt  time.Time // When a delivery reaches the depot, or a return is brought to its site.
}

// A Round is one courier's trip from the depot and back.
type Round struct {
	LeavesAt time.Time
	Stops    []Stop
	BackAt   time.Time
}

// A Stop is a courier's visit to a site.
type Stop struct {
	Site int
	At   time.Time
}

// A Policy is the operator's rules.
type Policy struct {
	CollectionPeriod time.Duration   // Counted from when a parcel is placed.
	Reminders        []time.Duration // How long after it's placed each is sent, in rising order.
	Detour           time.Duration   // How long it takes to get a redirected parcel to the next site.
	MaxAttempts      int             // How many rounds may fail before a parcel goes back to its sender.

	// How much later a delivery expires if its customer Extends, and it's still in its door as its
	// period ends. That happens once, and not if the parcel would then be in a door that's withdrawn.
	// Zero extends nothing.
	Extension time.Duration
}

// A PlanError is a mistake in a Plan.
type PlanError struct {
	Field  string // A path, such as "parcels[3].site".
	Reason string
}

func (e *PlanError) Error() string { return "lockers: " + e.Field + " " + e.Reason }

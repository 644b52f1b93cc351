// What the planner supplies. Sites, doors, customers, parcels and rounds are known by their
// positions in these lists, from 0.

part rules/validity, validation

import ./rules/endings { courier_comes }
import ./shapes { Shape }

pub data Plan {
  sites: List<Site>,
  customers: List<Customer>,
  parcels: List<Parcel>,
  rounds: List<Round>,
  policy: Policy,
  // The simulation covers everything before this time.
  ends_at: Moment,
}

// A bank of lockers.
pub data Site {
  compartments: List<Shape>,
  // The other sites that this one's parcels could be sent to, in any order.
  neighbors: List<Neighbor>,
  // In any order. They may overlap.
  closures: List<Closure> = [],
}

pub data Neighbor { site: Int, meters: Int }

// A time when some of a site's doors take no parcels. It includes its start and not its end.
pub data Closure { kind: ClosureKind, doors: List<Int>, starts_at: Moment, ends_at: Moment }

pub type ClosureKind =
  | breakdown   // It comes without warning, and a parcel that's inside leaves as usual.
  | withdrawal  // It's known in advance, and the doors have to be empty by its start.

pub data Customer {
  // How far from the site that they chose a parcel may be left.
  allowed_meters: Int,
  at_chosen_site: Habit,
  when_redirected: Habit,
  // Whether they buy the policy's extension for a delivery that they haven't collected in time.
  extends: Bool = false,
}

// When a customer comes. To say that they never do, use a wait that outlasts the collection period
// and any extension. One with a wait of zero and no waits after reminders is unset, and is refused
// if it could be needed.
pub data Habit {
  // How long after a parcel is placed they come for it.
  collects_after: Duration,
  // How soon they come after the first reminder, the second and so on, if they haven't by then.
  // They ignore any further reminders.
  after_reminders: List<Duration>,
}

// A delivery comes from the depot. A customer brings a return to the site, for a courier to take.
pub type Kind = delivery | customer_return

pub data Parcel {
  kind: Kind,
  customer: Int,
  // The site that the customer chose.
  site: Int,
  shape: Shape,
  // When a delivery reaches the depot, or a return is brought to its site.
  ready_at: Moment,
}

// One courier's trip from the depot and back.
pub data Round { leaves_at: Moment, stops: List<Stop>, back_at: Moment }

pub data Stop { site: Int, at: Moment }

// The operator's rules.
pub data Policy {
  // How long a customer has to collect a parcel, from when it's placed.
  collection_period: Duration,
  // How long after a parcel is placed each reminder is sent, in rising order.
  reminders: List<Duration>,
  // How long it takes to get a redirected parcel to the next site.
  detour: Duration,
  // How many rounds may fail to deliver a parcel before it goes back to its sender.
  max_attempts: Int,
  // How much longer a customer who extends has to collect a parcel. Zero extends nothing.
  extension: Duration = 0s,
}

pub fn Plan.customer_of(self, parcel: Int) -> read Customer {
  proved require 0 <= parcel < @parcels.size and 0 <= @parcels[parcel].customer < @customers.size
  claim result == @customers[@parcels[parcel].customer]

  @customers[@parcels[parcel].customer]
}

pub fn Plan.is_redirected(self, parcel: Int, site: Int) -> Bool { site != @parcels[parcel].site }

// Says whether a site is the one that a parcel's customer chose, or within their distance of it.
pub spec fn Plan.allows(self, number: Int, site: Int) -> Bool {
  parcel = @parcels.get(number) else return false
  if site == parcel.site { return true }
  chosen = @sites.get(parcel.site) else return false
  customer = @customers.get(parcel.customer) else return false
  any neighbor in chosen.neighbors {
    neighbor.site == site and neighbor.meters <= customer.allowed_meters
  }
}

// How the customer behaves when their parcel is at this site.
pub fn Plan.habit(self, parcel: Int, site: Int) -> read Habit {
  proved require 0 <= parcel < @parcels.size and 0 <= @parcels[parcel].customer < @customers.size

  customer = @customer_of(parcel)
  if @is_redirected(parcel, site) { customer.when_redirected } else { customer.at_chosen_site }
}

// How much longer a delivery's customer would ask for, if they were late.
pub fn Plan.extension_for(self, parcel: Int) -> Duration {
  proved require 0 <= parcel < @parcels.size and 0 <= @parcels[parcel].customer < @customers.size

  if @customer_of(parcel).extends { @policy.extension } else { 0s }
}

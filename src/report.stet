// What the planner gets back.

import ./chains { Overflow, Shortage }
import ./network { Stay }
import ./occupancy { Reading }

// Every list of events or readings is in order of time.
pub data Report {
  // Where each of the plan's parcels is at the end.
  statuses: List<Status>,
  // The readings of each site.
  occupancy: List<List<Reading>>,
  stays: List<Stay>,
  reminders: List<Reminder>,
  overflows: List<Overflow>,
  shortages: List<Shortage>,
  failed_deliveries: List<FailedDelivery>,
}

pub type Status =
  | pending  // It's waiting for a round, or it's a return that hasn't been brought yet.
  | on_the_road
  | in_locker
  | collected
  | removed        // A courier took it out of its locker, as a return or because it expired.
  | undeliverable  // It used up its attempts, and went back to its sender.
  | refused        // It's a return that found no room.

// A message for the customer of a parcel that they can still collect.
pub data Reminder { parcel: Int, at: Moment }

// A round that took a parcel out, and found nowhere to leave it.
pub data FailedDelivery {
  parcel: Int,
  round: Int,
  at: Moment,
  // This is 1 for the parcel's first failure.
  attempt: Int,
  // The last time that a site turned it away, which says what shortage is behind the failure.
  overflow: Int,
}

// Which deliveries get more time to be collected.

import ./calendar { Calendar }
import ./rules/extensions { earns_an_extension }
import ./visits { first_visit }

// Says whether a parcel that's placed at this time will be extended as its period ends. That's
// known from the start, since only its customer could take it before then, and their habit says
// when.
pub fn will_extend(
  calendar: Calendar,
  parcel: Int,
  site: Int,
  door: Int,
  placed_at: Moment,
) -> Bool {
  proved require 0 <= parcel < calendar.plan.parcels.size and 0 <= site < calendar.plan.sites.size
  claim result == earns_an_extension(calendar.plan, parcel, site, door, placed_at)

  plan = calendar.plan
  extension = plan.extension_for(parcel)
  if extension == 0s or plan.parcels[parcel].kind is :customer_return { return false }

  period_end = placed_at + plan.policy.collection_period
  visit = first_visit(plan, parcel, site, placed_at)
  if period_end >= plan.ends_at or visit < period_end { return false }

  // The door was chosen for the period alone, and still has to be empty when it's withdrawn.
  withdrawal = calendar.first_start(:withdrawal, site, door, placed_at) else return true
  expiry = period_end + extension
  if visit < expiry { return visit <= withdrawal }
  calendar.last_stop(site, withdrawal) is some(stop) and stop >= expiry
}

// Which deliveries get more time to be collected.

import ./calendar { Calendar }
import ./rules/extensions { earns_an_extension }
import ./visits { first_visit }

// Says whether a parcel that's placed at this time will be extended as its period ends. That's
// known from the start, since only its customer could take it before then, and their habit says
// when.
pub fn will_extend(calendar: Calendar, parcel: Int, site: Int, placed_at: Moment) -> Bool {
  proved require 0 <= parcel < calendar.plan.parcels.size and 0 <= site < calendar.plan.sites.size
  claim result == earns_an_extension(calendar.plan, parcel, site, placed_at)

  plan = calendar.plan
  if plan.policy.extension == 0s or plan.parcels[parcel].kind is :customer_return { return false }
  if not plan.customer_of(parcel).extends { return false }

  period_end = placed_at + plan.policy.collection_period
  period_end < plan.ends_at and first_visit(plan, parcel, site, placed_at) >= period_end
}

// When a delivery is extended. These terms are only for claims.

import ../network { Stay, has_whole_period }
import ../plan { Plan }
import ./closures { applies_to }
import ./endings { customer_comes, ends_properly, is_wanted }

// Says whether a parcel is a delivery whose customer extends, and there's an extension to be had.
pub spec fn may_be_extended(plan: Plan, number: Int) -> Bool {
  parcel = plan.parcels.get(number) else return false
  customer = plan.customers.get(parcel.customer) else return false
  parcel.kind is :delivery and customer.extends and plan.policy.extension > 0s
}

// The stay that a parcel begins if it's placed at this site and time, whether or not it really is.
// Its door makes no difference to when it would end. Nor does it matter that it has its extension
// from the start, since it would get it if it were needed.
pub spec fn stay_if_placed(plan: Plan, parcel: Int, site: Int, at: Moment) -> Stay {
  is_delivery = plan.parcels.get(parcel) is some(item) and item.kind is :delivery
  extension = if may_be_extended(plan, parcel) { plan.policy.extension } else { 0s }
  expires_at: Moment? = if is_delivery {
    at + plan.policy.collection_period + extension
  } else {
    none
  }

  Stay { parcel, site, door: 0, placed_at: at, expires_at, ended_at: none }
}

// Says whether a stay's period ended before the plan did, with the parcel still in its door. This
// goes by the report, and not by anybody's habit.
pub spec fn outlasted_its_period(plan: Plan, stay: Stay) -> Bool {
  period_end = stay.placed_at + plan.policy.collection_period
  period_end < plan.ends_at and if stay.ended_at is some(end) { end >= period_end }
}

// This subtracts, so that it would notice a sum that stopped at the end of the range of times.
pub spec fn has_one_extension(plan: Plan, stay: Stay) -> Bool {
  stay.expires_at is some(expiry)
    and expiry.micros() - stay.placed_at.micros()
      == plan.policy.collection_period.micros() + plan.policy.extension.micros()
}

// Says whether, once extended, a parcel would be gone by the start of every withdrawal of its door.
pub spec fn would_leave_in_time(
  plan: Plan,
  parcel: Int,
  site: Int,
  door: Int,
  placed_at: Moment,
) -> Bool {
  expires_at = placed_at + plan.policy.collection_period + plan.policy.extension
  stay = Stay { parcel, site, door, placed_at, expires_at, ended_at: none }
  plan.sites.get(site) is some(bank) and every closure in bank.closures {
    if applies_to(closure, :withdrawal, door) and placed_at < closure.ends_at {
      any visit: Moment { visit <= closure.starts_at and is_wanted(plan, stay, visit) }
    }
  }
}

// The whole rule, in terms of what's known when a parcel is placed.
pub spec fn earns_an_extension(
  plan: Plan,
  parcel: Int,
  site: Int,
  door: Int,
  placed_at: Moment,
) -> Bool {
  period_end = placed_at + plan.policy.collection_period
  stay = stay_if_placed(plan, parcel, site, placed_at)
  may_be_extended(plan, parcel)
    and period_end < plan.ends_at
    and would_leave_in_time(plan, parcel, site, door, placed_at)
    and every time: Moment {
      if customer_comes(plan, stay, time) { time >= period_end }
    }
}

// Only its customer could take a parcel within its period, and one who earns an extension doesn't.
pub proof fn waits_for_its_customer(plan: Plan, stay: Stay) {
  require has_whole_period(plan, stay) and ends_properly(plan, stay)
  require earns_an_extension(plan, stay.parcel, stay.site, stay.door, stay.placed_at)
  claim outlasted_its_period(plan, stay)
}

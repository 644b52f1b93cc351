// How long a parcel that's turned away would have had a door at the site that was chosen.

import ./plan { Plan }
import ./rules/endings { customer_comes, is_in_period }
import ./rules/extensions { stay_if_placed }
import ./visits { first_visit }

// When a parcel would have left a door.
pub type Leaving =
  | collected(Moment)
  | uncollected(Int, Moment)  // It would have expired at this site at this time.
  | next_stop(Int, Moment)    // It's a return, for the first stop at this site after this time.

// Says when a parcel would have left, had it been placed at its chosen site now.
pub fn leaving(plan: Plan, number: Int, now: Moment) -> Leaving {
  proved require plan.is_valid() and 0 <= number < plan.parcels.size
  claim is_right_leaving(plan, number, now, result)

  parcel = plan.parcels[number]
  if parcel.kind is :customer_return { return :next_stop(parcel.site, now) }

  first = first_visit(plan, number, parcel.site, now)
  expiry = now + plan.policy.collection_period + plan.extension_for(number)
  if first < expiry { :collected(first) } else { :uncollected(parcel.site, expiry) }
}

// A delivery would have left at its customer's first visit, if that's before its expiry.
spec fn is_right_leaving(plan: Plan, number: Int, now: Moment, leaving: Leaving) -> Bool {
  parcel = plan.parcels.get(number) else return false
  stay = stay_if_placed(plan, number, parcel.site, now)
  match leaving {
    :collected(at) => at >= now
      and is_in_period(stay, at)
      and customer_comes(plan, stay, at)
      and every time: Moment {
        if customer_comes(plan, stay, time) { at <= time }
      }
    :uncollected(site, expiry) => parcel.kind is :delivery
      and site == parcel.site
      and stay.expires_at == expiry
      and every time: Moment {
        if customer_comes(plan, stay, time) { not is_in_period(stay, time) }
      }
    :next_stop(site, since) =>
      parcel.kind is :customer_return and site == parcel.site and since == now
  }
}

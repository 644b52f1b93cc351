// How much can be blamed on one redirected parcel or closed door. These terms are only for claims.

import ../chains { Overflow }
import ../network { Stay }
import ../plan { Plan }
import ./endings { is_wanted }
import ./extensions { may_be_extended }

// The parcels that are blamed on one redirected parcel, or on one door, could have taken turns in
// that door.
pub spec fn could_take_turns(plan: Plan, overflows: [Overflow]) -> Bool {
  every later, second in overflows {
    every earlier in 0..later {
      if share_a_culprit(overflows[earlier], second) {
        would_have_left(plan, overflows[earlier], second.at)
      }
    }
  }
}

spec fn share_a_culprit(a: Overflow, b: Overflow) -> Bool {
  a.cause == b.cause and (a.cause is :displaced(_) or (a.cause is :closed(_) and a.site == b.site))
}

// Says whether a customer or a courier would have come for a parcel by this time, had it been
// placed when it was turned away.
pub spec fn would_have_left(plan: Plan, overflow: Overflow, time: Moment) -> Bool {
  stay = missed_stay(plan, overflow.parcel, overflow.site, overflow.at)
  any visit: Moment { visit <= time and is_wanted(plan, stay, visit) }
}

// The stay that a parcel would have begun. Its door makes no difference to when it would end. Nor
// does it matter that it has its extension from the start, since it would get it if it were needed.
pub spec fn missed_stay(plan: Plan, parcel: Int, site: Int, at: Moment) -> Stay {
  is_delivery = plan.parcels.get(parcel) is some(item) and item.kind is :delivery
  extension = if may_be_extended(plan, parcel) { plan.policy.extension } else { 0s }
  expires_at: Moment? = if is_delivery {
    at + plan.policy.collection_period + extension
  } else {
    none
  }

  Stay { parcel, site, door: 0, placed_at: at, expires_at, ended_at: none }
}

// How much can be blamed on one redirected parcel or closed door. These terms are only for claims.

import ../chains { Overflow }
import ../plan { Plan }
import ./endings { is_in_period, is_wanted }
import ./extensions { stay_if_placed }

// The parcels that are blamed on one redirected parcel, or on one door, could have taken turns in
// that door. A parcel that's tried again doesn't have to wait for itself.
pub spec fn could_take_turns(plan: Plan, overflows: [Overflow]) -> Bool {
  every later, second in overflows {
    every earlier in 0..later {
      if share_a_culprit(overflows[earlier], second)
          and overflows[earlier].parcel != second.parcel {
        would_have_left(plan, overflows[earlier], second.at)
      }
    }
  }
}

spec fn share_a_culprit(a: Overflow, b: Overflow) -> Bool {
  a.cause == b.cause and (a.cause is :displaced(_) or (a.cause is :closed(_) and a.site == b.site))
}

// Says whether a customer or a courier would have come for a parcel by this time, had it been
// placed when it was turned away.
pub spec fn would_have_left(plan: Plan, overflow: Overflow, time: Moment) -> Bool {
  stay = stay_if_placed(plan, overflow.parcel, overflow.site, overflow.at)
  any visit: Moment { visit <= time and is_wanted(plan, stay, visit) }
}

// A parcel would have left no later, had it been placed on an earlier attempt.
pub proof fn leaves_no_later(plan: Plan, first: Overflow, second: Overflow, time: Moment) {
  require plan.is_valid()
  claim if first.parcel == second.parcel
      and first.site == second.site
      and first.at <= second.at
      and would_have_left(plan, second, time) {
    would_have_left(plan, first, time)
  }

  // The same courier would have taken it, or its customer would have come after the same wait.
  sooner = stay_if_placed(plan, first.parcel, first.site, first.at)
  later = stay_if_placed(plan, first.parcel, first.site, second.at)
  prove every visit: Moment {
    if first.at <= second.at and is_wanted(plan, later, visit) {
      is_wanted(
        plan,
        sooner,
        if is_in_period(later, visit) { first.at + (visit - second.at) } else { visit },
      )
    }
  }
}

// When a customer comes for a parcel.

import ./plan { Plan }
import ./rules/endings { customer_comes }
import ./rules/extensions { stay_if_placed }

// The first time that their habit or a reminder would bring them, if the parcel never expired.
pub fn first_visit(plan: Plan, parcel: Int, site: Int, placed_at: Moment) -> Moment {
  proved require plan.is_valid() and 0 <= parcel < plan.parcels.size
  spec stay = stay_if_placed(plan, parcel, site, placed_at)
  claim result >= placed_at and customer_comes(plan, stay, result)
  claim every time: Moment {
    if customer_comes(plan, stay, time) { result <= time }
  }

  habit = plan.habit(parcel, site)
  reminders = plan.policy.reminders
  var first = placed_at + habit.collects_after
  for position, wait in habit.after_reminders {
    invariant first <= placed_at + habit.collects_after and every i in 0..position {
      if i < reminders.size { first <= placed_at + reminders[i] + habit.after_reminders[i] }
    }

    if reminders.get(position) is some(delay) { first = min(first, placed_at + delay + wait) }
  }

  first
}

// When a stay may end. These terms are only for claims, and the simulation doesn't call them.

import ../network { Stay }
import ../plan { Habit, Kind, Plan, is_set }

// Before its expiry only its customer ends a stay. Otherwise only a courier's stop at its site
// does.
pub spec fn ends_properly(plan: Plan, stay: Stay) -> Bool {
  if stay.ended_at is some(end) {
    if is_in_period(stay, end) {
      customer_comes(plan, stay, end)
    } else {
      courier_comes(plan, stay.site, end)
    }
  }
}

// A customer who comes in time gets their parcel, and a courier who comes leaves nothing that's
// due.
pub spec fn ends_promptly(plan: Plan, stay: Stay) -> Bool {
  every time: Moment {
    if time < plan.ends_at and is_wanted(plan, stay, time) { has_ended_by(stay, time) }
  }
}

pub spec fn is_wanted(plan: Plan, stay: Stay, time: Moment) -> Bool {
  if is_in_period(stay, time) {
    customer_comes(plan, stay, time)
  } else {
    stay.placed_at < time and courier_comes(plan, stay.site, time)
  }
}

pub spec fn has_ended_by(stay: Stay, time: Moment) -> Bool {
  stay.ended_at is some(end) and end <= time
}

// A return has no collection period.
pub spec fn is_in_period(stay: Stay, time: Moment) -> Bool {
  stay.expires_at is some(expiry) and time < expiry
}

// Says whether the customer's habit brings them at this time, by themselves or after a reminder.
pub spec fn customer_comes(plan: Plan, stay: Stay, time: Moment) -> Bool {
  habit = habit_for(plan, stay) else return false
  time == stay.placed_at + habit.collects_after or any position, wait in habit.after_reminders {
    position < plan.policy.reminders.size
      and time == stay.placed_at + plan.policy.reminders[position] + wait
  }
}

pub spec fn habit_for(plan: Plan, stay: Stay) -> Habit? {
  parcel = try plan.parcels.get(stay.parcel)
  customer = try plan.customers.get(parcel.customer)
  if stay.site == parcel.site { customer.at_chosen_site } else { customer.when_redirected }
}

// Only a delivery's stay depends on a habit.
pub spec fn rests_on_a_set_habit(plan: Plan, stay: Stay) -> Bool {
  plan.parcels.get(stay.parcel)?.kind == Kind.customer_return
    or (habit_for(plan, stay) is some(habit) and is_set(habit))
}

pub spec fn courier_comes(plan: Plan, site: Int, time: Moment) -> Bool {
  any round in plan.rounds {
    any stop in round.stops { stop.site == site and stop.at == time }
  }
}

// What makes a plan valid. These terms are only for claims, and src/validation.stet has the checks.

part of plan

// Says whether a plan makes sense.
pub spec fn Plan.is_valid(self) -> Bool {
  (every number, site in @sites { @is_valid_site(site, number) })
    and (every customer in @customers { is_valid_customer(customer) })
    and (every parcel in @parcels { @is_valid_parcel(parcel) })
    and (every round in @rounds { @is_valid_round(round) })
    and is_valid_policy(@policy)
    and @ends_early_enough()
    and @has_rounds_for_withdrawals()
    and every parcel in @parcels { @has_habits_for(parcel) }
}

spec fn Plan.is_valid_site(self, site: Site, number: Int) -> Bool {
  (every shape in site.compartments { is_solid(shape) })
    and (every closure in site.closures { is_valid_closure(closure, site) })
    and every position, neighbor in site.neighbors {
      0 <= neighbor.site < @sites.size
        and neighbor.site != number
        and neighbor.meters >= 0
        and every earlier in 0..position { site.neighbors[earlier].site != neighbor.site }
    }
}

spec fn is_valid_closure(closure: Closure, site: Site) -> Bool {
  closure.doors.size > 0
    and closure.starts_at < closure.ends_at
    and every door in closure.doors { 0 <= door < site.compartments.size }
}

spec fn is_solid(shape: Shape) -> Bool { shape.width > 0 and shape.height > 0 and shape.depth > 0 }

spec fn is_valid_customer(customer: Customer) -> Bool {
  customer.allowed_meters >= 0
    and is_valid_habit(customer.at_chosen_site)
    and is_valid_habit(customer.when_redirected)
}

spec fn is_valid_habit(habit: Habit) -> Bool {
  habit.collects_after >= 0s and every wait in habit.after_reminders { wait >= 0s }
}

spec fn Plan.is_valid_parcel(self, parcel: Parcel) -> Bool {
  0 <= parcel.customer < @customers.size
    and 0 <= parcel.site < @sites.size
    and is_solid(parcel.shape)
}

// The last time that a Moment can hold, in microseconds from 1970. It's some 18,000 years away.
const last_micros = 1 << 59

// A whole collection period can follow the plan's end, and so can an extension if anybody extends.
spec fn Plan.ends_early_enough(self) -> Bool {
  @ends_at.micros() + @policy.collection_period.micros() <= last_micros
    and every customer in @customers {
      if customer.extends {
        @ends_at.micros() + @policy.extension.micros() <= last_micros
      }
    }
}

// A plan can't show what rounds follow its last. So a withdrawal after its end needs the site's
// stops to go on until it starts, or until every parcel that the plan could place has expired.
spec fn Plan.has_rounds_for_withdrawals(self) -> Bool {
  opaque

  last_expiry = @ends_at + @policy.detour + @policy.collection_period + @policy.extension
  every number, site in @sites {
    every closure in site.closures {
      if closure.kind is :withdrawal and closure.starts_at > @ends_at {
        any time: Moment {
          courier_comes(self, number, time) and (time >= closure.starts_at or time >= last_expiry)
        }
      }
    }
  }
}

// A delivery's customer needs a habit for each site at which it could be left.
spec fn Plan.has_habits_for(self, parcel: Parcel) -> Bool {
  customer = @customers.get(parcel.customer) else return false
  site = @sites.get(parcel.site) else return false
  if parcel.kind is :delivery {
    is_set(customer.at_chosen_site) and every neighbor in site.neighbors {
      if neighbor.meters <= customer.allowed_meters { is_set(customer.when_redirected) }
    }
  }
}

pub spec fn is_set(habit: Habit) -> Bool {
  habit.collects_after != 0s or habit.after_reminders.size > 0
}

spec fn Plan.is_valid_round(self, round: Round) -> Bool {
  round.leaves_at <= round.back_at and every position, stop in round.stops {
    0 <= stop.site < @sites.size
      and round.leaves_at <= stop.at <= round.back_at
      and (position == 0 or round.stops[position - 1].at <= stop.at)
  }
}

spec fn is_valid_policy(policy: Policy) -> Bool {
  policy.collection_period > 0s
    and policy.detour >= 0s
    and policy.max_attempts > 0
    and policy.extension >= 0s
    and every position, delay in policy.reminders {
      delay > 0s and (position == 0 or policy.reminders[position - 1] < delay)
    }
}

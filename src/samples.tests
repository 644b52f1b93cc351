// Short ways to write plans in tests.

import ./plan {
  Closure, ClosureKind, Customer, Habit, Neighbor, Parcel, Plan, Policy, Round, Site, Stop,
}
import ./shapes { Shape }

pub const small = Shape { width: 380, height: 80, depth: 640 }
pub const medium = Shape { width: 380, height: 190, depth: 640 }
pub const large = Shape { width: 380, height: 410, depth: 640 }

// The wait of a customer who never comes, as `Never` is in Go.
pub const for_ever = Duration.from_ms(Int.max_value())

// The customers of `plan_with`, who wait 5 hours and for ever at the site that they chose.
pub const prompt = 0
pub const absent = 1

// What a planner in Go gets by leaving a habit out.
pub const unset = Habit { collects_after: 0s, after_reminders: [] }

pub fn hour(count: Int) -> Moment { Moment.epoch() + 1h * count }

// The last time that a Moment can hold.
pub fn end_of_time() -> Moment {
  Moment.checked_from_micros(1 << 59) else panic("it's in range")
}

// A plan with these sites' compartments, and no parcels or rounds yet.
pub fn plan_with(sites: List<List<Shape>>) -> Plan {
  Plan {
    sites: sites.map(compartments => Site { compartments, neighbors: [] }),
    customers: [customer_after(5h), customer_after(for_ever)],
    parcels: [],
    rounds: [],
    policy: Policy { collection_period: 48h, reminders: [], detour: 1h, max_attempts: 2 },
    ends_at: hour(500),
  }
}

fn customer_after(wait: Duration) -> Customer {
  Customer {
    allowed_meters: 500,
    at_chosen_site: Habit { collects_after: wait, after_reminders: [] },
    when_redirected: Habit { collects_after: wait * 6, after_reminders: [] },
  }
}

// Makes two sites each other's neighbors.
pub fn link(edit plan: Plan, a: Int, b: Int, meters: Int) {
  plan.sites[a].neighbors.push(Neighbor { site: b, meters })
  plan.sites[b].neighbors.push(Neighbor { site: a, meters })
}

pub fn delivery(customer: Int, site: Int, shape: Shape = small, ready: Int = 0) -> Parcel {
  Parcel { kind: :delivery, customer, site, shape, ready_at: hour(ready) }
}

pub fn customer_return(site: Int, at: Int, shape: Shape = small) -> Parcel {
  Parcel { kind: :customer_return, customer: prompt, site, shape, ready_at: hour(at) }
}

// Closes some of a site's doors, until the end of the first week unless an end is given.
pub fn close(
  edit plan: Plan,
  site: Int,
  kind: ClosureKind,
  doors: List<Int>,
  starts_at: Moment,
  ends_at: Moment = hour(7 * 24),
) {
  plan.sites[site].closures.push(Closure { kind, doors, starts_at, ends_at })
}

// A round that takes an hour to reach each site, and an hour to get back.
pub fn round(leaves: Int, sites: [Int]) -> Round {
  Round {
    leaves_at: hour(leaves),
    stops: List.filled_by(sites.size, i => Stop { site: sites[i], at: hour(leaves + 1 + i) }),
    back_at: hour(leaves + 1 + sites.size),
  }
}

// A round that takes no time.
pub fn lone_stop(site: Int, at: Moment) -> Round {
  Round { leaves_at: at, stops: [Stop { site, at }], back_at: at }
}

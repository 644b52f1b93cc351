// Two sites with a round each day, for tests that read like a diary.

import /src/plan { Customer, Habit, Kind, Neighbor, Parcel, Plan, Policy, Round, Stop }
import /src/samples { hour, large, plan_with, small }
import /src/shapes { Shape }

pub const site_a = 0
pub const site_b = 1

pub fn monday(hours: Int) -> Moment { hour(hours) }
pub fn tuesday(hours: Int) -> Moment { hour(24 + hours) }
pub fn wednesday(hours: Int) -> Moment { hour(48 + hours) }
pub fn thursday(hours: Int) -> Moment { hour(72 + hours) }
pub fn friday(hours: Int) -> Moment { hour(96 + hours) }
pub fn saturday(hours: Int) -> Moment { hour(120 + hours) }
pub fn next(at: Moment) -> Moment { at + 7 * 24h }

// A has a small door and a large one, and lists B, which has a large one. Each day's round stops at
// A at 09:00 and at B at 09:10.
pub fn week() -> Plan {
  var plan = plan_with([[small, large], [large]])
  plan.sites[site_a].neighbors = [Neighbor { site: site_b, meters: 400 }]
  plan.customers = []
  plan.policy = Policy { collection_period: 48h, reminders: [], detour: 15m, max_attempts: 1 }
  plan.ends_at = hour(7 * 24)
  plan.rounds = List.filled_by(7, day => daily_round(day))
  plan
}

// The first Monday is day 0.
pub fn daily_round(day: Int) -> Round {
  at = hour(24 * day + 9)
  stops: List<Stop> = [Stop { site: site_a, at }, Stop { site: site_b, at: at + 10m }]
  Round { leaves_at: at - 1h, stops, back_at: at + 1h }
}

// The same week, with only the large door at A, and two attempts for each delivery.
pub fn week_with_retries() -> Plan {
  var plan = week()
  plan.sites[site_a].compartments = [large]
  plan.policy.max_attempts = 2
  plan
}

// Adds a parcel with a customer of its own.
pub fn add(
  edit plan: Plan,
  ready_at: Moment = hour(0),
  kind: Kind = :delivery,
  site: Int = site_a,
  shape: Shape = small,
  wait: Duration = 8h,
  allowed_meters: Int = 0,
  extends: Bool = false,
) {
  habit = Habit { collects_after: wait, after_reminders: [] }
  plan.parcels.push(Parcel { kind, customer: plan.customers.size, site, shape, ready_at })
  plan.customers.push(Customer {
    allowed_meters,
    at_chosen_site: habit,
    when_redirected: habit,
    extends,
  })
}

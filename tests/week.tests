// Two sites with a round each day, for tests that read like a diary.

import /src/plan { Customer, Habit, Kind, Neighbor, Parcel, Plan, Policy, Round, Stop }
import /src/samples { hour, large, plan_with, small }
import /src/shapes { Shape }

pub const site_a = 0
pub const site_b = 1

pub fn monday(hours: Int) -> Moment { hour(hours) }
pub fn tuesday(hours: Int) -> Moment { hour(24 + hours) }
pub fn wednesday(hours: Int) -> Moment { hour(48 + hours) }
pub fn thursday(hours: Int) -> Moment { hour(72 + hours) }
pub fn friday(hours: Int) -> Moment { hour(96 + hours) }
pub fn saturday(hours: Int) -> Moment { hour(120 + hours) }
pub fn next(at: Moment) -> Moment { at + 7 * 24h }

// A lists B, which has one large door. Each day's round stops at A at 09:00 and at B at 09:10.
pub fn week(doors_at_a: List<Shape> = [large], max_attempts: Int = 1) -> Plan {
  var plan = plan_with([doors_at_a, [large]])
  plan.sites[site_a].neighbors = [Neighbor { site: site_b, meters: 400 }]
  plan.customers = []
  plan.policy = Policy { collection_period: 48h, reminders: [], detour: 15m, max_attempts }
  plan.ends_at = hour(7 * 24)
  plan.rounds = List.filled_by(7, day => daily_round(day))
  plan
}

// The first Monday is day 0.
pub fn daily_round(day: Int) -> Round {
  at = hour(24 * day + 9)
  stops: List<Stop> = [Stop { site: site_a, at }, Stop { site: site_b, at: at + 10m }]
  Round { leaves_at: at - 1h, stops, back_at: at + 1h }
}

// Adds a parcel with a customer of its own.
pub fn add(
  edit plan: Plan,
  ready_at: Moment = hour(0),
  kind: Kind = :delivery,
  site: Int = site_a,
  shape: Shape = small,
  wait: Duration = 8h,
  allowed_meters: Int = 0,
  extends: Bool = false,
) {
  habit = Habit { collects_after: wait, after_reminders: [] }
  plan.parcels.push(Parcel { kind, customer: plan.customers.size, site, shape, ready_at })
  plan.customers.push(Customer {
    allowed_meters,
    at_chosen_site: habit,
    when_redirected: habit,
    extends,
  })
}

// A week in which two parcels come to A on Monday. Parcel 0 gets its door, and parcel 1 is sent to
// B, where it arrives at 09:15.
pub fn spilling(wait: Duration = 8h, max_attempts: Int = 1) -> Plan {
  var plan = week(max_attempts: max_attempts)
  for _ in 0..2 {
    add(edit plan, shape: large, wait: wait, allowed_meters: 500)
  }

  plan
}

// Offers a day's extension, which every customer so far buys.
pub fn with_extension(take plan: Plan) -> Plan {
  plan.policy.extension = 24h
  for edit customer in plan.customers { customer.extends = true }
  plan
}

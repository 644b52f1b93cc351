// Draws small, crowded plans that are full of ties.

import random { Rng }
import /src/plan { Customer, Habit, Neighbor, Parcel, Plan, Policy, Round, Site, Stop }
import /src/samples { close, hour, unset }
import /src/shapes { Shape }

// A plan that has just enough later rounds for its withdrawals.
pub fn accepted_plan(seed: Int, has_closures: Bool = false, has_extensions: Bool = false) -> Plan {
  var plan = random_plan(seed, has_closures, has_extensions)
  while needs_later_rounds(plan) { add_later_round(edit plan) }
  plan
}

fn needs_later_rounds(plan: Plan) -> Bool {
  plan.validate() catch e { return e.reason.contains("list later rounds") }
  false
}

// Adds a round to every site, an hour after both the plan's end and its last stop.
pub fn add_later_round(edit plan: Plan) {
  var last = plan.ends_at
  for round in plan.rounds {
    for stop in round.stops { last = max(last, stop.at) }
  }

  at = last + 1h
  stops = List.filled_by(plan.sites.size, site => Stop { site, at })
  plan.rounds.push(Round { leaves_at: at, stops, back_at: at })
}

// One with closures may be refused for want of later rounds. For one seed, closures and extensions
// are added to the same plan.
pub fn random_plan(seed: Int, has_closures: Bool = false, has_extensions: Bool = false) -> Plan {
  var plan = plain_plan(seed)
  if has_closures { add_closures(edit plan, seed) }
  if has_extensions { add_extensions(edit plan, seed) }
  plan
}

fn plain_plan(seed: Int) -> Plan {
  var rng = random.new(seed)
  site_count = 1 + rng.below(5)
  var reminders = List<Duration>()
  for hours in 1..8 {
    if rng.chance(0.3) { reminders.push(1h * hours) }
  }

  Plan {
    sites: List.filled_by(site_count, site => random_site(edit rng, site, site_count)),
    customers: List.filled_by(4, _ => Customer {
      allowed_meters: rng.below(5),
      at_chosen_site: random_habit(edit rng),
      when_redirected: random_habit(edit rng),
    }),
    parcels: List.filled_by(rng.below(80), _ => Parcel {
      kind: if rng.chance(0.2) { :customer_return } else { :delivery },
      customer: rng.below(4),
      site: rng.below(site_count),
      shape: random_shape(edit rng, 1),
      ready_at: hour(rng.below(20)),
    }),
    rounds: List.filled_by(rng.below(14), _ => random_round(edit rng, site_count)),
    policy: Policy {
      collection_period: 1h * (1 + rng.below(10)),
      reminders,
      detour: 1h * rng.below(3),
      max_attempts: 1 + rng.below(3),
    },
    ends_at: hour(rng.below(45)),
  }
}

// Some closures begin before anything else happens, and some after the plan's end.
fn add_closures(edit plan: Plan, seed: Int) {
  var rng = random.new(-1 - seed)
  for site in 0..plan.sites.size {
    door_count = plan.sites[site].compartments.size
    for _ in 0..rng.below(door_count + 2) {
      if door_count == 0 { break }
      doors = List.filled_by(1 + rng.below(3), _ => rng.below(door_count))
      start = rng.below(48)
      end = hour(start + 1 + rng.below(if rng.chance(0.5) { 4 } else { 30 }))
      close(
        edit plan,
        site,
        if rng.chance(0.5) { :breakdown } else { :withdrawal },
        doors,
        hour(start),
        end,
      )
    }
  }
}

fn add_extensions(edit plan: Plan, seed: Int) {
  var rng = random.new(seed + (1 << 32))
  plan.policy.extension = 1h * (1 + rng.below(6))
  for edit customer in plan.customers { customer.extends = rng.chance(0.7) }
}

fn random_site(edit rng: Rng, site: Int, site_count: Int) -> Site {
  var neighbors = List<Neighbor>()
  for other in 0..site_count {
    if other != site and rng.chance(0.8) {
      neighbors.push(Neighbor { site: other, meters: rng.below(4) })
    }
  }

  rng.shuffle(edit neighbors)
  Site { compartments: List.filled_by(rng.below(6), _ => random_shape(edit rng, 2)), neighbors }
}

fn random_shape(edit rng: Rng, least: Int) -> Shape {
  Shape {
    width: u32(least + rng.below(3)),
    height: u32(least + rng.below(3)),
    depth: u32(least + rng.below(3)),
  }
}

fn random_habit(edit rng: Rng) -> Habit {
  habit = Habit {
    collects_after: 1h * rng.below(12),
    after_reminders: List.filled_by(rng.below(3), _ => 1h * rng.below(5)),
  }

  if habit == unset { Habit { ..habit, after_reminders: [0s] } } else { habit }
}

fn random_round(edit rng: Rng, site_count: Int) -> Round {
  leaves_at = hour(rng.below(30))
  var at = leaves_at, stops = List<Stop>()
  for _ in 0..rng.below(6) {
    at += 1h * rng.below(2)
    stops.push(Stop { site: rng.below(site_count), at })
  }

  Round { leaves_at, stops, back_at: at + 1h * rng.below(3) }
}

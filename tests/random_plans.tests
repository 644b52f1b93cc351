// Compares the library with the plain model, on small, crowded plans that are full of ties.

import random { Rng }
import /lockers { simulate }
import /src/chains { Overflow }
import /src/network { Stay }
import /src/plan { Customer, Habit, InvalidPlan, Neighbor, Parcel, Plan, Policy, Round, Site, Stop }
import /src/report { Report, Status }
import /src/samples { close, hour, unset }
import /src/shapes { Shape }
import ./model { model_late_withdrawal, model_report, model_unset_habit }

// Draws a plan, checks that the library and the model give the same report, and returns both.
fn compare(seed: Int, has_closures: Bool = false, has_extensions: Bool = false) -> (Plan, Report) {
  plan = accepted_plan(seed, has_closures, has_extensions)
  report = simulate(plan)
  expect report == model_report(plan)
  (plan, report)
}

test "the library agrees with the model" (seed: u32) { _ = compare(seed) }

test "they agree on plans with closures, in which doors are blamed again and begin chains" {
  set_time_limit(120s)
  var blamed_again = 0, displaced = 0
  for seed in 0..3000 {
    (_, report) = compare(seed, has_closures: true)
    var blamed = Set<(Int, Int)>()
    for overflow in report.overflows {
      if overflow.cause is :closed(door) {
        blamed_again += Int(blamed.has((overflow.site, door)))
        blamed.add((overflow.site, door))
      }

      if overflow.cause is :displaced(earlier) and report.overflows[earlier].cause is :closed(_) {
        displaced += 1
      }
    }
  }

  expect blamed_again > 100 and displaced > 100
}

test "they agree on plans that reach every status and cause, and long chains" {
  set_time_limit(120s)
  var statuses = Set<Status>(), causes = Set<Text>()
  for seed in 0..3000 {
    (_, report) = compare(seed)
    statuses.extend(report.statuses)
    for overflow in report.overflows {
      causes.add(match overflow.cause {
        :full => "full"
        :too_large => "too large"
        :closed(_) => panic("these plans have no closures")
        :continued(_) => "continued"
        :displaced(earlier) if report.overflows[earlier].cause is :displaced(_) => "displaced twice"
        :displaced(_) => "displaced"
      })
    }
  }

  expect statuses.size == Status.all.size and causes.size == 5
}

test "they agree on plans with extensions, in which extended parcels meet every end" {
  set_time_limit(120s)
  var statuses = Set<Status>()
  for seed in 0..3000 {
    (_, report) = compare(seed, has_extensions: true)
    for stay in report.stays {
      if stay.is_extended { statuses.add(report.statuses[stay.parcel]) }
    }
  }

  expect statuses == Set.of([Status.in_locker, Status.collected, Status.removed])
}

test "they agree on which extensions a withdrawal stops" {
  set_time_limit(120s)
  var stopped = 0
  for seed in 0..5000 {
    (plan, report) = compare(seed, has_closures: true, has_extensions: true)
    stopped += report.stays.count(stay => {
      plan.customers[plan.parcels[stay.parcel].customer].extends
        and not stay.is_extended
        and stay.expires_at is some(expiry)
        and stay.ended_at is some(end)
        and end >= expiry
    })
  }

  expect stopped > 100
}

test "no parcel is towed away in a door that's withdrawn" {
  set_time_limit(120s)
  for seed in 0..5000 {
    plan = accepted_plan(seed, has_closures: true, has_extensions: true)
    expect not simulate(plan).stays.any(stay => is_towed_away(plan, stay))
  }
}

fn is_towed_away(plan: Plan, stay: Stay) -> Bool {
  plan.sites[stay.site].closures.any(closure => {
    closure.kind is :withdrawal
      and closure.doors.has(stay.door)
      and stay.placed_at < closure.ends_at
      and closure.starts_at < (stay.ended_at else plan.ends_at)
  })
}

test "an extension that nobody buys, or one of zero, changes nothing" (seed: u32) {
  var plan = accepted_plan(seed, has_closures: true, has_extensions: true)
  plain = Plan { ..random_plan(seed, has_closures: true), rounds: plan.rounds }
  if each(false, true) {
    plan.policy.extension = 0s
  } else {
    for edit customer in plan.customers { customer.extends = false }
  }

  expect simulate(plan) == simulate(plain)
}

// A customer who collects at once leaves nothing to imagine in the door by the next attempt. So if
// no other parcel comes between its attempts, a parcel has to get the same causes as theirs would.
test "a parcel's own earlier attempt never stops anything from being blamed for it" {
  set_time_limit(120s)
  var closed = 0, displaced = 0
  for seed in 0..10_000 {
    var plan = accepted_plan(seed, has_closures: true, has_extensions: true)
    plan.parcels.truncate(seed % 30)
    plan.policy.max_attempts = 4
    for number, parcel in plan.parcels {
      attempts = lone_attempts(plan, number)
      if attempts.size < 2 { continue }

      var hasty = copy plan
      at_once = Habit { collects_after: 0s, after_reminders: [0s] }
      hasty.customers.push(Customer { ..plan.customers[parcel.customer], at_chosen_site: at_once })
      hasty.parcels[number].customer = plan.customers.size
      expect lone_attempts(hasty, number) == attempts

      closed += Int(attempts[1].cause is :closed(_))
      displaced += Int(attempts[1].cause is :displaced(_))
    }
  }

  expect closed > 100 and displaced > 20
}

// Gives a parcel's overflows at its chosen site, from its first until that turns another away.
fn lone_attempts(plan: Plan, parcel: Int) -> List<Overflow> {
  var attempts = List<Overflow>()
  for overflow in simulate(plan).overflows {
    if overflow.site != plan.parcels[parcel].site or overflow.cause is :continued(_) { continue }
    if overflow.parcel == parcel {
      attempts.push(overflow)
    } else if not attempts.is_empty() {
      break
    }
  }

  attempts
}

// Each plan gets just enough later rounds to be accepted, which is where more could matter most.
test "rounds that leave after a plan's end and its last stop never change an accepted report" {
  set_time_limit(120s)
  for seed in 0..3000 {
    var plan = accepted_plan(seed, has_closures: true, has_extensions: seed % 2 == 0)
    report = simulate(plan)
    for _ in 0..48 { add_later_round(edit plan) }
    expect simulate(plan) == report
  }
}

// README.md's way to weigh an extension relies on this.
test "once no delivery is under way, running on changes no delivery's fate and adds no failure" {
  set_time_limit(120s)
  for seed in 0..1000 {
    var plan = accepted_plan(seed, has_closures: true, has_extensions: true)
    while fates(plan, simulate(plan)).any(fate => fate is :pending | :on_the_road | :in_locker) {
      run_on(edit plan, 3)
    }

    before = simulate(plan)
    run_on(edit plan, 48)
    after = simulate(plan)
    expect fates(plan, after) == fates(plan, before)
    expect after.failed_deliveries == before.failed_deliveries
  }
}

// Gives the status of each delivery.
fn fates(plan: Plan, report: Report) -> List<Status> {
  var statuses = List<Status>()
  for parcel, status in report.statuses {
    if plan.parcels[parcel].kind is :delivery { statuses.push(status) }
  }

  statuses
}

fn run_on(edit plan: Plan, hours: Int) {
  for _ in 0..hours { add_later_round(edit plan) }
  plan.ends_at += 1h * hours
}

test "they agree on which withdrawal needs later rounds, and on when it has them" {
  set_time_limit(120s)
  var refused = 0, accepted = 0
  for seed in 0..10_000 {
    for has_extensions in [false, true] {
      var plan = random_plan(seed, has_closures: true, has_extensions: has_extensions)
      refused += compare_refusals(edit plan)
      accepted += Int(plan.sites.any(site => site.closures.any(closure => {
        closure.kind is :withdrawal and closure.starts_at > plan.ends_at
      })))
    }
  }

  expect refused > 700 and accepted > 700
}

test "they agree on that for any seed" (seed: u32) {
  var plan = random_plan(seed, has_closures: true, has_extensions: each(false, true))
  _ = compare_refusals(edit plan)
}

// Adds later rounds for as long as the model refuses a plan, checks that the library refuses it
// just as long, and returns how many it took.
fn compare_refusals(edit plan: Plan) -> Int {
  var added = 0
  while model_late_withdrawal(plan) is some(field) {
    expect refusal_of(plan)?.field == field
    add_later_round(edit plan)
    added += 1
  }

  expect refusal_of(plan) is none
  added
}

// Adds a round to every site, an hour after both the plan's end and its last stop.
fn add_later_round(edit plan: Plan) {
  var last = plan.ends_at
  for round in plan.rounds {
    for stop in round.stops { last = max(last, stop.at) }
  }

  at = last + 1h
  stops = List.filled_by(plan.sites.size, site => Stop { site, at })
  plan.rounds.push(Round { leaves_at: at, stops, back_at: at })
}

// This doesn't use the model, in case the two share a mistake.
test "no parcel is lost, doubled, or taken from a customer who still has time" (seed: u32) {
  plan = accepted_plan(seed, has_closures: each(false, true))
  report = simulate(plan)
  expect report.statuses.size == plan.parcels.size
  for parcel, status in report.statuses {
    stays = report.stays.filter(stay => stay.parcel == parcel)
    failures = report.failed_deliveries.count(failure => failure.parcel == parcel)
    expect stays.size == if status is :in_locker | :collected | :removed { 1 } else { 0 }
    expect (status is :undeliverable) == (failures >= plan.policy.max_attempts)

    stay = stays.first() else continue
    expect stay.placed_at >= plan.parcels[parcel].ready_at
    expect (stay.ended_at is none) == (status is :in_locker)
    if status is :removed and stay.ended_at is some(end) {
      expect plan.rounds.any(round => round.stops.has(Stop { site: stay.site, at: end }))
      expect plan.parcels[parcel].kind is :customer_return
        or end - stay.placed_at >= plan.policy.collection_period
    }
  }
}

test "a plan that loses some habits is refused, unless they couldn't have been needed" {
  set_time_limit(120s)
  var refusals = Set<Text>(), accepted = 0
  for seed in 0..2000 {
    var rng = random.new(-1 - seed), whole = random_plan(seed)
    whole.parcels.truncate(rng.below(12))
    var plan = copy whole
    for edit customer in plan.customers {
      if rng.chance(0.2) { customer.at_chosen_site = unset }
      if rng.chance(0.3) { customer.when_redirected = unset }
    }

    if model_unset_habit(plan) is some(field) {
      expect refusal_of(plan) == InvalidPlan { field, reason: "is unset" }
      refusals.add(field)
    } else {
      expect simulate(plan) == simulate(whole)
      if plan != whole { accepted += 1 }
    }
  }

  expect refusals.size == 8 and accepted > 100
}

fn refusal_of(plan: Plan) -> InvalidPlan? {
  _ = simulate(plan) catch e { return e }
  none
}

// A plan that has just enough later rounds for its withdrawals.
fn accepted_plan(seed: Int, has_closures: Bool = false, has_extensions: Bool = false) -> Plan {
  var plan = random_plan(seed, has_closures, has_extensions)
  while needs_later_rounds(plan) { add_later_round(edit plan) }
  plan
}

fn needs_later_rounds(plan: Plan) -> Bool {
  plan.validate() catch e { return e.reason.contains("list later rounds") }
  false
}

// One with closures may be refused for want of later rounds. For one seed, closures and extensions
// are added to the same plan.
fn random_plan(seed: Int, has_closures: Bool = false, has_extensions: Bool = false) -> Plan {
  var plan = plain_plan(seed)
  if has_closures { add_closures(edit plan, seed) }
  if has_extensions { add_extensions(edit plan, seed) }
  plan
}

fn plain_plan(seed: Int) -> Plan {
  var rng = random.new(seed)
  site_count = 1 + rng.below(5)
  var reminders = List<Duration>()
  for hours in 1..8 {
    if rng.chance(0.3) { reminders.push(1h * hours) }
  }

  Plan {
    sites: List.filled_by(site_count, site => random_site(edit rng, site, site_count)),
    customers: List.filled_by(4, _ => Customer {
      allowed_meters: rng.below(5),
      at_chosen_site: random_habit(edit rng),
      when_redirected: random_habit(edit rng),
    }),
    parcels: List.filled_by(rng.below(80), _ => Parcel {
      kind: if rng.chance(0.2) { :customer_return } else { :delivery },
      customer: rng.below(4),
      site: rng.below(site_count),
      shape: random_shape(edit rng, 1),
      ready_at: hour(rng.below(20)),
    }),
    rounds: List.filled_by(rng.below(14), _ => random_round(edit rng, site_count)),
    policy: Policy {
      collection_period: 1h * (1 + rng.below(10)),
      reminders,
      detour: 1h * rng.below(3),
      max_attempts: 1 + rng.below(3),
    },
    ends_at: hour(rng.below(45)),
  }
}

// Some closures begin before anything else happens, and some after the plan's end.
fn add_closures(edit plan: Plan, seed: Int) {
  var rng = random.new(-1 - seed)
  for site in 0..plan.sites.size {
    door_count = plan.sites[site].compartments.size
    for _ in 0..rng.below(door_count + 2) {
      if door_count == 0 { break }
      doors = List.filled_by(1 + rng.below(3), _ => rng.below(door_count))
      start = rng.below(48)
      end = hour(start + 1 + rng.below(if rng.chance(0.5) { 4 } else { 30 }))
      close(
        edit plan,
        site,
        if rng.chance(0.5) { :breakdown } else { :withdrawal },
        doors,
        hour(start),
        end,
      )
    }
  }
}

fn add_extensions(edit plan: Plan, seed: Int) {
  var rng = random.new(seed + (1 << 32))
  plan.policy.extension = 1h * (1 + rng.below(6))
  for edit customer in plan.customers { customer.extends = rng.chance(0.7) }
}

fn random_site(edit rng: Rng, site: Int, site_count: Int) -> Site {
  var neighbors = List<Neighbor>()
  for other in 0..site_count {
    if other != site and rng.chance(0.8) {
      neighbors.push(Neighbor { site: other, meters: rng.below(4) })
    }
  }

  rng.shuffle(edit neighbors)
  Site { compartments: List.filled_by(rng.below(6), _ => random_shape(edit rng, 2)), neighbors }
}

fn random_shape(edit rng: Rng, least: Int) -> Shape {
  Shape {
    width: u32(least + rng.below(3)),
    height: u32(least + rng.below(3)),
    depth: u32(least + rng.below(3)),
  }
}

fn random_habit(edit rng: Rng) -> Habit {
  habit = Habit {
    collects_after: 1h * rng.below(12),
    after_reminders: List.filled_by(rng.below(3), _ => 1h * rng.below(5)),
  }

  if habit == unset { Habit { ..habit, after_reminders: [0s] } } else { habit }
}

fn random_round(edit rng: Rng, site_count: Int) -> Round {
  leaves_at = hour(rng.below(30))
  var at = leaves_at, stops = List<Stop>()
  for _ in 0..rng.below(6) {
    at += 1h * rng.below(2)
    stops.push(Stop { site: rng.below(site_count), at })
  }

  Round { leaves_at, stops, back_at: at + 1h * rng.below(3) }
}

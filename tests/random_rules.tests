// Tries single rules on random plans. These tests don't use the model, in case it shares a mistake
// with the library.

import /lockers { simulate }
import /src/network { Stay }
import /src/plan { Plan, Stop }
import /src/report { Report, Status }
import ./random_plans { accepted_plan, add_later_round, random_plan }

test "no parcel is lost, doubled, or taken from a customer who still has time" (seed: u32) {
  plan = accepted_plan(seed, has_closures: each(false, true))
  report = simulate(plan)
  expect report.statuses.size == plan.parcels.size
  for parcel, status in report.statuses {
    stays = report.stays.filter(stay => stay.parcel == parcel)
    failures = report.failed_deliveries.count(failure => failure.parcel == parcel)
    expect stays.size == if status is :in_locker | :collected | :removed { 1 } else { 0 }
    expect (status is :undeliverable) == (failures >= plan.policy.max_attempts)

    stay = stays.first() else continue
    expect stay.placed_at >= plan.parcels[parcel].ready_at
    expect (stay.ended_at is none) == (status is :in_locker)
    if status is :removed and stay.ended_at is some(end) {
      expect plan.rounds.any(round => round.stops.has(Stop { site: stay.site, at: end }))
      expect plan.parcels[parcel].kind is :customer_return
        or end - stay.placed_at >= plan.policy.collection_period
    }
  }
}

test "no parcel is towed away in a door that's withdrawn" {
  set_time_limit(120s)
  for seed in 0..5000 {
    plan = accepted_plan(seed, has_closures: true, has_extensions: true)
    expect not simulate(plan).stays.any(stay => is_towed_away(plan, stay))
  }
}

fn is_towed_away(plan: Plan, stay: Stay) -> Bool {
  plan.sites[stay.site].closures.any(closure => {
    closure.kind is :withdrawal
      and closure.doors.has(stay.door)
      and stay.placed_at < closure.ends_at
      and closure.starts_at < (stay.ended_at else plan.ends_at)
  })
}

test "an extension that nobody buys, or one of zero, changes nothing" (seed: u32) {
  var plan = accepted_plan(seed, has_closures: true, has_extensions: true)
  plain = Plan { ..random_plan(seed, has_closures: true), rounds: plan.rounds }
  if each(false, true) {
    plan.policy.extension = 0s
  } else {
    for edit customer in plan.customers { customer.extends = false }
  }

  expect simulate(plan) == simulate(plain)
}

// Each plan gets just enough later rounds to be accepted, which is where more could matter most.
test "rounds that leave after a plan's end and its last stop never change an accepted report" {
  set_time_limit(120s)
  for seed in 0..3000 {
    var plan = accepted_plan(seed, has_closures: true, has_extensions: seed % 2 == 0)
    report = simulate(plan)
    for _ in 0..48 { add_later_round(edit plan) }
    expect simulate(plan) == report
  }
}

// README.md's way to weigh an extension relies on this.
test "once no delivery is under way, running on changes no delivery's fate and adds no failure" {
  set_time_limit(120s)
  for seed in 0..1000 {
    var plan = accepted_plan(seed, has_closures: true, has_extensions: true)
    while fates(plan, simulate(plan)).any(fate => fate is :pending | :on_the_road | :in_locker) {
      run_on(edit plan, 3)
    }

    before = simulate(plan)
    run_on(edit plan, 48)
    after = simulate(plan)
    expect fates(plan, after) == fates(plan, before)
    expect after.failed_deliveries == before.failed_deliveries
  }
}

// Gives the status of each delivery.
fn fates(plan: Plan, report: Report) -> List<Status> {
  var statuses = List<Status>()
  for parcel, status in report.statuses {
    if plan.parcels[parcel].kind is :delivery { statuses.push(status) }
  }

  statuses
}

fn run_on(edit plan: Plan, hours: Int) {
  for _ in 0..hours { add_later_round(edit plan) }
  plan.ends_at += 1h * hours
}

// Compares the library with the plain model, on random plans.

import random
import /lockers { simulate }
import /src/plan { InvalidPlan, Plan }
import /src/report { Report, Status }
import /src/samples { unset }
import ./model { model_late_withdrawal, model_report, model_unset_habit }
import ./random_plans { accepted_plan, add_later_round, random_plan }

// Draws a plan, checks that the library and the model give the same report, and returns both.
fn compare(seed: Int, has_closures: Bool = false, has_extensions: Bool = false) -> (Plan, Report) {
  plan = accepted_plan(seed, has_closures, has_extensions)
  report = simulate(plan)
  expect report == model_report(plan)
  (plan, report)
}

test "the library agrees with the model" (seed: u32) { _ = compare(seed) }

test "they agree on plans with closures, in which doors are blamed again and begin chains" {
  set_time_limit(120s)
  var blamed_again = 0, displaced = 0
  for seed in 0..3000 {
    (_, report) = compare(seed, has_closures: true)
    var blamed = Set<(Int, Int)>()
    for overflow in report.overflows {
      if overflow.cause is :closed(door) {
        blamed_again += Int(blamed.has((overflow.site, door)))
        blamed.add((overflow.site, door))
      }

      if overflow.cause is :displaced(earlier) and report.overflows[earlier].cause is :closed(_) {
        displaced += 1
      }
    }
  }

  expect blamed_again > 100 and displaced > 100
}

test "they agree on plans that reach every status and cause, and long chains" {
  set_time_limit(120s)
  var statuses = Set<Status>(), causes = Set<Text>()
  for seed in 0..3000 {
    (_, report) = compare(seed)
    statuses.extend(report.statuses)
    for overflow in report.overflows {
      causes.add(match overflow.cause {
        :full => "full"
        :too_large => "too large"
        :closed(_) => panic("these plans have no closures")
        :continued(_) => "continued"
        :displaced(earlier) if report.overflows[earlier].cause is :displaced(_) => "displaced twice"
        :displaced(_) => "displaced"
      })
    }
  }

  expect statuses.size == Status.all.size and causes.size == 5
}

test "they agree on plans with extensions, in which extended parcels meet every end" {
  set_time_limit(120s)
  var statuses = Set<Status>()
  for seed in 0..3000 {
    (_, report) = compare(seed, has_extensions: true)
    for stay in report.stays {
      if stay.is_extended { statuses.add(report.statuses[stay.parcel]) }
    }
  }

  expect statuses == Set.of([Status.in_locker, Status.collected, Status.removed])
}

test "they agree on which extensions a withdrawal stops" {
  set_time_limit(120s)
  var stopped = 0
  for seed in 0..5000 {
    (plan, report) = compare(seed, has_closures: true, has_extensions: true)
    stopped += report.stays.count(stay => {
      plan.customers[plan.parcels[stay.parcel].customer].extends
        and not stay.is_extended
        and stay.expires_at is some(expiry)
        and stay.ended_at is some(end)
        and end >= expiry
    })
  }

  expect stopped > 100
}

test "they agree on which withdrawal needs later rounds, and on when it has them" {
  set_time_limit(120s)
  var refused = 0, accepted = 0
  for seed in 0..10_000 {
    for has_extensions in [false, true] {
      var plan = random_plan(seed, has_closures: true, has_extensions: has_extensions)
      refused += compare_refusals(edit plan)
      accepted += Int(plan.sites.any(site => site.closures.any(closure => {
        closure.kind is :withdrawal and closure.starts_at > plan.ends_at
      })))
    }
  }

  expect refused > 700 and accepted > 700
}

test "they agree on that for any seed" (seed: u32) {
  var plan = random_plan(seed, has_closures: true, has_extensions: each(false, true))
  _ = compare_refusals(edit plan)
}

// Adds later rounds for as long as the model refuses a plan, checks that the library refuses it
// just as long, and returns how many it took.
fn compare_refusals(edit plan: Plan) -> Int {
  var added = 0
  while model_late_withdrawal(plan) is some(field) {
    expect refusal_of(plan)?.field == field
    add_later_round(edit plan)
    added += 1
  }

  expect refusal_of(plan) is none
  added
}

test "a plan that loses some habits is refused, unless they couldn't have been needed" {
  set_time_limit(120s)
  var refusals = Set<Text>(), accepted = 0
  for seed in 0..2000 {
    var rng = random.new(-1 - seed), whole = random_plan(seed)
    whole.parcels.truncate(rng.below(12))
    var plan = copy whole
    for edit customer in plan.customers {
      if rng.chance(0.2) { customer.at_chosen_site = unset }
      if rng.chance(0.3) { customer.when_redirected = unset }
    }

    if model_unset_habit(plan) is some(field) {
      expect refusal_of(plan) == InvalidPlan { field, reason: "is unset" }
      refusals.add(field)
    } else {
      expect simulate(plan) == simulate(whole)
      if plan != whole { accepted += 1 }
    }
  }

  expect refusals.size == 8 and accepted > 100
}

fn refusal_of(plan: Plan) -> InvalidPlan? {
  _ = simulate(plan) catch e { return e }
  none
}

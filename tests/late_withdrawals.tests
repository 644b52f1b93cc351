// Withdrawals that start after the plan's end, and the rounds that they need.

import /lockers { simulate }
import /src/plan { ClosureKind, InvalidPlan, Plan }
import /src/samples { close, lone_stop }
import ./week {
  add, daily_round, monday, next, saturday, site_a, site_b, thursday, tuesday, wednesday, week,
}

const next_year = 52 * 7 * 24h

// The only parcel comes on Saturday, and A's door is closed for a day.
fn works(start: Moment, kind: ClosureKind = :withdrawal) -> Plan {
  var plan = week(max_attempts: 2)
  add(edit plan, saturday(0))
  close(edit plan, site_a, kind, [0], start, start + 24h)
  plan
}

fn expect_refusal(plan: Plan) {
  expect simulate(plan) fails InvalidPlan { field: "sites[0].closures[0]", .. }
}

fn expect_collection(plan: Plan) {
  report = simulate(plan)
  expect report.statuses == [:collected] and report.stays[0].ended_at == saturday(17)
}

test "a withdrawal after the plan's end is refused if the rounds run out, whatever the parcels" {
  var plan = works(next(monday(0)) + each(1us, next_year))
  plan.parcels.truncate(each(0, 1))
  expect_refusal(plan)
}

test "of several such withdrawals, the lowest site's first is named" {
  start = monday(0) + next_year
  var plan = week(max_attempts: 2)
  close(edit plan, site_a, :breakdown, [0], start, start + 24h)
  for site in [site_a, site_a, site_b] {
    close(edit plan, site, :withdrawal, [0], start, start + 24h)
  }

  expect simulate(plan) fails InvalidPlan { field: "sites[0].closures[1]", .. }
}

test "a breakdown needs no later rounds, and nor does a withdrawal that starts as the plan ends" {
  expect_collection(works(monday(0) + next_year, :breakdown))
  expect simulate(works(next(monday(0)))).statuses == [:undeliverable]
}

test "one stop at its site is enough, a detour and a collection period after the end" {
  var plan = works(monday(0) + next_year)
  plan.rounds.push(lone_stop(site_a, next(wednesday(0)) + 15m))
  expect_collection(plan)

  plan.rounds[7] = each(
    lone_stop(site_a, next(wednesday(0)) + 14m),
    lone_stop(site_a, next(wednesday(0)) + 15m - 1us),
    lone_stop(site_b, next(wednesday(0)) + 15m),
  )

  expect_refusal(plan)
}

test "that stop has to allow for the extension too, even if nobody extends" {
  var plan = works(monday(0) + next_year)
  plan.policy.extension = 24h
  plan.rounds.push(lone_stop(site_a, each(next(wednesday(0)), next(thursday(0)) - 1us) + 15m))
  expect_refusal(plan)

  plan.rounds[7] = lone_stop(site_a, each(next(thursday(0)) + 15m, monday(0) + next_year))
  expect_collection(plan)
}

test "if the next stop comes after the withdrawal starts, the plan shows that the door is barred" {
  var plan = works(monday(0) + next_year)
  plan.rounds.push(lone_stop(site_a, monday(0) + next_year + 1us))
  expect simulate(plan).statuses == [:undeliverable]
}

test "a withdrawal that's sooner than that only needs a stop at or after its start" {
  var plan = works(next(tuesday(6)))
  plan.rounds.push(daily_round(7))
  expect_refusal(plan)

  plan.rounds.push(daily_round(8))
  expect_collection(plan)

  plan = works(next(tuesday(6)))
  plan.rounds.insert(each(0, 7), lone_stop(site_a, next(tuesday(6))))
  expect_collection(plan)
}

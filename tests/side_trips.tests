// Parcels that are sent on or tried again, at two sites with a door each.

import /lockers { simulate }
import /src/chains { Cause }
import /src/plan { Plan, Stop }
import /src/samples { large }
import ./week { add, monday, site_a, site_b, spilling, tuesday, wednesday, week }

fn placings(plan: Plan) -> List<(Int, Int, Moment)> {
  simulate(plan).stays.map(stay => (stay.parcel, stay.site, stay.placed_at))
}

fn failures(plan: Plan) -> List<(Int, Moment)> {
  simulate(plan).failed_deliveries.map(failure => (failure.parcel, failure.at))
}

// Each overflow's parcel, site and cause, and where it was sent.
fn overflows(plan: Plan) -> List<(Int, Int, Cause, Int?)> {
  simulate(plan).overflows.map(o => (o.parcel, o.site, o.cause, o.sent_to))
}

test "redirected parcels arrive in the order that they were sent, whatever their numbers" {
  var plan = week(max_attempts: 2)
  for ready in [2, 1, 0] { add(edit plan, monday(ready), allowed_meters: 500) }

  expect overflows(plan)
    == [(1, site_a, :full, site_b), (0, site_a, :full, site_b), (0, site_b, :continued(1), none)]
  expect failures(plan) == [(0, monday(9) + 15m)]
  expect placings(plan)
    == [(2, site_a, monday(9)), (1, site_b, monday(9) + 15m), (0, site_a, tuesday(9))]
}

test "a round that stops at a site twice only offers its parcels at the first stop" {
  var plan = week(max_attempts: 2)
  plan.rounds[0].stops.push(Stop { site: site_a, at: monday(18) })
  plan.rounds[0].back_at = monday(19)
  for _ in 0..2 { add(edit plan) }

  expect simulate(plan).stays[0].ended_at == monday(17)
  expect failures(plan) == [(1, monday(9))]
  expect placings(plan) == [(0, site_a, monday(9)), (1, site_a, tuesday(9))]
}

test "the search doesn't count on a door that a courier is about to empty" {
  var plan = spilling(max_attempts: 2)
  add(edit plan, monday(6), :customer_return, site_b)

  expect simulate(plan).stays[0].ended_at == monday(9) + 10m
  expect overflows(plan) == [(1, site_a, :full, none)]
  expect failures(plan) == [(1, monday(9))]
  expect placings(plan) == [(2, site_b, monday(6)), (0, site_a, monday(9)), (1, site_a, tuesday(9))]
}

test "a side trip doesn't take a return away" {
  var plan = spilling(max_attempts: 2)
  plan.sites[site_b].compartments.push(large)
  add(edit plan, monday(9) + 12m, :customer_return, site_b)

  expect placings(plan)[1..] == [(2, site_b, monday(9) + 12m), (1, site_b, monday(9) + 15m)]
  report = simulate(plan)
  expect report.statuses[2] == :removed and report.stays[1].ended_at == tuesday(9) + 10m
}

test "a parcel is only tried again once its side trip is over, and starts from its chosen site" {
  var plan = spilling(max_attempts: 2)
  plan.policy.detour = 30h
  add(edit plan, site: site_b, wait: 40h)

  expect simulate(plan).overflows[0].at == monday(9)
  expect overflows(plan) == [(1, site_a, :full, site_b), (1, site_b, :continued(0), none)]
  expect failures(plan) == [(1, tuesday(15))]
  expect placings(plan).last() == (1, site_a, wednesday(9))
}

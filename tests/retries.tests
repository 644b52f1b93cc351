// What's blamed when a parcel is turned away on more than one attempt.

import /lockers { simulate }
import /src/chains { Cause, Shortage }
import /src/plan { Plan }
import /src/samples { close, for_ever, large, small }
import ./week { add, monday, site_a, site_b, spilling, tuesday, wednesday, week }

// Parcel 1 is at B from Monday at 09:15, and keeps out parcel 2 from Tuesday.
fn displacing(wait: Duration) -> Plan {
  var plan = spilling(60h, max_attempts: 2)
  add(edit plan, tuesday(0), site: site_b, wait: wait)
  plan
}

test "a redirected parcel is blamed for both attempts, even if the customer would never come" {
  report = simulate(displacing(each(30h, for_ever)))
  expect report.stays[1].site == site_b and report.stays[1].placed_at == monday(9) + 15m
  expect report.overflows.map(o => (o.parcel, o.at, o.cause)) == [
    (1, monday(9), :full),
    (2, tuesday(9) + 10m, :displaced(0)),
    (2, wednesday(9) + 10m, :displaced(0)),
  ]

  expect report.statuses[2] == :undeliverable
  expect report.shortages == [Shortage { site: site_a, at: monday(9) }]
}

// A's door is broken all week, and a parcel comes on Monday.
fn broken(wait: Duration = 30h) -> Plan {
  var plan = week(max_attempts: 2)
  close(edit plan, site_a, :breakdown, [0], monday(0))
  add(edit plan, wait: wait)
  plan
}

fn causes(plan: Plan) -> List<(Int, Cause)> {
  simulate(plan).overflows.map(overflow => (overflow.parcel, overflow.cause))
}

test "so is a closed door, and each attempt begins a shortage" {
  report = simulate(broken(each(30h, for_ever)))
  expect report.overflows.map(o => (o.cause, o.shortage)) == [(:closed(0), 0), (:closed(0), 1)]
  expect report.shortages
    == [Shortage { site: site_a, at: monday(9) }, Shortage { site: site_a, at: tuesday(9) }]
}

test "the door still isn't blamed for a second parcel" {
  var plan = broken()
  add(edit plan, wait: 30h)
  expect causes(plan) == [(0, :closed(0)), (1, :full), (0, :closed(0)), (1, :full)]
}

test "the parcel is imagined in the door from its latest attempt" {
  (at, cause) = each((wednesday(15) - 1m, Cause.full), (wednesday(15), Cause.closed(0)))
  var plan = broken()
  add(edit plan, at, :customer_return)
  expect causes(plan) == [(0, :closed(0)), (0, :closed(0)), (1, cause)]
}

test "a door that has since been blamed for another parcel isn't blamed at once" {
  var plan = broken(8h)
  add(edit plan, tuesday(0), wait: 30h)

  // Each parcel misses the next day's round, so they take turns.
  plan.rounds[0].back_at = tuesday(12)
  plan.rounds[1].back_at = wednesday(12)
  expect causes(plan) == [(0, :closed(0)), (1, :closed(0)), (0, :full), (1, :closed(0))]
}

test "a second attempt's door is chosen in the usual order, and the first stays blamed" {
  // Door 1 is the smaller, and holds parcel 0 until Monday evening.
  var plan = week([large, small], max_attempts: 2)
  close(edit plan, site_a, :breakdown, [0], monday(0))
  close(edit plan, site_a, :breakdown, [1], monday(12))
  add(edit plan)
  add(edit plan, wait: 30h)
  add(edit plan, tuesday(12), :customer_return)
  expect causes(plan) == [(1, :closed(0)), (1, :closed(1)), (2, :full)]
}

test "a redirected parcel whose door has broken since isn't blamed again" {
  var plan = displacing(30h)
  close(edit plan, site_b, :breakdown, [0], tuesday(12))
  expect causes(plan) == [(1, :full), (2, :displaced(0)), (2, :full)]
}

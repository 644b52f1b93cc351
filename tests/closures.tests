// Doors that come and go, at two sites with a round each day.

import /lockers { simulate }
import /src/plan { Plan }
import /src/samples { close, for_ever, large, small }
import ./week { add, monday, site_a, site_b, spilling, thursday, tuesday, wednesday, week }

fn doors(plan: Plan) -> List<Int> { simulate(plan).stays.map(stay => stay.door) }

// The time of each of A's readings, and its counts of waiting parcels and closed doors.
fn readings(plan: Plan) -> List<(Moment, Int, Int)> {
  simulate(plan).occupancy[site_a].map(reading => (reading.at, reading.waiting, reading.closed))
}

test "a broken door takes no parcel from its start, and takes one again at its end" {
  var plan = week([small, large])
  close(edit plan, site_a, :breakdown, [0], monday(9), tuesday(9))
  add(edit plan)
  add(edit plan, tuesday(0))
  expect doors(plan) == [1, 0]
  expect readings(plan)
    == [(monday(9), 1, 1), (monday(17), 0, 1), (tuesday(9), 1, 0), (tuesday(17), 0, 0)]

  // A broken door isn't counted while it holds a parcel.
  plan.sites[site_a].closures[0].starts_at = monday(12)
  expect doors(plan) == [0, 0]
  expect readings(plan)
    == [(monday(9), 1, 0), (monday(17), 0, 1), (tuesday(9), 1, 0), (tuesday(17), 0, 0)]
}

test "a parcel that's inside when its door breaks leaves as usual" {
  var plan = week([small, large])
  close(edit plan, site_a, :breakdown, [0], monday(12), tuesday(9))
  close(edit plan, site_a, :breakdown, [1], monday(12))
  add(edit plan)
  add(edit plan, wait: for_ever)

  report = simulate(plan)
  expect report.stays.map(stay => (stay.door, stay.ended_at))
    == [(0, monday(17)), (1, wednesday(9))]
  expect report.statuses == [:collected, :removed]
}

test "a door takes a delivery if a stop at its expiry is in time for the withdrawal" {
  var plan = week([small, large])
  close(edit plan, site_a, :withdrawal, [0], wednesday(9))
  add(edit plan, wait: for_ever)

  report = simulate(plan)
  expect report.stays.map(stay => (stay.door, stay.ended_at)) == [(0, wednesday(9))]
  expect report.statuses == [:removed]

  plan.ends_at = tuesday(0)
  expect doors(plan) == [0]
}

test "it's barred if that stop is too late, however soon the customer would come" {
  var plan = week([small, large])
  close(edit plan, site_a, :withdrawal, [0], wednesday(9) - 1m)
  add(edit plan, wait: each(8h, for_ever))
  plan.ends_at = each(plan.ends_at, tuesday(0))
  expect doors(plan) == [1]
}

test "a return needs a later stop that's in time for the withdrawal" {
  (start, brought_at, door) = each(
    (tuesday(8), monday(9) - 1m, 0),
    (tuesday(8), monday(9), 1),
    (tuesday(9), monday(9) - 1m, 0),
    (tuesday(9), monday(9), 0),
  )

  var plan = week([small, large])
  close(edit plan, site_a, :withdrawal, [0], start)
  add(edit plan, brought_at, :customer_return)
  expect doors(plan) == [door]
}

fn expect_placed_at_b(plan: Plan) {
  report = simulate(plan)
  expect report.overflows.map(o => (o.parcel, o.cause, o.sent_to)) == [(1, :full, site_b)]
  expect report.stays[1].site == site_b and report.stays[1].placed_at == monday(9) + 15m
}

fn expect_failure_at_a(plan: Plan) {
  report = simulate(plan)
  expect report.overflows.map(o => (o.parcel, o.cause, o.sent_to)) == [(1, :full, none)]
  expect report.failed_deliveries.map(failure => (failure.parcel, failure.at)) == [(1, monday(9))]
}

test "the search counts on a withdrawal ending by the time that the parcel arrives" {
  var plan = spilling()
  close(edit plan, site_b, :withdrawal, [0], monday(0), monday(9) + 15m)
  expect_placed_at_b(plan)

  plan.sites[site_b].closures[0].ends_at += 1us
  expect_failure_at_a(plan)
}

test "it doesn't count on a repair" {
  var plan = spilling()
  close(edit plan, site_b, :breakdown, [0], monday(0), monday(9) + 15m)
  expect_failure_at_a(plan)
}

test "it doesn't foresee a breakdown" {
  var plan = spilling()
  close(edit plan, site_b, :breakdown, [0], monday(9) + 5m)
  expect simulate(plan).overflows.map(o => (o.site, o.cause, o.sent_to))
    == [(site_a, :full, site_b), (site_b, :continued(0), none)]
}

test "it skips a door that would be barred on arrival" {
  var plan = spilling()
  close(edit plan, site_b, :withdrawal, [0], wednesday(12))
  expect_failure_at_a(plan)

  plan.sites[site_b].closures[0].starts_at = thursday(9) + 10m
  expect_placed_at_b(plan)
}

test "a door that's only barred isn't counted, and nor is a change at the plan's end" {
  start = each(monday(0), tuesday(0), monday(-1000))
  var plan = week([small, large])
  close(edit plan, site_a, :withdrawal, [0, 1], start)
  for _ in 0..3 { add(edit plan) }
  expect readings(plan) == [(start, 0, 2)]
}

test "a door counts once, however often it's listed" {
  var plan = week([small, large])
  close(edit plan, site_a, :breakdown, [0, 0], monday(0), wednesday(0))
  expect readings(plan) == [(monday(0), 0, 1), (wednesday(0), 0, 0)]

  close(edit plan, site_a, :withdrawal, [0], each(tuesday(0), wednesday(0)), thursday(0))
  expect readings(plan) == [(monday(0), 0, 1), (thursday(0), 0, 0)]
}

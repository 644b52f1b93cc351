// One more day to collect, at two sites with a door each.

import /lockers { simulate }
import /src/occupancy { Reading }
import /src/plan { Plan }
import /src/samples { close, for_ever, large }
import ./week {
  add, friday, monday, site_a, site_b, spilling, thursday, tuesday, wednesday, week, with_extension,
}

// A day's extension is on offer, and a parcel comes to A on Monday for a customer who extends.
fn offer(wait: Duration = for_ever) -> Plan {
  var plan = week()
  add(edit plan, wait: wait)
  with_extension(plan)
}

// Whether a parcel was extended, when it expires, and when it left.
fn outcome(plan: Plan, parcel: Int = 0) -> (Bool, Moment?, Moment?) {
  report = simulate(plan)
  stay = report.stays.first_where(stay => stay.parcel == parcel) else panic("it got a door")
  (stay.is_extended, stay.expires_at, stay.ended_at)
}

test "a customer who extends can collect on the extra day" {
  plan = offer(60h)
  expect outcome(plan) == (true, thursday(9), wednesday(21))

  report = simulate(plan)
  expect report.statuses == [:collected]
  expect report.occupancy[site_a]
    == [Reading { at: monday(9), waiting: 1 }, Reading { at: wednesday(21) }]
}

test "nothing is extended unless the customer extends and the extension is more than zero" {
  var plan = offer(60h)
  if each(false, true) { plan.customers[0].extends = false } else { plan.policy.extension = 0s }
  expect outcome(plan) == (false, wednesday(9), wednesday(9))
  expect simulate(plan).statuses == [:removed]
}

test "an extension comes before all else as the period ends, and only once" {
  expect outcome(offer(48h - 1m)) == (false, wednesday(9), wednesday(9) - 1m)
  expect outcome(offer(48h)) == (true, thursday(9), wednesday(9))
  expect outcome(offer(72h)) == (true, thursday(9), thursday(9))
  expect [48h - 1m, 48h, 72h].map(wait => simulate(offer(wait)).statuses[0])
    == [:collected, :collected, :removed]
}

test "a stay is only extended if its period ends before the plan does" {
  var plan = offer()
  plan.ends_at = wednesday(9)
  expect outcome(plan) == (false, wednesday(9), none) and simulate(plan).statuses == [:in_locker]

  plan.ends_at = wednesday(9) + 1m
  expect outcome(plan) == (true, thursday(9), none) and simulate(plan).statuses == [:in_locker]
}

test "reminders within the extension are sent, and may be answered" {
  var plan = offer()
  plan.policy.reminders = [48h, 60h, 72h]
  expect simulate(plan).reminders.map(sent => sent.at) == [wednesday(9), wednesday(21)]

  plan.customers[0].at_chosen_site.after_reminders = [for_ever, 1h]
  expect outcome(plan) == (true, thursday(9), wednesday(22))
  expect simulate(plan).statuses == [:collected]
}

test "a customer whom a reminder brings in time isn't extended" {
  var plan = offer()
  plan.policy.reminders = [24h]
  plan.customers[0].at_chosen_site.after_reminders = [1h]
  expect outcome(plan) == (false, wednesday(9), tuesday(10))
}

test "a redirected parcel is extended too, by its customer's habit there" {
  var plan = with_extension(spilling(for_ever))
  plan.customers[1].at_chosen_site.collects_after = each(for_ever, 1h)
  expect outcome(plan, 1) == (true, thursday(9) + 15m, friday(9) + 10m)
  expect simulate(plan).occupancy[site_b] == [
    Reading { at: monday(9) + 15m, redirected: 1 },
    Reading { at: thursday(9) + 15m, expired: 1 },
    Reading { at: friday(9) + 10m },
  ]
}

test "a return is never extended" {
  var plan = offer()
  plan.parcels[0].kind = :customer_return
  plan.parcels[0].ready_at = monday(12)
  expect outcome(plan) == (false, none, tuesday(9))
  expect simulate(plan).statuses == [:removed]
}

// A's door is withdrawn from this time. Wednesday's stop is in time for a parcel that isn't
// extended.
fn withdrawn(start: Moment, wait: Duration = for_ever) -> Plan {
  var plan = offer(wait)
  close(edit plan, site_a, :withdrawal, [0], start)
  plan
}

test "a door isn't barred to a customer because they extend" {
  expect outcome(withdrawn(wednesday(9), 8h)) == (false, wednesday(9), monday(17))
}

test "a parcel isn't extended if it would then be in its door when that's withdrawn" {
  plan = withdrawn(each(wednesday(9), wednesday(18), thursday(9) - 1us))
  expect outcome(plan) == (false, wednesday(9), wednesday(9))
  expect simulate(plan).statuses == [:removed]
}

test "it is if a courier will take it by then, once it has expired" {
  var plan = withdrawn(thursday(9))
  expect outcome(plan) == (true, thursday(9), thursday(9))

  plan.policy.extension = 24h + 1us
  plan.sites[site_a].closures[0].starts_at = friday(9) - 1us
  expect outcome(plan) == (false, wednesday(9), wednesday(9))
}

test "it is if its customer will collect it by then" {
  expect outcome(withdrawn(wednesday(9), 48h)) == (true, thursday(9), wednesday(9))
  expect outcome(withdrawn(wednesday(21), 60h)) == (true, thursday(9), wednesday(21))
  expect outcome(withdrawn(wednesday(21), 60h + 1us)) == (false, wednesday(9), wednesday(9))
}

test "a customer who comes before the withdrawal, but after the extension, is no help" {
  var plan = withdrawn(wednesday(21), 50h)
  plan.policy.extension = 2h
  expect outcome(plan) == (false, wednesday(9), wednesday(9))
}

test "a withdrawal stops an extension even if it's short, or after the plan's end" {
  var plan = withdrawn(wednesday(12), 60h)
  plan.sites[site_a].closures[0].ends_at = wednesday(13)
  plan.ends_at = each(plan.ends_at, wednesday(10))
  expect outcome(plan) == (false, wednesday(9), wednesday(9))
}

test "a breakdown doesn't, and nor does a withdrawal that's over or is another door's" {
  var plan = offer()
  plan.sites[site_a].compartments.push(large)
  close(edit plan, site_a, :breakdown, [0], wednesday(12))
  close(edit plan, site_a, :withdrawal, [0], monday(0), monday(9))
  close(edit plan, site_a, :withdrawal, [1], wednesday(12))
  close(edit plan, site_b, :withdrawal, [0], wednesday(12))
  expect outcome(plan) == (true, thursday(9), thursday(9))
}

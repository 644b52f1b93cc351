// What's blamed when a site turns away one of its own parcels.

import /lockers { simulate }
import /src/chains { Cause, Overflow, Shortage }
import /src/plan { ClosureKind, Customer, Habit, Kind, Plan, Round }
import /src/samples {
  absent, close, customer_return, delivery, for_ever, hour, large, link, lone_stop, plan_with,
  prompt, round, small,
}
import ./random_plans { accepted_plan }
import ./week {
  add, monday, site_a, site_b, spilling, thursday, tuesday, wednesday, week, with_extension,
}

fn causes(plan: Plan) -> List<Cause> { simulate(plan).overflows.map(overflow => overflow.cause) }

fn parcels_and_causes(plan: Plan) -> List<(Int, Cause)> {
  simulate(plan).overflows.map(overflow => (overflow.parcel, overflow.cause))
}

// Which redirected parcel or closed door is blamed.

// Site 0 sends one parcel to site 1 at hour 2, where it stays until hour 32.
fn with_guest() -> Plan {
  var plan = plan_with([[], [small, large]])
  link(edit plan, 0, 1, 100)
  plan.parcels = [delivery(prompt, 0)]
  plan.rounds = [round(0, [0]), round(10, [1]), round(20, [1])]
  plan
}

test "a redirected parcel is blamed for one parcel at a time, and the rest are the site's own" {
  var plan = with_guest()
  plan.parcels += [delivery(absent, 1)] + List.filled(3, delivery(prompt, 1))

  report = simulate(plan)
  expect report.overflows.map(o => (o.cause, o.shortage)) == [
    (:too_large, 0),
    (:displaced(0), 0),
    (:full, 1),
    (:full, 1),
    (:displaced(0), 0),
    (:full, 2),
    (:full, 2),
  ]
}

test "a redirected parcel isn't blamed if its door is too small, or it has gone" {
  var plan = with_guest()
  plan.parcels += [
    customer_return(1, at: 25, shape: large),
    customer_return(1, at: 26, shape: large),
  ]
  plan.parcels += [customer_return(1, at: 40), customer_return(1, at: 41)]
  expect causes(plan) == [:too_large, :full, :full]
}

test "blame goes to the smallest door and then the lower number, whoever came first" {
  var plan = plan_with([[], [large, small, small, small]])
  link(edit plan, 0, 1, 100)

  // A parcel of site 1's own has door 1 until hour 6, so the four guests get doors 2, 3, 0 and 1.
  plan.parcels = [delivery(prompt, 1)] + List.filled(3, delivery(absent, 0))
  plan.parcels.push(delivery(absent, 0, ready: 10))
  plan.parcels += List.filled(5, customer_return(1, at: 20))
  plan.rounds = [round(0, [1, 0]), round(10, [0])]

  report = simulate(plan)
  expect report.stays[1..].map(stay => stay.door) == [2, 3, 0, 1]
  expect report.overflows[4..].map(o => o.cause)
    == [:displaced(3), :displaced(0), :displaced(1), :displaced(2), :full]
}

test "each closed or barred door is blamed for one parcel, and they share a shortage" {
  var plan = week([small, large])
  close(edit plan, site_a, :withdrawal, [0, 1], each(monday(0), tuesday(0)))
  for _ in 0..3 { add(edit plan) }

  report = simulate(plan)
  expect report.overflows.map(o => (o.parcel, o.cause, o.shortage))
    == [(0, :closed(0), 0), (1, :closed(1), 0), (2, :full, 0)]
  expect report.shortages == [Shortage { site: site_a, at: monday(9) }]
  expect report.failed_deliveries.map(failure => failure.parcel) == [0, 1, 2]
}

test "a redirected parcel isn't blamed if its door is closed or barred to the one that's kept out" {
  var plan = spilling()
  add(edit plan, monday(12), :customer_return, site_b)
  expect causes(plan) == [:full, :displaced(0)]

  close(edit plan, site_b, :breakdown, [0], monday(11))
  expect causes(plan) == [:full, :full]

  // Thursday's stop is in time for parcel 1, but not for one that's placed on Wednesday.
  plan = spilling()
  plan.customers[1].when_redirected.collects_after = for_ever
  add(edit plan, wednesday(0), site: site_b)
  expect causes(plan) == [:full, :displaced(0)]

  close(edit plan, site_b, :withdrawal, [0], thursday(12))
  expect causes(plan) == [:full, :full]
}

test "a redirected parcel is blamed before a closed door is" {
  var plan = spilling()
  plan.sites[site_b].compartments.push(large)
  close(edit plan, site_b, :breakdown, [1], monday(0))
  for _ in 0..3 { add(edit plan, monday(12), :customer_return, site_b) }
  expect causes(plan) == [:full, :displaced(0), :closed(1), :full]
}

// When a redirected parcel may be blamed for another.

// Parcel 1 has B's door for 40 hours, while parcels 2, 3 and so on come there. After Monday's
// round, the only couriers are those who bring the deliveries, one each.
fn with_arrivals(arrivals: [(Kind, Moment)]) -> Plan {
  var plan = spilling()
  plan.customers[1].when_redirected.collects_after = 40h
  plan.rounds.truncate(1)
  for (kind, at) in arrivals {
    if kind is :customer_return {
      add(edit plan, at, kind, site_b)
    } else {
      // Each round leaves before the next delivery is ready.
      leaves_at = hour(plan.parcels.size)
      add(edit plan, leaves_at, kind, site_b)
      plan.rounds.push(Round { ..lone_stop(site_b, at), leaves_at })
    }
  }

  plan
}

// Gives the cause of each of those parcels' overflows, and checks the shortage behind it.
fn causes_of_arrivals(plan: Plan) -> List<Cause> {
  report = simulate(plan)
  expect report.overflows.map(o => o.parcel) == List.filled_by(plan.parcels.size - 1, i => i + 1)
  for overflow in report.overflows[1..] {
    expect report.shortages[overflow.shortage]
      == if overflow.cause is :full {
        Shortage { site: 1, at: overflow.at }
      } else {
        Shortage { site: 0, at: hour(9) }
      }
  }

  report.overflows[1..].map(o => o.cause)
}

test "one door isn't blamed for the parcels of two couriers who come at once" {
  plan = with_arrivals([(:delivery, hour(12)), (:delivery, hour(12))])
  expect causes_of_arrivals(plan) == [:displaced(0), :full]
}

test "blame is possible again from the moment that the parcel kept out would have been collected" {
  plan = with_arrivals([(:delivery, hour(12)), (:delivery, hour(20) - 1m), (:delivery, hour(20))])
  expect causes_of_arrivals(plan) == [:displaced(0), :full, :displaced(0)]
}

test "a reminder would have brought that collection forward" {
  var plan =
    with_arrivals([(:delivery, hour(12)), (:delivery, hour(15) - 1m), (:delivery, hour(15))])
  plan.policy.reminders = [2h]
  plan.customers[2].at_chosen_site.after_reminders = [1h]
  expect causes_of_arrivals(plan) == [:displaced(0), :full, :displaced(0)]
}

test "a return that was kept out would have had the door until the next stop" {
  plan = with_arrivals([
    (:customer_return, hour(12)),
    (:customer_return, hour(13)),
    (:delivery, hour(14)),
  ])

  expect causes_of_arrivals(plan) == [:displaced(0), :full, :displaced(0)]
}

test "a collection would have freed the door without a courier" {
  plan = with_arrivals([(:delivery, hour(12)), (:customer_return, hour(21))])
  expect causes_of_arrivals(plan) == [:displaced(0), :displaced(0)]
}

test "there's no more blame after a parcel whose customer would never have come" {
  var plan = with_arrivals([(:delivery, hour(12)), (:delivery, hour(36))])
  plan.customers[2].at_chosen_site.collects_after = for_ever
  expect causes_of_arrivals(plan) == [:displaced(0), :full]
}

test "a customer who would have come as the period ended is too late to end the blame" {
  var plan = with_arrivals([(:delivery, hour(12)), (:customer_return, hour(100))])
  plan.customers[1].when_redirected.collects_after = 48h
  plan.customers[2].at_chosen_site.collects_after = 48h - 1us
  expect causes_of_arrivals(plan) == [:displaced(0), :displaced(0)]

  plan.customers[2].at_chosen_site.collects_after = 48h
  expect causes_of_arrivals(plan) == [:displaced(0), :full]
}

// The claims can't tell one stop from another at the same moment.
test "after a wait of zero, blame is possible again once the stop is over" {
  next = each(Kind.delivery, Kind.customer_return)
  var plan = with_arrivals([(:delivery, hour(12)), (:delivery, hour(12)), (next, hour(12))])
  plan.customers[2].at_chosen_site = Habit { collects_after: 0s, after_reminders: [0s] }

  // Parcel 3 comes on parcel 2's round.
  plan.parcels[3].ready_at = plan.parcels[2].ready_at
  expect causes_of_arrivals(plan) == [:displaced(0), :full, :displaced(0)]
}

test "a return that's kept out as the courier comes would have been left for the next one" {
  var plan = with_arrivals([(:customer_return, hour(12)), (:customer_return, hour(20))])
  plan.rounds += [round(11, [1]), round(15, [0])]
  expect causes_of_arrivals(plan) == [:displaced(0), :full]

  plan.rounds.push(round(19, [1]))
  expect causes_of_arrivals(plan) == [:displaced(0), :displaced(0)]
}

test "a delivery that a redirected parcel kept out would have been extended" {
  var plan = with_extension(spilling(for_ever))
  add(edit plan, tuesday(0), site: site_b, wait: 50h, extends: true)
  add(edit plan, thursday(12), :customer_return, site_b, extends: true)
  expect causes(plan) == [:full, :displaced(0), :displaced(0)]

  plan.customers[2].extends = false
  expect causes(plan) == [:full, :displaced(0), :full]
}

test "two redirected parcels that have one door in turn are blamed separately" {
  var plan = week()
  plan.rounds += [
    lone_stop(site_b, monday(10)),
    lone_stop(site_a, monday(14)),
    lone_stop(site_b, monday(15)),
  ]
  add(edit plan, wait: 30h)
  add(edit plan, wait: 3h, allowed_meters: 500)
  add(edit plan, monday(10), site: site_b, wait: 40h)
  add(edit plan, monday(14), wait: 3h, allowed_meters: 500)
  add(edit plan, monday(15), site: site_b, wait: 40h)

  expect simulate(plan).stays[1..].map(stay => (stay.parcel, stay.site, stay.placed_at))
    == [(1, site_b, monday(9) + 15m), (3, site_b, monday(14) + 15m)]
  expect parcels_and_causes(plan)
    == [(1, :full), (2, :displaced(0)), (3, :full), (4, :displaced(2))]
}

// When a closed door may be blamed for another.

test "a door is blamed again once the parcel that it kept out would have been collected or removed" {
  var plan = week([small, large])
  close(edit plan, site_a, :breakdown, [1], monday(0))
  for day in [monday(0), tuesday(0), wednesday(0)] { add(edit plan, day, shape: large) }
  expect causes(plan) == [:closed(1), :closed(1), :closed(1)]

  plan.customers[0].at_chosen_site.collects_after = for_ever
  expect causes(plan) == [:closed(1), :full, :closed(1)]

  // Now Wednesday's stop comes just before it would expire.
  plan.policy.collection_period += 1us
  expect causes(plan) == [:closed(1), :full, :full]
}

// The claims can't tell one stop from another at the same moment.
test "after a wait of zero, a door is blamed again once the stop is over" {
  var plan = week([small, large])
  close(edit plan, site_b, :breakdown, [0], monday(0))
  for _ in 0..2 { add(edit plan, site: site_b) }
  add(edit plan, monday(9) + 10m, :customer_return, site_b)
  plan.customers[0].at_chosen_site = Habit { collects_after: 0s, after_reminders: [0s] }
  expect causes(plan) == [:closed(0), :full, :closed(0)]
}

test "a delivery that a door kept out would have been extended, whichever way it's closed" {
  var plan = with_extension(week())
  add(edit plan, wait: for_ever, extends: true)
  close(edit plan, site_a, each(ClosureKind.all), [0], monday(0))
  add(edit plan, wednesday(0), extends: true)
  add(edit plan, thursday(0), extends: true)
  expect causes(plan) == [:closed(0), :full, :closed(0)]

  plan.customers[0].extends = false
  expect causes(plan) == [:closed(0), :closed(0), :closed(0)]
}

test "blame stays with a door from one closure to the next, whatever it holds in between" {
  (wait, cause) = each((40h, Cause.full), (30h, Cause.closed(0)))
  var plan = week()
  close(edit plan, site_a, :breakdown, [0], monday(0), monday(12))
  close(edit plan, site_a, :breakdown, [0], tuesday(18))
  add(edit plan, wait: wait)
  add(edit plan, tuesday(0))
  add(edit plan, tuesday(20), :customer_return)

  expect simulate(plan).stays.map(stay => (stay.parcel, stay.placed_at, stay.ended_at))
    == [(1, tuesday(9), tuesday(17))]
  expect parcels_and_causes(plan) == [(0, :closed(0)), (2, cause)]
}

test "blame on a door doesn't shield a redirected parcel that's put there later" {
  var plan = spilling()
  close(edit plan, site_b, :breakdown, [0], monday(0), monday(9))
  for at in [monday(1), monday(9) + 15m] { add(edit plan, at, :customer_return, site_b) }

  // Without Monday's stop at B, the first return would still be there.
  plan.rounds[0].stops.truncate(1)
  expect causes(plan) == [:closed(0), :full, :displaced(1)]
}

// What's blamed when a parcel is turned away on more than one attempt.

// Parcel 1 is at B from Monday at 09:15, and keeps out parcel 2 from Tuesday.
fn displacing(wait: Duration) -> Plan {
  var plan = spilling(60h, max_attempts: 2)
  add(edit plan, tuesday(0), site: site_b, wait: wait)
  plan
}

test "a redirected parcel is blamed for both attempts, even if the customer would never come" {
  report = simulate(displacing(each(30h, for_ever)))
  expect report.stays[1].site == site_b and report.stays[1].placed_at == monday(9) + 15m
  expect report.overflows.map(o => (o.parcel, o.at, o.cause)) == [
    (1, monday(9), :full),
    (2, tuesday(9) + 10m, :displaced(0)),
    (2, wednesday(9) + 10m, :displaced(0)),
  ]

  expect report.statuses[2] == :undeliverable
  expect report.shortages == [Shortage { site: site_a, at: monday(9) }]
}

// A's door is broken all week, and a parcel comes on Monday.
fn broken(wait: Duration = 30h) -> Plan {
  var plan = week(max_attempts: 2)
  close(edit plan, site_a, :breakdown, [0], monday(0))
  add(edit plan, wait: wait)
  plan
}

test "a closed door is blamed for both attempts too, and each attempt begins a shortage" {
  report = simulate(broken(each(30h, for_ever)))
  expect report.overflows.map(o => (o.cause, o.shortage)) == [(:closed(0), 0), (:closed(0), 1)]
  expect report.shortages
    == [Shortage { site: site_a, at: monday(9) }, Shortage { site: site_a, at: tuesday(9) }]
}

test "the door still isn't blamed for a second parcel" {
  var plan = broken()
  add(edit plan, wait: 30h)
  expect parcels_and_causes(plan) == [(0, :closed(0)), (1, :full), (0, :closed(0)), (1, :full)]
}

test "the parcel is imagined in the door from its latest attempt" {
  (at, cause) = each((wednesday(15) - 1m, Cause.full), (wednesday(15), Cause.closed(0)))
  var plan = broken()
  add(edit plan, at, :customer_return)
  expect parcels_and_causes(plan) == [(0, :closed(0)), (0, :closed(0)), (1, cause)]
}

test "a door that has since been blamed for another parcel isn't blamed at once" {
  var plan = broken(8h)
  add(edit plan, tuesday(0), wait: 30h)

  // Each parcel misses the next day's round, so they take turns.
  plan.rounds[0].back_at = tuesday(12)
  plan.rounds[1].back_at = wednesday(12)
  expect parcels_and_causes(plan) == [(0, :closed(0)), (1, :closed(0)), (0, :full), (1, :closed(0))]
}

test "a second attempt's door is chosen in the usual order, and the first stays blamed" {
  // Door 1 is the smaller, and holds parcel 0 until Monday evening.
  var plan = week([large, small], max_attempts: 2)
  close(edit plan, site_a, :breakdown, [0], monday(0))
  close(edit plan, site_a, :breakdown, [1], monday(12))
  add(edit plan)
  add(edit plan, wait: 30h)
  add(edit plan, tuesday(12), :customer_return)
  expect parcels_and_causes(plan) == [(1, :closed(0)), (1, :closed(1)), (2, :full)]
}

test "a redirected parcel whose door has broken since isn't blamed again" {
  var plan = displacing(30h)
  close(edit plan, site_b, :breakdown, [0], tuesday(12))
  expect parcels_and_causes(plan) == [(1, :full), (2, :displaced(0)), (2, :full)]
}

// A customer who collects at once leaves nothing to imagine in the door by the next attempt. So if
// no other parcel comes between its attempts, a parcel has to get the same causes as theirs would.
test "a parcel's own earlier attempt never stops anything from being blamed for it" {
  set_time_limit(120s)
  var closed = 0, displaced = 0
  for seed in 0..10_000 {
    var plan = accepted_plan(seed, has_closures: true, has_extensions: true)
    plan.parcels.truncate(seed % 30)
    plan.policy.max_attempts = 4
    for number, parcel in plan.parcels {
      attempts = lone_attempts(plan, number)
      if attempts.size < 2 { continue }

      var hasty = copy plan
      at_once = Habit { collects_after: 0s, after_reminders: [0s] }
      hasty.customers.push(Customer { ..plan.customers[parcel.customer], at_chosen_site: at_once })
      hasty.parcels[number].customer = plan.customers.size
      expect lone_attempts(hasty, number) == attempts

      closed += Int(attempts[1].cause is :closed(_))
      displaced += Int(attempts[1].cause is :displaced(_))
    }
  }

  expect closed > 100 and displaced > 20
}

// Gives a parcel's overflows at its chosen site, from its first until that turns another away.
fn lone_attempts(plan: Plan, parcel: Int) -> List<Overflow> {
  var attempts = List<Overflow>()
  for overflow in simulate(plan).overflows {
    if overflow.site != plan.parcels[parcel].site or overflow.cause is :continued(_) { continue }
    if overflow.parcel == parcel {
      attempts.push(overflow)
    } else if not attempts.is_empty() {
      break
    }
  }

  attempts
}

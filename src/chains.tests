import /tests/week { add, site_b, spilling }
import ./plan { Habit, Kind, Plan, Round }
import ./samples {
  absent, customer_return, delivery, for_ever, hour, large, link, lone_stop, plan_with, prompt,
  round, small,
}
import ./simulation { run }

test "a shortage spreads down a street, and is traced to where it began" {
  var plan = plan_with([[small], [small], [small]])
  link(edit plan, 0, 1, 400)
  link(edit plan, 1, 2, 400)
  plan.parcels = [
    delivery(absent, 0),
    delivery(prompt, 0),
    delivery(prompt, 1),
    delivery(prompt, 2),
  ]
  plan.rounds = [round(0, [0]), round(20, [1]), round(40, [2])]

  // By the third round, site 1 has room again, but it's too far for this customer.
  plan.customers[absent].allowed_meters = 0
  plan.parcels[3].customer = absent

  report = run(plan)
  expect report.shortages == [Shortage { site: 0, at: hour(1) }]
  expect report.overflows.map(o => (o.site, o.cause, o.shortage))
    == [(0, :full, 0), (1, :displaced(0), 0), (2, :displaced(1), 0)]
  expect report.failed_deliveries.map(failure => failure.overflow) == [2]

  // A customer who was as quick at either site wouldn't have spread it.
  plan.customers[prompt].when_redirected.collects_after = 5h
  expect run(plan).overflows.size == 1
}

// Site 0 sends one parcel to site 1 at hour 2, where it stays until hour 32.
fn with_guest() -> Plan {
  var plan = plan_with([[], [small, large]])
  link(edit plan, 0, 1, 100)
  plan.parcels = [delivery(prompt, 0)]
  plan.rounds = [round(0, [0]), round(10, [1]), round(20, [1])]
  plan
}

test "a redirected parcel is blamed for one parcel at a time, and the rest are the site's own" {
  var plan = with_guest()
  plan.parcels += [delivery(absent, 1)] + List.filled(3, delivery(prompt, 1))

  report = run(plan)
  expect report.overflows.map(o => (o.cause, o.shortage)) == [
    (:too_large, 0),
    (:displaced(0), 0),
    (:full, 1),
    (:full, 1),
    (:displaced(0), 0),
    (:full, 2),
    (:full, 2),
  ]
}

test "a redirected parcel isn't blamed if its door is too small, or it has gone" {
  var plan = with_guest()
  plan.parcels += [
    customer_return(1, at: 25, shape: large),
    customer_return(1, at: 26, shape: large),
  ]
  plan.parcels += [customer_return(1, at: 40), customer_return(1, at: 41)]
  expect run(plan).overflows.map(o => o.cause) == [:too_large, :full, :full]
}

test "blame goes to the smallest door and then the lower number, whoever came first" {
  var plan = plan_with([[], [large, small, small, small]])
  link(edit plan, 0, 1, 100)

  // A parcel of site 1's own has door 1 until hour 6, so the four guests get doors 2, 3, 0 and 1.
  plan.parcels = [delivery(prompt, 1)] + List.filled(3, delivery(absent, 0))
  plan.parcels.push(delivery(absent, 0, ready: 10))
  plan.parcels += List.filled(5, customer_return(1, at: 20))
  plan.rounds = [round(0, [1, 0]), round(10, [0])]

  report = run(plan)
  expect report.stays[1..].map(stay => stay.door) == [2, 3, 0, 1]
  expect report.overflows[4..].map(o => o.cause)
    == [:displaced(3), :displaced(0), :displaced(1), :displaced(2), :full]
}

// Parcel 1 has B's door for 40 hours, while parcels 2, 3 and so on come there. After Monday's
// round, the only couriers are those who bring the deliveries, one each.
fn with_arrivals(arrivals: [(Kind, Moment)]) -> Plan {
  var plan = spilling()
  plan.customers[1].when_redirected.collects_after = 40h
  plan.rounds.truncate(1)
  for (kind, at) in arrivals {
    if kind is :customer_return {
      add(edit plan, at, kind, site_b)
    } else {
      // Each round leaves before the next delivery is ready.
      leaves_at = hour(plan.parcels.size)
      add(edit plan, leaves_at, kind, site_b)
      plan.rounds.push(Round { ..lone_stop(site_b, at), leaves_at })
    }
  }

  plan
}

// Gives the cause of each of those parcels' overflows, and checks the shortage behind it.
fn causes(plan: Plan) -> List<Cause> {
  report = run(plan)
  expect report.overflows.map(o => o.parcel) == List.filled_by(plan.parcels.size - 1, i => i + 1)
  for overflow in report.overflows[1..] {
    expect report.shortages[overflow.shortage]
      == if overflow.cause is :full {
        Shortage { site: 1, at: overflow.at }
      } else {
        Shortage { site: 0, at: hour(9) }
      }
  }

  report.overflows[1..].map(o => o.cause)
}

test "one door isn't blamed for the parcels of two couriers who come at once" {
  plan = with_arrivals([(:delivery, hour(12)), (:delivery, hour(12))])
  expect causes(plan) == [:displaced(0), :full]
}

test "blame is possible again from the moment that the parcel kept out would have been collected" {
  plan = with_arrivals([(:delivery, hour(12)), (:delivery, hour(20) - 1m), (:delivery, hour(20))])
  expect causes(plan) == [:displaced(0), :full, :displaced(0)]
}

test "a reminder would have brought that collection forward" {
  var plan =
    with_arrivals([(:delivery, hour(12)), (:delivery, hour(15) - 1m), (:delivery, hour(15))])
  plan.policy.reminders = [2h]
  plan.customers[2].at_chosen_site.after_reminders = [1h]
  expect causes(plan) == [:displaced(0), :full, :displaced(0)]
}

test "a return that was kept out would have had the door until the next stop" {
  plan = with_arrivals([
    (:customer_return, hour(12)),
    (:customer_return, hour(13)),
    (:delivery, hour(14)),
  ])

  expect causes(plan) == [:displaced(0), :full, :displaced(0)]
}

test "a collection would have freed the door without a courier" {
  plan = with_arrivals([(:delivery, hour(12)), (:customer_return, hour(21))])
  expect causes(plan) == [:displaced(0), :displaced(0)]
}

test "there's no more blame after a parcel whose customer would never have come" {
  var plan = with_arrivals([(:delivery, hour(12)), (:delivery, hour(36))])
  plan.customers[2].at_chosen_site.collects_after = for_ever
  expect causes(plan) == [:displaced(0), :full]
}

test "a customer who would have come as the period ended is too late to end the blame" {
  var plan = with_arrivals([(:delivery, hour(12)), (:customer_return, hour(100))])
  plan.customers[1].when_redirected.collects_after = 48h
  plan.customers[2].at_chosen_site.collects_after = 48h - 1us
  expect causes(plan) == [:displaced(0), :displaced(0)]

  plan.customers[2].at_chosen_site.collects_after = 48h
  expect causes(plan) == [:displaced(0), :full]
}

// The claims can't tell one stop from another at the same moment.
test "after a wait of zero, blame is possible again once the stop is over" {
  next = each(Kind.delivery, Kind.customer_return)
  var plan = with_arrivals([(:delivery, hour(12)), (:delivery, hour(12)), (next, hour(12))])
  plan.customers[2].at_chosen_site = Habit { collects_after: 0s, after_reminders: [0s] }

  // Parcel 3 comes on parcel 2's round.
  plan.parcels[3].ready_at = plan.parcels[2].ready_at
  expect causes(plan) == [:displaced(0), :full, :displaced(0)]
}

test "a return that's kept out as the courier comes would have been left for the next one" {
  var plan = with_arrivals([(:customer_return, hour(12)), (:customer_return, hour(20))])
  plan.rounds += [round(11, [1]), round(15, [0])]
  expect causes(plan) == [:displaced(0), :full]

  plan.rounds.push(round(19, [1]))
  expect causes(plan) == [:displaced(0), :displaced(0)]
}

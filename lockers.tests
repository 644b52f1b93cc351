import ./src/plan { Habit, Kind, Policy }
import ./src/report { FailedDelivery }
import ./src/samples {
  absent, customer_return, delivery, end_of_time, for_ever, hour, link, plan_with, prompt, round,
  small, unset,
}
import ./tests/week { add, site_b, spilling }

test "a plan with a mistake isn't run" {
  plan = Plan { ..plan_with([]), parcels: [delivery(prompt, 0)] }
  expect simulate(plan) fails InvalidPlan { field: "parcels[0].site", .. }
}

test "an empty plan gives an empty report" {
  report = simulate(plan_with([]))
  expect report.statuses.is_empty() and report.stays.is_empty()
}

test "a parcel goes on the first round to its site that leaves once it's ready" {
  var plan = plan_with([[small], [small]])
  plan.parcels = [delivery(prompt, 0, ready: 10)]
  plan.rounds = [round(30, [0]), round(9, [0]), round(10, [1]), round(20, [1, 0])]

  report = simulate(plan)
  [stay] = report.stays else panic("one stay")
  expect stay.placed_at == hour(22) and stay.ended_at == hour(27)
  expect report.statuses == [:collected]
}

test "an expired parcel stays until the next stop, which can then use its door" {
  var plan = plan_with([[small]])
  plan.parcels = [delivery(absent, 0), delivery(prompt, 0, ready: 50)]
  plan.rounds = [round(0, [0]), round(47, [0]), round(99, [0])]

  report = simulate(plan)
  expect report.stays[0].expires_at == hour(49) and report.stays[0].ended_at == hour(100)
  expect report.stays[1].placed_at == hour(100)
  expect report.statuses == [:removed, :collected]
}

test "a customer who comes as the period ends is too late" {
  var plan = plan_with([[small]])
  plan.customers[prompt].at_chosen_site.collects_after = 48h
  plan.parcels = [delivery(prompt, 0)]
  plan.rounds = [round(0, [0])]
  expect simulate(plan).statuses == [:in_locker]
}

test "a door that's emptied as the courier comes is free" {
  var plan = plan_with([[small]])
  plan.parcels = [delivery(prompt, 0), delivery(prompt, 0, ready: 5)]
  plan.rounds = [round(0, [0]), round(5, [0])]
  expect simulate(plan).stays.map(stay => stay.placed_at) == [hour(1), hour(6)]
}

test "a failed delivery is tried again once its round is back, with a whole period" {
  var plan = plan_with([[small], []])
  plan.parcels = [delivery(prompt, 0), delivery(prompt, 0)]
  plan.rounds = [round(0, [0, 1, 1, 1, 1, 1, 1]), round(7, [0]), round(8, [0])]

  report = simulate(plan)
  expect report.failed_deliveries
    == [FailedDelivery { parcel: 1, round: 0, at: hour(1), attempt: 1, overflow: 0 }]
  expect report.stays[1].placed_at == hour(9) and report.stays[1].expires_at == hour(57)
}

test "the oldest parcel gets the door, and the other goes back after its last attempt" {
  var plan = plan_with([[small]])
  plan.parcels = [delivery(prompt, 0, ready: 1), delivery(absent, 0, ready: 0)]
  plan.rounds = [round(1, [0]), round(10, [0]), round(100, [0])]

  report = simulate(plan)
  expect report.failed_deliveries.map(failure => failure.attempt) == [1, 2]
  expect report.statuses == [:undeliverable, :removed]
}

test "nothing happens at or after the end" {
  var plan = plan_with([[small], [small], [small]])
  plan.parcels = [delivery(prompt, 0), delivery(prompt, 1), delivery(prompt, 2)]
  plan.rounds = [round(0, [0, 1])]
  plan.ends_at = hour(2)
  expect simulate(plan).statuses == [:in_locker, :on_the_road, :pending]
}

test "a return keeps its door until the next stop, however long that takes" {
  var plan = plan_with([[small]])
  plan.parcels = [customer_return(0, at: 3), customer_return(0, at: 200), delivery(prompt, 0)]
  plan.rounds = [round(300, [0])]

  report = simulate(plan)
  expect report.stays[0].expires_at is none and report.stays[0].ended_at == hour(301)
  expect report.statuses == [:removed, :refused, :collected]
}

test "a return that's brought as the courier comes is left for the next one" {
  var plan = plan_with([[small]])
  plan.parcels = [customer_return(0, at: 1)]
  plan.rounds = [round(0, [0])]
  expect simulate(plan).statuses == [:in_locker]
}

test "reminders are only sent while the parcel can be collected" {
  var plan = plan_with([[small, small]])
  plan.policy.reminders = [5h, 24h, 48h]
  plan.parcels = [delivery(prompt, 0), delivery(absent, 0)]
  plan.rounds = [round(0, [0])]
  expect simulate(plan).reminders.map(sent => (sent.parcel, sent.at))
    == [(1, hour(6)), (1, hour(25))]
}

test "a reminder can bring a customer sooner, but never later" {
  var plan = plan_with([[small, small]])
  plan.policy.reminders = [2h, 24h, 36h]
  plan.customers[prompt].at_chosen_site.after_reminders = [10h]
  plan.customers[absent].at_chosen_site.after_reminders = [for_ever, 3h]
  plan.parcels = [delivery(prompt, 0), delivery(absent, 0)]
  plan.rounds = [round(0, [0])]

  report = simulate(plan)
  expect report.stays[0].ended_at == hour(6) and report.stays[1].ended_at == hour(28)
  expect report.reminders.map(sent => sent.parcel) == [0, 1, 1]
}

test "a redirected parcel's period starts when it arrives, and its customer is slower" {
  var plan = plan_with([[small], [small]])
  link(edit plan, 0, 1, 500)
  plan.parcels = [delivery(prompt, 0), delivery(prompt, 0)]
  plan.rounds = [round(0, [0])]

  report = simulate(plan)
  moved = report.stays[1]
  expect moved.site == 1 and moved.placed_at == hour(2) and moved.expires_at == hour(50)
  expect report.stays[0].ended_at == hour(6) and moved.ended_at == hour(32)
  expect report.failed_deliveries.is_empty()
}

test "a parcel that loses its door on the way goes on, but only near the site that was chosen" {
  var plan = plan_with([[], [small], [small], [small]])
  link(edit plan, 0, 1, 100)
  link(edit plan, 0, 2, 400)
  link(edit plan, 0, 3, 501)
  link(edit plan, 2, 3, 101)
  plan.parcels = List.filled(3, delivery(prompt, 0))
  plan.rounds = [round(0, [0])]

  report = simulate(plan)
  expect report.stays.map(stay => (stay.site, stay.placed_at)) == [(1, hour(2)), (2, hour(3))]
  expect report.failed_deliveries
    == [FailedDelivery { parcel: 2, round: 0, at: hour(3), attempt: 1, overflow: 5 }]
}

test "side trips go on however long ago their round was back" {
  var plan = plan_with([[], [small], [small]])
  link(edit plan, 0, 1, 100)
  link(edit plan, 0, 2, 200)
  plan.policy.detour = 20h
  plan.parcels = List.filled(2, delivery(prompt, 0))
  plan.rounds = [round(0, [0])]

  report = simulate(plan)
  expect report.stays.map(stay => stay.placed_at) == [hour(21), hour(41)]
  expect report.failed_deliveries.is_empty()
}

test "a return isn't redirected" {
  var plan = plan_with([[], [small]])
  link(edit plan, 0, 1, 0)
  plan.parcels = [customer_return(0, at: 1)]
  expect simulate(plan).statuses == [:refused]
}

// The claims count such a door as taken for the whole moment, so they can't tell these apart.
test "a customer who doesn't wait frees the door for the next stop, but not for the same one" {
  var plan = plan_with([[small]])
  plan.customers[prompt].at_chosen_site = Habit { collects_after: 0s, after_reminders: [0s] }
  plan.parcels = [delivery(prompt, 0), delivery(prompt, 0), delivery(prompt, 0, ready: 1)]
  plan.rounds = [round(0, [0]), round(0, [0])]
  plan.rounds[1].leaves_at = hour(1)

  report = simulate(plan)
  expect report.stays.map(stay => (stay.parcel, stay.placed_at)) == [(0, hour(1)), (2, hour(1))]
  expect report.statuses == [:collected, :pending, :collected]
}

// The claims add times as the code does, stopping at the end of their range.
test "a wait that runs past the last time that can be held never ends" {
  last = end_of_time()
  var plan = plan_with([[small], [small]])
  link(edit plan, 0, 1, 100)
  plan.policy = Policy {
    collection_period: 1us,
    reminders: [for_ever],
    detour: for_ever,
    max_attempts: 1,
  }

  plan.customers[prompt].at_chosen_site.collects_after = for_ever
  plan.ends_at = last - 1us
  plan.parcels = [delivery(prompt, 0), delivery(prompt, 0)]
  plan.rounds = [round(0, [0])]
  plan.rounds[0].stops[0].at = last - 2us
  plan.rounds[0].back_at = last

  report = simulate(plan)
  expect report.statuses == [:in_locker, :on_the_road] and report.reminders.is_empty()
  expect report.stays[0].expires_at == plan.ends_at
  expect report.occupancy[0].map(reading => (reading.at, reading.waiting)) == [(last - 2us, 1)]
}

test "a habit when redirected has to be set if a neighbor is within the customer's distance" {
  var plan = spilling()
  plan.customers[1].when_redirected = unset
  plan.customers[1].allowed_meters = each(500, 400)
  expect simulate(plan) fails InvalidPlan {
    field: "customers[1].when_redirected",
    reason: "is unset",
  }

  plan.customers[1].allowed_meters = 399
  expect simulate(plan).statuses[1] == :undeliverable
}

test "a wait of zero means at once, if there's a wait after a reminder" {
  var plan = spilling()
  plan.customers[1].when_redirected = Habit { ..unset, after_reminders: [each(0s, 1h)] }

  report = simulate(plan)
  expect report.statuses[1] == :collected
  expect report.stays[1].placed_at == hour(9) + 15m and report.stays[1].ended_at == hour(9) + 15m
}

test "a habit at the chosen site has to be set for a delivery, but not for a return" {
  kind = each(Kind.delivery, Kind.customer_return)
  var plan = spilling()
  add(edit plan, hour(12), kind, site_b)
  plan.customers[2].at_chosen_site = unset
  plan.customers[2].when_redirected = unset
  if kind is :delivery {
    expect simulate(plan) fails InvalidPlan {
      field: "customers[2].at_chosen_site",
      reason: "is unset",
    }
  } else {
    expect simulate(plan).statuses[2] == :refused
  }
}

import ./samples { absent, customer_return, delivery, hour, link, plan_with, prompt, round, small }
import ./simulation { run }

test "readings follow each kind of parcel in and out" {
  var plan = plan_with([[small], [small, small], [small]])
  link(edit plan, 0, 1, 100)
  plan.parcels = [delivery(prompt, 0), delivery(absent, 0), customer_return(1, at: 9)]
  plan.rounds = [round(0, [0]), round(60, [1])]

  occupancy = run(plan).occupancy
  expect occupancy[0] == [Reading { at: hour(1), waiting: 1 }, Reading { at: hour(6) }]
  expect occupancy[1] == [
    Reading { at: hour(2), redirected: 1 },
    Reading { at: hour(9), redirected: 1, returns: 1 },
    Reading { at: hour(50), expired: 1, returns: 1 },
    Reading { at: hour(61) },
  ]
  expect occupancy[2].is_empty()
}

test "a door that's refilled at once, or an expiry after the end, makes no reading" {
  var plan = plan_with([[small]])
  plan.parcels = [delivery(absent, 0), delivery(absent, 0, ready: 48)]
  plan.rounds = [round(0, [0]), round(48, [0])]
  plan.ends_at = hour(97)
  expect run(plan).occupancy == [[Reading { at: hour(1), waiting: 1 }]]
}

import ./samples {
  close, customer_return, delivery, end_of_time, hour, plan_with, prompt, round, small,
}

// Parcel 0 is a delivery, and parcel 1 is a return.
fn with_parcels() -> Plan {
  var plan = plan_with([[small, small], [small]])
  plan.parcels = [delivery(prompt, 0), customer_return(0, at: 0)]
  plan
}

fn hours_open_to(plan: Plan, parcel: Int, hours: [Int]) -> List<Int> {
  calendar = Calendar.new(plan)
  hours.filter(at => calendar.is_open_to(parcel, 0, 0, hour(at)))
}

test "closures may overlap, lie within each other and come in any order" {
  var plan = with_parcels()
  for (start, end) in [(30, 40), (12, 14), (10, 20), (10, 11), (18, 25), (40, 41)] {
    close(edit plan, 0, :breakdown, [0], hour(start), hour(end))
  }

  expect hours_open_to(plan, each(0, 1), [9, 10, 11, 14, 20, 24, 25, 29, 30, 40, 41])
    == [9, 25, 29, 41]
}

test "a closure only affects the doors that it lists" {
  var plan = with_parcels()
  close(edit plan, 0, each(ClosureKind.all), [1], hour(10))
  close(edit plan, 1, each(ClosureKind.all), [0], hour(10))
  expect hours_open_to(plan, each(0, 1), [0, 10]) == [0, 10]
}

test "each withdrawal bars a door once no stop at its site is sure to clear it" {
  var plan = with_parcels()
  plan.rounds = [round(199, [0]), round(59, [0]), round(98, [1]), round(100, [0])]
  close(edit plan, 0, :withdrawal, [0], hour(200), hour(210))
  close(edit plan, 0, :withdrawal, [0], hour(100), hour(110))

  hours = [12, 13, 59, 60, 109, 110, 152, 153, 199, 200, 210]
  expect hours_open_to(plan, 0, hours) == [12, 110, 152, 210]
  expect hours_open_to(plan, 1, hours) == [12, 13, 59, 110, 152, 153, 199, 210]
}

test "an expiry past the last time that can be held isn't in time for any stop" {
  last = end_of_time()
  var plan = with_parcels()
  plan.rounds = [round(0, [0])]
  plan.rounds[0].stops[0].at = last - 1us
  plan.rounds[0].back_at = last
  close(edit plan, 0, :withdrawal, [0], last - 1us, last)

  calendar = Calendar.new(plan)
  expect calendar.is_open_to(0, 0, 0, last - 48h - 1us)
  expect not calendar.is_open_to(0, 0, 0, last - each(48h, 1h))
}

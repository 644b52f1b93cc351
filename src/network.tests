import ./samples { delivery, hour, large, medium, plan_with, prompt, small }

// One site with these compartments, and a parcel of each of these shapes.
fn one_site(compartments: List<Shape>, parcels: List<Shape>) -> Plan {
  Plan { ..plan_with([compartments]), parcels: parcels.map(shape => delivery(prompt, 0, shape)) }
}

test "parcels take the smallest doors first, and the lower number in a tie" {
  plan = one_site([large, small, medium, small], List.filled(5, small))
  var network = Network.new(plan, hour(0))
  for parcel in 0..4 { expect network.place(parcel, 0) == parcel }
  expect network.place(4, 0) is none
  expect network.stays.map(stay => stay.door) == [1, 3, 2, 0]
}

test "free doors that are too small are no use" {
  plan = one_site([small, medium], [large])
  var network = Network.new(plan, hour(0))
  expect network.place(0, 0) is none and network.stays.is_empty()
}

test "a parcel can be collected once, until the last moment of its period" {
  plan = one_site([small], [small, small])
  var network = Network.new(plan, hour(0))
  network.advance_to(hour(10))
  expect network.place(0, 0) == 0 and network.stays[0].expires_at == hour(58)

  network.advance_to(hour(58) - 1us)
  expect network.clear(0).is_empty()
  expect network.collect(0) and network.place(1, 0) == 1
  expect not network.collect(0) and network.holders[0][0] == 1
}

test "an expired parcel keeps its door until a courier clears the site" {
  plan = one_site([small], [small, small])
  var network = Network.new(plan, hour(0))
  expect network.place(0, 0) == 0

  network.advance_to(hour(each(48, 400)))
  expect not network.collect(0) and network.place(1, 0) is none
  expect network.clear(0) == [0] and network.stays[0].ended_at == network.now
  expect network.place(1, 0) == 1
}
